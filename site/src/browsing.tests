// What the page tests share, for working the page and reading it back.
import json
import test_tabs { BrowserTab, css, open_tab }

import ./job { Job }

pub fn open_with(job: Job) -> BrowserTab {
  tab = open_tab("/")
  change_to(tab, job)
  tab
}

pub fn open_at(step: Str, job: Job) -> BrowserTab {
  tab = open_with(job)
  tab.click(step)
  tab
}

// Opens the page in a browser that has these texts saved under these keys.
pub fn open_saved(slots: [(Str, Str)]) -> BrowserTab {
  tab = open_tab("/")
  for (key, text) in slots { tab.store(:local, key, text) }
  tab.reload()
  tab
}

pub fn press(tab: BrowserTab, buttons: [Str]) {
  for button in buttons { tab.click(button) }
}

// The page hears of this as it would of an edit in another tab.
pub fn change_to(tab: BrowserTab, job: Job) { tab.store(:local, "job", json.encode(job)) }

// Stands in for an update that reads the text `typed` as today's page reads `meant`. It swaps the
// two wherever they're saved, in the job and in each copy of it.
pub fn update(tab: BrowserTab, typed: Str, meant: Str) {
  for key in tab.stored_keys(:local) {
    saved = tab.stored(:local, key) else panic("the key was just listed")
    tab.store(:local, key, saved.replace(typed, meant))
  }

  tab.reload()
}

pub fn totals(tab: BrowserTab) -> Text { tab.texts(css(".totals li")).join(", ") }

// The size of the print that she's being asked about.
pub fn asked_about(tab: BrowserTab) -> Text? {
  question = tab.texts(css(".version span")).filter_map(it => it.strip_prefix("Did your print of "))
  (try question.first()).cut_text(" come out?").0
}

// The texts that match `selector`, on each page that has been sent to the printer.
fn texts_by_page(tab: BrowserTab, selector: Str) -> List<List<Text>> {
  tab.set_printing(true)
  pages = List.filled_by(
    tab.count(css(".page")),
    at => tab.texts(css(".page:nth-child({at + 1}) {selector}")),
  )

  tab.set_printing(false)
  pages
}

// The same, for all the pages together.
pub fn on_paper(tab: BrowserTab, selector: Str) -> List<Text> {
  texts_by_page(tab, selector).flat_map(texts => texts)
}

// Whose cards are on each page, by the first words of their names.
pub fn printed_pages(tab: BrowserTab) -> List<Text> {
  texts_by_page(tab, ".owner").map(owners => owners.map(owner => owner.cut(' ').0).join(" "))
}

// The first line of each card on each page.
pub fn first_lines(tab: BrowserTab) -> List<Text> {
  texts_by_page(tab, ".wording > text:first-child").map(lines => lines.join(" | "))
}
