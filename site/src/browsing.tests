// What the page tests share, for working the page and reading it back.
import json
import test_tabs { BrowserTab, css, open_tab }

import ./job { Job }

pub fn open_with(job: Job) -> BrowserTab {
  tab = open_tab("/")
  change_to(tab, job)
  tab
}

pub fn press(tab: BrowserTab, buttons: [Str]) {
  for button in buttons { tab.click(button) }
}

// The page hears of this as it would of an edit in another tab.
pub fn change_to(tab: BrowserTab, job: Job) { tab.store(:local, "job", json.encode(job)) }

// Stands in for an update that reads the text `typed` as today's page reads `meant`. It swaps the
// two wherever they're saved, in the job and in each copy of it.
pub fn update(tab: BrowserTab, typed: Str, meant: Str) {
  for key in tab.stored_keys(:local) {
    saved = tab.stored(:local, key) else panic("the key was just listed")
    tab.store(:local, key, saved.replace(typed, meant))
  }

  tab.reload()
}

pub fn totals(tab: BrowserTab) -> Text { tab.texts(css(".totals li")).join(", ") }
