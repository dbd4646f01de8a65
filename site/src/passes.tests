// Whatever she does between two passes, every back that the page offers goes behind its own front.
import test_tabs { BrowserTab, css }

import ./browsing { change_to, open_with, press }
import ./fixtures { small_job }
import ./job { Job }

with test_tabs

table Batch | step: Str {
  whole     | "Print"
  trial     | "Print"
  again     | "Reprint"
}

table Setting | label: Str {
  stacking    | "With the fronts up, its last sheet is on top"
  feeding     | "Once reloaded, the last sheet feeds first"
}

type Pick = Int where 1 <= it <= 3

type Deed =
  | fronts(Batch)
  | cancel(times: Pick)
  | confirm
  | reword
  | toggle(Setting)
  | pick(Pick)
  | show_changes
  | reload

type Deeds = List<Deed> where it.size <= 8

// Each rewording adds a tick box to both sides, which tells the versions of a sheet apart.
data Version { sheet: Text, boxes: Int }

// This needs no print styles, which would move the test to Chromium.
fn printed_versions(tab: BrowserTab) -> List<Version> {
  List.filled_by(tab.count(css(".page")), at => {
    page = ".page:nth-child({at + 1})"
    label = tab.attribute(css("{page} .sheet"), "aria-label") else panic("a sheet has a label")
    Version { sheet: label.cut(',').0, boxes: tab.count(css("{page} .tick-box")) }
  })
}

fn reword(tab: BrowserTab, edit job: Job) {
  for edit trip in job.trips {
    trip.front += " [ ]"
    trip.back += " [ ]"
  }

  change_to(tab, job)
}

fn buttons(tab: BrowserTab, batch: Batch, pass: Str) -> List<Text> {
  tab.click(batch.step)
  tab.texts(css("button"))
    .filter(label => label.ends_with(": {pass}") and label.contains("a test") == (batch is :trial))
}

test "backs go behind their own fronts, whatever she does between the passes" (
  first: Batch,
  deeds: Deeds,
) {
  set_time_limit(120s)
  var job = small_job(), printed = Map<Batch, List<Version>>(), feeds_backward = false
  tab = open_with(job)
  press(tab, ["Print", "I reload the paper to print the backs"])
  for deed in [Deed.fronts(first)] + deeds {
    match deed {
      :fronts(batch) => {
        if buttons(tab, batch, "fronts").is_empty() { tab.click("Sheet 2") }
        tab.click(buttons(tab, batch, "fronts")[0])
        printed[batch] = printed_versions(tab)

        // The sheets that a reprint was to replace are no longer the ones on her desk.
        if batch is :whole { _ = printed.swap_remove(:again) }
      }
      :cancel(times) => if printed.has(:whole) {
        for _ in 0..times {
          reword(tab, edit job)
          tab.click(buttons(tab, :whole, "fronts")[0])
        }

        tab.reload()
        tab.click("Print")
        for _ in 0..times { tab.click("No, I canceled it") }
      }
      :confirm => if tab.is_visible("Yes, it printed") { tab.click("Yes, it printed") }
      :reword => reword(tab, edit job)
      :toggle(setting) => {
        press(tab, ["Print", setting.label])
        if setting is :feeding { feeds_backward = not feeds_backward }
      }
      :pick(number) => press(tab, ["Reprint", "Sheet {number}"])
      :show_changes => {
        tab.click("Reprint")
        if tab.is_visible("With my changes") { tab.click("With my changes") }
      }
      :reload => tab.reload()
    }
  }

  for batch in reverse Batch.all {
    offered = buttons(tab, batch, "backs")
    if printed.get(batch) is some(fronts) {
      expect offered.size == 1
      tab.click(offered[0])
      expect printed_versions(tab) == (if feeds_backward { fronts.reversed() } else { fronts })
    } else if batch is :again and printed.get(:whole) is some(fronts) {
      // These finish some of the whole job's sheets.
      expect not tab.is_visible("These are finished")
      fed: List<Version> = if feeds_backward { fronts.reversed() } else { fronts }
      for button in offered {
        tab.click(button)
        backs = printed_versions(tab)
        expect backs == fed.filter(front => backs.has(front))
      }
    } else {
      expect offered.is_empty()
    }
  }
}
