// What's been printed outlasts an update of the page.
import test_tabs { BrowserTab, css }

import ./fixtures { open_with, printed_pages, small_job }
import ./job { Setup }

with test_tabs

// Stands in for an update that reads the text `typed` as today's page reads `meant`. It swaps the
// two wherever they're saved, in the job and in each copy of it.
fn update(tab: BrowserTab, typed: Str, meant: Str) {
  for key in tab.stored_keys(:local) {
    saved = tab.stored(:local, key) else panic("the key was just listed")
    tab.store(:local, key, saved.replace(typed, meant))
  }

  tab.reload()
}

test "backs and a reprint are for the children on the fronts, though an update reorders them" {
  var job = small_job()
  job.classes.truncate(1)
  job.trips.truncate(1)
  job.classes[0].list = "Ada Lee - #choir\nBen Cole\nCy Dunn\nDi Moss\nEd Park"
  job.setup = Setup { slip_width: 190_000, slip_height: 140_000, cutter_limit: 10 }
  tab = open_with(job)
  for button in ["Print", "I reload the paper to print the backs", "Print 3 sheets: fronts"] {
    tab.click(button)
  }

  expect printed_pages(tab) == ["Oak Ada", "Ben Di", "Cy Ed"]
  update(tab, "Ada Lee - #choir", "Ada Abbot #choir")
  tab.click("Print")
  tab.click(css("button", showing: ": backs"))
  expect printed_pages(tab) == ["Oak Ada", "Ben Di", "Cy Ed"]
  for button in ["Reprint", "Sheet 2", "Print 1 sheet again: fronts"] { tab.click(button) }
  expect printed_pages(tab) == ["Ben Di"]
}
