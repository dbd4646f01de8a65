import json
import test_tabs { BrowserTab, css, open_tab, wait }

import ./browsing { open_at, open_with, press, printed_pages, totals }
import ./fixtures { small_job }
import ./job { Job }

with test_tabs

test "a sheet has the merged wording of every other card" {
  tab = open_at("Print", small_job())
  expect tab.texts(css(`[aria-label="Sheet 1, front"] .wording text`)) == [
    "6 slips for Mr Bell",
    "3 × Zoo",
    "3 × Pool",
    "Cy Adams to Pool",
    "Bea Moss to Pool",
    "Ann Young to Pool",
  ]
}

test "a first visit plays the sample, and leads from an empty list to printed slips" {
  tab = open_tab("/")
  expect totals(tab) == "106 slips, 4 dividers, 19 sheets, 2 piles"
  wait(1s)
  expect tab.is_visible("Step 2 of 21")
  tab.click("Start with my own lists")
  tab.click("Add a class")
  tab.type("Class name", "Fir")
  tab.type("Children, one on each line", "Jo Wu\nAl Fox")
  tab.click("Next: Trips")
  tab.click("Add a trip")
  tab.click("Next: Paper and cutter")
  tab.click("Next: Print")
  tab.click("Print 1 sheet")
  expect printed_pages(tab) == ["Fir Al Jo", "Fir Al Jo"]
}

fn slots_with_names(tab: BrowserTab) -> List<Text> {
  keys = tab.stored_keys(:local).sorted()
  keys.filter(key => (tab.stored(:local, key) else "").contains("Bea Moss"))
}

test "clearing asks first, and leaves no name behind, even in the copies that were printed" {
  tab = open_with(small_job())
  press(tab, [
    "Print",
    "I reload the paper to print the backs",
    "Print a test: fronts",
    "Print 3 sheets: fronts",
    "Once reloaded, the last sheet feeds first",
    "Print 3 sheets: fronts",
    "Reprint",
    "Sheet 1",
    "Print 1 sheet again: fronts",
    "Start",
    "Clear everything…",
    "Cancel",
  ])

  expect slots_with_names(tab)
    == ["earlier_prints", "job", "printed", "reprint_fronts", "test_fronts"]
  press(tab, ["Clear everything…", "Clear"])
  expect slots_with_names(tab).is_empty()
  for label in ["Print", "Cut and stack", "Reprint"] {
    tab.click(label)
    expect tab.has_text(css(".empty"), "There are no slips yet.")
  }
}

test "every step fits a phone" {
  tab = open_tab("/")
  tab.resize(390, 800)
  for shown in Step.all {
    tab.click(shown.label)
    expect not tab.overflows_horizontally(css("html"))
  }
}

test "no step breaks when it's used at random" {
  set_time_limit(3m)
  tab = open_with(small_job())
  tab.set_frame_rate(4)
  tab.click(Step.all[each(0..Step.all.size)].label)
  tab.run_random_steps(40)
}

test "whatever removes or replaces her work at one press can be undone" {
  (label, button, pasted) = each(
    ("Classes", "Remove this class", ""),
    ("Trips", "Remove this trip", ""),
    ("Classes", "Use these lists", "Name\tClass\tTeacher\nJo Kim\tOak\tMs Ito"),
    ("Classes", "Use these lists", "Jo Kim\tElm\nAl Fox\tAsh\nMo Day\tOak"),
  )

  tab = open_with(small_job())
  tab.click(label)
  if pasted != "" {
    tab.click("Paste a spreadsheet…")
    tab.type("A row for each child, with their name and class", pasted)
  }

  tab.click(button)
  expect totals(tab) != "8 slips, 2 dividers, 3 sheets, 2 piles"
  tab.click("Undo")
  saved = json.decode<Job>(tab.stored(:local, "job") else "")
  expect saved.classes == small_job().classes and saved.trips == small_job().trips
}
