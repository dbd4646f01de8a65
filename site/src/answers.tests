// What a press of the main Print button replaces, and what each answer about it brings back.
import test_tabs { BrowserTab, css }

import ./fixtures { open_with, printed_pages, zoo_job }
import ./topping { press }

with test_tabs

fn open_for_two_passes() -> BrowserTab {
  tab = open_with(zoo_job())
  press(tab, ["Print", "I reload the paper to print the backs"])
  tab
}

fn add_to_oak(tab: BrowserTab, lines: Str) {
  tab.click("Classes")
  tab.type("Children, one on each line", "{tab.value("Children, one on each line")}\n{lines}")
  tab.click("Print")
}

// Picks sheet 2, and presses the only button for backs.
fn second_back(tab: BrowserTab) -> List<Text> {
  press(tab, ["Print", "Reprint", "Sheet 2", "Print 1 sheet again: backs"])
  printed_pages(tab)
}

fn has_unfinished_reprint(tab: BrowserTab) -> Bool {
  tab.click("Reprint")
  tab.is_visible("Reload the new sheet 2.")
}

test "a new print ends an unfinished reprint, which comes back if the print was canceled" {
  set_time_limit(120s)
  (answer, is_back, children) =
    each(("Yes, it printed", false, "Flo Elm"), ("No, I canceled it", true, "Ben Di"))
  tab = open_for_two_passes()
  press(tab, ["Print 4 sheets: fronts", "Print 4 sheets: backs", "Reprint", "Sheet 2"])
  press(tab, ["Print 1 sheet again: fronts", "Print 1 sheet again: backs"])
  expect printed_pages(tab) == ["Ben Di"]
  add_to_oak(tab, "Flo Abbot\nGus Able")
  press(tab, ["Print 5 sheets: fronts", answer])
  for _ in 0..2 {
    expect second_back(tab) == [children]
    expect has_unfinished_reprint(tab) == is_back
    tab.reload()
  }
}

test "a print that only ends a reprint is asked about too, even if it's the first" {
  set_time_limit(120s)
  tab = open_for_two_passes()
  if each(false, true) { tab.click("Print 4 sheets: fronts") }
  press(tab, ["Reprint", "Sheet 2", "Print 1 sheet again: fronts"])
  press(tab, ["Print", "Print 4 sheets: fronts"])
  expect not has_unfinished_reprint(tab)
  tab.click("No, I canceled it")
  expect has_unfinished_reprint(tab) and second_back(tab) == ["Ben Di"]
}

test "a reprint of a canceled print's sheet goes with that print" {
  set_time_limit(120s)
  tab = open_for_two_passes()
  tab.click("Print 4 sheets: fronts")
  add_to_oak(tab, "Flo Abbot")
  press(tab, ["Print 4 sheets: fronts", "Reprint", "Sheet 2", "Print 1 sheet again: fronts"])
  tab.click("No, I canceled it")
  expect second_back(tab) == ["Ben Di"]
}
