// Ctrl+Z gives text that a field has had, or changes nothing.
import test_tabs { BrowserTab, css }

import ./fixtures { open_with, zoo_job }
import ./job { Job }
import ./topping { press }

with test_tabs

const list_field = "Children, one on each line"
const front_field = "Wording on the front"

// Asking for the layout moves a test to Chromium, whose undo steps these are about.
fn open_at(step: Str, job: Job = zoo_job()) -> BrowserTab {
  tab = open_with(job)
  _ = tab.bounding_box(css("main"))
  tab.click(step)
  tab
}

fn paste_for_oak(tab: BrowserTab) {
  tab.click("Paste a spreadsheet…")
  tab.paste(
    "A row for each child, with their name and class",
    "Name\tClass\tTeacher\nGus Able\tOak\tDr Orr\nHal Ito\tOak",
  )
  tab.click("Use these lists")
}

test "Ctrl+Z doesn't add a list that she typed over to one that she pasted" {
  tab = open_at("Classes")
  tab.type(list_field, "Flo Abbot")
  paste_for_oak(tab)
  for _ in 0..3 {
    tab.press("ctrl+z")
    expect tab.value(list_field) == "Gus Able\nHal Ito\n"
  }
}

test "Ctrl+Z doesn't add wording that she typed over to a field that she inserted" {
  tab = open_at("Trips")
  tab.type(front_field, "Dear ")
  tab.click("Insert child on the front")
  for _ in 0..2 {
    tab.press("ctrl+z")
    wording = tab.value(front_field)
    expect `Dear {child}`.starts_with(wording) or wording == zoo_job().trips[0].front
  }
}
