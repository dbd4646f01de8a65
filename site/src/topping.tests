// What the tests of the Top up step share.
import test_tabs { BrowserTab, css }

import ./browsing { open_with, press }
import ./fixtures { concert_job }

pub fn open_printed() -> BrowserTab {
  tab = open_with(concert_job())
  press(tab, ["Print", "Print 5 sheets", "Top up"])
  tab
}

// Types the class's whole list, and comes back to the Top up step.
pub fn retype(tab: BrowserTab, class: Str, list: Str) {
  press(tab, ["Classes", "Edit {class}"])
  tab.type("Children, one on each line", list)
  tab.click("Top up")
}

// Ed's Concert slip is lost, Flo joins Oak and the choir, and Di Moss is corrected to Di Ross.
pub fn make_usual_changes(tab: BrowserTab) {
  tab.click("Lost: Ed Park, Elm, Concert")
  retype(tab, "Oak", "Ada Lee #choir\nBen Cole\nCy Dunn\nFlo Abbot #choir")
  retype(tab, "Elm", "Di Ross\nEd Park #choir")
}

pub const usual_slips: List<Text> = [
  "Flo Abbot, Oak, Zoo, new",
  "Flo Abbot, Oak, Concert, new",
  "Ed Park, Elm, Concert, lost",
  "Di Ross, Elm, Zoo, new",
]

pub fn to_print(tab: BrowserTab) -> List<Text> {
  rows = tab.texts(css(".to-print tbody td")).chunks(4).map(cells => cells.join(", "))
  expect tab.is_visible("There's nothing to print.") == rows.is_empty()
  rows
}

// Each class's heading, and then the children and trips that are under it.
pub fn to_take_back(tab: BrowserTab) -> Text {
  listed = tab.texts(css(".to-take-back :is(h3, li strong, li small)")).join(" | ")
  expect tab.is_visible("There's nothing to take back.") == (listed == "")
  listed
}

pub fn has_nothing_listed(tab: BrowserTab) -> Bool {
  to_print(tab).is_empty() and to_take_back(tab) == ""
}
