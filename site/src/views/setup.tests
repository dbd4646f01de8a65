import test_tabs { BrowserTab, css, wait }

import ../browsing { open_at, totals }
import ../fixtures { small_job }

with test_tabs

fn enter(tab: BrowserTab, field: Str, text: Str) {
  tab.type(field, text)
  tab.press("enter")
}

test "the slip's size and the cutter decide the piles" {
  tab = open_at("Paper and cutter", small_job())
  tab.click("2 up")
  expect tab.value("Width (mm)") == "194" and tab.value("Height (mm)") == "140.5"
  expect tab.texts(css(".piles li")) == ["Pile A: 2 sheets", "Pile B: 2 sheets", "Pile C: 1 sheet"]
  enter(tab, "Sheets that it cuts at once", "4")
  expect tab.texts(css(".piles li")) == ["Pile A: 4 sheets", "Pile B: 1 sheet"]
  enter(tab, "Sheets that it cuts at once", "0")
  expect totals(tab) == "8 slips, 2 dividers, 5 sheets, 2 piles"
}

test "inches are exact, so slips that just fit a sheet do fit" {
  tab = open_at("Paper and cutter", small_job())
  tab.click("in")
  tab.type("Paper size", "US Letter")
  enter(tab, "Least margin (in)", "0.25")
  enter(tab, "Width (in)", "4")
  enter(tab, "Height (in)", "3.5")
  expect tab.is_visible("6 to a sheet, 2 across and 3 down")
  tab.click("Landscape")
  expect tab.is_visible("4 to a sheet, 2 across and 2 down")
  tab.click("mm")
  expect tab.value("Width (mm)") == "101.6"
}

test "a size that can't be used is explained" {
  tab = open_at("Paper and cutter", small_job())
  enter(tab, "Width (mm)", "9")
  expect tab.is_visible("A slip's side has to be from 38.1 to 419.1 mm.")
  expect tab.value("Width (mm)") == "90"
  enter(tab, "Width (mm)", "195")
  expect tab.is_visible("A slip of this size doesn't fit inside the margins.")
}

test "text that isn't a number stays for her to mend, until she leaves its field" {
  (field, typed, number) =
    each(("Sheets that it cuts at once", "0", "2"), ("Width (mm)", "9o", "90"))
  tab = open_at("Paper and cutter", small_job())
  enter(tab, field, typed)
  wait(1s)
  expect tab.value(field) == typed
  tab.press("tab")
  wait(1s)
  expect tab.value(field) == number
}

test "it says at once when the slips are too small for their wording" {
  var job = small_job()
  job.trips[1].back = "A line\n".repeat(20)
  tab = open_at("Paper and cutter", job)
  expect tab.count(css(".alert")) == 0
  tab.click("10 up")
  expect tab.has_text(css(".alert"), "The back of Pool is too long for 3 slips.")
}

test "the focus stays at Enter and moves on at Tab, even if the number is rounded or refused" {
  tab = open_at("Paper and cutter", small_job())

  // This moves the test to Chromium, where the order of the events is what's in question.
  _ = tab.bounding_box(css("main"))
  (first, second) = each(("100", "110"), ("100.44", "110.44"), ("9", "8"))
  enter(tab, "Width (mm)", first)
  expect tab.is_focused("Width (mm)")
  tab.type("Width (mm)", second)
  tab.press("tab")
  expect tab.is_focused("Height (mm)")
}
