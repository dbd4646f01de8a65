import test_tabs { css }

import ../fixtures { open_with, small_job, totals }

with test_tabs

test "a pasted list is sorted, counted and kept" {
  tab = open_with(small_job())
  tab.click("Classes")
  expect totals(tab) == "8 slips, 2 dividers, 3 sheets, 2 piles"
  tab.click("Edit Elm")
  tab.type("Children, one on each line", "Mia Cole\n\nAbbot, Zed\nAl Ward\nJo Best\nKit Dale\n")
  expect tab.texts(css(".names strong")) == ["Abbot", "Best", "Cole", "Dale", "Ward"]
  tab.type("Name order, in every class", "By first name")
  expect tab.texts(css(".names strong")) == ["Ward", "Best", "Dale", "Cole", "Abbot"]
  expect tab.texts(css(".picker small")) == ["3 children", "5 children"]
  tab.reload()
  expect totals(tab) == "11 slips, 2 dividers, 4 sheets, 2 piles"
}

test "Undo puts a class back in its place and on its trips, even after another is added" {
  tab = open_with(small_job())
  tab.click("Classes")
  tab.click("Remove this class")
  expect totals(tab) == "2 slips, 1 divider, 1 sheet, 1 pile"
  tab.click("Add a class")
  expect tab.is_focused("Class name")
  tab.type("Class name", "Ash")
  tab.click("Undo")
  expect tab.texts(css(".picker strong")) == ["Oak", "Elm", "Ash"]
  expect totals(tab) == "8 slips, 2 dividers, 3 sheets, 2 piles"
}
