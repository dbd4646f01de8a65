import test_tabs { css }

import ../fixtures { open_with, printed_pages, small_job }

with test_tabs

test "only the picked sheets are printed, in order and with their backs" {
  tab = open_with(small_job())
  tab.click("Reprint")
  for number in [3, 2, 1, 2] { tab.click("Sheet {number}") }
  tab.click("Print 2 sheets again")
  expect printed_pages(tab) == ["Oak Cy Bea Ann", "Oak Cy Bea Ann", "Dev Eli", "Dev Eli"]
}

test "a child's sheet can be looked up" {
  tab = open_with(small_job())
  tab.click("Reprint")
  tab.type("Find a child", "bea")
  expect tab.texts(css("tbody td")).join("|")
    == "Bea Moss|Oak|Zoo|4|A2|Sheet 2|Bea Moss|Oak|Pool|5|A3|Sheet 1"
  tab.click("Sheet 2, for No. 4")
  tab.click("Print 1 sheet again")
  expect printed_pages(tab) == ["Cy Bea Ann Elm", "Cy Bea Ann Elm"]
}

test "a reprint and the instructions match what was printed, unless she asks for her changes" {
  tab = open_with(small_job())
  tab.click("Print")
  tab.click("Print 3 sheets")
  tab.click("Classes")
  tab.type("Children, one on each line", "Bea Moss\nAnn Young")
  tab.reload()
  tab.click("Cut and stack")
  expect tab.is_visible("Step 1 of 15")
  tab.click("Reprint")
  tab.click("Sheet 2")
  tab.click("Print 1 sheet again")
  expect printed_pages(tab) == ["Cy Bea Ann Elm", "Cy Bea Ann Elm"]
  tab.click("With my changes")
  tab.click("Sheet 2")
  tab.click("Print 1 sheet again")
  expect printed_pages(tab) == ["Bea Ann Elm Eli", "Bea Ann Elm Eli"]
}
