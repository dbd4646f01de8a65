import test_tabs { css }

import ../fixtures { concert_job, open_with }
import ../topping {
  change_to, has_nothing_listed, open_printed, press, retype, to_print, to_take_back,
}

with test_tabs

const di_moss = "Elm | Di Moss | Zoo, from the main print"

test "it says to print first, and a test or a reprint isn't a print" {
  tab = open_with(concert_job())
  press(tab, ["Print", "Print a test", "Reprint", "Sheet 2", "Print 1 sheet again", "Top up"])
  expect tab.has_text(css(".empty"), "Print the slips first.")
}

test "order, size, a teacher and another way of typing a name call for nothing" {
  tab = open_printed()
  expect has_nothing_listed(tab)
  var job = concert_job()
  job.classes[0].teacher = "Ms Ito"
  job.classes.reverse()
  job.name_order = :first_name
  job.setup.slip_height = 70_000
  change_to(tab, job)
  retype(tab, "Oak", "Ada Lee #choir\nCole, Ben #band\nCy Dunn")
  expect has_nothing_listed(tab)
}

test "a new cost changes its own trip's slips, and a test or a reprint of them doesn't count" {
  tab = open_printed()
  var job = concert_job()
  job.trips[1].cost = "£4"
  job.trips[1].title = "Gala"
  change_to(tab, job)
  press(tab, ["Print", "Print a test", "Reprint", "With my changes", "Sheet 5"])
  press(tab, ["Print 1 sheet again", "Top up"])
  expect to_print(tab) == ["Ada Lee, Oak, Gala, changed", "Ed Park, Elm, Gala, changed"]
  expect to_take_back(tab)
    == "Oak | Ada Lee | Concert, from the main print | Elm | Ed Park | Concert, from the main print"
}

test "a namesake, a move and leaving the choir each list just their own slips" {
  tab = open_printed()
  retype(tab, "Oak", "Ada Lee #choir\nBen Cole\nCy Dunn\nBen Cole")
  expect to_print(tab) == ["Ben Cole, Oak, Zoo, new"] and to_take_back(tab) == ""
  retype(tab, "Oak", "Ada Lee\nBen Cole\nCy Dunn")
  expect to_print(tab).is_empty()
  expect to_take_back(tab) == "Oak | Ada Lee | Concert, from the main print"
  retype(tab, "Oak", "Ada Lee #choir\nBen Cole")
  retype(tab, "Elm", "Di Moss\nEd Park #choir\nCy Dunn")
  expect to_print(tab) == ["Cy Dunn, Elm, Zoo, new"]
  expect to_take_back(tab) == "Oak | Cy Dunn | Zoo, from the main print"
}

test "slips are taken back singly or all at once, and each press can be undone" {
  tab = open_printed()
  retype(tab, "Elm", "")
  all = to_take_back(tab)
  tab.click("Taken back: Ed Park, Elm, Zoo")
  rest = "{di_moss} | Ed Park | Concert, from the main print"
  expect to_take_back(tab) == rest
  tab.click("Undo")
  expect to_take_back(tab) == all
  tab.click("Taken back: Ed Park, Elm, Zoo")
  tab.reload()
  press(tab, ["Top up", "I've taken them all back"])
  expect to_take_back(tab) == ""
  tab.click("Undo")
  expect to_take_back(tab) == rest
  retype(tab, "Elm", "Di Moss\nEd Park #choir")
  expect to_print(tab) == ["Ed Park, Elm, Zoo, new"] and to_take_back(tab) == ""
}

test "printing the very same job again starts afresh, unless she says that it was canceled" {
  tab = open_printed()
  retype(tab, "Elm", "Ed Park #choir")
  tab.click("Taken back: Di Moss, Elm, Zoo")
  retype(tab, "Elm", "Di Moss\nEd Park #choir")
  expect tab.is_visible("Undo")
  press(tab, ["Print", "Print 5 sheets", "Top up"])
  expect has_nothing_listed(tab) and not tab.is_visible("Undo")
  tab.click("No, I canceled it")
  expect to_print(tab) == ["Di Moss, Elm, Zoo, new"]
}
