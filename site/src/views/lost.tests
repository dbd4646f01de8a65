import test_tabs { css, wait }

import ../browsing { change_to, press }
import ../fixtures { concert_job }
import ../topping { has_nothing_listed, open_printed, retype, to_print }

with test_tabs

const eds_slip = "Lost: Ed Park, Elm, Concert"
const just_ed: List<Text> = ["Ed Park, Elm, Concert, lost"]

test "a right slip is found by name, and can be ticked and unticked" {
  set_time_limit(120s)
  tab = open_printed()
  retype(tab, "Oak", "Ada Lee #choir\nBen Cole")
  expect tab.texts(css(".lost-slips tbody td:first-child"))
    == ["Ben Cole", "Ada Lee", "Ada Lee", "Di Moss", "Ed Park", "Ed Park"]
  tab.type("Find a slip by name", "park")
  wait(1s)
  expect tab.texts(css(".lost-slips tbody td:nth-child(3)")) == ["Zoo", "Concert"]
  tab.click(eds_slip)
  expect to_print(tab) == just_ed
  tab.click(eds_slip)
  expect to_print(tab).is_empty()
}

test "a tick stays with its slip through a reload, a new order and a name that's half typed" {
  set_time_limit(120s)
  tab = open_printed()
  tab.click(eds_slip)
  tab.reload()
  var job = concert_job()
  job.classes.reverse()
  job.trips.reverse()
  change_to(tab, job)
  press(tab, ["Classes", "Edit Elm"])
  for typed in ["Par", "Park, E", "Park, Ed #choir"] {
    tab.type("Children, one on each line", "{typed}\nDi Moss")
  }

  press(tab, ["Remove this class", "Undo", "Top up"])
  expect to_print(tab) == just_ed and tab.is_checked(eds_slip)
}

test "a tick goes once its slip is wrong, and doesn't come back when the slip is right again" {
  set_time_limit(120s)
  tab = open_printed()
  press(tab, [eds_slip, "Lost: Ed Park, Elm, Zoo"])
  if each(true, false) {
    press(tab, ["Trips", "Edit Concert"])
    for cost in ["£4", "£3"] {
      tab.type("Cost", cost)
      tab.press("tab")
    }
  } else {
    var job = concert_job()
    job.trips[1].cost = "£4"
    change_to(tab, job)
    tab.reload()
    change_to(tab, concert_job())
  }

  tab.click("Top up")
  expect to_print(tab) == ["Ed Park, Elm, Zoo, lost"]
}

test "each of two namesakes' slips has a tick of its own" {
  set_time_limit(120s)
  tab = open_printed()
  retype(tab, "Elm", "Di Moss\nDi Moss\nEd Park #choir")
  press(tab, ["Print top-up 1", "Yes, it came out"])
  (first, second) = (css("tr:nth-child(5) input"), css("tr:nth-child(8) input"))
  tab.click(second)
  expect to_print(tab) == ["Di Moss, Elm, Zoo, lost"] and not tab.is_checked(first)
  tab.click(first)
  expect to_print(tab) == ["Di Moss, Elm, Zoo, lost", "Di Moss, Elm, Zoo, lost"]
  press(tab, ["Print top-up 2", "Yes, it came out"])
  expect has_nothing_listed(tab) and tab.count(css(".lost-slips tbody tr")) == 8
}
