import json
import test_tabs { css, open_tab }

import ../browsing { change_to, first_lines, on_paper, open_at, open_with, press, printed_pages }
import ../fixtures { concert_job }
import ../job { Job }
import ../school { Class }
import ../topping {
  has_nothing_listed, make_usual_changes, usual_slips, open_printed, retype, to_print, to_take_back,
}

with test_tabs

const di_moss = "Elm | Di Moss | Zoo, from the main print"

test "it says to print first, and a test or a reprint isn't a print" {
  tab = open_with(concert_job())
  press(tab, ["Print", "Print a test", "Reprint", "Sheet 2", "Print 1 sheet again", "Top up"])
  expect tab.has_text(css(".empty"), "Print the slips first.")
}

test "order, size, a teacher and another way of typing a name call for nothing" {
  tab = open_printed()
  expect has_nothing_listed(tab)
  var job = concert_job()
  job.classes[0].teacher = "Ms Ito"
  job.classes.reverse()
  job.name_order = :first_name
  job.setup.slip_height = 70_000
  change_to(tab, job)
  retype(tab, "Oak", "Ada Lee #choir\nCole, Ben #band\nCy Dunn")
  expect has_nothing_listed(tab)
}

test "a new cost changes its own trip's slips, and a test or a reprint of them doesn't count" {
  tab = open_printed()
  var job = concert_job()
  job.trips[1].cost = "£4"
  job.trips[1].title = "Gala"
  change_to(tab, job)
  press(tab, ["Print", "Print a test", "Reprint", "With my changes", "Sheet 5"])
  press(tab, ["Print 1 sheet again", "Top up"])
  expect to_print(tab) == ["Ada Lee, Oak, Gala, changed", "Ed Park, Elm, Gala, changed"]
  expect to_take_back(tab)
    == "Oak | Ada Lee | Concert, from the main print | Elm | Ed Park | Concert, from the main print"
}

test "a namesake, a move and leaving the choir each list just their own slips" {
  tab = open_printed()
  retype(tab, "Oak", "Ada Lee #choir\nBen Cole\nCy Dunn\nBen Cole")
  expect to_print(tab) == ["Ben Cole, Oak, Zoo, new"] and to_take_back(tab) == ""
  retype(tab, "Oak", "Ada Lee\nBen Cole\nCy Dunn")
  expect to_print(tab).is_empty()
  expect to_take_back(tab) == "Oak | Ada Lee | Concert, from the main print"
  retype(tab, "Oak", "Ada Lee #choir\nBen Cole")
  retype(tab, "Elm", "Di Moss\nEd Park #choir\nCy Dunn")
  expect to_print(tab) == ["Cy Dunn, Elm, Zoo, new"]
  expect to_take_back(tab) == "Oak | Cy Dunn | Zoo, from the main print"
}

test "slips are taken back singly or all at once, and each press can be undone" {
  tab = open_printed()
  retype(tab, "Elm", "")
  all = to_take_back(tab)
  tab.click("Taken back: Ed Park, Elm, Zoo")
  rest = "{di_moss} | Ed Park | Concert, from the main print"
  expect to_take_back(tab) == rest
  tab.click("Undo")
  expect to_take_back(tab) == all
  tab.click("Taken back: Ed Park, Elm, Zoo")
  tab.reload()
  press(tab, ["Top up", "I've taken them all back"])
  expect to_take_back(tab) == ""
  tab.click("Undo")
  expect to_take_back(tab) == rest
  retype(tab, "Elm", "Di Moss\nEd Park #choir")
  expect to_print(tab) == ["Ed Park, Elm, Zoo, new"] and to_take_back(tab) == ""
}

test "printing the very same job again starts afresh, unless she says that it was canceled" {
  tab = open_printed()
  retype(tab, "Elm", "Ed Park #choir")
  tab.click("Taken back: Di Moss, Elm, Zoo")
  retype(tab, "Elm", "Di Moss\nEd Park #choir")
  expect tab.is_visible("Undo")
  press(tab, ["Print", "Print 5 sheets", "Top up"])
  expect has_nothing_listed(tab) and not tab.is_visible("Undo")
  tab.click("No, I canceled it")
  expect to_print(tab) == ["Di Moss, Elm, Zoo, new"]
}

test "a child who joins the sample school costs one sheet, which says that it's a top-up" {
  set_time_limit(120s)
  tab = open_tab("/")
  press(tab, ["Print", "Print 19 sheets", "Classes"])
  retype(tab, "3 Oak", tab.value("Children, one on each line") + "\nNia Baker")
  expect to_print(tab) == ["Nia Baker, 3 Oak, Science Museum, new"]
  expect tab.is_visible("Top-up 1 has 1 slip on 1 sheet")
  expect tab.texts(css(`[aria-label="Sheet 1, front"] .owner`))
    == ["3 Oak divider", "Nia Baker, 3 Oak"]
  tab.click("Print top-up 1")
  expect first_lines(tab) == ["1 slip for Mr Bell | Science Museum", "Reply: Science Museum"]
  expect on_paper(tab, ".band") == ["Top-up 1 · 3 Oak", "Top-up 1 · 3 Oak"]
  expect on_paper(tab, ".sheet-label") == ["Top-up 1 · Pile A · sheet 1 of 1"]
  feet: List<Text> = ["Top-up 1 · No. 1 · sheet 1 · A1", "Top-up 1 · No. 2 · sheet 1 · A2"]
  expect on_paper(tab, ".place") == feet + feet
}

test "only wording that's too long on its own slips stops a top-up, and warnings never do" {
  set_time_limit(120s)
  tab = open_printed()
  var job = concert_job()
  job.trips[1].back = "A line\n".repeat(60)
  job.classes[0].list += "\nBen Cole #chior"
  change_to(tab, job)
  expect tab.is_disabled("Print top-up 1")
  expect tab.has_text(css(".danger"), "The back of Concert is too long for 2 slips.")
  warnings = tab.texts(css(".alert.warning"))
  tab.click("Print")
  expect warnings.size == 2 and tab.texts(css(".alert.warning")) == warnings

  // The choir's slips are out already, and wouldn't fit the smaller size.
  job = concert_job()
  job.trips[1].back = "A line\n".repeat(20)
  change_to(tab, job)
  press(tab, ["Print 5 sheets", "Yes, it printed"])
  job.setup.slip_height = 40_000
  job.classes[0].list += "\nBen Cole #chior"
  change_to(tab, job)
  expect tab.has_text(css(".danger"), "The back of Concert is too long")
  press(tab, ["Top up", "Print top-up 1"])
  expect printed_pages(tab) == ["Oak Ben", "Oak Ben"]
}

test "slips that don't fit the paper are still listed, and none is taken back for that" {
  tab = open_printed()
  var job = concert_job()
  job.setup.slip_width = 400_000
  job.classes[1].list += "\nGus Able"
  change_to(tab, job)
  expect to_print(tab) == ["Gus Able, Elm, Zoo, new"] and to_take_back(tab) == ""
  expect tab.has_text(css(".empty"), "The slip is too big for the paper.")
}

test "no tab can start a top-up until she has answered for the last print" {
  set_time_limit(120s)
  tab = open_printed()
  other = open_tab("/")
  other.click("Top up")
  retype(tab, "Elm", "Di Ross\nEd Park #choir")
  tab.click("Print top-up 1")
  retype(other, "Oak", "Ada Lee #choir\nBen Cole\nCy Dunn\nGus Able")
  expect tab.is_disabled("Print top-up 2") and other.is_disabled("Print top-up 2")
  expect other.is_visible("Did top-up 1, of 1 slip on 1 sheet, come out?")
  other.click("Yes, it came out")
  expect to_print(tab) == ["Gus Able, Oak, Zoo, new"] and not tab.is_disabled("Print top-up 2")

  press(tab, ["Print", "Print 5 sheets"])
  retype(other, "Elm", "Di Moss\nEd Park #choir")
  expect other.is_disabled("Print top-up 1")
  other.click("Yes, it printed")
  expect not other.is_disabled("Print top-up 1")
}

test "a top-up has just the new and the lost slips, and leaves the main print's sheets alone" {
  set_time_limit(120s)
  tab = open_printed()
  make_usual_changes(tab)
  expect to_print(tab) == usual_slips and to_take_back(tab) == di_moss
  expect tab.is_visible("Top-up 1 has 4 slips on 3 sheets")
  tab.click("Print top-up 1")
  expect first_lines(tab) == [
    "2 slips for Mr Bell | 2 slips",
    "",
    "Flo Abbot to Zoo for £5 | Ed Park to Concert for £3",
    "Zoo reply for Flo Abbot | Concert reply for Ed Park",
    "Flo Abbot to Concert for £3 | Di Ross to Zoo for £5",
    "Concert reply for Flo Abbot | Zoo reply for Di Ross",
  ]
  press(tab, ["Reprint", "Sheet 2", "Print 1 sheet again"])
  expect first_lines(tab)[0] == "Ben Cole to Zoo for £5 | Di Moss to Zoo for £5"
}

test "a canceled top-up is offered again, and one that came out is remembered" {
  set_time_limit(120s)
  tab = open_printed()
  make_usual_changes(tab)
  press(tab, ["Print top-up 1", "No, it was canceled"])
  expect to_print(tab) == usual_slips and tab.is_checked("Lost: Ed Park, Elm, Concert")
  press(tab, ["Print top-up 1", "Yes, it came out"])
  expect to_print(tab).is_empty() and to_take_back(tab) == di_moss
  tab.reload()
  tab.click("Top up")
  expect to_print(tab).is_empty() and to_take_back(tab) == di_moss
  expect not tab.is_checked("Lost: Ed Park, Elm, Concert")
    and not tab.is_visible("Yes, it came out")

  was_taken_back = each(false, true)
  if was_taken_back { tab.click("Taken back: Di Moss, Elm, Zoo") }
  retype(tab, "Elm", "Di Moss\nEd Park #choir")
  expect to_take_back(tab) == "Elm | Di Ross | Zoo, from top-up 1"
  if was_taken_back {
    expect to_print(tab) == ["Di Moss, Elm, Zoo, new"]
    tab.click("Print top-up 2")
    expect first_lines(tab) == ["1 slip | Di Moss to Zoo for £5", "Zoo reply for Di Moss"]
  } else {
    expect to_print(tab).is_empty()
  }
}

test "a new main print starts afresh, and canceling it brings back the top-ups and the ticks" {
  set_time_limit(120s)
  tab = open_printed()
  make_usual_changes(tab)
  press(tab, ["Print top-up 1", "Yes, it came out", "Print", "Print 6 sheets", "Top up"])
  expect has_nothing_listed(tab)
  tab.click("No, I canceled it")
  expect to_print(tab).is_empty() and to_take_back(tab) == di_moss
  press(tab, ["Lost: Flo Abbot, Oak, Zoo", "Print", "Print 6 sheets"])
  tab.reload()
  tab.click("Top up")
  expect has_nothing_listed(tab)
  tab.click("No, I canceled it")
  expect to_print(tab) == ["Flo Abbot, Oak, Zoo, lost"] and tab.is_visible("Print top-up 2")
}

test "the Print tab counts a top-up's slips and points there, but only while it has some" {
  set_time_limit(120s)
  tab = open_at("Print", concert_job())
  expect not tab.is_visible("Go to Top up")
  tab.click("Print 5 sheets")
  expect not tab.is_visible("Go to Top up")
  press(tab, ["Top up", "Lost: Cy Dunn, Oak, Zoo", "Print"])
  expect tab.has_text(css(".version"), "A top-up would have 1 slip.")
  press(tab, ["Go to Top up", "Lost: Cy Dunn, Oak, Zoo"])
  make_usual_changes(tab)
  tab.click("Print")
  expect tab.has_text(css(".version"), "A top-up would have 4 slips.")
  press(tab, ["Go to Top up", "Print top-up 1", "Print"])
  expect not tab.is_visible("Go to Top up")
}

test "clearing everything forgets the top-ups too" {
  set_time_limit(120s)
  tab = open_printed()
  make_usual_changes(tab)
  tab.click("Print top-up 1")
  expect (tab.stored(:local, "top_ups") else "").contains("Abbot")
  press(tab, ["Start", "Clear everything…", "Clear", "Top up"])
  expect tab.has_text(css(".empty"), "Print the slips first.")
  expect tab.stored_keys(:local).all(key => not (tab.stored(:local, key) else "").contains("Abbot"))
}

test "a top-up's lists, cutting and reprints fit a phone, and don't break when used at random" {
  set_time_limit(3m)
  tab = open_printed()
  tab.set_frame_rate(4)
  make_usual_changes(tab)
  press(tab, ["Print top-up 1", "Lost: Cy Dunn, Oak, Zoo"])
  tab.resize(390, 800)
  tab.click(each("What's needed", "Cut top-up 1", "Reprint top-up 1"))
  expect not tab.overflows_horizontally(css("html"))
  tab.run_random_steps(40)
}

// Thirty classes of thirty children, who are all going on both trips.
fn large_job() -> Job {
  var job = Job { ..concert_job(), next_id: 40 }
  list = List.filled_by(30, at => "Sam Lee{at + 10}").join("\n")
  job.classes = List.filled_by(30, at => Class { id: at + 10, name: "Room {at + 1}", list })
  for edit trip in job.trips {
    trip.audience = :everyone
    trip.class_ids = job.classes.map(class => class.id)
  }

  job
}

test "900 slips to take back leave the lost slips within reach, and each can be taken back" {
  set_time_limit(3m)
  var job = large_job()
  tab = open_with(job)

  // The scripts in test/ print a school of this size. Here its copy is just put in place.
  tab.store(:local, "printed", json.encode(snapshot.of(job)))
  job.trips[1].cost = "£4"
  change_to(tab, job)
  tab.click("Top up")
  expect tab.count(css(".to-take-back li")) == 900 and tab.is_visible("900 slips")
  for width in [390, 1280] {
    tab.resize(width, 800)
    lost = tab.bounding_box(css(".lost-slips h2"))
    expect 0.0 < lost.y + lost.height - tab.bounding_box(css(".to-take-back")).y < 600.0
  }

  tab.press_in("I've taken them all back", "tab")
  expect tab.is_focused("Skip to lost slips")
  for key in ["enter", "tab"] { tab.press(key) }
  expect tab.is_focused("Find a slip by name")

  last = "Taken back: Sam Lee39, Room 30, Concert"
  expect tab.is_visible(last)
  tab.click(last)
  expect tab.count(css(".to-take-back li")) == 899 and not tab.is_visible(last)
}
