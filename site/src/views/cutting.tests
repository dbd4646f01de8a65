import test_tabs { css, open_tab, wait }

import ../browsing { open_at, open_with, press }
import ../fixtures { small_job }

with test_tabs

test "the mat shows each stack's name and its top card, and keeps its place" {
  tab = open_at("Cut and stack", small_job())
  tab.set_frame_rate(4)
  expect tab.is_disabled("Previous step")
  expect tab.texts(css(".tag")) == ["A1", "A2", "A3", "A4"]
  expect tab.texts(css(".mat .owner"))
    == ["Oak divider", "Cy Adams, Oak", "Bea Moss, Oak", "Ann Young, Oak"]
  tab.click("Put B1 on top of B2")
  wait(5s)
  expect tab.is_visible("Step 13 of 15") and tab.is_visible("B2 starts with No. 10: Eli Shaw, Elm.")
  expect tab.texts(css(".tag")) == ["B2", "B1", "Finished"]
  tab.click("Reprint")
  tab.click("Cut and stack")
  expect tab.is_visible("Step 13 of 15")
}

test "it plays through to the bundles, can be paused, and then starts over" {
  tab = open_at("Cut and stack", small_job())
  tab.set_frame_rate(4)
  tab.click("Play")
  wait(2s)
  tab.click("Pause")
  wait(10s)
  expect tab.is_visible("Step 2 of 15")
  tab.click("Play")
  wait(40s)
  expect tab.is_disabled("Next step")
  expect tab.texts(css(".mat .owner")) == ["Oak divider", "Elm divider"]
  tab.click("Play")
  expect tab.is_visible("Step 1 of 15")
}

test "it carries on if another tab shortens the job" {
  tab = open_at("Cut and stack", small_job())
  tab.set_frame_rate(4)
  tab.click("Put B1 on top of B2")
  var job = small_job()
  job.trips.truncate(1)
  _ = open_with(job)
  wait(1s)
  expect tab.is_visible("Step 9 of 9")
}

test "once she prints again, the instructions go back to following the paper" {
  tab = open_with(small_job())
  var job = small_job()
  job.trips.truncate(1)
  press(tab, ["Print", "Print 3 sheets"])
  _ = open_with(job)
  press(tab, ["Cut and stack", "With my changes", "Print", "Print 2 sheets"])

  _ = open_with(small_job())
  tab.click("Cut and stack")
  expect tab.is_visible("Step 1 of 9")
}

test "the instructions for a new print start at their first step" {
  tab = open_at("Cut and stack", small_job())
  tab.set_frame_rate(4)
  press(tab, ["Put B1 on top of B2", "Classes"])
  tab.type("Children, one on each line", "Sam\n".repeat(7))
  press(tab, ["Print", "Print 5 sheets", "Cut and stack"])
  expect tab.texts(css(".caption small")) == ["Step 1 of 23"]
}

test "her place is kept just as long as the same sheets are on the desk" {
  (is_kept, in_other_tab, buttons) = each(
    (true, false, "Print|Print a test"),
    (true, false, "Reprint|Sheet 1|Print 1 sheet again"),
    (true, false, "Paper and cutter|Landscape"),
    (true, false, "Yes, it printed"),
    (false, false, "No, I canceled it"),
    (false, false, "Print|Print 3 sheets"),
    (false, false, "Paper and cutter|2 up|Print|Print 5 sheets"),
    (false, true, "Paper and cutter|2 up|Print|Print 5 sheets"),
  )

  tab = open_with(small_job())
  tab.set_frame_rate(4)
  press(tab, [
    "Paper and cutter",
    "2 up",
    "Print",
    "Print 5 sheets",
    "Paper and cutter",
    "4 up",
    "Print",
    "Print 3 sheets",
    "Cut and stack",
    "Put A1 on top of A2",
  ])

  used = if in_other_tab { open_tab("/") } else { tab }
  press(used, buttons.split('|').list())
  tab.click("Cut and stack")
  expect tab.count(css("li.done")) == if is_kept { 4 } else { 0 }
}

test "she's told how to cut piles that turn out to be too thick for the cutter" {
  tab = open_with(small_job())
  press(tab, ["Print", "Print 3 sheets", "Paper and cutter"])
  tab.type("Sheets that it cuts at once", "1")
  tab.click("Cut and stack")
  expect tab.is_visible("Take sheets 1–2 as pile A")
  expect tab.has_text(css("main"), "Cut at most 1 sheet at a time")
}
