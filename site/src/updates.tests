// What's been printed outlasts an update of the page.
import test_tabs { BrowserTab, css }

import ./browsing {
  change_to, on_paper, open_saved, open_with, press, printed_pages, totals, update,
}
import ./fixtures { small_job }
import ./job { Job, Setup }
import ./school { Trip }
import ./topping { to_print, to_take_back }

with test_tabs

test "backs and a reprint are for the children on the fronts, though an update reorders them" {
  var job = small_job()
  job.classes.truncate(1)
  job.trips.truncate(1)
  job.classes[0].list = "Ada Lee - #choir\nBen Cole\nCy Dunn\nDi Moss\nEd Park"
  job.setup = Setup { slip_width: 190_000, slip_height: 140_000, cutter_limit: 10 }
  tab = open_with(job)
  press(tab, ["Print", "I reload the paper to print the backs", "Print 3 sheets: fronts"])

  expect printed_pages(tab) == ["Oak Ada", "Ben Di", "Cy Ed"]
  update(tab, "Ada Lee - #choir", "Ada Abbot #choir")
  tab.click("Print")
  expect tab.has_text(
    css(".alert"),
    "An update has changed how your lists are read since the fronts",
  )
  tab.click(css("button", showing: ": backs"))
  expect printed_pages(tab) == ["Oak Ada", "Ben Di", "Cy Ed"]
  press(tab, ["Reprint", "Sheet 2", "Print 1 sheet again: fronts"])
  expect printed_pages(tab) == ["Ben Di"]
  tab.click("As read now")
  expect tab.has_text(css(".version"), "they may not match the ones that you printed")
  press(tab, ["Sheet 2", "Print 1 sheet again: fronts"])
  expect printed_pages(tab) == ["Ada Di"]
}

// The small job, but only Bea goes to the pool.
fn pool_for_bea_job() -> Job {
  var job = small_job()
  job.classes[0].list = "Bea Moss #choir\nAnn Young\nCy Adams"
  job.trips[1] = Trip { ..job.trips[1], audience: :only_group, group: "CHOIR" }
  job
}

// Each way that a later version could make something else of the same job.
table Misreading | typed: Str  | meant: Str {
  refiled        | "Ann Young" | "Young Ann"
  respelled      | "Cy Adams"  | "Cyrus Adams"
  dropped        | "Cy Adams"  | "-"
  parted         | "Ann Young" | `Ann\nYoung\nYoung`
  joined         | "Ann Young" | "Ann Young #choir"
  left           | " #choir"   | ""
  other_group    | "CHOIR"     | "chorus"
  other_order    | "last_name" | "first_name"
}

// All that's written on the pages that a button sends.
fn words_sent_by(tab: BrowserTab, button: Str) -> List<Text> {
  tab.click(button)
  words = on_paper(tab, "text")
  expect not words.is_empty()
  words
}

fn backs_in(card: Str) -> Text { css("{card} button", showing: ": backs") }

// What the page gives her for the sheets of the main print.
fn for_main_print(tab: BrowserTab) -> List<List<Text>> {
  tab.click("Print")
  backs =
    words_sent_by(tab, backs_in(`:is([aria-label="All sheets"], [aria-label="Earlier backs"])`))
  tab.click("Cut and stack")
  cutting = tab.texts(css(".instructions li")) + tab.texts(css(".mat text"))
  press(tab, ["Reprint", "Sheet 1"])
  places = tab.texts(css("tbody td"))
  missed_backs = words_sent_by(tab, "Print 1 sheet again: backs")
  fronts = words_sent_by(tab, "Print 1 sheet again: fronts")
  tab.click("These are finished")
  [backs, cutting, places, missed_backs, fronts]
}

test "every kept copy gives what it did before an update, however that reads the same lines" {
  set_time_limit(120s)
  misreading = Misreading.all[each(0..Misreading.all.size)]
  var job = pool_for_bea_job()
  tab = open_with(job)
  press(tab, ["Print", "I reload the paper to print the backs", "Print 2 sheets: fronts"])

  earlier = for_main_print(tab)
  job.classes[1].list += "\nFay Tan"
  change_to(tab, job)
  press(tab, ["Print", "Print 3 sheets: fronts", "Print a test: fronts"])
  test_backs = words_sent_by(tab, "Print a test: backs")
  latest = for_main_print(tab)
  press(tab, ["Sheet 2", "Print 2 sheets again: fronts"])
  reprint_backs = words_sent_by(tab, "Print 2 sheets again: backs")

  update(tab, misreading.typed, misreading.meant)
  tab.click("Reprint")
  expect words_sent_by(tab, "Print 2 sheets again: backs") == reprint_backs
  press(tab, ["These are finished", "Print"])
  expect words_sent_by(tab, "Print a test: backs") == test_backs
  expect for_main_print(tab) == latest
  tab.click("No, I canceled it")
  expect for_main_print(tab) == earlier
}

// A job as it was saved before a copy had a reading. An early copy is just the same text.
const early_job = """
  \{"classes":[\{"id":1,"name":"Oak","teacher":"","list":"Cy Dunn\\nAda Lee\\nBen Cole"}],
  "name_order":"last_name","trips":[\{"id":2,"title":"Zoo","date":"","cost":"","deadline":"",
  "front":"Hello","back":"Reply","class_ids":[1],"audience":"everyone","group":""}],
  "setup":\{"paper":"a4","is_landscape":false,"slip_width":190000,"slip_height":140000,
  "margin":8000,"cutter_limit":10},"next_id":3}
  """

const early_printer =
  `{"flip":"long_edge","is_manual":true,"stacks_backward":false,"refeeds_backward":false}`

fn open_early_job(slots: [(Str, Str)]) -> BrowserTab {
  open_saved([("job", early_job), ("printer", early_printer)] + slots)
}

fn steps_with_notice(tab: BrowserTab) -> List<Text> {
  var found = List<Text>()
  for step in ["Print", "Cut and stack", "Reprint"] {
    tab.click(step)
    if tab.has_text(css("main"), "An earlier version of this page printed these sheets") {
      expect tab.has_text(css(".early-copy"), "Compare the names with your sheets first.")
      found.push(step)
    }
  }

  found
}

test "an early copy opens, and says what it is until the job is printed again" {
  tab = open_early_job([("printed", early_job), ("first_pass", early_printer)])
  expect totals(tab) == "3 slips, 1 divider, 2 sheets, 1 pile"
  expect steps_with_notice(tab) == ["Print", "Cut and stack", "Reprint"]
  press(tab, ["Print", "Print 2 sheets: backs"])
  expect printed_pages(tab) == ["Oak Cy", "Ben Ada"]
  expect steps_with_notice(tab).size == 3
  press(tab, ["Print", "Print 2 sheets: fronts"])
  expect steps_with_notice(tab).is_empty()
  tab.click("No, I canceled it")
  expect steps_with_notice(tab).size == 3
}

test "the notice goes with an early copy's sheets, and not with her changes" {
  tab = open_early_job([("printed", early_job)])
  tab.store(:local, "job", early_job.replace("Cy Dunn", "Di Moss"))
  expect steps_with_notice(tab) == ["Print", "Cut and stack", "Reprint"]
  tab.click("With my changes")
  expect steps_with_notice(tab) == ["Print"]
  tab.store(:local, "job", early_job)
  expect steps_with_notice(tab) == ["Print", "Cut and stack", "Reprint"]
}

test "early copies of a test and a reprint say what they are, beside their backs" {
  (slot, step, backs) = each(
    ("test_fronts", "Print", "Print a test: backs"),
    ("reprint_fronts", "Reprint", "Print 2 sheets again: backs"),
  )

  tab = open_early_job([
    (slot, "\{\"job\":{early_job},\"numbers\":[1,2],\"printer\":{early_printer}}"),
  ])
  expect steps_with_notice(tab) == [step]
  press(tab, [step, backs])
  expect printed_pages(tab) == ["Oak Cy", "Ben Ada"]
}

test "an early copy says what it is once she goes back to it" {
  tab = open_early_job([])
  press(tab, ["Print", "Print 2 sheets: fronts"])
  tab.store(:local, "earlier_prints", "[\{\"job\":{early_job}}]")
  expect steps_with_notice(tab).is_empty()
  tab.click("No, I canceled it")
  expect steps_with_notice(tab) == ["Print", "Cut and stack", "Reprint"]
}

test "a reprint outlasts going back from a print that an earlier version sent, and didn't end it" {
  tab = open_early_job([
    ("printed", early_job.replace("Cy Dunn", "Di Moss")),
    ("earlier_prints", "[\{\"job\":{early_job}}]"),
    ("reprint_fronts", "\{\"job\":{early_job},\"numbers\":[2],\"printer\":{early_printer}}"),
  ])

  press(tab, ["Reprint", "No, I canceled it", "Print 1 sheet again: backs"])
  expect printed_pages(tab) == ["Ben Ada"]
}

test "a reprint from an early copy has its own backs, after a later update" {
  tab = open_early_job([("printed", early_job)])
  press(tab, ["Reprint", "Sheet 2", "Print 1 sheet again: fronts"])
  expect printed_pages(tab) == ["Ben Ada"]
  update(tab, "Ada Lee", "Ada Abbot")
  press(tab, ["Reprint", "Print 1 sheet again: backs"])
  expect printed_pages(tab) == ["Ben Ada"]
}

test "an early copy's sheets keep their order, in which marks after a name counted" {
  marked = early_job.replace("Cy Dunn", "Zoe Lee").replace("Ada Lee", "Ada Lee -")
  tab = open_early_job([("printed", marked), ("job", marked)])
  press(tab, ["Print", "Print all: backs"])
  expect printed_pages(tab) == ["Oak Zoe", "Ben Ada"]
  press(tab, ["Reprint", "Sheet 2", "Print 1 sheet again: fronts"])
  expect printed_pages(tab) == ["Ben Ada"]
  press(tab, ["Print", "Print 2 sheets: fronts"])
  expect printed_pages(tab) == ["Oak Ada", "Ben Zoe"]
}

// This is how a copy is saved today, so every later version has to pass this.
test "a saved reading is followed, though no version would read the list that way" {
  reading = """
    "reading":\{"children":[[\{"first":"Ada","last":"Lee"},\{"first":"Cy","last":"Dunn"},
    \{"first":"Ben","last":"Cole"}]],"cards":[\{"divider":0},\{"slip":[0,0,0]},\{"slip":[0,2,0]}]}
    """

  tab = open_early_job([("printed", early_job.replace(`"next_id"`, reading + `,"next_id"`))])
  expect steps_with_notice(tab).is_empty()
  press(tab, ["Print", "Print all: backs"])
  expect printed_pages(tab) == ["Oak Ben", "Ada"]
}

test "an early copy can be topped up, with its warning" {
  set_time_limit(120s)
  tab = open_early_job([("printed", early_job), ("job", early_job.replace("Cy Dunn", "Di Moss"))])
  tab.click("Top up")
  expect to_print(tab) == ["Di Moss, Oak, Zoo, new"]
  expect to_take_back(tab) == "Oak | Cy Dunn | Zoo, from the main print"
  tab.click("Print top-up 1: fronts")
  expect printed_pages(tab) == ["Oak Di"]
  expect tab.has_text(css(".early-copy"), "Compare the names with your sheets first.")
  expect steps_with_notice(tab) == ["Print", "Cut and stack", "Reprint"]
}

test "what's out goes by the children who were printed, though an update reads them differently" {
  set_time_limit(120s)
  tab = open_with(pool_for_bea_job())
  press(tab, ["Print", "Print 2 sheets"])
  update(tab, "Cy Adams", "Cyrus Adams")
  tab.click("Top up")
  expect to_print(tab) == ["Cyrus Adams, Oak, Zoo, new"] and tab.count(css(".early-copy")) == 0
  expect to_take_back(tab) == "Oak | Cy Adams | Zoo, from the main print"
}

// This is how a ledger is saved today, so every later version has to pass this.
test "a saved ledger is followed" {
  set_time_limit(120s)
  reading = """
    "reading":\{"children":[[\{"first":"Ben","last":"Cole"},\{"first":"Di","last":"Moss"}]],
    "cards":[\{"divider":0},\{"slip":[0,0,0]},\{"slip":[0,1,0]}],"top_up":1}
    """
  ledger = """
    \{"top_ups":[\{"source":{early_job.replace(`"next_id"`, reading + `,"next_id"`)},
    "lost":[\{"position":1}]}],"is_unconfirmed":false,"ticks":[\{"top_up":1,"position":1}],
    "taken_back":[\{"position":3}]}
    """

  tab = open_early_job([("printed", early_job), ("top_ups", ledger)])
  tab.click("Top up")
  expect to_print(tab) == ["Ben Cole, Oak, Zoo, lost", "Ada Lee, Oak, Zoo, new"]
  expect to_take_back(tab) == "Oak | Di Moss | Zoo, from top-up 1"
  expect tab.is_visible("Print top-up 2: fronts")
}

// This is how a copy with a pile for each class is saved today, so every later version has to pass
// this.
test "a saved copy keeps a pile for each class, and more for one that's too thick" {
  set_time_limit(120s)
  reading = """
    "reading":\{"children":[[\{"first":"Di","last":"Moss"},\{"first":"Ed","last":"Park"}],
    [\{"first":"Ben","last":"Cole"},\{"first":"Cy","last":"Dunn"},\{"first":"Ada","last":"Lee"},
    \{"first":"Jo","last":"Wu"}]],"cards":[\{"divider":0},\{"slip":[0,0,0]},\{"slip":[0,1,0]},
    \{"divider":1},\{"slip":[1,0,0]},\{"slip":[1,1,0]},\{"slip":[1,2,0]},\{"slip":[1,3,0]}]}
    """
  printed = early_job
    .replace(`"classes":[`, `"classes":[{"id":3,"name":"Elm"},`)
    .replace(`"cutter_limit":10`, `"cutter_limit":2,"has_class_piles":true`)
    .replace(`"next_id"`, reading + `,"next_id"`)

  tab = open_early_job([("printed", printed)])
  press(tab, ["Print", "Print all: backs"])
  expect printed_pages(tab) == ["Elm Ed", "Di", "Oak Cy", "Ben Ada", "Jo"]
}
