// Prints, presses and top-ups just as the page has saved them. Browsers still hold such texts, so
// every later version has to pass these.
import test_tabs { css }

import ./browsing { asked_about, open_saved, press, printed_pages }
import ./topping { to_print }

with test_tabs

const printer =
  `{"flip":"long_edge","is_manual":true,"stacks_backward":false,"refeeds_backward":false}`

const oak = `Ada Lee\nBen Cole\nCy Dunn`
const elm = `Di Moss\nEd Park`

// The zoo job's fields, with these two lists.
fn job_fields(oak_list: Str, elm_list: Str) -> Text {
  """
    "classes":[\{"id":1,"name":"Oak","teacher":"","list":"{oak_list}"},
    \{"id":2,"name":"Elm","teacher":"","list":"{elm_list}"}],"name_order":"last_name",
    "trips":[\{"id":3,"title":"Zoo","date":"","cost":"","deadline":"",
    "front":"\{child} to \{trip}\\nBring a coat.","back":"\{trip} reply for \{child}\\nSigned ___",
    "class_ids":[1,2],"audience":"everyone","group":""}],
    "setup":\{"paper":"a4","is_landscape":false,"slip_width":190000,"slip_height":130000,
    "margin":5000,"cutter_limit":10,"has_class_piles":false},"next_id":4
    """
}

const zoo = "\{{job_fields(oak, elm)}}"

const first_copy = """
  \{{job_fields(oak, elm)},"reading":\{"children":[[\{"first":"Ben","last":"Cole","groups":[]},
  \{"first":"Cy","last":"Dunn","groups":[]},\{"first":"Ada","last":"Lee","groups":[]}],
  [\{"first":"Di","last":"Moss","groups":[]},\{"first":"Ed","last":"Park","groups":[]}]],
  "cards":[\{"divider":0},\{"slip":[0,0,0]},\{"slip":[0,1,0]},\{"slip":[0,2,0]},\{"divider":1},
  \{"slip":[1,0,0]},\{"slip":[1,1,0]}]}}
  """

const fields_with_flo = job_fields(oak + `\nFlo Abbot`, elm)

const copy_with_flo = """
  \{{fields_with_flo},"reading":\{"children":[[\{"first":"Flo","last":"Abbot","groups":[]},
  \{"first":"Ben","last":"Cole","groups":[]},\{"first":"Cy","last":"Dunn","groups":[]},
  \{"first":"Ada","last":"Lee","groups":[]}],
  [\{"first":"Di","last":"Moss","groups":[]},\{"first":"Ed","last":"Park","groups":[]}]],
  "cards":[\{"divider":0},\{"slip":[0,0,0]},\{"slip":[0,1,0]},\{"slip":[0,2,0]},\{"slip":[0,3,0]},
  \{"divider":1},\{"slip":[1,0,0]},\{"slip":[1,1,0]}]}}
  """

const empty_ledger = `{"top_ups":[],"is_unconfirmed":false,"ticks":[],"taken_back":[]}`

// Top-up 1 replaced Ben's lost slip, and came out.
const ledger_with_ben = """
  \{"top_ups":[\{"source":\{{job_fields("", "")},
  "reading":\{"children":[[\{"first":"Ben","last":"Cole","groups":[]}],[]],
  "cards":[\{"divider":0},\{"slip":[0,0,0]}],"top_up":1}},"lost":[\{"position":1}],
  "first_pass":{printer}}],"is_unconfirmed":false,"ticks":[],"taken_back":[]}
  """

const second_sheet = """
  \{"job":{first_copy},"numbers":[2],"printer":{printer}}
  """

test "two saved presses are taken back, to a print with its top-up and its unfinished reprint" {
  set_time_limit(120s)
  replaced = """
    [\{"job":{first_copy},"first_pass":{printer},"ledger":{ledger_with_ben},
    "reprint":{second_sheet},"repeats":1}]
    """

  tab = open_saved([
    ("job", "\{{fields_with_flo}}"),
    ("printer", printer),
    ("printed", copy_with_flo),
    ("first_pass", printer),
    ("top_ups", empty_ledger),
    ("reprint_fronts", "null"),
    ("earlier_prints", replaced),
  ])

  tab.click("Reprint")
  expect tab.has_text(css(".version"), "This is the latest of 2 presses of Print")
  for _ in 0..2 {
    expect asked_about(tab) == "6 slips on 4 sheets"
    tab.click("No, I canceled it")
  }

  expect asked_about(tab) is none
  tab.click("Print 1 sheet again: backs")
  expect printed_pages(tab) == ["Ben Di"]
  press(tab, ["Top up", "Print top-up 1: backs"])
  expect printed_pages(tab) == ["Oak Ben"]
  expect to_print(tab) == ["Flo Abbot, Oak, Zoo, new"] and tab.is_visible("Print top-up 2: fronts")
}

test "a top-up's saved reprint gets its backs" {
  set_time_limit(120s)
  reprint = `"reprint":{"numbers":[1],"printer":` + printer + `},"lost"`
  tab = open_saved([
    ("job", zoo),
    ("printer", printer),
    ("printed", first_copy),
    ("top_ups", ledger_with_ben.replace(`"lost"`, reprint)),
  ])

  press(tab, ["Top up", "Reprint top-up 1", "Print 1 sheet again: backs"])
  expect tab.is_visible("Reload the new sheet 1.") and printed_pages(tab) == ["Oak Ben"]
}

const empty_copy = """
  \{"classes":[],"name_order":"last_name","trips":[],"setup":\{"paper":"a4","is_landscape":false,
  "slip_width":95000,"slip_height":85000,"margin":8000,"cutter_limit":10,"has_class_piles":false},
  "next_id":1,"reading":\{"children":[],"cards":[]}}
  """

test "a saved copy of an empty job isn't a print, so the next print is her first" {
  tab = open_saved([("job", zoo), ("printed", empty_copy)])
  tab.click("Top up")
  expect tab.has_text(css(".empty"), "Print the slips first.")
  press(tab, ["Print", "Print 4 sheets"])
  expect asked_about(tab) is none
}

test "going back to a saved copy of an empty job leaves no print, and brings its reprint back" {
  tab = open_saved([
    ("job", zoo),
    ("printer", printer),
    ("printed", first_copy),
    ("earlier_prints", "[\{\"job\":{empty_copy},\"reprint\":{second_sheet}}]"),
  ])

  press(tab, ["Top up", "No, I canceled it"])
  expect tab.has_text(css(".empty"), "Print the slips first.")
  tab.click("Reprint")
  expect tab.is_visible("Reload the new sheet 2.")
}

test "a saved copy whose names have notes is still just what its job gives" {
  list = `Ada Lee\nBen Cole (left)\n(1) Cy Dunn`
  printed = first_copy
    .replace(oak, list)
    .replace(`"Cole","groups":[]`, `"Cole (left)","groups":[],"without_notes":["Ben","Cole"]`)
    .replace(`"Dunn","groups":[]`, `"Dunn","groups":[],"without_notes":["Cy","Dunn"]`)

  tab = open_saved([("job", zoo.replace(oak, list)), ("printed", printed)])
  tab.click("Reprint")
  expect tab.is_visible("Ben Cole (left)") and tab.count(css(".version")) == 0
}
