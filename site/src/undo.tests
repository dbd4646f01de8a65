// Ctrl+Z gives text that a field has had, or changes nothing.
import json
import test_tabs { BrowserTab, css }

import ./browsing { change_to, open_with, press }
import ./fixtures { zoo_job }
import ./job { Job, Setup }
import ./school { Class, Trip }

with test_tabs

const list_field = "Children, one on each line"
const front_field = "Wording on the front"

// Asking for the layout moves a test to Chromium, whose undo steps these are about.
fn open_in_chromium(step: Str, job: Job = zoo_job()) -> BrowserTab {
  tab = open_with(job)
  _ = tab.bounding_box(css("main"))
  tab.click(step)
  tab
}

fn paste_for_oak(tab: BrowserTab) {
  tab.click("Paste a spreadsheet…")
  tab.paste(
    "A row for each child, with their name and class",
    "Name\tClass\tTeacher\nGus Able\tOak\tDr Orr\nHal Ito\tOak",
  )
  tab.click("Use these lists")
}

test "Ctrl+Z doesn't add a list that she typed over to one that she pasted" {
  tab = open_in_chromium("Classes")
  tab.type(list_field, "Flo Abbot")
  paste_for_oak(tab)
  for _ in 0..3 {
    tab.press("ctrl+z")
    expect tab.value(list_field) == "Gus Able\nHal Ito\n"
  }
}

test "Ctrl+Z doesn't add wording that she typed over to a field that she inserted" {
  tab = open_in_chromium("Trips")
  tab.type(front_field, "Dear ")
  tab.click("Insert child on the front")
  for _ in 0..2 {
    tab.press("ctrl+z")
    wording = tab.value(front_field)
    expect `Dear {child}`.starts_with(wording) or wording == zoo_job().trips[0].front
  }
}

test "Ctrl+Z still undoes her typing, as far back as the text that the page put there" {
  tab = open_in_chromium("Classes")
  paste_for_oak(tab)
  tab.type(list_field, "Flo Abbot")
  for _ in 0..3 { tab.press("ctrl+z") }
  expect tab.value(list_field) == "Gus Able\nHal Ito\n"
}

test "Ctrl+Z doesn't undo a number that she has entered, and the focus stays in its field" {
  limit_field = "Sheets that it cuts at once"
  tab = open_in_chromium("Paper and cutter")
  tab.type("Width (mm)", "95")
  tab.press("tab")
  for key in ["8", "5"] { tab.press(key) }
  tab.click(limit_field)
  for key in ["ctrl+a", "7", "enter", "ctrl+z"] { tab.press(key) }
  expect tab.is_focused(limit_field) and tab.value(limit_field) == "7"
  expect tab.is_visible("6 to a sheet, 2 across and 3 down")
  expect json.decode<Job>(tab.stored(:local, "job") else "").setup
    == Setup { ..zoo_job().setup, slip_width: 95_000, slip_height: 85_000, cutter_limit: 7 }
}

// Every field for text or a number has something in it, and `other_job` has something else.
fn full_job() -> Job {
  var job = zoo_job()
  job.classes[0].teacher = "Mr Bell"
  job.trips[0] = Trip {
    ..job.trips[0],
    date: "3 May",
    cost: "£5",
    deadline: "Friday",
    audience: :except_group,
    group: "choir",
  }

  job
}

fn other_job() -> Job {
  var job = full_job()
  job.classes[0] = Class { id: 1, name: "Ash", teacher: "Ms Ito", list: "Jo Wu" }
  job.trips[0] = Trip {
    ..job.trips[0],
    title: "Farm",
    date: "4 June",
    cost: "£6",
    deadline: "Monday",
    front: "Come",
    back: "Reply",
    group: "band",
  }

  job.setup = Setup { cutter_limit: 4 }
  job
}

// Each way that a field's text can change without her typing in it.
table Change | step: Str {
  classes    | "Classes"
  trips      | "Trips"
  setup      | "Paper and cutter"
  paste      | "Classes"
  unpaste    | "Classes"
  insert     | "Trips"
  divide     | "Paper and cutter"
  unit       | "Paper and cutter"
  refusal    | "Paper and cutter"
}

const any_field = "main label:has(> input:not([type]), > textarea)"

test "undoing and redoing give each field text that it has had, whatever changed it" {
  set_time_limit(120s)
  change = Change.all[each(0..Change.all.size)]
  is_retyped = each(false, true)
  tab = open_in_chromium(change.step, job: full_job())
  if change is :unpaste { paste_for_oak(tab) }
  labels = tab.texts(css(any_field))
  var had = Map.of(labels, label => (label, [tab.value(label)] + List<Text>()))
  expect had.size >= 3
  for label in labels {
    tab.press_in(label, "ctrl+a")
    tab.press("backspace")
    had[label].push("")
    if is_retyped or change is :refusal {
      tab.press("7")
      had[label].push("7")
    }
  }

  tab.click(css(".masthead h1"))
  match change {
    :classes | :trips | :setup => change_to(tab, other_job())
    :paste => paste_for_oak(tab)
    :unpaste => tab.click("Undo")
    :insert => press(tab, ["Insert child on the back", "Insert class on the front"])
    :divide => tab.click("6 up")
    :unit => tab.click("in")
    :refusal => {}
  }

  // A field's label has its unit, which may have changed.
  now = tab.texts(css(any_field))
  for at, label in labels { had[label].push(tab.value(now[at])) }
  for key in ["ctrl+z", "ctrl+shift+z"] {
    for _ in 0..2 * labels.size + 2 {
      tab.press(key)
      for at, label in labels { expect had[label].has(tab.value(now[at])) }
    }
  }
}
