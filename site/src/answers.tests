// What a press of the main Print button replaces, and what each answer about it brings back.
import test_tabs { BrowserTab, css, wait }

import ./browsing { asked_about, change_to, open_with, press, printed_pages }
import ./fixtures { zoo_job }
import ./topping { to_print }

with test_tabs

fn open_for_two_passes() -> BrowserTab {
  tab = open_with(zoo_job())
  press(tab, ["Print", "I reload the paper to print the backs"])
  tab
}

fn add_to_oak(tab: BrowserTab, lines: Str) {
  tab.click("Classes")
  tab.type("Children, one on each line", "{tab.value("Children, one on each line")}\n{lines}")
  tab.click("Print")
}

// Picks sheet 2, and presses the only button for backs.
fn second_back(tab: BrowserTab) -> List<Text> {
  press(tab, ["Print", "Reprint", "Sheet 2", "Print 1 sheet again: backs"])
  printed_pages(tab)
}

fn has_unfinished_reprint(tab: BrowserTab) -> Bool {
  tab.click("Reprint")
  tab.is_visible("Reload the new sheet 2.")
}

test "a new print ends an unfinished reprint, which comes back if the print was canceled" {
  set_time_limit(120s)
  (answer, is_back, children) =
    each(("Yes, it printed", false, "Flo Elm"), ("No, I canceled it", true, "Ben Di"))
  tab = open_for_two_passes()
  press(tab, ["Print 4 sheets: fronts", "Print 4 sheets: backs", "Reprint", "Sheet 2"])
  press(tab, ["Print 1 sheet again: fronts", "Print 1 sheet again: backs"])
  expect printed_pages(tab) == ["Ben Di"]
  add_to_oak(tab, "Flo Abbot\nGus Able")
  press(tab, ["Print 5 sheets: fronts", answer])
  for _ in 0..2 {
    expect second_back(tab) == [children]
    expect has_unfinished_reprint(tab) == is_back
    tab.reload()
  }
}

test "a print that only ends a reprint is asked about too, even if it's the first" {
  set_time_limit(120s)
  tab = open_for_two_passes()
  if each(false, true) { tab.click("Print 4 sheets: fronts") }
  press(tab, ["Reprint", "Sheet 2", "Print 1 sheet again: fronts"])
  press(tab, ["Print", "Print 4 sheets: fronts"])
  expect not has_unfinished_reprint(tab)
  tab.click("No, I canceled it")
  expect has_unfinished_reprint(tab) and second_back(tab) == ["Ben Di"]
}

test "a reprint of a canceled print's sheet goes with that print" {
  set_time_limit(120s)
  tab = open_for_two_passes()
  tab.click("Print 4 sheets: fronts")
  add_to_oak(tab, "Flo Abbot")
  press(tab, ["Print 4 sheets: fronts", "Reprint", "Sheet 2", "Print 1 sheet again: fronts"])
  tab.click("No, I canceled it")
  expect second_back(tab) == ["Ben Di"]
}

// The first print came out, and so did one with Flo, which she hasn't answered for.
fn open_unanswered() -> BrowserTab {
  tab = open_for_two_passes()
  tab.click("Print 4 sheets: fronts")
  add_to_oak(tab, "Flo Abbot")
  tab.click("Print 4 sheets: fronts")
  tab
}

test "a double-click is one answer, and she's then asked about the press before" {
  set_time_limit(120s)
  (answer, children, missing) = each(
    ("Yes, it printed", "Flo Elm", "Gus Able, Oak, Zoo, new"),
    ("No, I canceled it", "Ben Di", "Flo Abbot, Oak, Zoo, new | Gus Able, Oak, Zoo, new"),
  )

  tab = open_unanswered()
  add_to_oak(tab, "Gus Able")
  tab.click("Print 5 sheets: fronts")
  tab.double_click("No, I canceled it")
  expect asked_about(tab) == "6 slips on 4 sheets"
  wait(2s)
  tab.click(answer)
  expect asked_about(tab) is none and second_back(tab) == [children]
  tab.click("Top up")
  expect to_print(tab).join(" | ") == missing
}

test "canceling a press that repeated an unanswered print leaves that print to answer for" {
  set_time_limit(120s)
  tab = open_unanswered()
  tab.click("Print 4 sheets: fronts")
  expect tab.has_text(css(".version"), "This is the latest of 2 presses of Print")
  tab.click("No, I canceled it")
  expect asked_about(tab) == "6 slips on 4 sheets"
  expect not tab.has_text(css(".version"), "This is the latest of")
  tab.click("Yes, it printed")
  expect second_back(tab) == ["Flo Elm"]
  tab.click("Top up")
  expect to_print(tab).is_empty()
}

test "however often she repeats a press and cancels it, she can go back to the print before" {
  set_time_limit(120s)
  tab = open_unanswered()
  for _ in 0..12 { tab.click("Print 4 sheets: fronts") }
  for _ in 0..=12 {
    expect asked_about(tab) == "6 slips on 4 sheets"
    tab.click("No, I canceled it")
  }

  expect asked_about(tab) is none and second_back(tab) == ["Ben Di"]
}

test "she can go back through the ten latest prints, and no further" {
  set_time_limit(3m)
  fronts = css("button.primary", showing: ": fronts")
  tab = open_for_two_passes()
  tab.click(fronts)
  for _ in 0..11 {
    add_to_oak(tab, "Sam Young")
    tab.click(fronts)
  }

  expect asked_about(tab) == "16 slips on 9 sheets"
  expect tab.has_text(css(".version"), "This is the latest of 10 presses of Print")
  for _ in 0..9 { tab.click("No, I canceled it") }
  expect asked_about(tab) == "7 slips on 5 sheets"
  press(tab, ["No, I canceled it", "Print all: backs"])
  expect asked_about(tab) is none
  expect printed_pages(tab) == ["Oak Sam", "Ben Elm", "Cy Di", "Ada Ed"]
  tab.click("Top up")
  expect tab.is_visible("Top-up 1 has 10 slips on 6 sheets")
}

test "canceling a first print that ended a reprint leaves nothing printed" {
  set_time_limit(120s)
  tab = open_for_two_passes()
  press(tab, ["Reprint", "Sheet 2", "Print 1 sheet again: fronts"])
  press(tab, ["Print", "Print 4 sheets: fronts", "No, I canceled it"])
  for _ in 0..2 {
    tab.click("Print")
    expect tab.texts(css("button.primary")) == ["Print 4 sheets: fronts"]
    tab.click("Top up")
    expect tab.has_text(css(".empty"), "Print the slips first.")
    tab.reload()
  }
}

type Deed = print(is_changed: Bool) | answer(came_out: Bool, is_double: Bool) | reload

type Deeds = List<Deed> where it.size <= 7

test "each answer is about the latest press that has none, whatever she pressed before" (
  deeds: Deeds,
) {
  set_time_limit(120s)
  var job = zoo_job()
  tab = open_for_two_passes()
  fronts = css("button.primary", showing: ": fronts")
  tab.click(fronts)

  // Each change adds a child, so a print is known by its number of slips.
  var due = 5, settled = 5, unanswered = List<Int>()
  for deed in [Deed.print(true)] + deeds {
    match deed {
      :print(is_changed) => {
        if is_changed {
          job.classes[0].list += "\nSam"
          due += 1
          change_to(tab, job)
        }

        tab.click(fronts)
        if due != settled or not unanswered.is_empty() { unanswered.push(due) }
      }
      :answer(came_out, is_double) => {
        latest = unanswered.pop() else continue
        button = if came_out { "Yes, it printed" } else { "No, I canceled it" }
        if is_double { tab.double_click(button) } else { tab.click(button) }
        if came_out {
          settled = latest
          unanswered.clear()
        }
      }
      :reload => {
        tab.reload()
        tab.click("Print")
      }
    }

    expect asked_about(tab).map(size => "{size.cut(' ').0}") == unanswered.last().map(it => "{it}")
  }

  // Each slip's back has an owner, and so have the two dividers'.
  tab.click(css("button.primary", showing: ": backs"))
  expect tab.count(css(".page .owner")) == (unanswered.last() else settled) + 2
}
