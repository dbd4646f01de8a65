// The cases for a pile for each class, on the page.
import test_tabs { BrowserTab, css, open_tab, wait }

import ./browsing { first_lines, on_paper, open_at, open_with, press, totals }
import ./fixtures { concert_job, with_class_piles }
import ./school { Class }
import ./topping { has_nothing_listed, open_printed, retype }

with test_tabs

const box = "A pile for each class"

fn toggle_box(tab: BrowserTab) { press(tab, ["Paper and cutter", box]) }

fn listed_piles(tab: BrowserTab) -> List<Text> {
  tab.click("Paper and cutter")
  tab.texts(css(".piles li"))
}

// The instructions that say which sheets to take.
fn taken_piles(tab: BrowserTab) -> List<Text> { tab.texts(css(".instructions .starts-pile")) }

const oak_and_elm: List<Text> = [
  "Take sheets 1–3 as pile A, for Oak",
  "Take sheets 4–5 as pile B, for Elm",
]

const fronts: List<Text> = [
  "4 slips for Mr Bell | Ada Lee to Zoo for £5",
  "Ben Cole to Zoo for £5 | Ada Lee to Concert for £3",
  "Cy Dunn to Zoo for £5",
  "3 slips | Ed Park to Zoo for £5",
  "Di Moss to Zoo for £5 | Ed Park to Concert for £3",
]

test "each class has its own sheets, which name it and are numbered straight through" {
  set_time_limit(120s)
  tab = open_with(concert_job())
  toggle_box(tab)
  expect listed_piles(tab) == ["Pile A, for Oak: 3 sheets", "Pile B, for Elm: 2 sheets"]
  press(tab, ["Print", "I reload the paper to print the backs", "Print 5 sheets: fronts"])
  expect first_lines(tab) == fronts
  expect on_paper(tab, ".sheet-label") == [
    "Pile A · sheet 1 of 5 · Oak",
    "Pile A · sheet 2 of 5 · Oak",
    "Pile A · sheet 3 of 5 · Oak",
    "Pile B · sheet 4 of 5 · Elm",
    "Pile B · sheet 5 of 5 · Elm",
  ]
  expect on_paper(tab, ".place")[5] == "No. 6 · sheet 4 · B1"
  tab.click("Reprint")
  expect tab.texts(css(".sheet-numbers strong")) == ["Pile A, for Oak", "Pile B, for Elm"]
}

test "the piles go in class order, and a class that has no slips has none" {
  var job = with_class_piles(concert_job())
  job.classes.reverse()
  job.classes.insert(1, Class { id: job.new_id(), name: "Ash", list: "Jo Wu #choir" })
  tab = open_with(job)
  expect listed_piles(tab) == ["Pile A, for Elm: 2 sheets", "Pile B, for Oak: 3 sheets"]
  tab.click("Cut and stack")
  expect taken_piles(tab)
    == ["Take sheets 1–2 as pile A, for Elm", "Take sheets 3–5 as pile B, for Oak"]
}

test "backs, instructions and reprints keep a pile for each class once the box is unticked" {
  set_time_limit(120s)
  tab = open_with(concert_job())
  toggle_box(tab)
  press(tab, ["Print", "I reload the paper to print the backs", "Print 5 sheets: fronts"])
  toggle_box(tab)
  tab.reload()
  expect listed_piles(tab) == ["Pile A: 5 sheets"]
  press(tab, ["Print", "Print all: backs"])
  expect first_lines(tab) == [
    "Zoo reply for Ada Lee",
    "Zoo reply for Ben Cole | Concert reply for Ada Lee",
    "Zoo reply for Cy Dunn",
    "Zoo reply for Ed Park",
    "Zoo reply for Di Moss | Concert reply for Ed Park",
  ]
  tab.click("Cut and stack")
  expect taken_piles(tab) == oak_and_elm
  press(tab, ["Reprint", "Sheet 2", "Print 1 sheet again: fronts"])
  expect first_lines(tab) == [fronts[1]]
  tab.click("Top up")
  expect has_nothing_listed(tab)
}

test "a job and a print from before there was a box keep their shared pile" {
  set_time_limit(120s)
  tab = open_printed()
  for key in ["job", "printed"] {
    saved = tab.stored(:local, key) else panic("it's been saved")
    earlier = saved.replace(`,"has_class_piles":false`, "")
    expect not earlier.contains("piles")
    tab.store(:local, key, earlier)
  }

  tab.reload()
  tab.click("Paper and cutter")
  expect not tab.is_checked(box)
  press(tab, [box, "Cut and stack"])
  expect taken_piles(tab) == ["Take sheets 1–5 as pile A", "Split the stack at the dividers"]
  tab.click("With my changes")
  expect taken_piles(tab) == oak_and_elm
  press(tab, ["As printed", "Reprint", "Sheet 2", "Print 1 sheet again"])
  expect first_lines(tab)[0] == "Ben Cole to Zoo for £5 | Di Moss to Zoo for £5"
  tab.click("Top up")
  expect has_nothing_listed(tab)
}

test "a top-up follows today's setting, and keeps it" {
  set_time_limit(120s)
  tab = open_printed()
  press(tab, ["Print", "I reload the paper to print the backs"])
  toggle_box(tab)
  retype(tab, "Oak", "Ada Lee #choir\nBen Cole\nCy Dunn\nFlo Abbot #choir")
  retype(tab, "Elm", "Di Moss\nEd Park #choir\nGus Able")
  tab.click("Print top-up 1: fronts")
  expect first_lines(tab) == [
    "2 slips for Mr Bell | Flo Abbot to Concert for £3",
    "Flo Abbot to Zoo for £5",
    "1 slip | Gus Able to Zoo for £5",
  ]
  expect on_paper(tab, ".sheet-label") == [
    "Top-up 1 · Pile A · sheet 1 of 3 · Oak",
    "Top-up 1 · Pile A · sheet 2 of 3 · Oak",
    "Top-up 1 · Pile B · sheet 3 of 3 · Elm",
  ]

  toggle_box(tab)
  tab.reload()
  press(tab, ["Top up", "Print top-up 1: backs"])
  expect first_lines(tab)
    == ["Concert reply for Flo Abbot", "Zoo reply for Flo Abbot", "Zoo reply for Gus Able"]
  tab.click("Cut top-up 1")
  expect taken_piles(tab)
    == ["Take sheets 1–2 as pile A, for Oak", "Take sheet 3 as pile B, for Elm"]
  press(tab, ["Reprint top-up 1", "Sheet 2", "Print 1 sheet again: fronts"])
  expect first_lines(tab) == ["Flo Abbot to Zoo for £5"]
}

test "the sample school takes one more sheet, and the box stays ticked" {
  set_time_limit(120s)
  tab = open_tab("/")
  tab.click("Paper and cutter")
  expect not tab.is_checked(box)
  tab.click(box)
  tab.reload()
  tab.click("Paper and cutter")
  expect tab.is_checked(box) and totals(tab) == "106 slips, 4 dividers, 20 sheets, 4 piles"
  tab.click("Cut and stack")
  expect taken_piles(tab) == [
    "Take sheets 1–4 as pile A, for 3 Oak",
    "Take sheets 5–7 as pile B, for 3 Maple",
    "Take sheets 8–14 as pile C, for 4 Willow",
    "Take sheets 15–20 as pile D, for 4 Birch",
  ]
}

test "a class that's too thick for the cutter gets more piles, and shares none" {
  tab = open_at("Paper and cutter", with_class_piles(concert_job()))
  tab.type("Sheets that it cuts at once", "2")
  tab.press("enter")
  expect listed_piles(tab)
    == ["Pile A, for Oak: 2 sheets", "Pile B, for Oak: 1 sheet", "Pile C, for Elm: 2 sheets"]
}

test "the animation puts Oak's bundle away before Elm's pile, and ends with the two bundles" {
  tab = open_with(with_class_piles(concert_job()))
  tab.set_frame_rate(4)
  press(tab, ["Cut and stack", "Set A1–A2 aside as the bundle for Oak, and recycle 1 blank piece"])
  wait(5s)
  expect tab.texts(css(".tag")) == ["Oak"] and tab.texts(css(".mat .owner")) == ["Oak divider"]
  tab.click("Next step")
  expect tab.texts(css(".caption strong")) == ["Put away the bundle for Oak"]
  tab.click("Next step")
  wait(5s)
  expect tab.texts(css(".caption strong")) == [oak_and_elm[1]]
  expect tab.texts(css(".tag")) == ["B1", "B2"]
  tab.click("Play")
  wait(20s)
  expect tab.is_visible("Step 12 of 12") and tab.is_visible("Play")
  expect tab.texts(css(".mat .owner")) == ["Oak divider", "Elm divider"]
}

test "a long class name fits a phone wherever its pile is named, and random use breaks nothing" {
  set_time_limit(3m)
  var job = with_class_piles(concert_job())
  job.classes[0].name = "Year 3 and 4 mixed class in the old library (Mrs Featherstonehaugh)"
  job.setup.cutter_limit = 2
  tab = open_with(job)
  tab.set_frame_rate(4)
  tab.resize(390, 800)
  tab.click(each("Paper and cutter", "Cut and stack", "Reprint"))
  expect not tab.overflows_horizontally(css("html"))
  tab.run_random_steps(40)
}

test "the animation carries on if another tab unticks the box as a bundle is put away" {
  var job = concert_job()
  job.setup.cutter_limit = 3
  tab = open_with(with_class_piles(job))
  tab.set_frame_rate(4)
  press(tab, ["Cut and stack", "Put away the bundle for Oak"])
  toggle_box(open_tab("/"))
  wait(5s)
  expect tab.texts(css(".caption strong")) == ["Take sheets 4–5 as pile B"]
  expect tab.texts(css(".tag")) == ["B1", "B2", "Finished"]
}
