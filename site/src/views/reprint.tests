import test_tabs { css }

import ../browsing { open_at, open_with, press, printed_pages }
import ../fixtures { small_job }
import ../office { Piece, describe_printer, print_on }
import ../printer { Printer }

with test_tabs

test "only the picked sheets are printed, in order and with their backs" {
  tab = open_at("Reprint", small_job())
  for number in [3, 2, 1, 2] { tab.click("Sheet {number}") }
  tab.click("Print 2 sheets again")
  expect printed_pages(tab) == ["Oak Cy Bea Ann", "Oak Cy Bea Ann", "Dev Eli", "Dev Eli"]
}

test "a child's sheet can be looked up" {
  tab = open_at("Reprint", small_job())
  tab.type("Find a child", "bea")
  expect tab.texts(css("tbody td")).join("|")
    == "Bea Moss|Oak|Zoo|4|A2|Sheet 2|Bea Moss|Oak|Pool|5|A3|Sheet 1"
  tab.click("Sheet 2, for No. 4")
  tab.click("Print 1 sheet again")
  expect printed_pages(tab) == ["Cy Bea Ann Elm", "Cy Bea Ann Elm"]
}

test "a reprint and the instructions match what was printed, unless she asks for her changes" {
  tab = open_at("Print", small_job())
  tab.click("Print 3 sheets")
  tab.click("Classes")
  tab.type("Children, one on each line", "Bea Moss\nAnn Young")
  tab.reload()
  tab.click("Cut and stack")
  expect tab.is_visible("Step 1 of 15")
  tab.click("Reprint")
  tab.click("Sheet 2")
  tab.click("Print 1 sheet again")
  expect printed_pages(tab) == ["Cy Bea Ann Elm", "Cy Bea Ann Elm"]
  tab.click("With my changes")
  tab.click("Sheet 2")
  tab.click("Print 1 sheet again")
  expect printed_pages(tab) == ["Bea Ann Elm Eli", "Bea Ann Elm Eli"]
}

// All that's on a sheet once it's cut.
fn slips_on(sheet: Piece) -> List<(List<Text>, List<Text>)> {
  sheet.slips().map(slip => (slip.read_front(), slip.read_back()))
}

test "a reprinted sheet is the same on both sides as the one that it replaces, on any printer" {
  set_time_limit(120s)
  (has_backs, printer) = each(
    (false, Printer {}),
    (false, Printer { stacks_backward: true }),
    (true, Printer { flip: :short_edge, stacks_backward: true }),
    (true, Printer { is_manual: true }),
    (true, Printer { is_manual: true, refeeds_backward: true, flip: :short_edge }),
    (true, Printer { is_manual: true, refeeds_backward: true, stacks_backward: true }),
  )

  var job = small_job()
  if not has_backs {
    for edit trip in job.trips { trip.back = "" }
  }

  tab = open_at("Print", job)
  describe_printer(tab, printer)
  originals = print_on(tab, printer, "Print 3 sheets", has_backs)
  tab.click("Classes")
  tab.type("Children, one on each line", "Bea Moss")
  press(tab, ["Reprint", "Sheet 3", "Sheet 1"])
  expect print_on(tab, printer, "Print 2 sheets again", has_backs).map(sheet => slips_on(sheet))
    == [slips_on(originals[0]), slips_on(originals[2])]
}

test "a reprint names the paper that its sheets were printed on" {
  tab = open_with(small_job())
  press(tab, ["Print", "Print 3 sheets", "Paper and cutter"])
  tab.type("Paper size", "US Letter")
  press(tab, ["Reprint", "Sheet 1"])
  expect tab.texts(css(".dialog-settings li"))
    == ["A4 paper, at 100% scale", "Two-sided, flipped on the long edge"]
  press(tab, ["With my changes", "Sheet 1"])
  expect tab.texts(css(".dialog-settings li"))[0] == "US Letter paper, at 100% scale"
}

test "a reprint whose wording would be cut off is refused" {
  var job = small_job()
  job.trips[1].back = "A line\n".repeat(60)
  tab = open_with(job)
  press(tab, ["Reprint", "Sheet 1"])
  expect tab.is_disabled("Print 1 sheet again")
}

test "a reprint's backs match its fronts, though she picked other sheets in between" {
  tab = open_with(small_job())
  press(tab, ["Print", "I reload the paper to print the backs", "Reprint", "Sheet 1"])

  press(tab, ["Print 1 sheet again: fronts", "Sheet 1", "Sheet 3"])
  tab.click("Print 1 sheet again: backs")
  expect printed_pages(tab) == ["Oak Cy Bea Ann"]
}

test "the backs that a jam left out match their fronts, after the settings were corrected" {
  tab = open_with(small_job())
  press(tab, ["Print", "I reload the paper to print the backs", "Print 3 sheets: fronts"])

  // Sheet 3 feeds first and gets its back, and then the printer stops.
  tab.click("Once reloaded, the last sheet feeds first")
  press(tab, ["Print 3 sheets: backs", "Reprint", "Sheet 1", "Sheet 2"])
  tab.click("Print 2 sheets again: backs")
  expect printed_pages(tab) == ["Cy Bea Ann Elm", "Oak Cy Bea Ann"]
}

test "a reprint's second pass names its sheets and their paper, until she has finished with them" {
  tab = open_with(small_job())
  press(tab, [
    "Print",
    "I reload the paper to print the backs",
    "Print 3 sheets: fronts",
    "Reprint",
    "Sheet 3",
    "Sheet 1",
    "Print 2 sheets again: fronts",
    "Paper and cutter",
  ])

  tab.type("Paper size", "US Letter")
  press(tab, ["Reprint", "With my changes"])
  expect tab.is_visible("Reload the new sheets 1, 3.")
  expect tab.texts(css(".dialog-settings li")) == ["A4 paper, at 100% scale", "One-sided"]
  press(tab, ["These are finished", "As printed", "Sheet 2"])
  expect tab.texts(css("button.primary"))
    == ["Print 1 sheet again: fronts", "Print 1 sheet again: backs"]
}

test "a print that she canceled doesn't take the place of the sheets on her desk" {
  tab = open_with(small_job())
  press(tab, ["Print", "Print 3 sheets", "Classes"])
  tab.type("Children, one on each line", "Bea Moss")
  press(tab, ["Print", "Print 2 sheets", "Reprint"])
  expect tab.is_visible("No, I canceled it")
  press(tab, ["No, I canceled it", "Sheet 2", "Print 1 sheet again"])
  expect printed_pages(tab) == ["Cy Bea Ann Elm", "Cy Bea Ann Elm"]
}

test "she isn't told to swap in a sheet that has other children on it" {
  tab = open_with(small_job())
  press(tab, ["Print", "Print 3 sheets", "Classes"])
  tab.type("Children, one on each line", "Bea Moss\nAnn Young\nCy Adams\nAl Abbot")
  press(tab, ["Reprint", "With my changes", "Sheet 2"])
  expect not tab.has_text(css("main"), "Swap each")
}

type Change = nothing | add_child | remove_child | reorder | drop_trip | resize | thicker_piles

test "a sheet that she's told to swap in has the same slips as the one that it replaces" {
  var job = small_job()
  tab = open_with(job)
  press(tab, ["Print", "Print 3 sheets", "Next sheet"])
  original = tab.texts(css(`[aria-label="Sheet 2, front"] text`))
  change = Change.all[each(0..Change.all.size)]
  match change {
    :nothing => {}
    :add_child => job.classes[0].list += "\nAl Abbot"
    :remove_child => job.classes[0].list = "Bea Moss\nAnn Young"
    :reorder => job.name_order = :first_name
    :drop_trip => job.trips.truncate(1)
    :resize => job.setup.slip_height = 90_000
    :thicker_piles => job.setup.cutter_limit = 3
  }

  _ = open_with(job)
  tab.click("Reprint")
  if change is not :nothing and each(false, true) { tab.click("With my changes") }
  tab.click("Sheet 2")
  is_same = tab.texts(css(`[aria-label="Sheet 2, front"] text`)) == original
  expect tab.has_text(css("main"), "Swap each for the spoiled sheet") == is_same
  expect tab.has_text(css("main"), "Cut out just the slips that you need") != is_same
}
