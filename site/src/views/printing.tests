import test_tabs { BrowserTab, css }

import ../browsing { open_at, open_with, press, printed_pages }
import ../fixtures { small_job }
import ../office { describe_printer, is_near, print_backs, print_fronts }
import ../printer { Printer }

with test_tabs

const first = "Oak Cy Bea Ann"
const second = "Cy Bea Ann Elm"
const third = "Dev Eli"

test "each front is followed by its back, in the order that the printer needs" {
  tab = open_at("Print", small_job())
  tab.click("Print 3 sheets")
  expect printed_pages(tab) == [first, first, second, second, third, third]
  tab.click("With the fronts up, its last sheet is on top")
  tab.click("Print a test")
  expect printed_pages(tab) == [second, second, first, first]
}

test "the first card's back is printed where the flip puts it" {
  (flip, place) = each(
    ("Long edge", "translate(105 28.5) rotate(0 45 60)"),
    ("Short edge", "translate(15 148.5) rotate(180 45 60)"),
  )

  tab = open_at("Print", small_job())
  tab.type("The paper is flipped on its", flip)
  expect tab.is_visible("Two-sided, flipped on the {flip.lower_ascii()}")
  tab.click("Print 3 sheets")
  tab.set_printing(true)
  expect tab.attribute(css(".page:nth-child(1) .cell:first-child"), "transform")
    == "translate(15 28.5) rotate(0 45 60)"
  expect tab.attribute(css(".page:nth-child(2) .cell:first-child"), "transform") == place
  expect tab.texts(css(".page:nth-child(6) .wording text"))
    == ["Zoo reply for Dev Rao", "Zoo reply for Eli Shaw"]
  expect tab.texts(css(".page:nth-child(6) .place"))
    == ["No. 9 · sheet 3 · B1", "No. 10 · sheet 3 · B2"]
  expect tab.texts(css(".page:nth-child(5) .sheet-label")) == ["Pile B · sheet 3 of 3"]
}

test "backs match the fronts that were printed, though a child was added in between" {
  tab = open_at("Print", small_job())
  tab.click("I reload the paper to print the backs")
  tab.click("Once reloaded, the last sheet feeds first")
  tab.click("Print 3 sheets: fronts")
  expect printed_pages(tab) == [third, second, first]
  tab.click("Classes")
  tab.type("Children, one on each line", "Bea Moss\nAnn Young\nCy Adams\nNew Boy")
  tab.reload()
  tab.click("Print")
  expect tab.has_text(css(".alert"), "The backs will match those fronts")
  tab.click("Print all: backs")
  expect printed_pages(tab) == [first, second, third]
}

test "slips that have no backs are printed on one side" {
  var job = small_job()
  for edit trip in job.trips { trip.back = "" }
  tab = open_at("Print", job)
  expect tab.is_visible("One-sided")
  tab.click("Print 3 sheets")
  expect printed_pages(tab) == [first, second, third]
}

test "wording that would be cut off can't be printed" {
  var job = small_job()
  job.trips[1].front = "A line\n".repeat(60)
  tab = open_at("Print", job)
  expect tab.is_disabled("Print 3 sheets")
  expect tab.has_text(css(".alert"), "The front of Pool is too long for 3 slips.")
}

// Prints the fronts of the small job, for a printer that's reloaded by hand.
fn open_between_passes() -> BrowserTab {
  tab = open_at("Print", small_job())
  tab.click("I reload the paper to print the backs")
  tab.click("Print 3 sheets: fronts")
  tab
}

fn advice_beside(tab: BrowserTab, card: Str) -> List<Text> {
  tab.texts(css(`[aria-label="` + card + `"] .dialog-settings li`))
}

test "each pass names the paper that it's sent for, though the paper was changed in between" {
  tab = open_between_passes()
  tab.click("Paper and cutter")
  tab.type("Paper size", "US Letter")
  tab.click("Print")
  expect advice_beside(tab, "Earlier backs") == ["A4 paper, at 100% scale", "One-sided"]
  expect advice_beside(tab, "All sheets") == ["US Letter paper, at 100% scale", "One-sided"]
  expect is_near(print_fronts(tab, "Print all: backs")[0].edges.width(), 210.0)
  expect is_near(print_fronts(tab, "Print 3 sheets: fronts")[0].edges.width(), 215.9)
  expect advice_beside(tab, "Earlier backs").is_empty()
}

type Change = too_wordy | too_small | too_big | one_sided | no_trips

test "the backs can still be printed, whatever another tab has done to the job since" {
  set_time_limit(120s)
  tab = open_between_passes()
  var job = small_job()
  job.trips[1].front = "A line\n".repeat(12)
  match Change.all[each(0..Change.all.size)] {
    :too_wordy => job.trips[1].back = "A line\n".repeat(60)
    :too_small => job.setup.slip_height = 40_000
    :too_big => job.setup.slip_width = 400_000
    :one_sided => for edit trip in job.trips { trip.back = "" }
    :no_trips => job.trips = []
  }

  _ = open_with(job)
  expect tab.is_visible("Reload the 3 sheets that you printed.")
  tab.click("Print all: backs")
  expect printed_pages(tab) == [first, second, third]
  tab.set_printing(true)
  expect tab.texts(css(".page:nth-child(3) .wording text"))
    == ["Zoo reply for Dev Rao", "Zoo reply for Eli Shaw"]
}

test "backs that were added since the sheets were printed wait for their own fronts" {
  var job = small_job()
  for edit trip in job.trips { trip.back = "" }
  tab = open_at("Print", job)
  tab.click("Print 3 sheets")
  _ = open_with(small_job())
  tab.click("I reload the paper to print the backs")
  expect tab.texts(css("button.primary")) == ["Print 3 sheets: fronts"]
  tab.click("Print 3 sheets: fronts")
  expect tab.texts(css("button.primary")) == ["Print 3 sheets: fronts", "Print 3 sheets: backs"]
}

test "backs match the latest fronts, even if the browser had no room to save their copy" {
  tab = open_between_passes()
  tab.click("Classes")
  tab.type("Children, one on each line", "Bea Moss")
  tab.click("Print")
  tab.set_storage_full(true)
  tab.click("Print 2 sheets: fronts")
  fronts = printed_pages(tab)
  tab.click("Print 2 sheets: backs")
  expect fronts == ["Oak Bea Dev", "Bea Elm Eli"] and printed_pages(tab) == fronts
}

test "the printout outlasts a scroll, and is put away at her next press" {
  tab = open_at("Print", small_job())
  tab.click("Print 3 sheets")
  tab.scroll_by(css(".masthead"), 0.0, 100.0)
  expect printed_pages(tab).size == 6
  if each(false, true) { tab.press("a") } else { tab.click(css(".masthead h1")) }
  expect printed_pages(tab).is_empty()
}

test "backs match their fronts, though she corrected the printer's settings in between" {
  set_time_limit(120s)
  (stacks_backward, refeeds_backward) = each((true, false), (false, true), (true, true))
  printer = Printer { is_manual: true, stacks_backward, refeeds_backward }
  tab = open_at("Print", small_job())
  tab.click("I reload the paper to print the backs")
  fronts = print_fronts(tab, "Print 3 sheets: fronts")
  tab.reload()
  tab.click("Print")
  describe_printer(tab, Printer { ..printer, is_manual: false })
  sheets = print_backs(tab, printer, "Print 3 sheets: backs", fronts)
  for slip in sheets.flat_map(sheet => sheet.slips()) {
    expect slip.read_front().last() == slip.read_back().last()
  }

  top = if stacks_backward { sheets[2] } else { sheets[0] }
  is_in_order = top.read_front()[0] == "Pile A · sheet 1 of 3"
  expect tab.has_text(css("main"), "the sheets will end up in reverse order") == not is_in_order
}

test "a test is printed in the same passes as the job, and isn't taken for it" {
  tab = open_at("Print", small_job())
  press(tab, ["I reload the paper to print the backs", "Once reloaded, the last sheet feeds first"])

  tab.click("Print a test: fronts")
  expect printed_pages(tab) == [second, first]
  tab.click("Print a test: backs")
  expect printed_pages(tab) == [first, second]
  expect tab.stored(:local, "printed") is none
}

test "the preview shows the backs where the chosen flip puts them" {
  tab = open_at("Print", small_job())
  tab.type("The paper is flipped on its", "Short edge")
  expect tab.attribute(css(`[aria-label="Sheet 1, back"] .cell:first-child`), "transform")
    == "translate(15 148.5) rotate(180 45 60)"
}

test "a test's backs match its fronts, though she corrected the printer's settings in between" {
  tab = open_at("Print", small_job())
  tab.click("I reload the paper to print the backs")
  tab.click("Print a test: fronts")
  tab.click("With the fronts up, its last sheet is on top")
  tab.click("Print a test: backs")
  expect printed_pages(tab) == [first, second]
  expect tab.has_text(css("main"), "To check these, start it again.")
}

test "she's asked about a print only if it replaces a different one, and until she answers" {
  tab = open_at("Print", small_job())
  press(tab, ["Print 3 sheets", "Print 3 sheets"])
  expect not tab.is_visible("Yes, it printed")
  tab.click("Classes")
  tab.type("Children, one on each line", "Bea Moss")
  press(tab, ["Print", "Print 2 sheets", "Cut and stack"])
  expect tab.has_text(css(".version"), "Did your print of 4 slips on 2 sheets come out?")
  tab.click("Yes, it printed")
  expect tab.count(css(".version")) == 0 and tab.is_visible("Step 1 of 8")
}
