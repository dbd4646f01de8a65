import test_tabs { BrowserTab, css }

import ../fixtures { open_with, printed_pages, small_job }
import ../job { Job }

with test_tabs

const first = "Oak Cy Bea Ann"
const second = "Cy Bea Ann Elm"
const third = "Dev Eli"

fn open_print(job: Job) -> BrowserTab {
  tab = open_with(job)
  tab.click("Print")
  tab
}

test "each front is followed by its back, in the order that the printer needs" {
  tab = open_print(small_job())
  tab.click("Print 3 sheets")
  expect printed_pages(tab) == [first, first, second, second, third, third]
  tab.click("With the fronts up, its last sheet is on top")
  tab.click("Print a test")
  expect printed_pages(tab) == [second, second, first, first]
}

test "the first card's back is printed where the flip puts it" {
  (flip, place) = each(
    ("Long edge", "translate(105 28.5) rotate(0 45 60)"),
    ("Short edge", "translate(15 148.5) rotate(180 45 60)"),
  )

  tab = open_print(small_job())
  tab.type("The paper is flipped on its", flip)
  expect tab.is_visible("Two-sided, flipped on the {flip.lower_ascii()}")
  tab.click("Print 3 sheets")
  tab.set_printing(true)
  expect tab.attribute(css(".page:nth-child(1) .cell:first-child"), "transform")
    == "translate(15 28.5) rotate(0 45 60)"
  expect tab.attribute(css(".page:nth-child(2) .cell:first-child"), "transform") == place
  expect tab.texts(css(".page:nth-child(6) .wording text"))
    == ["Zoo reply for Dev Rao", "Zoo reply for Eli Shaw"]
  expect tab.texts(css(".page:nth-child(6) .place"))
    == ["No. 9 · sheet 3 · B1", "No. 10 · sheet 3 · B2"]
  expect tab.texts(css(".page:nth-child(5) .sheet-label")) == ["Pile B · sheet 3 of 3"]
}

test "backs match the fronts that were printed, though a child was added in between" {
  tab = open_print(small_job())
  tab.click("I reload the paper to print the backs")
  tab.click("Once reloaded, the last sheet feeds first")
  tab.click("Print 3 sheets: fronts")
  expect printed_pages(tab) == [third, second, first]
  tab.click("Classes")
  tab.type("Children, one on each line", "Bea Moss\nAnn Young\nCy Adams\nNew Boy")
  tab.reload()
  tab.click("Print")
  expect tab.has_text(css(".alert"), "The backs will match those fronts")
  tab.click("Print all: backs")
  expect printed_pages(tab) == [first, second, third]
}

test "slips that have no backs are printed on one side" {
  var job = small_job()
  for edit trip in job.trips { trip.back = "" }
  tab = open_print(job)
  expect tab.is_visible("One-sided")
  tab.click("Print 3 sheets")
  expect printed_pages(tab) == [first, second, third]
}

test "wording that would be cut off can't be printed" {
  var job = small_job()
  job.trips[1].front = "A line\n".repeat(60)
  tab = open_print(job)
  expect tab.is_disabled("Print 3 sheets")
  expect tab.has_text(css(".alert"), "The front of Pool is too long for 3 slips.")
}
