// The latest top-up has its own backs, cutting instructions and reprints.
import test_tabs { BrowserTab, css }

import ./browsing { change_to, first_lines, press, printed_pages, update }
import ./desk
import ./fixtures { concert_job }
import ./office { describe_printer, print_on }
import ./printer { Printer }
import ./topping { make_usual_changes, open_printed, retype, to_print }

with test_tabs

fn set_limit(tab: BrowserTab, limit: Int) {
  tab.click("Paper and cutter")
  tab.type("Sheets that it cuts at once", "{limit}")
  tab.click("Top up")
}

test "a top-up's own instructions turn its sheets into ordered bundles, with their backs" {
  set_time_limit(120s)
  (printer, later_limit) = each(
    (Printer {}, 2),
    (Printer { flip: :short_edge, stacks_backward: true }, 10),
    (Printer { is_manual: true, refeeds_backward: true }, 1),
  )

  tab = open_printed()
  make_usual_changes(tab)
  tab.click("Print")
  describe_printer(tab, printer)
  set_limit(tab, 2)
  sheets = print_on(tab, printer, "Print top-up 1", true)
  expect sheets.map(sheet => sheet.slips().map(slip => slip.read_front()[0]).join(" | ")) == [
    "Top-up 1 · Oak | Flo Abbot to Concert for £3",
    "Flo Abbot to Zoo for £5 | Top-up 1 · Elm",
    "Ed Park to Concert for £3 | Di Ross to Zoo for £5",
  ]

  retype(tab, "Oak", "Gus Able")
  set_limit(tab, later_limit)
  tab.click("Cut top-up 1")
  expect tab.is_visible("Take sheets 1–2 as pile A") and tab.is_visible("Take sheet 3 as pile B")
  expect tab.texts(css(".mat .owner")) == ["Oak divider", "Flo Abbot, Oak"]
  steps = tab.texts(css(".thick-piles, .instructions li"))
  bundles = desk.follow(steps, sheets, later_limit, mark: "Top-up 1 · ")
  expect bundles.map(
    bundle => bundle.map(it => "{it.read_front()[0]} / {it.read_back()[0]}").join(" | ")
  )
    == [
      "Top-up 1 · Oak / Top-up 1 · Oak | Flo Abbot to Zoo for £5 / Zoo reply for Flo Abbot | Flo Abbot to Concert for £3 / Concert reply for Flo Abbot",
      "Top-up 1 · Elm / Top-up 1 · Elm | Ed Park to Concert for £3 / Concert reply for Ed Park | Di Ross to Zoo for £5 / Zoo reply for Di Ross",
    ]
}

// Sends the fronts of the usual top-up, to a printer that's reloaded by hand.
fn open_with_top_up_fronts() -> BrowserTab {
  tab = open_printed()
  make_usual_changes(tab)
  press(tab, ["Print", "I reload the paper to print the backs", "Top up", "Print top-up 1: fronts"])
  tab
}

test "a top-up's backs and reprints go by what was after an edit, a reload or an update" {
  set_time_limit(120s)
  tab = open_with_top_up_fronts()
  expect printed_pages(tab) == ["Oak Elm", "Flo Ed", "Flo Di"]
  retype(tab, "Oak", "Ada Lee #choir\nBen Cole\nCy Dunn\nFlo Abbot #choir\nGus Able")
  is_updated = each(false, true)
  if is_updated { update(tab, "Flo Abbot #choir", "Flo Abbot") } else { tab.reload() }
  press(tab, ["Top up", "Print top-up 1: backs"])
  expect first_lines(tab) == [
    "",
    "Zoo reply for Flo Abbot | Concert reply for Ed Park",
    "Concert reply for Flo Abbot | Zoo reply for Di Ross",
  ]
  press(tab, ["Reprint top-up 1", "Sheet 3", "Print 1 sheet again: backs"])
  expect first_lines(tab) == ["Concert reply for Flo Abbot | Zoo reply for Di Ross"]
  press(tab, ["Sheet 3", "Sheet 2", "Print 1 sheet again: fronts"])
  expect first_lines(tab) == ["Flo Abbot to Zoo for £5 | Ed Park to Concert for £3"]
  tab.reload()
  press(tab, ["Top up", "Reprint top-up 1", "Print 1 sheet again: backs"])
  expect first_lines(tab) == ["Zoo reply for Flo Abbot | Concert reply for Ed Park"]
  press(tab, ["These are finished", "Yes, it came out", "What's needed"])
  expect to_print(tab) == ["Gus Able, Oak, Zoo, new"] and tab.is_visible("Print top-up 2: fronts")
}

test "the main print's backs, place in the cutting and unfinished reprint outlast a top-up's" {
  set_time_limit(120s)
  tab = open_printed()
  tab.set_frame_rate(4)
  make_usual_changes(tab)
  press(tab, ["Print", "I reload the paper to print the backs", "Cut and stack"])
  press(tab, ["Put A1 on top of A2", "Reprint", "Sheet 2", "Print 1 sheet again: fronts"])
  press(tab, ["Top up", "Print top-up 1: fronts", "Cut top-up 1"])
  expect tab.count(css("li.done")) == 0
  press(tab, ["Trim off the margins", "Reprint top-up 1", "Sheet 3", "Print 1 sheet again: fronts"])
  tab.click("Cut and stack")
  expect tab.count(css("li.done")) == 3 and tab.is_visible("Take sheets 1–5 as pile A")
  press(tab, ["Reprint", "Print 1 sheet again: backs"])
  expect printed_pages(tab) == ["Ben Di"]
  press(tab, ["Print", "Print all: backs"])
  expect printed_pages(tab) == ["Oak Elm", "Ben Di", "Cy Ed", "Ada Ed", "Ada"]
  press(tab, ["Top up", "Cut top-up 1"])
  expect tab.count(css("li.done")) == 1
  press(tab, ["No, it was canceled", "Print top-up 1: fronts", "Cut top-up 1"])
  expect tab.count(css("li.done")) == 0
}

test "a top-up's backs follow its fronts when the settings change, and outlast a canceled one" {
  set_time_limit(120s)
  tab = open_with_top_up_fronts()
  press(tab, ["Yes, it came out", "Lost: Cy Dunn, Oak, Zoo", "Print top-up 2: fronts"])
  expect not tab.is_visible("Print top-up 1: backs")
  var job = concert_job()
  job.setup.paper = :a3
  change_to(tab, job)
  press(tab, [
    "No, it was canceled",
    "Print",
    "Once reloaded, the last sheet feeds first",
    "Top up",
  ])
  expect tab.has_text(css(`[aria-label="Top-up backs"]`), "A4 paper")
  tab.click("Print top-up 1: backs")
  expect printed_pages(tab) == ["Flo Di", "Flo Ed", "Oak Elm"]
  expect tab.has_text(css(`[aria-label="Top-up backs"]`), "will end up in reverse order")
}
