// These go all the way from a job to the bundles, through the printed pages and the written words.
import test_tabs { BrowserTab, css }

import ./browsing { open_at }
import ./desk
import ./fixtures { concert_job, small_job, with_class_piles }
import ./job { Job, Setup }
import ./office { Piece, describe_printer, print_on }
import ./paper { Flip }
import ./printer { Printer }
import ./school { Class, Trip }

with test_tabs

// Twenty-one cards. Fir isn't going anywhere, and the classes aren't in the order of their ids.
fn school_job(setup: Setup) -> Job {
  var job = Job { ..small_job(), setup, next_id: 8 }
  job.classes.insert(0, Class {
    id: 5,
    name: "Yew",
    list: "Jo Wu #choir\nAl Fox\nKit Dale\nMo Day",
  })

  job.classes.insert(2, Class { id: 6, name: "Fir", list: "Ned Ash #choir" })
  job.classes[3].list += " #choir"
  job.trips[0].class_ids.push(5)
  job.trips[1].class_ids.push(5)
  job.trips.push(Trip {
    ..job.trips[0],
    id: 7,
    title: "Gala",
    audience: :only_group,
    group: "choir",
  })

  job
}

// Each class, and then the children and trips of its slips, worked out by hand.
const expected: List<(Text, List<(Text, Text)>)> = [
  (
    "Yew",
    [
      ("Kit Dale", "Zoo"), ("Kit Dale", "Pool"), ("Mo Day", "Zoo"), ("Mo Day", "Pool"),
      ("Al Fox", "Zoo"), ("Al Fox", "Pool"), ("Jo Wu", "Zoo"), ("Jo Wu", "Pool"), ("Jo Wu", "Gala"),
    ],
  ),
  (
    "Oak",
    [
      ("Cy Adams", "Zoo"), ("Cy Adams", "Pool"), ("Bea Moss", "Zoo"), ("Bea Moss", "Pool"),
      ("Ann Young", "Zoo"), ("Ann Young", "Pool"),
    ],
  ),
  ("Elm", [("Dev Rao", "Zoo"), ("Dev Rao", "Gala"), ("Eli Shaw", "Zoo")]),
]

fn expect_bundles(tab: BrowserTab, sheets: [Piece], cutter_limit: Int) {
  tab.click("Cut and stack")
  bundles = desk.follow(tab.texts(css(".thick-piles, .instructions li")), sheets, cutter_limit)
  expect bundles.size == expected.size
  for at, (class, slips) in expected {
    (divider, pieces) = (bundles[at][0], bundles[at][1..])
    expect divider.read_front()[0] == class and divider.read_back()[0] == class
    expect divider.read_front()[1].starts_with("{slips.size} slips")
    expect pieces.map(piece => piece.read_front()[..2].join(" | "))
      == slips.map(((child, trip)) => "{child} to {trip} | {child}, {class}")
    expect pieces.map(piece => piece.read_back()[..2].join(" | "))
      == slips.map(((child, trip)) => "{trip} reply for {child} | {child}, {class}")
  }
}

test "the written instructions turn the printed sheets into ordered bundles, on any grid" {
  set_time_limit(120s)
  (is_landscape, slip_width, slip_height, cutter_limit, sheet_count) = each(
    (false, 190_000, 280_000, 5, 21),  // One to a sheet.
    (false, 190_000, 70_000, 1, 6),    // One column, with a pile for each sheet.
    (true, 90_000, 190_000, 2, 7),     // One row.
    (true, 90_000, 95_000, 3, 4),      // Three across and two down.
    (false, 60_000, 70_000, 10, 2),    // One pile, with a blank stack and a half-blank one.
  )

  tab = open_at("Print", school_job(Setup { is_landscape, slip_width, slip_height, cutter_limit }))
  sheets = print_on(tab, Printer {}, "Print {sheet_count} sheets", true)
  expect_bundles(tab, sheets, cutter_limit)
}

test "the bundles are the same from every kind of printer" {
  set_time_limit(120s)
  (is_manual, refeeds_backward) = each((false, false), (true, false), (true, true))
  printer = Printer {
    flip: each(Flip.long_edge, :short_edge),
    is_manual,
    stacks_backward: each(false, true),
    refeeds_backward,
  }

  setup = Setup { is_landscape: true, slip_width: 70_000, slip_height: 95_000, cutter_limit: 2 }
  tab = open_at("Print", school_job(setup))
  describe_printer(tab, printer)
  expect_bundles(tab, print_on(tab, printer, "Print 3 sheets", true), 2)
}

test "she's never told to cut more than the cutter takes, though its limit changed after printing" {
  set_time_limit(120s)
  (printed_limit, limit, is_warned) =
    each((3, 2, true), (10, 1, true), (10, 3, false), (1, 2, false))
  setup = Setup {
    is_landscape: true,
    slip_width: 70_000,
    slip_height: 95_000,
    cutter_limit: printed_limit,
  }

  tab = open_at("Print", school_job(setup))
  sheets = print_on(tab, Printer {}, "Print 3 sheets", true)
  tab.click("Paper and cutter")
  tab.type("Sheets that it cuts at once", "{limit}")
  expect_bundles(tab, sheets, limit)
  expect (tab.count(css(".thick-piles")) == 1) == is_warned
}

test "with a pile for each class, the bundles are the same, on any grid and with any cutter" {
  set_time_limit(120s)
  (is_landscape, slip_width, slip_height, printed_limit, limit, sheet_count) = each(
    (false, 190_000, 280_000, 4, 4, 21),  // One to a sheet, so Yew and Oak take several piles.
    (false, 190_000, 70_000, 2, 2, 6),    // Yew's second pile has two blanks, and Elm has none.
    (true, 90_000, 190_000, 10, 2, 9),    // The cutter's limit is lowered after printing.
    (false, 60_000, 70_000, 10, 10, 3),   // Each class fits on one sheet.
  )

  setup = Setup { is_landscape, slip_width, slip_height, cutter_limit: printed_limit }
  printer = Printer { is_manual: is_landscape, stacks_backward: is_landscape }
  tab = open_at("Print", with_class_piles(school_job(setup)))
  describe_printer(tab, printer)
  sheets = print_on(tab, printer, "Print {sheet_count} sheets", true)
  tab.click("Paper and cutter")
  tab.type("Sheets that it cuts at once", "{limit}")
  expect_bundles(tab, sheets, limit)
}

test "Oak's bundle is finished before Elm's pile is picked up, and needs none of Elm's sheets" {
  set_time_limit(120s)
  tab = open_at("Print", with_class_piles(concert_job()))
  sheets = print_on(tab, Printer {}, "Print 5 sheets", true)
  tab.click("Cut and stack")
  steps = tab.texts(css(".instructions li"))
  next = steps.find("Take sheets 4–5 as pile B, for Elm") else panic("Elm has a pile")
  expect read_bundles(steps[..next], sheets[..3]) == [
    "Oak | Ben Cole to Zoo for £5 | Cy Dunn to Zoo for £5 | Ada Lee to Zoo for £5 | Ada Lee to Concert for £3",
  ]
  expect read_bundles(steps[next..], sheets[3..])
    == ["Elm | Di Moss to Zoo for £5 | Ed Park to Zoo for £5 | Ed Park to Concert for £3"]
}

fn read_bundles(steps: [Text], sheets: [Piece]) -> List<Text> {
  desk.follow(steps, sheets, 10)
    .map(bundle => bundle.map(piece => piece.read_front()[0]).join(" | "))
}
