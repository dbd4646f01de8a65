import test_tabs
import ../browsing { open_at }
import ../fixtures { small_job }
import ../job { Setup }
import ../office { describe_printer, is_near, print_on }
import ../paper { Flip, Paper }
import ../printer { Printer }

with test_tabs

test "cutting on the lines leaves whole slips, each with its own back the right way up" {
  set_time_limit(120s)
  (is_landscape, flip) = (each(false, true), each(Flip.long_edge, :short_edge))
  var job = small_job()
  job.setup = Setup { is_landscape, slip_width: 90_000, slip_height: 60_000 }
  tab = open_at("Print", job)
  describe_printer(tab, Printer { flip })
  sheets = print_on(tab, Printer { flip }, "Print 2 sheets", true)
  slips = sheets[1].slips()
  expect slips.size == if is_landscape { 9 } else { 8 }
  expect slips.all(slip => is_near(slip.edges.width(), 90.0) and is_near(slip.edges.height(), 60.0))

  printed = slips.filter(slip => not slip.is_blank())
  expect printed.map(slip => slip.read_front().join(" | ")) == [
    "Cy Adams to Zoo | Cy Adams, Oak | No. 2 · sheet 2 · A1",
    "Bea Moss to Zoo | Bea Moss, Oak | No. 4 · sheet 2 · A2",
    "Ann Young to Zoo | Ann Young, Oak | No. 6 · sheet 2 · A3",
    "Elm | 2 slips | 2 × Zoo | Elm divider | No. 8 · sheet 2 · A4",
    "Eli Shaw to Zoo | Eli Shaw, Elm | No. 10 · sheet 2 · A5",
  ]
  expect printed.map(slip => slip.read_back().join(" | ")) == [
    "Zoo reply for Cy Adams | Cy Adams, Oak | No. 2 · sheet 2 · A1",
    "Zoo reply for Bea Moss | Bea Moss, Oak | No. 4 · sheet 2 · A2",
    "Zoo reply for Ann Young | Ann Young, Oak | No. 6 · sheet 2 · A3",
    "Elm | Elm divider | No. 8 · sheet 2 · A4",
    "Zoo reply for Eli Shaw | Eli Shaw, Elm | No. 10 · sheet 2 · A5",
  ]
}

test "a sheet is drawn at the true size of the paper that she's told to choose" {
  set_time_limit(120s)
  (paper, label, short, long) = each(
    (Paper.a4, "A4", 210.0, 297.0),
    (Paper.letter, "US Letter", 8.5 * 25.4, 11.0 * 25.4),
    (Paper.legal, "US Legal", 8.5 * 25.4, 14.0 * 25.4),
    (Paper.a3, "A3", 297.0, 420.0),
  )

  is_landscape = each(false, true)
  var job = small_job()
  job.setup = Setup { paper, is_landscape, slip_width: 60_000, slip_height: 45_000 }
  tab = open_at("Print", job)
  expect tab.is_visible("{label} paper, at 100% scale")
  [sheet] = print_on(tab, Printer {}, "Print 1 sheet", true) else panic("there's one sheet")
  (width, height) = if is_landscape { (long, short) } else { (short, long) }
  expect is_near(sheet.edges.width(), width) and is_near(sheet.edges.height(), height)
}
