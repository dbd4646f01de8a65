// Sends sheets to the printer, in one pass or two.
import ./fronts { Batch, Fronts }
import ./paper { Flip }
import ./preferences
import ./printer { Page, Pass, Printer }
import ./run { Run }
import ./snapshot { Snapshot }

pub data Request { source: Snapshot, pages: List<Page>, flip: Flip }

// What the page has drawn for the printer.
pub var request: Request? = none

// The settings that a run's fronts would be sent by now, if its backs take a second pass.
pub fn first_pass_of(planned: Run) -> Printer? {
  chosen = preferences.office_printer
  if chosen.passes(planned.has_backs()).has(:backs) { chosen } else { none }
}

// Sends the first pass. If that leaves the backs to print, it returns what they have to match.
pub fn start(source: Snapshot, numbers: List<Int>) -> Batch? {
  planned = try run.lay_out(source)
  chosen = copy preferences.office_printer
  send(source, numbers, chosen.passes(planned.has_backs())[0], chosen)
  Batch { numbers, printer: try first_pass_of(planned) }
}

pub fn print_backs(take sent: Fronts) {
  send(sent.source, sent.numbers(), :backs, preferences.office_printer.after_fronts(sent.printer()))
}

action send(source: Snapshot, numbers: List<Int>, pass: Pass, chosen: Printer) {
  restart if running

  @request = Request { source, pages: chosen.pages(numbers, pass), flip: chosen.flip }
  await next_draw()
  Window.print()
}

// Some browsers return from `print` before they've read the page, so it stays until she's back.
// Only a press shows that she is, since the page scrolls by itself when it gets shorter.
pub fn put_away() { @request = none }

// All the sheets of a main print or of a top-up, as they were sent. One that took a single pass
// kept no settings, so its fronts go by today's.
pub helper printed_sheets(source: Snapshot?, first_pass: Printer?) {
  pub live run = if source is some(kept) { run.lay_out(kept) } else { none }

  pub live fronts: Fronts? = if source is some(kept) and @run is some(planned) {
    Batch {
      numbers: planned.sheet_numbers(),
      printer: first_pass else preferences.office_printer,
    }.of(kept)
  } else {
    none
  }
}
