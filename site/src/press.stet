// Sends sheets to the printer, and remembers the job that was last printed.
import storage

import ./fronts { Batch, Fronts }
import ./job { Job }
import ./ledger { Ledger }
import ./paper { Flip }
import ./preferences
import ./printer { Page, Pass, Printer }
import ./prints { Print, Replaced }
import ./run { Run }
import ./snapshot { Snapshot }
import ./state
import ./top_ups

pub data Request { source: Snapshot, pages: List<Page>, flip: Flip }

// What the page has drawn for the printer.
pub var request: Request? = none

// Adding one child moves nearly every card. So backs and reprints, which have to match paper that's
// already on the desk, are made from this copy of the job.
// The slot's saved type isn't optional, so it holds a blank copy while there's no print.
fn blank_copy() -> Snapshot { snapshot.of(Job {}) }

live saved = storage.slot("printed", blank_copy())

pub live printed: Snapshot? = if @saved.value.job().classes.is_empty() {
  none
} else {
  @saved.value
}

// The settings that the copy's fronts were sent by, if their backs take a second pass.
live saved_first_pass = storage.slot<Printer?>("first_pass", none)

pub live sheets = printed_sheets(@printed, @saved_first_pass.value)

// The job would print differently now if she has edited it, or if an update reads it another way.
pub live is_edited = @printed is some(earlier) and earlier.job() != state.job
pub live has_changed = @is_edited or (@printed is not none and @sheets.run != state.planned)

// Printing the same job again leaves the copy as it was, but makes new sheets.
pub var times_printed = 0

live saved_replaced = storage.slot<List<Replaced>>("earlier_prints", [])

pub live unanswered_presses = prints.unanswered_presses(@saved_replaced.value)
pub live is_unconfirmed = @unanswered_presses > 0

live saved_test = storage.slot<Fronts?>("test_fronts", none)
live saved_reprint = storage.slot<Fronts?>("reprint_fronts", none)

pub live test_fronts = @saved_test.value
pub live reprint_fronts = @saved_reprint.value

// Cutting and reprinting go by what was printed, unless she asks to see her later changes.
pub var shows_changes = false

pub live desk = if @printed is some(earlier) and not (@shows_changes and @has_changed) {
  earlier
} else {
  snapshot.of(state.job)
}

pub live desk_run = run.lay_out(@desk)

pub fn show_changes(is_shown: Bool) { @shows_changes = is_shown }

live current = Print {
  source: @printed,
  first_pass: @saved_first_pass.value,
  ledger: top_ups.record,
  reprint: @reprint_fronts,
}

fn go_by(print: Print) {
  @saved.set(print.source else blank_copy())
  @saved_first_pass.set(print.first_pass)
  top_ups.go_by(print.ledger)
  @saved_reprint.set(print.reprint)
  @shows_changes = false
}

pub fn forget() {
  go_by(Print {})
  @saved_replaced.set([])
  @saved_test.set(none)
}

pub fn finish_reprint() { @saved_reprint.set(none) }

pub fn print_all(job: Job) {
  source = snapshot.of(job)
  planned = run.lay_out(source) else return
  sent = Print { source, first_pass: start(source, planned.sheet_numbers())?.printer }
  before = @current
  @saved_replaced.change(it => prints.add_press(edit it, before, sent))
  go_by(sent)
  @times_printed += 1
}

pub fn confirm_print() { @saved_replaced.set([]) }

pub fn take_back_print() {
  canceled = @current
  if @saved_replaced.change(it => prints.cancel_press(edit it, canceled)) is some(before) {
    go_by(before)
  }
}

pub fn print_test(job: Job, take numbers: List<Int>) {
  source = snapshot.of(job)
  @saved_test.set(start(source, numbers)?.of(source))
}

// These fronts are new, so they get a reading even if the copy that they come from has none.
pub fn reprint(source: Snapshot, take numbers: List<Int>) {
  reread = Snapshot { ..source, reading: source.as_read() }
  @saved_reprint.set(start(reread, numbers)?.of(reread))
}

// The settings that a run's fronts would be sent by now, if its backs take a second pass.
pub fn first_pass_of(planned: Run) -> Printer? {
  chosen = preferences.office_printer
  if chosen.passes(planned.has_backs()).has(:backs) { chosen } else { none }
}

// Sends the first pass. If that leaves the backs to print, it returns what they have to match.
pub fn start(source: Snapshot, numbers: List<Int>) -> Batch? {
  planned = try run.lay_out(source)
  chosen = copy preferences.office_printer
  send(source, numbers, chosen.passes(planned.has_backs())[0], chosen)
  Batch { numbers, printer: try first_pass_of(planned) }
}

pub fn print_backs(take sent: Fronts) {
  send(sent.source, sent.numbers(), :backs, preferences.office_printer.after_fronts(sent.printer()))
}

// All the sheets of a main print or of a top-up, as they were sent. One that took a single pass
// kept no settings, so its fronts go by today's.
pub helper printed_sheets(source: Snapshot?, first_pass: Printer?) {
  pub live run = if source is some(kept) { run.lay_out(kept) } else { none }

  pub live fronts: Fronts? = if source is some(kept) and @run is some(planned) {
    Batch {
      numbers: planned.sheet_numbers(),
      printer: first_pass else preferences.office_printer,
    }.of(kept)
  } else {
    none
  }
}

action send(source: Snapshot, numbers: List<Int>, pass: Pass, chosen: Printer) {
  restart if running

  @request = Request { source, pages: chosen.pages(numbers, pass), flip: chosen.flip }
  await next_draw()
  Window.print()
}

// Some browsers return from `print` before they've read the page, so it stays until she's back.
// Only a press shows that she is, since the page scrolls by itself when it gets shorter.
pub fn put_away() { @request = none }
