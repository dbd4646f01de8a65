// The main print that's kept in this browser, with its test, its reprint and the ones it replaced.
// Adding one child moves nearly every card. So backs and reprints, which have to match paper that's
// already on the desk, are made from a copy of the job.
import storage

import ./fronts { Fronts }
import ./job { Job }
import ./ledger { Ledger }
import ./press
import ./printer { Printer }
import ./prints { Print, Replaced }
import ./run
import ./snapshot { Snapshot }
import ./state

// Each part of the current print has a slot, so that a tick doesn't save the whole copy again.
live saved_source = storage.slot("printed", blank_copy())
live saved_first_pass = storage.slot<Printer?>("first_pass", none)
live saved_ledger = storage.slot("top_ups", Ledger {})
live saved_reprint = storage.slot<Fronts?>("reprint_fronts", none)

// Only the slot holds this, while there's no print. To make its type optional would mean giving up
// the copies that are saved in it (`stet doc SCHEMAS`).
fn blank_copy() -> Snapshot { snapshot.of(Job {}) }

pub live source: Snapshot? = if @saved_source.value.job().classes.is_empty() {
  none
} else {
  @saved_source.value
}

pub live record = @saved_ledger.value
pub live reprint_fronts = @saved_reprint.value

live current = Print {
  source: @source,
  first_pass: @saved_first_pass.value,
  ledger: @record,
  reprint: @reprint_fronts,
}

fn go_by(print: Print) {
  @saved_source.set(print.source else blank_copy())
  @saved_first_pass.set(print.first_pass)
  @saved_ledger.set(print.ledger)
  @saved_reprint.set(print.reprint)
  @shows_changes = false
}

live saved_replaced = storage.slot<List<Replaced>>("earlier_prints", [])
live saved_test = storage.slot<Fronts?>("test_fronts", none)

pub live unanswered_presses = prints.unanswered_presses(@saved_replaced.value)
pub live is_unconfirmed = @unanswered_presses > 0
pub live test_fronts = @saved_test.value
pub live sheets = press.printed_sheets(@source, @saved_first_pass.value)

// The job would print differently now if she has edited it, or if an update reads it another way.
pub live is_edited = @source is some(kept) and kept.job() != state.job
pub live has_changed = @is_edited or (@source is not none and @sheets.run != state.planned)

// Printing the same job again leaves the copy as it was, but makes new sheets.
pub var times_printed = 0

// Cutting and reprinting go by what was printed, unless she asks to see her later changes.
pub var shows_changes = false

pub live desk = if @source is some(kept) and not (@shows_changes and @has_changed) {
  kept
} else {
  snapshot.of(state.job)
}

pub live desk_run = run.lay_out(@desk)

pub fn show_changes(is_shown: Bool) { @shows_changes = is_shown }

pub fn print_all(job: Job) {
  kept = snapshot.of(job)
  planned = run.lay_out(kept) else return
  sent = Print { source: kept, first_pass: press.start(kept, planned.sheet_numbers())?.printer }
  before = @current
  @saved_replaced.change(it => prints.add_press(edit it, before, sent))
  go_by(sent)
  @times_printed += 1
}

pub fn confirm() { @saved_replaced.set([]) }

pub fn cancel() {
  canceled = @current
  if @saved_replaced.change(it => prints.cancel_press(edit it, canceled)) is some(before) {
    go_by(before)
  }
}

pub fn print_test(job: Job, take numbers: List<Int>) {
  kept = snapshot.of(job)
  @saved_test.set(press.start(kept, numbers)?.of(kept))
}

// These fronts are new, so their copy gets a reading even if the one on the desk has none.
pub fn reprint(take numbers: List<Int>) {
  kept = Snapshot { ..@desk, reading: @desk.as_read() }
  @saved_reprint.set(press.start(kept, numbers)?.of(kept))
}

pub fn finish_reprint() { @saved_reprint.set(none) }

pub fn change_ledger<R: Owned>(change: pure fn(edit Ledger) -> R) -> R {
  @saved_ledger.change(change)
}

pub fn forget() {
  go_by(Print {})
  @saved_replaced.set([])
  @saved_test.set(none)
}
