// Sends sheets to the printer, and remembers the job that was last printed.
import storage

import ./job { Job }
import ./paper { Flip }
import ./preferences
import ./printer { Page, Pass, Printer }
import ./run
import ./state

pub data Request { job: Job, pages: List<Page>, flip: Flip }

// What the page has drawn for the printer.
pub var request: Request? = none

// Adding one child moves nearly every card. So backs and reprints, which have to match paper that's
// already on the desk, are made from this copy of the job.
live saved = storage.slot("printed", Job {})

pub live printed: Job? = if @saved.value.classes.is_empty() { none } else { @saved.value }
pub live printed_run = if @printed is some(earlier) { run.plan(earlier) } else { none }
pub live has_changed = @printed is some(earlier) and earlier != state.job

// The settings that the copy's fronts were sent by, if their backs take a second pass.
live saved_first_pass = storage.slot<Printer?>("first_pass", none)

pub live backs_printer = match @saved_first_pass.value {
  some(earlier) => preferences.office_printer.after_fronts(earlier)
  none => preferences.office_printer
}

// Cutting and reprinting go by what was printed, unless she asks to see her later changes.
pub var shows_changes = false
pub live desk_job = if @shows_changes { state.job } else { @printed else state.job }
pub live desk_run = run.plan(@desk_job)

pub fn show_changes(is_shown: Bool) { @shows_changes = is_shown }

pub fn forget() {
  @saved.set(Job {})
  @saved_first_pass.set(none)
}

pub fn print_all(take source: Job, pass: Pass) {
  planned = run.plan(source) else return
  chosen = copy (if pass is :backs { @backs_printer } else { preferences.office_printer })
  if pass is not :backs {
    @saved_first_pass.set(if pass is :fronts { chosen } else { none })
  }

  @saved.set(source)
  @shows_changes = false
  send(source, planned.sheets().map(sheet => sheet.number), pass, chosen)
}

pub fn print_sheets(take source: Job, take numbers: List<Int>, pass: Pass) {
  send(source, numbers, pass, preferences.office_printer)
}

action send(source: Job, numbers: List<Int>, pass: Pass, chosen: Printer) {
  restart if running

  @request = Request { job: source, pages: chosen.pages(numbers, pass), flip: chosen.flip }
  await next_draw()
  Window.print()
}

// Some browsers return from `print` before they've read the page, so it stays until she's back.
// Only a press shows that she is, since the page scrolls by itself when it gets shorter.
pub fn put_away() { @request = none }
