// What a press of the main Print button replaces, and what canceling it brings back. A page can't
// tell if printing was canceled, so what was replaced is kept until she says that a print came out.
import format
import json { Json }

import ./fronts { Fronts }
import ./ledger { Ledger }
import ./printer { Printer }
import ./snapshot { Snapshot }

// A main print, with all that has come of it.
// - `source` is the copy of its job, and is none until she prints. A reprint can come sooner.
// - `first_pass` has the settings that its fronts were sent by, if their backs take a second pass.
// - `reprint` is the one that's unfinished.
pub data Print {
  source: Snapshot? = none,
  first_pass: Printer? = none,
  ledger: Ledger = Ledger {},
  reprint: Fronts? = none,
}

// A print that an unanswered press replaced. `repeats` counts the presses after that one which
// changed nothing. Each takes an answer, but needs no copy. Lists of these go from the oldest on.
pub data Replaced { print: format.Flat<Print>, repeats: Size = 0 }

pub Print is Json { source as "job" }
pub Replaced is Json

const most_replaced = 10

pub fn unanswered_presses(replaced: [Replaced]) -> Int { replaced.sum(it => 1 + it.repeats) }

// Records a press that put `sent` in place of `before`.
pub fn add_press(edit replaced: List<Replaced>, take before: Print, sent: Print) {
  if before == sent {
    if edit replaced.last() is some(newest) { newest.repeats += 1 }
  } else if before.source is not none or before.reprint is not none {
    replaced.push(Replaced { print: format.Flat(before) })
    if replaced.size > most_replaced { _ = replaced.remove(0) }
  }
}

// Takes back the latest press. Returns the print to go by in place of `current`, unless that stays.
pub fn cancel_press(edit replaced: List<Replaced>, current: Print) -> Print? {
  edit newest = try replaced.last()
  if newest.repeats > 0 {
    newest.repeats -= 1
    return none
  }

  before = (try replaced.pop()).print.value
  Print { ..before, reprint: before.reprint else current.reprint_left_for(before) }
}

// A canceled print takes a reprint of its own sheets with it, unless `before` has the same sheets.
fn Print.reprint_left_for(self, before: Print) -> Fronts? {
  unfinished = try @reprint
  if unfinished.source == @source and unfinished.source != before.source {
    none
  } else {
    unfinished
  }
}
