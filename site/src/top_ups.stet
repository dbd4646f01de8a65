// What the main print's ledger calls for today, and the top-ups that are sent for that.
import widgets/toasts

import ./ledger { Ledger, TopUp }
import ./main_print { change_ledger }
import ./press
import ./run
import ./slips { Piece, PieceId }
import ./snapshot
import ./state

pub live record = main_print.record

live today = snapshot.of(state.job)
live due = slips.pieces_of(@today)

live first_pieces = if main_print.source is some(source) {
  slips.pieces_of(source)
} else {
  List<Piece>()
}

pub live needed = @record.needs(@first_pieces, @due)

// Comparing means merging every slip twice, which the Print step is spared while nothing has
// changed.
pub live to_print_count = if main_print.has_changed or @record != Ledger {} {
  @needed.to_print.size
} else {
  0
}

live offer = @record.offer(@today, @needed)
pub live offered_run = run.lay_out(@offer)

// If the main print were canceled after a top-up of it, the top-up's slips would be forgotten.
pub live is_held = @record.is_unconfirmed or main_print.is_unconfirmed

pub fn print_next() {
  planned = @offered_run else return
  top_up = TopUp {
    source: @offer,
    lost: @needed.lost.map(piece => piece.id),
    first_pass: press.first_pass_of(planned),
  }

  if change_ledger(it => it.send(top_up)) {
    _ = press.start(top_up.source, planned.sheet_numbers())
  }
}

pub live latest = @record.top_ups.last()
pub live sheets = press.printed_sheets(@latest?.source, @latest?.first_pass)

pub live reprint_fronts = if @latest is some(top_up) {
  top_up.reprint?.of(top_up.source)
} else {
  none
}

pub fn reprint(numbers: List<Int>) {
  top_up = @latest else return
  sent = press.start(top_up.source, numbers)
  change_ledger(it => it.set_reprint(sent))
}

pub fn finish_reprint() { change_ledger(it => it.set_reprint(none)) }

pub fn confirm() { change_ledger(it => it.confirm()) }

pub fn cancel() { change_ledger(it => it.cancel()) }

pub fn tick(id: PieceId, is_lost: Bool) { change_ledger(it => it.tick(id, is_lost)) }

// This waits for the end of an edit, since a name that's half typed makes its slips wrong.
pub fn drop_wrong_ticks() {
  if @record.ticks.is_empty() { return }
  wrong = Set.of(@needed.wrong.map(piece => piece.id))
  if @record.ticks.any(id => wrong.has(id)) {
    change_ledger(it => it.ticks.retain(id => not wrong.has(id)))
  }
}

pub action take_back(pieces: List<Piece>) {
  overlap if running

  ids = pieces.map(piece => piece.id)
  change_ledger(it => it.take_back(ids))
  if await toasts.show_with_button(
    "{ids.size.with_noun("slip was", "slips were")} taken back.",
    "Undo",
  ) {
    change_ledger(it => it.undo_take_back(ids))
  }
}

// An Undo would mean nothing in another print's ledger.
task withdraw_undo {
  restart on main_print.source, main_print.times_printed

  take_back.stop()
}
