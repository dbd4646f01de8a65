// The ledger that's kept in this browser, and what it calls for today.
import storage
import widgets/toasts

import ./ledger { Ledger }
import ./press
import ./slips { Piece }
import ./snapshot
import ./state

live saved = storage.slot("top_ups", Ledger {})

pub live record = @saved.value

live today = snapshot.of(state.job)
live due = slips.pieces_of(@today)
live first_pieces = if press.printed is some(source) { slips.pieces_of(source) } else { List<Piece>() }

pub live needed = @record.needs(@first_pieces, @due)

// Each main print has a ledger of its own.
pub fn go_by(kept: Ledger) { @saved.set(kept) }

pub action take_back(pieces: List<Piece>) {
  overlap if running

  ids = pieces.map(piece => piece.id)
  @saved.change(it => it.take_back(ids))
  if await toasts.show_with_button(
    "{ids.size.with_noun("slip was", "slips were")} taken back.",
    "Undo",
  ) {
    @saved.change(it => it.undo_take_back(ids))
  }
}

// An Undo would mean nothing in another print's ledger.
task withdraw_undo {
  restart on press.printed, press.times_printed

  take_back.stop()
}
