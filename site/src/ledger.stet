// What has become of the slips since the main print.
import json { Json }

import ./fronts { Batch }
import ./needs { Needs }
import ./printer { Printer }
import ./slips { Piece, PieceId }
import ./snapshot { Snapshot }

// `lost` are the pieces that it replaced. `first_pass` has the settings that its fronts were sent
// by, if their backs take a second pass. `reprint` is one of its own sheets that's unfinished.
pub data TopUp {
  source: Snapshot,
  lost: List<PieceId>,
  first_pass: Printer?,
  reprint: Batch? = none,
}

// The latest top-up counts as out from when it's sent, though she hasn't yet said that it came out.
pub data Ledger {
  top_ups: List<TopUp> = [],
  is_unconfirmed: Bool = false,
  ticks: List<PieceId> = [],
  taken_back: List<PieceId> = [],
}

pub TopUp is Json
pub Ledger is Json

pub fn Ledger.next_number(self) -> Int { @top_ups.size + 1 }

// `main` has all the pieces of the main print.
pub fn Ledger.out(self, main: [Piece]) -> List<Piece> {
  gone = Set.of(@taken_back + @top_ups.flat_map(top_up => top_up.lost))
  printed = main + @top_ups.flat_map(top_up => slips.pieces_of(top_up.source))
  printed.filter(piece => not gone.has(piece.id))
}

pub fn Ledger.needs(self, main: [Piece], due: [Piece]) -> Needs {
  needs.compare(due, @out(main), Set.of(@ticks))
}

// The copy that the next top-up would be printed from.
pub fn Ledger.offer(self, today: Snapshot, needed: Needs) -> Snapshot {
  today.top_up(@next_number(), needed.to_print.map(piece => piece.id.position))
}

pub fn Ledger.tick(edit self, id: PieceId, is_lost: Bool) {
  @ticks.retain(other => other != id)
  if is_lost { @ticks.push(id) }
}

pub fn Ledger.take_back(edit self, ids: [PieceId]) { @taken_back.extend(ids) }

pub fn Ledger.undo_take_back(edit self, ids: [PieceId]) {
  undone = Set.of(ids)
  @taken_back.retain(id => not undone.has(id))
}

// Returns false if she hasn't yet said whether the one before came out.
pub fn Ledger.send(edit self, take top_up: TopUp) -> Bool {
  claim result == not old @is_unconfirmed
  claim if not result { identical(self, old self) }
  claim if result { @top_ups == old @top_ups + [top_up] and @is_unconfirmed }

  if @is_unconfirmed { return false }
  @top_ups.push(top_up)
  @ticks.clear()
  @is_unconfirmed = true
  true
}

pub fn Ledger.set_reprint(edit self, reprint: Batch?) {
  if edit @top_ups.last() is some(latest) { latest.reprint = reprint }
}

pub fn Ledger.confirm(edit self) { @is_unconfirmed = false }

// The next top-up gets the same number, so nothing that she said of this one's pieces may stay.
pub fn Ledger.cancel(edit self) {
  claim not @is_unconfirmed
  claim if not old @is_unconfirmed { identical(self, old self) }

  // Its number and its ticks come back, and what she has said of other slips stands.
  claim if old @is_unconfirmed and old @top_ups.last() is some(latest) {
    old @top_ups == @top_ups + [latest] and every id: PieceId {
      stands = id.top_up != some(old @top_ups.size)
      @ticks.has(id) == (latest.lost.has(id) or (stands and old @ticks.has(id)))
        and @taken_back.has(id) == (stands and old @taken_back.has(id))
    }
  }

  if not @is_unconfirmed { return }
  number = @top_ups.size
  canceled = @top_ups.pop() else panic("there's a top-up to confirm")
  @ticks.retain(id => id.top_up != number)
  @taken_back.retain(id => id.top_up != number)
  @ticks.extend(canceled.lost)
  @is_unconfirmed = false
}
