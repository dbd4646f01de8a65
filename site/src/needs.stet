// Compares the slips that are out with those that are due today.
import ./school { Class }
import ./slips { Piece, PieceId }

// `to_print` has today's pieces. Each piece that's out is in one of the other three: `kept` and
// `lost` are still right, and `wrong` are to be taken back.
pub data Needs { to_print: List<Piece>, kept: List<Piece>, lost: List<Piece>, wrong: List<Piece> }

pub data Bundle { class_id: Int, class_name: Text, pieces: List<Piece> = [] }

pub table Reason | label: Str {
  added          | "new"
  changed        | "changed"
  lost           | "lost"
}

pub fn compare(due: [Piece], out: [Piece], ticks: Set<PieceId>) -> Needs {
  // Of two copies, one that's ticked stays right, since she can't take back what's lost. Then the
  // newer does, since its top-up may yet turn out to have been canceled.
  by_preference = out.sorted_by(piece => (not ticks.has(piece.id), -(piece.id.top_up else 0)))
  Pairing { paired, spare } = pair_off(by_preference, due, piece => piece.slip)
  kept = paired.filter(piece => not ticks.has(piece.id))
  Needs {
    to_print: pair_off(due, kept, piece => piece.slip).spare,
    kept,
    lost: paired.filter(piece => ticks.has(piece.id)),
    wrong: spare,
  }
}

// Why each piece is to be printed. A lost or a wrong slip is replaced by just one.
pub fn Needs.reasons(self) -> Map<PieceId, Reason> {
  again = pair_off(@to_print, @lost, piece => piece.slip)
  others = pair_off(again.spare, @wrong, piece => piece.slip.owner)
  var reasons = Map<PieceId, Reason>()
  for piece in again.paired { reasons[piece.id] = :lost }
  for piece in others.paired { reasons[piece.id] = :changed }
  for piece in others.spare { reasons[piece.id] = :added }
  reasons
}

// The wrong slips by class, as they were printed. Classes go in today's order, and then come any
// that were removed.
pub fn Needs.to_take_back(self, classes: [Class]) -> List<Bundle> {
  var bundles = Map<(Int, Text), Bundle>()
  for piece in in_printed_order(@wrong) {
    (class_id, class_name) = (piece.slip.owner.class_id, piece.slip.class_name)
    edit bundle = bundles.get_or_insert((class_id, class_name), Bundle { class_id, class_name })
    bundle.pieces.push(piece)
  }

  bundles.values()
    .sorted_by(bundle => classes.find_where(class => class.id == bundle.class_id) else classes.size)
}

pub fn Needs.right(self) -> List<Piece> { in_printed_order(@kept + @lost) }

fn in_printed_order(pieces: [Piece]) -> List<Piece> {
  pieces.sorted_by(piece => (piece.id.top_up else 0, piece.id.position))
}

data Pairing { paired: List<Piece>, spare: List<Piece> }

// Gives each piece in turn a partner that has the same key, for as long as there's one left.
fn pair_off<K: Key + Copy + Owned>(
  pieces: [Piece],
  partners: [Piece],
  key_of: pure fn(Piece) -> K,
) -> Pairing {
  var left = Map<K, Int>(), paired = List<Piece>(), spare = List<Piece>()
  for partner in partners { left.get_or_insert(key_of(partner), 0) += 1 }
  for piece in pieces {
    edit count = left.get_or_insert(key_of(piece), 0)
    if count > 0 {
      count -= 1
      paired.push(piece)
    } else {
      spare.push(piece)
    }
  }

  Pairing { paired, spare }
}
