// Compares the slips that are out with those that are due today.
import ./school { Class }
import ./slips { Piece, PieceId, Slip }

// `to_print` has today's pieces. Each piece that's out is in one of the other three: `kept` and
// `lost` are still right, and `wrong` are to be taken back.
pub data Needs { to_print: List<Piece>, kept: List<Piece>, lost: List<Piece>, wrong: List<Piece> }

pub data Bundle { class_id: Int, class_name: Text, pieces: List<Piece> = [] }

pub table Reason | label: Str {
  added          | "new"
  changed        | "changed"
  lost           | "lost"
}

pub fn compare(due: [Piece], out: [Piece], ticks: Set<PieceId>) -> Needs {
  // Once she has printed these and taken those back, each child has just the slips that are due.
  claim every slip: Slip {
    copies(out, slip)
        - copies(result.lost, slip)
        - copies(result.wrong, slip)
        + copies(result.to_print, slip)
      == copies(due, slip)
  }

  // A slip is printed only if it's short or she ticked it, and is taken back only if it's extra.
  claim every slip: Slip {
    extra = copies(out, slip) - copies(due, slip)
    copies(result.to_print, slip) == max(0, -extra) + copies(result.lost, slip)
      and copies(result.wrong, slip) == max(0, extra)
  }

  claim every piece in result.lost { out.has(piece) and ticks.has(piece.id) }
  claim every piece in result.kept { out.has(piece) and not ticks.has(piece.id) }
  claim every piece in result.wrong { out.has(piece) }
  claim every slip: Slip {
    copies(result.kept, slip) + copies(result.lost, slip) + copies(result.wrong, slip)
      == copies(out, slip)
  }

  // What's printed is today's, in today's order.
  claim every piece in result.to_print { due.has(piece) }
  claim if is_in_order(due) { is_in_order(result.to_print) }

  // Of two copies, one that's ticked stays right, since she can't take back what's lost. Then the
  // newer does, since its top-up may yet turn out to have been canceled.
  by_preference = out.sorted_by(piece => (not ticks.has(piece.id), -(piece.id.top_up else 0)))
  Pairing { paired, spare } = pair_off(by_preference, due, piece => piece.slip)
  kept = paired.filter(piece => not ticks.has(piece.id))
  lost = paired.filter(piece => ticks.has(piece.id))
  to_print = pair_off(due, kept, piece => piece.slip).spare
  prove every slip: Slip { copies(by_preference, slip) == copies(out, slip) }
  prove every slip: Slip {
    copies(kept, slip) + copies(lost, slip) == copies(paired, slip)
  }

  prove every slip: Slip {
    copies(paired, slip) == min(copies(out, slip), copies(due, slip))
  }

  prove every slip: Slip {
    copies(spare, slip) == copies(out, slip) - copies(paired, slip)
  }

  prove every slip: Slip {
    copies(to_print, slip) == copies(due, slip) - copies(kept, slip)
  }

  Needs { to_print, kept, lost, wrong: spare }
}

// Why each piece is to be printed. A lost or a wrong slip is replaced by just one.
pub fn Needs.reasons(self) -> Map<PieceId, Reason> {
  again = pair_off(@to_print, @lost, piece => piece.slip)
  others = pair_off(again.spare, @wrong, piece => piece.slip.owner)
  var reasons = Map<PieceId, Reason>()
  for piece in again.paired { reasons[piece.id] = :lost }
  for piece in others.paired { reasons[piece.id] = :changed }
  for piece in others.spare { reasons[piece.id] = :added }
  reasons
}

// The wrong slips by class, as they were printed. Classes go in today's order, and then come any
// that were removed.
pub fn Needs.to_take_back(self, classes: [Class]) -> List<Bundle> {
  var bundles = Map<(Int, Text), Bundle>()
  for piece in in_printed_order(@wrong) {
    (class_id, class_name) = (piece.slip.owner.class_id, piece.slip.class_name)
    edit bundle = bundles.get_or_insert((class_id, class_name), Bundle { class_id, class_name })
    bundle.pieces.push(piece)
  }

  bundles.values()
    .sorted_by(bundle => classes.find_where(class => class.id == bundle.class_id) else classes.size)
}

pub fn Needs.right(self) -> List<Piece> { in_printed_order(@kept + @lost) }

fn in_printed_order(pieces: [Piece]) -> List<Piece> {
  pieces.sorted_by(piece => (piece.id.top_up else 0, piece.id.position))
}

data Pairing { paired: List<Piece>, spare: List<Piece> }

// Gives each piece in turn a partner that has the same key, for as long as there's one left.
fn pair_off<K: Key + Copy + Owned>(
  pieces: [Piece],
  partners: [Piece],
  key_of: pure fn(Piece) -> K,
) -> Pairing {
  claim every key: K {
    (wanted, offered) = (with_key(pieces, key_of, key), with_key(partners, key_of, key))
    with_key(result.paired, key_of, key) == min(wanted, offered)
      and with_key(result.spare, key_of, key) == max(0, wanted - offered)
  }

  claim every piece in result.paired { pieces.has(piece) }
  claim every piece in result.spare { pieces.has(piece) }
  claim if is_in_order(pieces) { is_in_order(result.spare) }

  var left = Map<K, Int>(), paired = List<Piece>(), spare = List<Piece>()
  for at, partner in partners {
    invariant every key: K {
      (left.get(key) else 0) == with_key(partners[..at], key_of, key)
    }

    left.get_or_insert(key_of(partner), 0) += 1
  }

  for at, piece in pieces {
    invariant every key: K {
      (seen, offered) = (with_key(pieces[..at], key_of, key), with_key(partners, key_of, key))
      with_key(paired, key_of, key) == min(seen, offered)
        and with_key(spare, key_of, key) == max(0, seen - offered)
        and (left.get(key) else 0) == max(0, offered - seen)
    }

    edit count = left.get_or_insert(key_of(piece), 0)
    if count > 0 {
      count -= 1
      paired.push(piece)
    } else {
      spare.push(piece)
    }
  }

  Pairing { paired, spare }
}

pub spec fn copies(pieces: [Piece], slip: Slip) -> Int { pieces.count(piece => piece.slip == slip) }

spec fn with_key<K: Key + Copy + Owned>(
  pieces: [Piece],
  key_of: pure fn(Piece) -> K,
  key: K,
) -> Int {
  pieces.count(piece => key_of(piece) == key)
}

spec fn is_in_order(pieces: [Piece]) -> Bool {
  every later in 0..pieces.size {
    every earlier in 0..later { pieces[earlier].id.position < pieces[later].id.position }
  }
}
