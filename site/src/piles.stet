// Decides which card goes where on which sheet. A card is a slip or a divider, and is known here
// only by its position in the finished stack, counting from 0 at the top.

// The card in each cell, in reading order. A cell that has none is left blank.
pub data Sheet { cells: List<Int?> }

// Sheets that are cut together, from the top one down. It has no `class` if classes may share it.
pub data Pile { sheets: List<Sheet>, class: Size? }

pub fn Sheet.card_in(self, cell: Int) -> Int? { try @cells.get(cell) }

pub fn Pile.blank_count(self) -> Int {
  @sheets.sum(sheet => sheet.cells.count(card => card is none))
}

// What the cutter leaves at one cell of the pile, from the top down and without the blanks.
pub spec fn cut_at(pile: Pile, cell: Int) -> [Int] {
  pile.sheets.filter_map(sheet => sheet.card_in(cell))
}

pub fn Pile.stack(self, cell: Int) -> List<Int> {
  claim result == cut_at(self, cell)

  @sheets.filter_map(sheet => sheet.card_in(cell))
}

// The result of putting the first stack on the second, both on the third, and so on.
pub spec fn gathered(pile: Pile, stacks: Int) -> [Int] {
  range_list(0, stacks).flat_map(cell => cut_at(pile, cell))
}

// Whether the pile starts with a card, and has nothing but blanks after its first blank.
pub spec fn has_blanks_last(pile: Pile) -> Bool {
  is_printed(pile, 0, 0) and every cell: Size {
    every level in 0..pile.sheets.size {
      if is_printed(pile, cell, level) {
        every earlier in 0..=cell {
          every other in 0..pile.sheets.size {
            if earlier < cell or other < level { is_printed(pile, earlier, other) }
          }
        }
      }
    }
  }
}

spec fn is_full(pile: Pile) -> Bool {
  every sheet in pile.sheets {
    every card in sheet.cells { card is not none }
  }
}

pub spec fn is_printed(pile: Pile, cell: Int, level: Int) -> Bool {
  pile.sheets.get(level) is some(sheet) and sheet.cells.get(cell) is some(some(_))
}

// Whether the pile has a class, and every card in it is of that class.
pub spec fn is_one_class(pile: Pile, classes: [Size], per_sheet: Int) -> Bool {
  pile.class is some(class) and every card in gathered(pile, per_sheet) {
    0 <= card < classes.size and classes[card] == class
  }
}

// A class goes on into a second pile only from one that has no blank and is as thick as can be cut.
pub spec fn runs_on_only_when_full(all: [Pile], cutter_limit: Int) -> Bool {
  every at in 0..all.size - 1 {
    if all[at].class == all[at + 1].class {
      all[at].sheets.size == cutter_limit and is_full(all[at])
    }
  }
}

// Whether each class leaves less than one sheet's worth of cells blank.
pub spec fn wastes_little(all: [Pile], classes: [Size], per_sheet: Int) -> Bool {
  every class: Size {
    sheets_for(all, class) * per_sheet < classes.count(other => other == class) + per_sheet
  }
}

spec fn sheets_for(all: [Pile], class: Size) -> Int {
  all.sum(pile => if pile.class == class { pile.sheets.size } else { 0 })
}

pub spec fn is_by_class(classes: [Size]) -> Bool {
  every later in 0..classes.size {
    every earlier in 0..later { classes[earlier] <= classes[later] }
  }
}

// Lays out each class by itself. `classes` has the class of each card.
pub fn impose_by_class(classes: [Size], per_sheet: Size, cutter_limit: Size) -> List<Pile> {
  require per_sheet >= 1 and cutter_limit >= 1

  // Gathering the piles gives every card once and in order, and the cutter can take each of them.
  claim result.flat_map(pile => gathered(pile, per_sheet)) == range_list(0, classes.size)
  claim every pile in result {
    1 <= pile.sheets.size <= cutter_limit and has_blanks_last(pile)
  }

  claim every pile in result { pile.sheets.all(sheet => sheet.cells.size == per_sheet) }

  // No pile has two classes, and so no sheet does.
  claim every pile in result { is_one_class(pile, classes, per_sheet) }

  claim runs_on_only_when_full(result, cutter_limit)
  claim if is_by_class(classes) { wastes_little(result, classes, per_sheet) }

  var piles = List<Pile>(), first: Size = 0
  while first < classes.size {
    // The piles so far have the cards before `first`, which is where a new class begins.
    invariant piles.flat_map(pile => gathered(pile, per_sheet)) == range_list(0, first)
    invariant if piles.last() is some(last) and first < classes.size {
      last.class != classes[first]
    }

    invariant if is_by_class(classes) { wastes_little(piles, classes[..first], per_sheet) }

    class = classes[first]
    count = classes[first..].find_where(other => other != class) else classes.size - first
    own = impose(count, per_sheet, cutter_limit, first: first, class: class)
    proof has_only_its_class(own, classes, first, count, per_sheet)
    proof adds_little_waste(piles, own, classes, first, count, per_sheet)
    piles.append(own)
    first += count
  }

  piles
}

// Lays out `count` cards from `first` on, so that they run down through each pile before they run
// across it.
pub fn impose(
  count: Size,
  per_sheet: Size,
  cutter_limit: Size,
  first: Size = 0,
  class: Size? = none,
) -> List<Pile> {
  require per_sheet >= 1 and cutter_limit >= 1

  // Gathering each pile, and putting it under those before it, gives every card once and in order.
  claim result.flat_map(pile => gathered(pile, per_sheet)) == range_list(first, first + count)
  claim every pile in result {
    1 <= pile.sheets.size <= cutter_limit and pile.class == class
  }

  // She has no more piles to cut than she needs to.
  claim every at in 0..result.size - 1 { result[at].sheets.size == cutter_limit }

  claim every pile in result { pile.sheets.all(sheet => sheet.cells.size == per_sheet) }

  // Blanks come only after the very last card, so nobody has to pick them out.
  claim every pile in result { has_blanks_last(pile) }
  claim every at in 0..result.size - 1 { is_full(result[at]) }

  // Less than one sheet's worth of cells is wasted.
  claim result.sum(pile => pile.sheets.size) * per_sheet < count + per_sheet

  end = first + count
  var piles = List<Pile>(), start: Int = first
  while start < end {
    invariant start == first + piles.sum(pile => pile.sheets.size) * per_sheet
    invariant piles.flat_map(pile => gathered(pile, per_sheet))
      == range_list(first, min(start, end))

    invariant every at, pile in piles {
      pile.sheets.size == cutter_limit or (at == piles.size - 1 and start >= end)
    }

    invariant every at, pile in piles { is_full(pile) or (at == piles.size - 1 and start > end) }

    depth = min(cutter_limit, (end - start).ceil_div(per_sheet))
    piles.push(fill_pile(start, end, depth, per_sheet, class))
    start += depth * per_sheet
  }

  piles
}

// Makes a pile whose top card is `start`. It's blank from where card `count` would be.
fn fill_pile(start: Size, count: Size, depth: Size, per_sheet: Size, class: Size?) -> Pile {
  require start <= count
  claim result.class == class
  claim result.sheets.size == depth and result.sheets.all(sheet => sheet.cells.size == per_sheet)
  claim gathered(result, per_sheet) == range_list(start, min(count, start + depth * per_sheet))
  claim if start < count and depth > 0 and per_sheet > 0 { has_blanks_last(result) }
  claim if start + depth * per_sheet <= count { is_full(result) }

  sheets = List.filled_by(depth, level => Sheet {
    cells: List.filled_by(per_sheet, cell => card_or_blank(start + cell * depth + level, count)),
  })

  pile = Pile { sheets, class }
  proof stacks_join_up(pile, per_sheet, start, count)
  pile
}

fn card_or_blank(position: Int, count: Int) -> Int? {
  if position < count { position } else { none }
}

// Each stack carries on from the one before it, so together they make one run of cards.
proof fn stacks_join_up(pile: Pile, stacks: Size, start: Size, count: Size) {
  require start <= count
  require every cell in 0..stacks {
    runs_down(pile.sheets, cell, start + cell * pile.sheets.size, count)
  }

  claim gathered(pile, stacks) == range_list(start, min(count, start + pile.sheets.size * stacks))

  if stacks > 0 {
    top = start + (stacks - 1) * pile.sheets.size
    stacks_join_up(pile, stacks - 1, start, count)
    stack_is_a_run(pile.sheets, stacks - 1, top, count)
  }
}

proof fn stack_is_a_run(sheets: [Sheet], cell: Size, top: Int, count: Int) {
  require runs_down(sheets, cell, top, count)
  claim sheets.filter_map(sheet => sheet.card_in(cell))
    == range_list(min(count, top), min(count, top + sheets.size))

  if sheets.size > 0 { stack_is_a_run(sheets[..sheets.size - 1], cell, top, count) }
}

// Whether the cell holds the cards from `top` on, a sheet at a time, until they run out.
spec fn runs_down(sheets: [Sheet], cell: Size, top: Int, count: Int) -> Bool {
  every level in 0..sheets.size {
    card = sheets[level].card_in(cell)
    if top + level < count { card is some(at) and at == top + level } else { card is none }
  }
}

// Whether the piles are marked with the class of the `count` cards from `first` on.
spec fn are_for_class(own: [Pile], classes: [Size], first: Size, count: Size) -> Bool {
  count > 0
    and first + count <= classes.size
    and every at in first..first + count { classes[at] == classes[first] }
    and every pile in own { pile.class == classes[first] }
}

proof fn has_only_its_class(own: [Pile], classes: [Size], first: Size, count: Size, stacks: Size) {
  require are_for_class(own, classes, first, count)
  require own.flat_map(pile => gathered(pile, stacks)) == range_list(first, first + count)
  claim every pile in own { is_one_class(pile, classes, stacks) }

  prove every pile in own {
    every card in gathered(pile, stacks) { own.flat_map(it => gathered(it, stacks)).has(card) }
  }
}

// A class that hasn't come before has no sheets yet, so all that it wastes is in its own piles.
proof fn adds_little_waste(
  earlier: [Pile],
  own: [Pile],
  classes: [Size],
  first: Size,
  count: Size,
  per_sheet: Size,
) {
  require are_for_class(own, classes, first, count)
  require first == 0 or classes[first - 1] != classes[first]
  require per_sheet >= 1 and own.sum(pile => pile.sheets.size) * per_sheet < count + per_sheet
  claim if is_by_class(classes) and wastes_little(earlier, classes[..first], per_sheet) {
    wastes_little(earlier + own, classes[..first + count], per_sheet)
  }

  if is_by_class(classes) and wastes_little(earlier, classes[..first], per_sheet) {
    (class, added) = (classes[first], classes[first..first + count])
    prove added.count(other => other == class) == count
    prove every other: Size { other == class or sheets_for(own, other) == 0 }
  }
}
