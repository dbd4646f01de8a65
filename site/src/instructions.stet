// The instructions for cutting and stacking a run, a move at a time.
import ./face
import ./piles { Pile }
import ./run { Run, stack_name }

// `put_on` moves all that's been gathered from the pile so far onto the stack at that cell. The
// finished stack is `split` if classes share it, and is `put_away` if it's one class's bundle.
pub type Move =
  | count_off
  | trim
  | cut_columns
  | cut_rows
  | put_on(cell: Size)
  | set_aside
  | split
  | put_away

pub data Instruction { pile: Size, move: Move }

pub fn for_run(run: Run) -> List<Instruction> {
  // Each move can be made when it comes, and they end with every card once and in order.
  claim desk_after(run, result) is some(desk)
    and desk.piles_done == run.piles.size
    and desk.stage is :clear
    and if run.has_class_piles {
      desk.bundles.flat_map(bundle => bundle.cards) == range_list(0, run.cards.size)
        and are_whole_classes(run, desk.bundles)
        and desk.finished.is_empty()
        and not desk.is_split
    } else {
      desk.finished == range_list(0, run.cards.size)
        and desk.bundles.is_empty()
        and desk.is_split == (run.piles.size > 0)
    }

  var found = List<Instruction>()
  for pile in 0..run.piles.size {
    invariant desk_after(run, found) is some(desk) and is_ready_for(run, desk, pile)

    spec earlier = desk_after(run, found) else Desk {}
    found.push(Instruction { pile, move: :count_off })
    found.push(Instruction { pile, move: :trim })
    if run.grid.columns > 1 { found.push(Instruction { pile, move: :cut_columns }) }
    if run.grid.rows > 1 { found.push(Instruction { pile, move: :cut_rows }) }
    stacks = stacks_in(run, pile)
    for cell in 1..stacks {
      invariant desk_after(run, found)
        == Desk { ..earlier, stage: :cut(run.grid.columns, run.grid.rows), gathered_to: cell - 1 }

      found.push(Instruction { pile, move: :put_on(cell) })
    }

    proof blank_stacks_add_nothing(run.piles[pile], stacks, run.grid.columns * run.grid.rows)
    found.push(Instruction { pile, move: :set_aside })
    prove desk_after(run, found) == with_pile(run, earlier, pile)
    proof is_ready_for_next(run, earlier, pile)
    if run.ends_stack(pile) {
      found.push(Instruction { pile, move: if run.has_class_piles { :put_away } else { :split } })
    }
  }

  found
}

// How many of a pile's stacks have anything printed on them. Those always come first.
pub fn stacks_in(run: Run, pile: Size) -> Size {
  claim 1 <= result <= run.grid.columns * run.grid.rows
  claim every cell in 0..result { piles.is_printed(run.piles[pile], cell, 0) }
  claim is_blank_from(run.piles[pile], result)

  cells = run.piles[pile].sheets[0].cells
  cells.find_where(card => card is none) else cells.size
}

// Names the stack that a pile's stacks make once they're gathered up to `last`, as in "A1–A3".
pub fn gathered_name(pile: Size, last: Size) -> Text {
  if last == 0 { stack_name(pile, 0) } else { "{stack_name(pile, 0)}–{stack_name(pile, last)}" }
}

pub fn Instruction.title(self, run: Run) -> Text {
  match @move {
    :count_off => "Take {run.sheets_in(@pile)} as pile {run.pile_title(@pile)}"
    :trim => "Trim off the margins"
    :cut_columns => "Cut it into {run.grid.columns} strips"
    :cut_rows if run.grid.columns > 1 => "Cut each strip into {run.grid.rows} stacks"
    :cut_rows => "Cut it into {run.grid.rows} stacks"
    :put_on(cell) => "Put {gathered_name(@pile, cell - 1)} on top of {stack_name(@pile, cell)}"
    :set_aside => setting_aside(run, @pile)
    :split => "Split the stack at the dividers"
    :put_away => "Put away {finished_name(run, @pile)}"
  }
}

fn setting_aside(run: Run, pile: Size) -> Text {
  (whole, finished) = (gathered_name(pile, stacks_in(run, pile) - 1), finished_name(run, pile))
  is_first = run.stack_start(pile) == pile
  words = if is_first { "Set {whole} aside as {finished}" } else { "Put {whole} under {finished}" }
  blanks = run.piles[pile].blank_count()
  if not run.has_class_piles or blanks == 0 { return words }
  "{words}, and recycle {blanks.with_noun("blank piece", "blank pieces")}"
}

fn finished_name(run: Run, pile: Size) -> Text {
  if run.class_name(pile) is some(class) { "the bundle for {class}" } else { "the finished stack" }
}

// Something to check or to take care over, so that a mistake is caught when it's made.
pub fn Instruction.hint(self, run: Run) -> Text {
  has_blanks = run.piles[@pile].blank_count() > 0
  match @move {
    :count_off => "Keep the fronts up and the sheets in order, with the lowest number on top."
    :trim => "Square up the edges, and cut on the outer dashed lines."
    :cut_columns => "Leave the pieces face up, each in its own place."
    :cut_rows => "Cut one piece at a time, since two together may be too thick for the cutter."
    :put_on(cell) => top_card(run, @pile, cell)
    :set_aside if has_blanks and run.has_class_piles =>
      "{top_card(run, @pile, 0)} Blank pieces are at the bottom, or still on the mat."
    :set_aside if has_blanks => "{top_card(run, @pile, 0)} Recycle the blank pieces."
    :set_aside => top_card(run, @pile, 0)
    :split => "Each divider is the top of a class's bundle, and its slips are already in order."
    :put_away => "It's finished, with its divider on top and its slips in order."
  }
}

fn top_card(run: Run, pile: Size, cell: Size) -> Text {
  top = run.piles[pile].stack(cell)[0]
  "{stack_name(pile, cell)} starts with No. {top + 1}: {face.owner(run, run.cards[top])}."
}

// How far the pile on the mat has been cut. Once it's trimmed, it's in so many columns and rows.
spec type Stage = clear | uncut | cut(columns: Int, rows: Int)

// What she has put away, and the class that she was told it's for.
spec data Bundle { class: Size?, cards: List<Int> }

// The state of the desk. The pile's stacks up to `gathered_to` lie each on top of the next.
spec data Desk {
  piles_done: Int = 0,
  stage: Stage = :clear,
  gathered_to: Size = 0,
  finished: List<Int> = [],
  is_split: Bool = false,
  bundles: List<Bundle> = [],
}

// It's none if some move couldn't be made.
spec fn desk_after(run: Run, instructions: [Instruction]) -> Desk? {
  last = instructions.last() else return Desk {}
  after_move(run, try desk_after(run, instructions[..instructions.size - 1]), last)
}

spec fn after_move(run: Run, desk: Desk, instruction: Instruction) -> Desk? {
  if desk.is_split { return none }
  if instruction.move is :split {
    return if desk.stage is :clear { Desk { ..desk, is_split: true } } else { none }
  }

  pile = try run.piles.get(instruction.pile)
  if instruction.move is :put_away {
    if desk.stage is not :clear or desk.finished.is_empty() { return none }
    bundle = Bundle { class: pile.class, cards: desk.finished }
    return Desk { ..desk, finished: [], bundles: desk.bundles + [bundle] }
  }

  if instruction.pile != desk.piles_done { return none }
  is_cut_up = desk.stage == :cut(run.grid.columns, run.grid.rows)
  match (instruction.move, desk.stage) {
    (:count_off, :clear) => Desk { ..desk, stage: :uncut }
    (:trim, :uncut) => Desk { ..desk, stage: :cut(1, 1) }
    (:cut_columns, :cut(1, 1)) => Desk { ..desk, stage: :cut(run.grid.columns, 1) }
    (:cut_rows, :cut(columns, 1)) => Desk { ..desk, stage: :cut(columns, run.grid.rows) }
    // She finds a stack by the name on its top slip, so that can't be blank.
    (:put_on(cell), _)
      if is_cut_up and cell == desk.gathered_to + 1 and piles.is_printed(pile, cell, 0) => Desk {
        ..desk,
        gathered_to: cell,
      }
    (:set_aside, _) if is_cut_up => Desk {
      ..desk,
      piles_done: desk.piles_done + 1,
      stage: :clear,
      gathered_to: 0,
      finished: desk.finished + piles.gathered(pile, desk.gathered_to + 1),
    }
    else => none
  }
}

// Each bundle has just the cards of the class that it's for, and no class runs on into the next
// one.
spec fn are_whole_classes(run: Run, bundles: [Bundle]) -> Bool {
  every bundle in bundles { run.are_all_of(bundle.class, bundle.cards) }
    and every at in 1..bundles.size { bundles[at - 1].class != bundles[at].class }
}

// Whether the piles before this one are dealt with, and nothing else is.
spec fn is_ready_for(run: Run, desk: Desk, pile: Size) -> Bool {
  is_over = pile == run.piles.size
  is_clear = desk.piles_done == pile and desk.stage is :clear and desk.gathered_to == 0
  is_clear
    and desk.bundles.flat_map(bundle => bundle.cards) + desk.finished == gathered_before(run, pile)
    and desk.is_split == (is_over and pile > 0 and not run.has_class_piles)
    and if not run.has_class_piles {
      desk.bundles.is_empty()
    } else if is_over {
      are_whole_classes(run, desk.bundles) and desk.finished.is_empty()
    } else {
      are_whole_classes(
        run,
        desk.bundles + [Bundle { class: run.piles[pile].class, cards: desk.finished }],
      )
    }
}

// The desk once all of a pile has been set aside.
spec fn with_pile(run: Run, desk: Desk, pile: Size) -> Desk {
  cards = piles.gathered(run.piles[pile], run.grid.columns * run.grid.rows)
  Desk { ..desk, piles_done: pile + 1, finished: desk.finished + cards }
}

proof fn is_ready_for_next(run: Run, desk: Desk, pile: Size) {
  require pile < run.piles.size and is_ready_for(run, desk, pile)

  spec done = with_pile(run, desk, pile)
  spec ending = Instruction { pile, move: if run.has_class_piles { :put_away } else { :split } }
  claim if run.ends_stack(pile) {
    after_move(run, done, ending) is some(next) and is_ready_for(run, next, pile + 1)
  } else {
    is_ready_for(run, done, pile + 1)
  }

  cards = piles.gathered(run.piles[pile], run.grid.columns * run.grid.rows)
  prove gathered_before(run, pile + 1) == gathered_before(run, pile) + cards
  prove done.bundles.flat_map(it => it.cards) + done.finished == gathered_before(run, pile + 1)
  if run.has_class_piles {
    class = run.piles[pile].class
    (before, bundle) =
      (Bundle { class, cards: desk.finished }, Bundle { class, cards: done.finished })
    prove piles.is_printed(run.piles[pile], 0, 0)
    prove not piles.cut_at(run.piles[pile], 0).is_empty()
    prove not cards.is_empty()
    prove (desk.bundles + [before])[desk.bundles.size] == before
    prove run.are_all_of(class, desk.finished)
    prove run.are_all_of(class, cards)
    prove run.are_all_of(class, done.finished)
    prove are_whole_classes(run, desk.bundles + [bundle])
    prove (desk.bundles + [bundle]).flat_map(it => it.cards) == gathered_before(run, pile + 1)
  }
}

spec fn gathered_before(run: Run, pile: Int) -> [Int] {
  run.piles[..pile].flat_map(done => piles.gathered(done, run.grid.columns * run.grid.rows))
}

spec fn is_blank_from(pile: Pile, first: Int) -> Bool {
  every cell: Size {
    every level in 0..pile.sheets.size { cell < first or not piles.is_printed(pile, cell, level) }
  }
}

proof fn blank_stacks_add_nothing(pile: Pile, used: Size, stacks: Size) {
  require used <= stacks and is_blank_from(pile, used)
  claim piles.gathered(pile, stacks) == piles.gathered(pile, used)

  if stacks > used {
    blank_stacks_add_nothing(pile, used, stacks - 1)
    prove every level in 0..pile.sheets.size { not piles.is_printed(pile, stacks - 1, level) }
  }
}
