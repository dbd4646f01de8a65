// The instructions for cutting and stacking a run, a move at a time.
import ./face
import ./run { Run, pile_name, stack_name }

// `put_on` moves all that's been gathered from the pile so far onto the stack at that cell.
pub type Move = count_off | trim | cut_columns | cut_rows | put_on(cell: Size) | set_aside | split

pub data Instruction { pile: Size, move: Move }

pub fn for_run(run: Run) -> List<Instruction> {
  var found = List<Instruction>()
  for pile in 0..run.piles.size {
    var moves: List<Move> = [:count_off, :trim]
    if run.grid.columns > 1 { moves.push(:cut_columns) }
    if run.grid.rows > 1 { moves.push(:cut_rows) }
    for cell in 1..stacks_in(run, pile) { moves.push(:put_on(cell)) }
    moves.push(:set_aside)
    if pile == run.piles.size - 1 { moves.push(:split) }
    found.append(moves.map(move => Instruction { pile, move }))
  }

  found
}

// How many of a pile's stacks have anything printed on them. Those always come first.
pub fn stacks_in(run: Run, pile: Size) -> Size {
  run.piles[pile].sheets[0].cells.count(card => card is not none)
}

// Names the stack that a pile's stacks make once they're gathered up to `last`, as in "A1–A3".
pub fn gathered_name(pile: Size, last: Size) -> Text {
  if last == 0 { stack_name(pile, 0) } else { "{stack_name(pile, 0)}–{stack_name(pile, last)}" }
}

pub fn Instruction.title(self, run: Run) -> Text {
  whole = gathered_name(@pile, stacks_in(run, @pile) - 1)
  match @move {
    :count_off => "Take {run.sheets_in(@pile)} as pile {pile_name(@pile)}"
    :trim => "Trim off the margins"
    :cut_columns => "Cut it into {run.grid.columns} strips"
    :cut_rows if run.grid.columns > 1 => "Cut each strip into {run.grid.rows} stacks"
    :cut_rows => "Cut it into {run.grid.rows} stacks"
    :put_on(cell) => "Put {gathered_name(@pile, cell - 1)} on top of {stack_name(@pile, cell)}"
    :set_aside if @pile == 0 => "Set {whole} aside as the finished stack"
    :set_aside => "Put {whole} under the finished stack"
    :split => "Split the stack at the dividers"
  }
}

// Something to check or to take care over, so that a mistake is caught when it's made.
pub fn Instruction.hint(self, run: Run) -> Text {
  pile = run.piles[@pile]
  has_blanks = pile.sheets.any(sheet => sheet.cells.any(card => card is none))
  match @move {
    :count_off => "Keep the fronts up and the sheets in order, with the lowest number on top."
    :trim => "Square up the edges, and cut on the outer dashed lines."
    :cut_columns => "Leave the pieces face up, each in its own place."
    :cut_rows => "Cut one piece at a time, so the cutter never has more than {pile.sheets.size.with_noun("sheet", "sheets")}."
    :put_on(cell) => top_card(run, @pile, cell)
    :set_aside if has_blanks => "{top_card(run, @pile, 0)} Recycle the blank pieces."
    :set_aside => top_card(run, @pile, 0)
    :split => "Each divider is the top of a class's bundle, and its slips are already in order."
  }
}

fn top_card(run: Run, pile: Size, cell: Size) -> Text {
  top = run.piles[pile].stack(cell)[0]
  "{stack_name(pile, cell)} starts with No. {top + 1}: {face.owner(run, run.cards[top])}."
}
