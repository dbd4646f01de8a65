// Where all the paper is on the cutting mat, partway through an instruction. Lengths are in
// millimeters: x runs across the sheet, y runs down it and z rises from the mat.
import ./instructions { Instruction, gathered_name, stacks_in }
import ./paper { Area, Grid, millimeters }
import ./run { Run, stack_name }

// The space that opens up at each cut.
const gap = 16.0

pub data Point { x: F64, y: F64, z: F64 = 0.0 }

// Paper that moves as one. It has `cards` from the top down, and then `blanks` more layers.
pub data Block {
  key id: Text,
  corner: Point,
  width: F64,
  length: F64,
  cards: List<Int> = [],
  blanks: Int = 0,
  label: Text = "",
  opacity: F64 = 1.0,
}

pub data Cut { from: Point, to: Point }

// The blocks are in the order to paint them, from the farthest to the nearest.
pub data Scene { blocks: List<Block>, cuts: List<Cut> = [] }

// Paper is drawn far thicker than it is, so that the layers show.
pub fn thickness(run: Run) -> F64 { min(2.0, 100.0 / F64(run.cards.size)) }

pub fn Block.height(self, run: Run) -> F64 { F64(@cards.size + @blanks) * thickness(run) }

// `progress` runs from 0, before the instruction, to 1, when it's done.
pub fn during(run: Run, instruction: Instruction, progress: F64) -> Scene {
  work = at_work(run, instruction, progress)
  stored = bundles_before(run, run.stack_start(instruction.pile))

  // The bundle that's in the air is painted over those that are already put away.
  Scene {
    ..work,
    blocks: if instruction.move is :put_away { stored + work.blocks } else { work.blocks + stored },
  }
}

// The scene without the bundles that earlier instructions put away.
pub fn at_work(run: Run, instruction: Instruction, progress: F64) -> Scene {
  pile = instruction.pile
  start = run.stack_start(pile)
  (sliced, parted) = (phase(progress, 0.0, 0.5), phase(progress, 0.5, 1.0))
  blocks = match instruction.move {
    :count_off => lowered(with_margins(run, pile, 0.0), phase(progress, 0.0, 0.8))
    :trim => with_margins(run, pile, parted)
    :cut_columns => stacks(run, pile, parted, 0.0)
    :cut_rows => stacks(run, pile, 1.0, parted)
    :put_on(cell) => gathering(run, pile, cell, progress)
    :set_aside => return Scene { blocks: setting_aside(run, pile, progress) }
    :split => return Scene { blocks: splitting(run, progress) }
    :put_away => return Scene { blocks: [putting_away(run, pile, progress)] }
  }

  cuts = if progress < 0.6 { cuts_for(run, instruction) } else { [] }
  Scene {
    blocks: if pile == start { blocks } else { blocks + [finished(run, start, pile)] },
    cuts: cuts.map(cut => Cut { ..cut, to: cut.from.toward(cut.to, sliced) }),
  }
}

// Eases from 0 to 1 as `progress` goes from `start` to `end`.
pub fn phase(progress: F64, start: F64, end: F64) -> F64 {
  share = ((progress - start) / (end - start)).clamp(0.0, 1.0)
  share * share * (3.0 - 2.0 * share)
}

pub fn between(from: F64, to: F64, share: F64) -> F64 { from + (to - from) * share }

fn Point.toward(self, to: Point, share: F64) -> Point {
  Point { x: between(@x, to.x, share), y: between(@y, to.y, share), z: between(@z, to.z, share) }
}

pub fn Point.shifted(self, x: F64, y: F64, z: F64) -> Point {
  Point { x: @x + x, y: @y + y, z: @z + z }
}

fn Block.shifted(self, x: F64, y: F64, z: F64) -> Block {
  Block { ..self, corner: @corner.shifted(x, y, z) }
}

// Lifts the block to a height, carries it across and lowers it.
fn Block.carried(self, to: Point, height: F64, progress: F64) -> Block {
  lifted = between(@corner.z, height, phase(progress, 0.0, 0.3))
  z = between(lifted, to.z, phase(progress, 0.7, 1.0))
  Block { ..self, corner: Point { ..@corner.toward(to, phase(progress, 0.2, 0.8)), z } }
}

fn block_at(id: Str, area: Area) -> Block {
  corner = Point { x: millimeters(area.left), y: millimeters(area.top) }
  Block { id, corner, width: millimeters(area.width), length: millimeters(area.height) }
}

// A block for each cell. `across` and `down` say how far the cuts between them have opened.
fn stacks(run: Run, pile: Size, across: F64, down: F64) -> List<Block> {
  List.filled_by(run.grid.per_sheet(), cell => {
    var block = block_at("stack {cell}", run.grid.front(cell))
    block.cards = run.piles[pile].stack(cell)
    block.blanks = run.piles[pile].sheets.size - block.cards.size
    if not block.cards.is_empty() { block.label = stack_name(pile, cell) }
    (column, row) = (F64(cell % run.grid.columns), F64(cell / run.grid.columns))
    block.shifted(column * gap * across, row * gap * down, 0.0)
  })
}

// The uncut pile, with its four margins sliding away and fading.
fn with_margins(run: Run, pile: Size, away: F64) -> List<Block> {
  strips = margins(run.grid).map(((area, x, y)) => Block {
    ..block_at("margin {x} {y}", area).shifted(x * gap * away, y * gap * away, 0.0),
    blanks: run.piles[pile].sheets.size,
    opacity: 1.0 - away,
  })

  [strips[0], strips[1]] + stacks(run, pile, 0.0, 0.0) + [strips[2], strips[3]]
}

// The top, left, right and bottom margins, each with the direction that leads away from the slips.
fn margins(grid: Grid) -> List<(Area, F64, F64)> {
  (inner, width) = (grid.trimmed(), grid.sheet.width)
  (right, bottom) = (inner.left + inner.width, inner.top + inner.height)
  [
    (Area { left: 0, top: 0, width, height: inner.top }, 0.0, -1.0),
    (Area { ..inner, left: 0, width: inner.left }, -1.0, 0.0),
    (Area { ..inner, left: right, width: width - right }, 1.0, 0.0),
    (Area { left: 0, top: bottom, width, height: grid.sheet.height - bottom }, 0.0, 1.0),
  ]
}

fn lowered(blocks: [Block], share: F64) -> List<Block> {
  blocks.map(block => block.shifted(0.0, 0.0, 3.0 * gap * (1.0 - share)))
}

fn cuts_for(run: Run, instruction: Instruction) -> List<Cut> {
  (grid, move) = (run.grid, instruction.move)
  z = F64(run.piles[instruction.pile].sheets.size) * thickness(run)
  var cuts = List<Cut>()
  for column, cut in grid.column_cuts() {
    if move != (if 0 < column < grid.columns { :cut_columns } else { :trim }) { continue }
    from = Point { x: millimeters(cut), y: -gap, z }
    cuts.push(Cut { from, to: Point { ..from, y: millimeters(grid.sheet.height) + gap } })
  }

  for row, cut in grid.row_cuts() {
    if move != (if 0 < row < grid.rows { :cut_rows } else { :trim }) { continue }
    from = Point { x: -gap, y: millimeters(cut), z }
    cuts.push(Cut { from, to: Point { ..from, x: millimeters(grid.sheet.width) + gap } })
  }

  cuts
}

// A pile's stacks up to `last`, each on top of the next, in the place of the last.
fn gathered(cut: [Block], pile: Size, last: Size) -> Block {
  cards = cut[..last + 1].flat_map(stack => stack.cards)
  Block { ..cut[last], id: cut[0].id, cards, label: gathered_name(pile, last) }
}

fn gathering(run: Run, pile: Size, onto: Size, progress: F64) -> List<Block> {
  var cut = stacks(run, pile, 1.0, 1.0)
  landing = cut[onto].corner.shifted(0.0, 0.0, cut[onto].height(run))
  in_hand = gathered(cut, pile, onto - 1).carried(landing, landing.z + gap, progress)
  cut.remove_range(0, onto)
  cut + [in_hand]
}

// The stack that the piles from `start` up to `end` have made, which stands to the right of the
// work.
fn finished(run: Run, start: Size, end: Size) -> Block {
  var block = block_at("finished", run.grid.front(0))
  block.corner.x = millimeters(run.grid.sheet.width) + gap * F64(run.grid.columns + 2)
  block.corner.y = millimeters(run.grid.sheet.height - run.grid.slip.height) / 2.0
  block.label = run.class_name(start) else "Finished"
  for pile in run.piles[start..end] {
    for cell in 0..run.grid.per_sheet() { block.cards.append(pile.stack(cell)) }
  }

  block
}

fn setting_aside(run: Run, pile: Size, progress: F64) -> List<Block> {
  (cut, used, start) = (stacks(run, pile, 1.0, 1.0), stacks_in(run, pile), run.stack_start(pile))
  earlier = finished(run, start, pile)
  var in_hand = Block { ..gathered(cut, pile, used - 1), blanks: 0 }
  in_hand.corner = in_hand.corner.toward(earlier.corner, phase(progress, 0.2, 0.8))
  if progress > 0.6 {
    in_hand.label = if pile == start { earlier.label } else { "" }
  }

  var blocks = cut[used..].map(blank => Block { ..blank, opacity: 1.0 - phase(progress, 0.0, 0.2) })
  blocks.push(in_hand)
  landing = earlier.corner.shifted(0.0, 0.0, in_hand.height(run))
  if pile > start {
    blocks.push(earlier.carried(landing, landing.z + gap / 2.0, progress))
  }

  blocks
}

// The bundles that were finished before a pile, in rows to the right of the finished stack.
fn bundles_before(run: Run, end: Size) -> List<Block> {
  if end == 0 { return [] }
  columns = row_length(run.cards.size - run.slip_count())
  var bundles = List<Block>()
  for pile in 0..end {
    if not run.ends_stack(pile) { continue }
    (turn, bundle) = (bundles.size, finished(run, run.stack_start(pile), pile + 1))
    x = F64(turn % columns + 2) * (bundle.width + 2.0 * gap)
    y = F64(turn / columns) * (bundle.length + 4.0 * gap)
    bundles.push(Block { ..bundle.shifted(x, y, 0.0), id: "bundle {turn}", label: "" })
  }

  bundles
}

fn putting_away(run: Run, pile: Size, progress: F64) -> Block {
  stored = bundles_before(run, pile + 1).pop() else panic("this pile finishes a bundle")
  in_hand = Block { ..stored, corner: finished(run, pile, pile).corner }
  in_hand.carried(stored.corner, 2.0 * gap, progress)
}

// Bundles are laid out in about as many rows as columns.
fn row_length(bundles: Int) -> Int { F64(bundles).sqrt().ceil().to_int_clamped(1, bundles) }

// Deals the finished stack out, a class at a time, into rows on its left.
fn splitting(run: Run, progress: F64) -> List<Block> {
  var rest = Block { ..finished(run, 0, run.piles.size), label: "" }, dealt = List<Block>()
  dividers = run.cards.filter(card => card is :divider(_))
  columns = row_length(dividers.size)
  for turn, divider in dividers {
    share = progress * F64(dividers.size) - F64(turn)
    if share <= 0.0 { break }
    cards = rest.cards.filter(card => run.cards[card].class_at() == divider.class_at())
    rest.cards.remove_range(0, cards.size)
    bundle = Block { ..rest.shifted(0.0, 0.0, rest.height(run)), id: "bundle {turn}", cards }
    place = Point {
      x: rest.corner.x - F64(columns - turn % columns) * (rest.width + 2.0 * gap),
      y: gap + F64(turn / columns) * (rest.length + 4.0 * gap),
    }

    dealt.push(bundle.carried(place, max(bundle.corner.z, 2.0 * gap), min(share, 1.0)))
  }

  // The bundle that's in the air is painted over what's left of the stack.
  if not rest.cards.is_empty() { dealt.insert(max(dealt.size - 1, 0), rest) }
  dealt
}
