// A model of the secretary at the cutter. She has the printed sheets and the words of the
// instructions, and does just what they say. She fails the test if a step can't be done.
import ./office { Piece }

// Pieces that lie on one another, from the top one down.
type Stack = List<Piece>

// `heaps` are cut stacks that have been put together, by the names that she knows them by.
// `class` is the one whose bundle she's making, if its piles are its own.
type Desk {
  cutter_limit: Int,
  mark: Text,
  most_at_once: Int? = none,
  uncut: Stack,
  on_mat: List<Stack> = [],
  heaps: Map<Text, Stack> = Map(),
  finished: Stack = [],
  class: Text? = none,
  bundles: List<Stack> = [],
}

// Returns the bundles that she ends up with. Each sheet's label has to begin with `mark`.
pub fn follow(
  instructions: [Text],
  sheets: [Piece],
  cutter_limit: Int,
  mark: Str = "",
) -> List<List<Piece>> {
  var desk = Desk { cutter_limit, mark, uncut: sheets }
  for instruction in instructions { desk.obey(instruction) }
  expect desk.uncut.is_empty() and desk.on_mat.is_empty() and desk.finished.is_empty()
  desk.bundles
}

fn Desk.obey(edit self, instruction: Str) {
  (task, to_recycle) = instruction.cut_text(", and recycle ")
  blanks = number((to_recycle else "0").cut(' ').0)
  match task.words().list() {
    ["Take", "sheet" | "sheets", numbers, "as", "pile", name] => @take_pile(numbers, name)
    ["Take", "sheet" | "sheets", numbers, "as", "pile", name, "for", class] => {
      expect @class is none or @class == class
      @class = class
      @take_pile(numbers, name.cut(',').0)
    }
    ["Cut", "at", "most", count, "sheet" | "sheets", "at", "a", "time,", ..] =>
      @most_at_once = number(count)
    ["Trim", "off", "the", "margins"] => @cut(1, piece => [piece.trimmed()])
    ["Cut", "it", "into", count, "strips"] =>
      @cut(number(count), piece => piece.cut_down(piece.lines_down))
    ["Cut", "it", "into", count, "stacks"] | ["Cut", "each", "strip", "into", count, "stacks"] =>
      @cut(number(count), piece => piece.cut_across(piece.lines_across))
    ["Put", upper, "on", "top", "of", lower] => {
      heap = @pick_up(upper) + @pick_up(lower)
      @heaps["{upper.cut_text("–").0}–{lower}"] = heap
    }
    ["Set", name, "aside", "as", "the", "finished", "stack"] => {
      expect @finished.is_empty()
      @finish_pile(name)
    }
    ["Put", name, "under", "the", "finished", "stack"] => @finish_pile(name)
    ["Set", name, "aside", "as", "the", "bundle", "for", class] => {
      expect @finished.is_empty() and @class == class
      @add_to_bundle(name, blanks)
    }
    ["Put", name, "under", "the", "bundle", "for", class] => {
      expect not @finished.is_empty() and @class == class
      @add_to_bundle(name, blanks)
    }
    ["Put", "away", "the", "bundle", "for", class] => {
      expect @class.take() == class and @on_mat.is_empty()
      @bundles.push(replace(edit @finished, []))
    }
    ["Split", "the", "stack", "at", "the", "dividers"] => @split()
    else => panic("she doesn't understand “{instruction}”")
  }
}

fn number(word: Str) -> Int { word.to_int() else panic("“{word}” isn't a number") }

// The sheets that are named have to be the next ones, and have to be marked as that pile's.
fn Desk.take_pile(edit self, numbers: Str, name: Str) {
  (first, last) = numbers.cut_text("–")
  expect @on_mat.is_empty()
  var pile = List<Piece>()
  for wanted in number(first)..=number(last else first) {
    sheet = @uncut.remove(0)
    expect sheet.read_front()[0].starts_with("{@mark}Pile {name} · sheet {wanted} of ")
    if @class is some(class) { expect sheet.read_front()[0].ends_with(" · {class}") }
    pile.push(sheet)
  }

  @on_mat = [pile]
}

// Cuts each stack on the mat into `count` stacks.
fn Desk.cut(edit self, count: Int, parts_of: fn(Piece) -> List<Piece>) {
  var stacks = List<Stack>()
  for stack in @on_mat {
    expect min(stack.size, @most_at_once else stack.size) <= @cutter_limit
    layers = stack.map(piece => parts_of(piece))
    expect layers.all(parts => parts.size == count)
    for at in 0..count { stacks.push(layers.map(parts => parts[at])) }
  }

  @on_mat = stacks
}

// A cut stack's name is at the foot of its top slip.
fn Desk.pick_up(edit self, name: Str) -> Stack {
  if @heaps.swap_remove(name) is some(heap) { return heap }
  at = @on_mat.find_where(stack => (stack[0].read_front().last() else "").ends_with(" · {name}"))
  @on_mat.remove(at else panic("there's no stack {name}"))
}

// She recycles blank stacks, and blanks from the bottom of the last pile, but looks for no others.
fn Desk.finish_pile(edit self, name: Str) {
  var stack = @pick_up(name)
  while @uncut.is_empty() and stack.last() is some(piece) and piece.is_blank() { _ = stack.pop() }
  @finished.append(stack)
  expect @heaps.is_empty() and @on_mat.all(left => left.all(piece => piece.is_blank()))
  @on_mat = []
}

// She recycles just as many blanks as she's told to, from the mat and from the bottom of the stack.
fn Desk.add_to_bundle(edit self, name: Str, blanks: Int) {
  var stack = @pick_up(name), recycled = replace(edit @on_mat, []).flat_map(left => left)
  while recycled.size < blanks {
    recycled.push(stack.pop() else panic("there are too few pieces"))
  }

  expect @heaps.is_empty() and recycled.size == blanks and recycled.all(piece => piece.is_blank())
  @finished.append(stack)
}

fn Desk.split(edit self) {
  for piece in replace(edit @finished, []) {
    if piece.read_front().any(line => line.ends_with(" divider")) { @bundles.push([]) }
    @bundles[@bundles.size - 1].push(piece)
  }
}
