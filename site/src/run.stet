// A job worked out into cards, sheets and piles. Everything that's shown or printed comes from one.
import ./cards { Card }
import ./job { Job, Setup }
import ./name_order
import ./paper { Grid }
import ./piles { Pile, Sheet }
import ./school { Roster, Trip }
import ./snapshot { Snapshot }

pub type Run {
  pub readonly rosters: List<Roster>,
  pub readonly trips: List<Trip>,
  pub readonly cards: List<Card>,
  pub readonly grid: Grid,
  pub readonly piles: List<Pile>,
  pub readonly has_class_piles: Bool,
  pub readonly top_up: Int?,
}
  claim @grid.columns * @grid.rows <= Size.largest()

  // Gathering the piles gives every card once and in order.
  claim @piles.flat_map(pile => piles.gathered(pile, @grid.columns * @grid.rows))
    == range_list(0, @cards.size)
  claim every pile in @piles { piles.has_blanks_last(pile) }
  claim every pile in @piles {
    every sheet in pile.sheets { sheet.cells.size == @grid.columns * @grid.rows }
  }

  // With a pile for each class, each has just its own class's cards. Otherwise none has a class.
  claim every pile in @piles {
    if @has_class_piles {
      piles.is_one_class(pile, classes_of(@cards), @grid.columns * @grid.rows)
    } else {
      pile.class is none
    }
  }

// A sheet with its number in the whole run, which counts from 1.
pub data NumberedSheet { key number: Int, pile: Size, sheet: Sheet }

// Where the card at one position in the finished stack is printed.
pub data Spot { key position: Int, pile: Size, sheet_number: Int, cell: Size }

// Returns none if there's nothing to print, or the slip doesn't fit the paper.
pub fn plan(job: Job) -> Run? {
  claim if result is some(run) { follows_setup(run, job.setup) }

  // A job's cards always go by class, so no class wastes a whole sheet.
  claim if result is some(run) and job.setup.has_class_piles {
    piles.wastes_little(run.piles, classes_of(run.cards), run.grid.per_sheet())
  }

  // The cards are those of the job's own classes, trips and name order.
  claim if result is some(run) {
    run.rosters.map(roster => roster.class) == job.classes
      and run.rosters.all(
        it => it.children == name_order.children_in(it.class.list, job.name_order)
      )
      and run.trips == job.trips
      and run.cards == cards.in_order(run.rosters, run.trips)
  }

  claim if result is none {
    job.setup.grid() is none or cards.in_order(job.rosters(), job.trips).is_empty()
  }

  lay_out(snapshot.of(job))
}

// The run that a copy was printed as. Its lists are read again only if it's an early copy.
pub fn lay_out(kept: Snapshot) -> Run? {
  claim if result is some(run) { follows_setup(run, kept.job().setup) }

  // The children and their cards are the ones that were kept, whatever the lists would give now.
  claim if result is some(run) and kept.reading is some(printed) {
    run.cards == printed.cards
      and run.rosters.map(roster => roster.children) == printed.children
      and run.rosters.map(roster => roster.class) == kept.job().classes
      and run.trips == kept.job().trips
      and run.top_up == printed.top_up
  }

  claim if result is none and kept.reading is some(printed) {
    kept.job().setup.grid() is none or printed.cards.is_empty()
  }

  // An early copy has its job's own classes, trips and cards, in the name order of its time.
  claim if result is some(run) and kept.reading is none {
    run.rosters.map(roster => roster.class) == kept.job().classes
      and run.rosters.all(
        it => it.children
          == name_order.children_in_early_order(it.class.list, kept.job().name_order)
      )
      and run.trips == kept.job().trips
      and run.cards == cards.in_order(run.rosters, run.trips)
      and run.top_up is none
  }

  // So its cards go by class, and no class wastes a whole sheet.
  claim if result is some(run) and kept.reading is none and kept.job().setup.has_class_piles {
    piles.wastes_little(run.piles, classes_of(run.cards), run.grid.per_sheet())
  }

  claim if result is none and kept.reading is none {
    kept.job().setup.grid() is none
      or cards.in_order(kept.job().early_rosters(), kept.job().trips).is_empty()
  }

  job = kept.job()
  grid = try job.setup.grid()
  reading = kept.as_read()
  if reading.cards.is_empty() { return none }
  rosters = List.filled_by(reading.children.size, at => Roster {
    class: job.classes[at],
    children: reading.children[at],
  })

  (per_sheet, limit) = (grid.per_sheet(), job.setup.cutter_limit)
  imposed = if job.setup.has_class_piles {
    piles.impose_by_class(reading.cards.map(card => card.class_at()), per_sheet, limit)
  } else {
    piles.impose(reading.cards.size, per_sheet, limit)
  }

  Run {
    rosters,
    trips: job.trips,
    cards: reading.cards,
    grid,
    piles: imposed,
    has_class_piles: job.setup.has_class_piles,
    top_up: reading.top_up,
  }
}

// Piles are lettered as a spreadsheet's columns are, so that they aren't confused with stacks.
pub fn pile_name(pile: Size) -> Text {
  letter = "{Char(u8(65 + pile % 26))}"
  if pile < 26 { letter } else { pile_name(pile / 26 - 1) + letter }
}

pub fn stack_name(pile: Size, cell: Size) -> Text { "{pile_name(pile)}{cell + 1}" }

// The name of the class that has this pile to itself, if one does.
pub fn Run.class_name(self, pile: Size) -> Text? { @rosters[try @piles[pile].class].class.label() }

// Names a pile with its class, as in "A, for Oak".
pub fn Run.pile_title(self, pile: Size) -> Text {
  if @class_name(pile) is some(class) { "{pile_name(pile)}, for {class}" } else { pile_name(pile) }
}

// A class's own piles make one finished stack, and so do all the piles that classes share. This is
// the first pile of the one that `pile` goes into.
pub fn Run.stack_start(self, pile: Size) -> Size {
  above = @piles[..pile].find_last_where(other => other.class != @piles[pile].class) else return 0
  above + 1
}

pub fn Run.ends_stack(self, pile: Size) -> Bool {
  pile == @piles.size - 1 or @piles[pile + 1].class != @piles[pile].class
}

pub fn Run.sheets(self) -> List<NumberedSheet> {
  // They're the piles' own sheets, in order, and are numbered from 1.
  claim result.map(it => it.sheet) == @piles.flat_map(pile => pile.sheets)
  claim every at, it in result { it.number == at + 1 and is_in_pile(@piles, it) }

  var numbered = List<NumberedSheet>()
  for at, pile in @piles {
    invariant numbered.size == sheets_before(@piles, at)

    for level, sheet in pile.sheets {
      invariant numbered.map(it => it.sheet)
        == @piles[..at].flat_map(done => done.sheets) + pile.sheets[..level]

      numbered.push(NumberedSheet { number: numbered.size + 1, pile: at, sheet })
    }
  }

  numbered
}

pub fn NumberedSheet.spots(self) -> List<Spot> {
  // There's a spot for each card on the sheet, and for nothing else.
  claim every spot: Spot {
    result.has(spot)
      == (spot.pile == @pile
        and spot.sheet_number == @number
        and @sheet.card_in(spot.cell) == spot.position)
  }

  var found = List<Spot>()
  for cell, card in @sheet.cells {
    if card is some(position) {
      found.push(Spot { position, pile: @pile, sheet_number: @number, cell })
    }
  }

  found
}

pub fn Run.spots(self) -> List<Spot> {
  // Each card has one spot, in the order of the cards, and that's where it's printed.
  claim result.map(spot => spot.position) == range_list(0, @cards.size)
  claim every spot in result { is_printed_at(@piles, spot) }

  var found = List<Spot>()
  for at, pile in @piles {
    invariant found.map(spot => spot.position)
      == @piles[..at].flat_map(done => piles.gathered(done, @grid.columns * @grid.rows))

    spec earlier = found.map(spot => spot.position)
    first = @first_sheet(at)
    for cell in 0..@grid.per_sheet() {
      invariant found.map(spot => spot.position) == earlier + piles.gathered(pile, cell)

      found.append(stack_spots(pile, at, first, cell))
    }
  }

  found
}

// The spots in one stack, from the top down. `first` is the number of the pile's top sheet.
fn stack_spots(pile: Pile, at: Size, first: Int, cell: Size) -> List<Spot> {
  claim result.map(spot => spot.position) == piles.cut_at(pile, cell)
  claim every spot in result {
    spot.pile == at
      and spot.cell == cell
      and 0 <= spot.sheet_number - first < pile.sheets.size
      and pile.sheets[spot.sheet_number - first].card_in(cell) == spot.position
  }

  var found = List<Spot>()
  for level, sheet in pile.sheets {
    if sheet.card_in(cell) is some(position) {
      found.push(Spot { position, pile: at, sheet_number: first + level, cell })
    }
  }

  found
}

pub fn Run.slip_count(self) -> Int { @cards.count(card => card is :slip(_, _, _)) }

pub fn Run.sheet_count(self) -> Int { @piles.sum(pile => pile.sheets.size) }

// As in "6 slips on 4 sheets".
pub fn Run.size_in_words(self) -> Text {
  "{@slip_count().with_noun("slip", "slips")} on {@sheet_count().with_noun("sheet", "sheets")}"
}

pub fn Run.sheet_numbers(self) -> List<Int> {
  claim result == range_list(1, sheets_before(@piles, @piles.size) + 1)

  @sheets().map(sheet => sheet.number)
}

// Names the sheets that make up a pile, as in "sheets 11–20".
pub fn Run.sheets_in(self, pile: Size) -> Text {
  spec above = sheets_before(@piles, pile)
  spec depth = @piles[pile].sheets.size
  claim result
    == if depth == 1 { "sheet {above + 1}" } else { "sheets {above + 1}–{above + depth}" }

  first = @first_sheet(pile)
  last = first + @piles[pile].sheets.size - 1
  if first == last { "sheet {first}" } else { "sheets {first}–{last}" }
}

fn Run.first_sheet(self, pile: Size) -> Int {
  @piles[..pile].sum(earlier => earlier.sheets.size) + 1
}

// Adds a top-up's number to a label, so that its paper can't be taken for the main print's.
pub fn Run.marked(self, label: Str) -> Text {
  if @top_up is some(number) { "Top-up {number} · {label}" } else { label }
}

pub fn Run.has_backs(self) -> Bool {
  @cards.any(card => card is :slip(_, _, trip) and not @trips[trip].back.is_blank())
}

spec fn classes_of(all: [Card]) -> [Size] { all.map(card => card.class_at()) }

pub spec fn Run.are_all_of(self, class: Size?, positions: [Int]) -> Bool {
  every at in positions { 0 <= at < @cards.size and class == @cards[at].class_at() }
}

spec fn follows_setup(run: Run, setup: Setup) -> Bool {
  per_sheet = run.grid.per_sheet()
  can_be_cut = run.piles.all(pile => pile.sheets.size <= setup.cutter_limit)
    and run.piles.flat_map(pile => piles.gathered(pile, per_sheet)) == range_list(0, run.cards.size)

  // Where classes share the piles, neither paper nor the cutter's depth is wasted.
  is_full = run.piles.sum(pile => pile.sheets.size) * per_sheet < run.cards.size + per_sheet
    and every at in 0..run.piles.size - 1 { run.piles[at].sheets.size == setup.cutter_limit }

  // Where they don't, the same goes for each class.
  classes = classes_of(run.cards)
  are_classes_full = piles.runs_on_only_when_full(run.piles, setup.cutter_limit)
    and if piles.is_by_class(classes) { piles.wastes_little(run.piles, classes, per_sheet) }

  // The slips are the size that she chose, on the paper that she chose.
  can_be_cut
    and (if setup.has_class_piles { are_classes_full } else { is_full })
    and run.has_class_piles == setup.has_class_piles
    and setup.grid() == run.grid
}

// How many sheets lie above a pile's own, as they come from the printer.
spec fn sheets_before(all: [Pile], pile: Int) -> Int {
  all[..pile].sum(earlier => earlier.sheets.size)
}

// The sheet that has this number, if it's one of that pile's.
spec fn sheet_numbered(all: [Pile], pile: Size, number: Int) -> Sheet? {
  sheets = (try all.get(pile)).sheets
  level = number - 1 - sheets_before(all, pile)
  if 0 <= level < sheets.size { sheets[level] } else { none }
}

spec fn is_in_pile(all: [Pile], numbered: NumberedSheet) -> Bool {
  sheet_numbered(all, numbered.pile, numbered.number) == numbered.sheet
}

spec fn is_printed_at(all: [Pile], spot: Spot) -> Bool {
  sheet_numbered(all, spot.pile, spot.sheet_number) is some(sheet)
    and sheet.card_in(spot.cell) == spot.position
}
