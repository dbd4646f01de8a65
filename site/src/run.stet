// A job worked out into cards, sheets and piles. Everything that's shown or printed comes from one.
import ./cards { Card }
import ./job { Job }
import ./names
import ./paper { Grid }
import ./piles { Pile, Sheet }
import ./school { Roster, Trip }

pub type Run {
  pub readonly rosters: List<Roster>,
  pub readonly trips: List<Trip>,
  pub readonly cards: List<Card>,
  pub readonly grid: Grid,
  pub readonly piles: List<Pile>,
}

// A sheet with its number in the whole run, which counts from 1.
pub data NumberedSheet { key number: Int, pile: Size, sheet: Sheet }

// Where the card at one position in the finished stack is printed.
pub data Spot { key position: Int, pile: Size, sheet_number: Int, cell: Size }

// Returns none if there's nothing to print, or the slip doesn't fit the paper.
pub fn plan(job: Job) -> Run? {
  claim if result is some(run) {
    run.piles.all(pile => pile.sheets.size <= job.setup.cutter_limit)
      and run.piles.flat_map(pile => piles.gathered(pile, run.grid.per_sheet()))
        == range_list(0, run.cards.size)
  }

  // The cards are those of the job's own classes, trips and name order.
  claim if result is some(run) {
    run.rosters.map(roster => roster.class) == job.classes
      and run.rosters.all(it => it.children == names.children_in(it.class.list, job.name_order))
      and run.trips == job.trips
      and run.cards == cards.in_order(run.rosters, run.trips)
  }

  claim if result is none {
    job.setup.grid() is none or cards.in_order(job.rosters(), job.trips).is_empty()
  }

  grid = try job.setup.grid()
  rosters = job.rosters()
  ordered = cards.in_order(rosters, job.trips)
  if ordered.is_empty() { return none }
  imposed = piles.impose(ordered.size, grid.per_sheet(), job.setup.cutter_limit)
  Run { rosters, trips: job.trips, cards: ordered, grid, piles: imposed }
}

// Piles are lettered as a spreadsheet's columns are, so that they aren't confused with stacks.
pub fn pile_name(pile: Size) -> Text {
  letter = "{Char(u8(65 + pile % 26))}"
  if pile < 26 { letter } else { pile_name(pile / 26 - 1) + letter }
}

pub fn stack_name(pile: Size, cell: Size) -> Text { "{pile_name(pile)}{cell + 1}" }

pub fn Run.sheets(self) -> List<NumberedSheet> {
  var numbered = List<NumberedSheet>()
  for at, pile in @piles {
    for sheet in pile.sheets {
      numbered.push(NumberedSheet { number: numbered.size + 1, pile: at, sheet })
    }
  }

  numbered
}

pub fn NumberedSheet.spots(self) -> List<Spot> {
  var found = List<Spot>()
  for cell, card in @sheet.cells {
    if card is some(position) {
      found.push(Spot { position, pile: @pile, sheet_number: @number, cell })
    }
  }

  found
}

// Each card's spot, in the order of the cards.
pub fn Run.spots(self) -> List<Spot> {
  @sheets().flat_map(sheet => sheet.spots()).sorted_by(spot => spot.position)
}

pub fn Run.slip_count(self) -> Int { @cards.count(card => card is :slip(_, _, _)) }

pub fn Run.sheet_count(self) -> Int { @piles.sum(pile => pile.sheets.size) }

// Names the sheets that make up a pile, as in "sheets 11–20".
pub fn Run.sheets_in(self, pile: Size) -> Text {
  first = @piles[..pile].sum(earlier => earlier.sheets.size) + 1
  last = first + @piles[pile].sheets.size - 1
  if first == last { "sheet {first}" } else { "sheets {first}–{last}" }
}

pub fn Run.has_backs(self) -> Bool {
  @cards.any(card => card is :slip(_, _, trip) and not @trips[trip].back.is_blank())
}
