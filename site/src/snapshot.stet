// The copy of a job that's kept when it's printed. Another version of the page may make something
// else of the same lines, so the copy also has what this one made of them.
import format
import json { Json }

import ./cards { Card }
import ./job { Job }
import ./names { Child }
import ./school { Class, Roster, Trip }

// The children of each class, and the cards that they're due. Both are in order. A top-up's reading
// has its number, and just the children and the cards that it printed.
pub data Reading { children: List<List<Child>>, cards: List<Card>, top_up: Int? = none }

// An early copy has no reading, since the first versions of the page saved just the job's fields.
pub data Snapshot { entered: format.Flat<Job>, reading: Reading? }
  where is_reading_of(reading, entered.value)

pub Reading is Json
pub Snapshot is Json

pub fn of(job: Job) -> Snapshot {
  Snapshot { entered: format.Flat(job), reading: reading_of(job.rosters(), job.trips) }
}

fn reading_of(rosters: [Roster], trips: [Trip]) -> Reading {
  Reading {
    children: rosters.map(roster => roster.children),
    cards: cards.in_order(rosters, trips),
  }
}

// The copy for a top-up of the slips at these positions, with a divider for each class. There may
// be many top-ups, so it leaves out the lists, and has a child only for each of its slips.
pub fn Snapshot.top_up(self, number: Int, positions: [Size]) -> Snapshot {
  // It has the slips that were asked for, in that order, with today's trips, paper and cutter.
  claim if @reading is some(today) {
    result.reading is some(printed)
      and printed.top_up == number
      and meanings(printed.children, printed.cards) == meanings_at(today, positions)
  }

  claim result.job().trips == @job().trips and result.job().setup == @job().setup

  // Each class in it has one divider, which comes before its slips, and no other class has any.
  claim result.reading is some(printed) and has_dividers(printed.children, printed.cards)

  whole = @as_read()
  var children = List.filled(whole.children.size, List<Child>()), chosen = List<Card>()
  for at, position in positions {
    invariant children.size == whole.children.size
    invariant every card in chosen {
      if card is :slip(class, child, _) { class < children.size and child < children[class].size }
    }

    invariant meanings(children, chosen) == meanings_at(whole, positions[..at])
    invariant has_dividers(children, chosen)

    :slip(class, child, trip) = whole.cards[position] else panic("only slips are topped up")
    if children[class].is_empty() { chosen.push(:divider(class)) }
    chosen.push(:slip(class, children[class].size, trip))
    children[class].push(whole.children[class][child])
  }

  classes = @job().classes.map(class => Class { ..class, list: "" })
  Snapshot {
    entered: format.Flat(Job { ..@job(), classes }),
    reading: Reading { children, cards: chosen, top_up: number },
  }
}

pub fn Snapshot.job(self) -> read Job { @entered.value }

// An early copy has to be read again, and may not come out as it did on paper.
pub fn Snapshot.is_early(self) -> Bool { @reading is none }

pub fn Snapshot.as_read(self) -> Reading {
  @reading else reading_of(@job().early_rosters(), @job().trips)
}

// Whether each class has its children, and each card is for a class, a child and a trip that exist.
fn is_reading_of(reading: Reading?, job: Job) -> Bool {
  kept = reading else return true
  children = kept.children
  children.size == job.classes.size and kept.cards.all(card => match card {
    :divider(class) => class < children.size
    :slip(class, child, trip) =>
      class < children.size and child < children[class].size and trip < job.trips.size
  })
}

// The class, the child and the trip that a card is for, if it's a slip.
spec fn meaning(children: [List<Child>], card: Card) -> (Size, Child, Size)? {
  :slip(class, child, trip) = card else return none
  (class, try (try children.get(class)).get(child), trip)
}

spec fn meanings(children: [List<Child>], all: [Card]) -> [(Size, Child, Size)?] {
  all.filter(card => card is :slip(_, _, _)).map(card => meaning(children, card))
}

spec fn meanings_at(reading: Reading, positions: [Size]) -> [(Size, Child, Size)?] {
  positions.map(at => meaning(reading.children, reading.cards[at]))
}

spec fn has_dividers(children: [List<Child>], all: [Card]) -> Bool {
  every class in 0..children.size {
    all.count(card => card == :divider(class)) == (if children[class].is_empty() { 0 } else { 1 })
  } and every at, card in all { all[..=at].has(:divider(card.class_at())) }
}
