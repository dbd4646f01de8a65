// The copy of a job that's kept when it's printed. Another version of the page may make something
// else of the same lines, so the copy also has what this one made of them.
import format
import json { Json }

import ./cards { Card }
import ./job { Job }
import ./names { Child }
import ./school { Class }

// The children of each class, and the cards that they're due. Both are in order. A top-up's reading
// has its number, and just the children and the cards that it printed.
pub data Reading { children: List<List<Child>>, cards: List<Card>, top_up: Int? = none }

// Earlier versions saved just the job's own fields, so their copies have no reading.
pub data Snapshot { entered: format.Flat<Job>, reading: Reading? }
  where is_reading_of(reading, entered.value)

pub Reading is Json
pub Snapshot is Json

pub fn of(job: Job) -> Snapshot {
  Snapshot { entered: format.Flat(job), reading: read_now(job) }
}

fn read_now(job: Job) -> Reading {
  rosters = job.rosters()
  Reading {
    children: rosters.map(roster => roster.children),
    cards: cards.in_order(rosters, job.trips),
  }
}

// The copy for a top-up of the slips at these positions, with a divider for each class. There may
// be many top-ups, so it leaves out the lists, and has a child only for each of its slips.
pub fn Snapshot.top_up(self, number: Int, positions: [Size]) -> Snapshot {
  whole = @as_read()
  var children = List.filled(whole.children.size, List<Child>()), chosen = List<Card>()
  for position in positions {
    :slip(class, child, trip) = whole.cards[position] else panic("only slips are topped up")
    if children[class].is_empty() { chosen.push(:divider(class)) }
    chosen.push(:slip(class, children[class].size, trip))
    children[class].push(whole.children[class][child])
  }

  classes = @job().classes.map(class => Class { ..class, list: "" })
  Snapshot {
    entered: format.Flat(Job { ..@job(), classes }),
    reading: Reading { children, cards: chosen, top_up: number },
  }
}

pub fn Snapshot.job(self) -> read Job { @entered.value }

// Such a copy has to be read again, and may not come out as it did on paper.
pub fn Snapshot.is_from_earlier_version(self) -> Bool { @reading is none }

pub fn Snapshot.as_read(self) -> Reading { @reading else read_now(@job()) }

// Whether each class has its children, and each card is for a class, a child and a trip that exist.
fn is_reading_of(reading: Reading?, job: Job) -> Bool {
  kept = reading else return true
  children = kept.children
  children.size == job.classes.size and kept.cards.all(card => match card {
    :divider(class) => class < children.size
    :slip(class, child, trip) =>
      class < children.size and child < children[class].size and trip < job.trips.size
  })
}
