// The copy of a job that's kept when it's printed. Another version of the page may make something
// else of the same lines, so the copy also has what this one made of them.
import format
import json { Json }

import ./cards { Card }
import ./job { Job }
import ./names { Child }

// The children of each class, and the cards that they're due. Both are in order.
pub data Reading { children: List<List<Child>>, cards: List<Card> }

// Earlier versions saved just the job's own fields, so their copies have no reading.
pub data Snapshot { entered: format.Flat<Job>, reading: Reading? }
  where is_reading_of(reading, entered.value)

pub Reading is Json
pub Snapshot is Json

pub fn of(job: Job) -> Snapshot {
  Snapshot { entered: format.Flat(job), reading: read_now(job) }
}

fn read_now(job: Job) -> Reading {
  rosters = job.rosters()
  Reading {
    children: rosters.map(roster => roster.children),
    cards: cards.in_order(rosters, job.trips),
  }
}

pub fn Snapshot.job(self) -> read Job { @entered.value }

// Such a copy has to be read again, and may not come out as it did on paper.
pub fn Snapshot.is_from_earlier_version(self) -> Bool { @reading is none }

pub fn Snapshot.as_read(self) -> Reading { @reading else read_now(@job()) }

// Whether each class has its children, and each card is for a class, a child and a trip that exist.
fn is_reading_of(reading: Reading?, job: Job) -> Bool {
  kept = reading else return true
  children = kept.children
  children.size == job.classes.size and kept.cards.all(card => match card {
    :divider(class) => class < children.size
    :slip(class, child, trip) =>
      class < children.size and child < children[class].size and trip < job.trips.size
  })
}
