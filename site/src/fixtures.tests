// The jobs that tests start from.
import ./job { Job, Setup }
import ./run { Run }
import ./school { Class, Trip }

// Ten cards at four to a sheet, which make a pile of two sheets and a pile of one. In order,
// they're Oak's divider, Cy, Bea and Ann for the zoo and the pool each, Elm's divider, and Dev and
// Eli for the zoo.
pub fn small_job() -> Job {
  zoo = Trip {
    id: 3,
    title: "Zoo",
    front: `{child} to {trip}`,
    back: `{trip} reply for {child}`,
    class_ids: [1, 2],
  }

  Job {
    classes: [
      Class { id: 1, name: "Oak", teacher: "Mr Bell", list: "Bea Moss\nAnn Young\nCy Adams" },
      Class { id: 2, name: "Elm", list: "Eli Shaw\nDev Rao" },
    ],
    trips: [zoo, Trip { ..zoo, id: 4, title: "Pool", class_ids: [1] }],
    setup: Setup { slip_width: 90_000, slip_height: 120_000, cutter_limit: 2 },
    next_id: 5,
  }
}

// The job that the cases for top-ups start from. It has seven slips, on five sheets.
pub fn concert_job() -> Job {
  zoo = Trip {
    id: 3,
    title: "Zoo",
    cost: "£5",
    front: `{child} to {trip} for {cost}`,
    back: `{trip} reply for {child}`,
    class_ids: [1, 2],
  }

  Job {
    classes: [
      Class { id: 1, name: "Oak", teacher: "Mr Bell", list: "Ada Lee #choir\nBen Cole\nCy Dunn" },
      Class { id: 2, name: "Elm", list: "Di Moss\nEd Park #choir" },
    ],
    trips: [
      zoo,
      Trip { ..zoo, id: 4, title: "Concert", cost: "£3", audience: :only_group, group: "choir" },
    ],
    setup: Setup { slip_width: 190_000, slip_height: 140_000, cutter_limit: 10 },
    next_id: 5,
  }
}

// Five children on one trip, at two slips to a sheet. Sheet 2 has Ben and Di.
pub fn zoo_job() -> Job {
  zoo = Trip {
    id: 3,
    title: "Zoo",
    front: "\{child} to \{trip}\nBring a coat.",
    back: "\{trip} reply for \{child}\nSigned ___",
    class_ids: [1, 2],
  }

  Job {
    classes: [
      Class { id: 1, name: "Oak", list: "Ada Lee\nBen Cole\nCy Dunn" },
      Class { id: 2, name: "Elm", list: "Di Moss\nEd Park" },
    ],
    trips: [zoo],
    setup: Setup { slip_width: 190_000, slip_height: 130_000, margin: 5_000, cutter_limit: 10 },
    next_id: 4,
  }
}

pub fn with_class_piles(job: Job) -> Job {
  Job { ..job, setup: Setup { ..job.setup, has_class_piles: true } }
}

pub fn planned(job: Job) -> Run { run.plan(job) else panic("the job has something to print") }

pub type Few = Int where 1 <= it <= 4
pub type Several = Int where 1 <= it <= 30
pub data Shape { columns: Few, rows: Few, cutter_limit: Few, children: Several }

// The small job, with another grid, another cutter and another number of children in Oak.
pub fn shaped_job(shape: Shape) -> Job {
  var job = small_job()
  job.classes[0].list = "Sam\n".repeat(shape.children)
  job.setup = Setup {
    slip_width: 190_000 / shape.columns,
    slip_height: 280_000 / shape.rows,
    cutter_limit: shape.cutter_limit,
  }

  job
}

pub type ClassSize = Int where 0 <= it <= 14
pub type ClassSizes = List<ClassSize> where it.size <= 4

// The shaped job with a pile for each class, and with more classes on the zoo trip. Those all have
// the same name, and some may have no children.
pub fn class_piles_job(shape: Shape, more: ClassSizes) -> Job {
  var job = with_class_piles(shaped_job(shape))
  for size in more {
    id = job.new_id()
    job.classes.insert(1, Class { id, name: "Ash", list: "Kit\n".repeat(size) })
    job.trips[0].class_ids.push(id)
  }

  job
}
