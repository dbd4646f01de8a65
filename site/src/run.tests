import json

import ./fixtures { ClassSizes, Shape, class_piles_job, planned, shaped_job, small_job }

test "a job becomes numbered sheets in lettered piles" {
  run = planned(small_job())
  expect run.slip_count() == 8 and run.sheet_count() == 3 and run.has_backs()
  expect run.sheets_in(0) == "sheets 1–2" and run.sheets_in(1) == "sheet 3"
  places = run.spots().map(spot => "{stack_name(spot.pile, spot.cell)}/{spot.sheet_number}")
  expect places.join(" ") == "A1/1 A1/2 A2/1 A2/2 A3/1 A3/2 A4/1 A4/2 B1/3 B2/3"
}

test "a back counts only if somebody is going on its trip" {
  var job = small_job()
  job.trips[0].back = " \n"
  expect planned(job).has_backs()
  job.trips[1].class_ids = []
  expect not planned(job).has_backs()
}

expect plan(Job {}) is none
expect pile_name(25) == "Z" and pile_name(26) == "AA" and pile_name(52) == "BA"

test "a copy that's saved and opened again is the run that was printed" (shape: Shape) {
  job = shaped_job(shape)
  expect lay_out(json.decode_saved<Snapshot>(json.encode(snapshot.of(job)))) == planned(job)
}

test "with a pile for each class, each is laid out as if it were printed alone" (
  shape: Shape,
  more: ClassSizes,
) {
  job = class_piles_job(shape, more)
  var expected = List<(Size?, List<List<Card?>>)>()
  for at, class in job.classes {
    var alone = Job { ..job, setup: Setup { ..job.setup, has_class_piles: false } }
    for edit other in alone.classes {
      if other.id != class.id { other.list = "" }
    }

    own = plan(alone) else continue
    for pile in own.piles { expected.push((at, cards_on(own, pile))) }
  }

  run = planned(job)
  expect run.piles.map(pile => (pile.class, cards_on(run, pile))) == expected
  expect run.piles.all(pile => pile.sheets.size <= shape.cutter_limit)
  expect lay_out(json.decode_saved<Snapshot>(json.encode(snapshot.of(job)))) == run
}

fn cards_on(run: Run, pile: Pile) -> List<List<Card?>> {
  pile.sheets.map(sheet => sheet.cells.map(cell => cell.map(at => run.cards[at])))
}
