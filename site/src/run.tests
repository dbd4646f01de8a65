import json

import ./fixtures { Shape, planned, shaped_job, small_job }

test "a job becomes numbered sheets in lettered piles" {
  run = planned(small_job())
  expect run.slip_count() == 8 and run.sheet_count() == 3 and run.has_backs()
  expect run.sheets_in(0) == "sheets 1–2" and run.sheets_in(1) == "sheet 3"
  places = run.spots().map(spot => "{stack_name(spot.pile, spot.cell)}/{spot.sheet_number}")
  expect places.join(" ") == "A1/1 A1/2 A2/1 A2/2 A3/1 A3/2 A4/1 A4/2 B1/3 B2/3"
}

test "a back counts only if somebody is going on its trip" {
  var job = small_job()
  job.trips[0].back = " \n"
  expect planned(job).has_backs()
  job.trips[1].class_ids = []
  expect not planned(job).has_backs()
}

expect plan(Job {}) is none
expect pile_name(25) == "Z" and pile_name(26) == "AA" and pile_name(52) == "BA"

test "a copy that's saved and opened again is the run that was printed" (shape: Shape) {
  job = shaped_job(shape)
  expect lay_out(json.decode_saved<Snapshot>(json.encode(snapshot.of(job)))) == planned(job)
}
