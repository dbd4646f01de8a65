import ./fixtures { concert_job }
import ./job { Job }

// How many of the first job's slips the second doesn't have.
fn gone(first: Job, second: Job) -> Int {
  later = pieces_of(snapshot.of(second)).map(piece => piece.slip)
  pieces_of(snapshot.of(first)).count(piece => not later.has(piece.slip))
}

test "a print's pieces are its slips, with their merged words and their positions" {
  pieces = pieces_of(snapshot.of(concert_job()))
  expect pieces.map(piece => Int(piece.id.position)) == [1, 2, 3, 4, 6, 7, 8]
  expect pieces[3].trip_name == "Concert"
  expect pieces[3].slip == Slip {
    owner: Owner { class_id: 1, trip_id: 4, child: "Ada Lee" },
    class_name: "Oak",
    front: "Ada Lee to Concert for £3",
    back: "Concert reply for Ada Lee",
  }
}

test "order, paper, groups and details that aren't printed leave every slip the same" {
  var job = concert_job()
  job.classes[0].list = "Ada Lee #choir\nCole, Ben #band\nCy Dunn"
  job.classes[0].teacher = "Ms Ito"
  job.trips[0].date = "3 May"
  job.classes.reverse()
  job.trips.reverse()
  job.name_order = :first_name
  job.setup.paper = :letter
  job.setup.slip_width = 400_000
  expect gone(concert_job(), job) == 0
}

test "a slip is another one if its words differ on either side, but not if just their type does" {
  (wording, is_same) = each(
    ("\{child} pays £5 [ ] ___", true),
    ("# \{Child}  pays \{cost}[ ] ______\n\n", true),
    ("\{child} pays £6 [ ] ___", false),
    ("\{child} Pays £5 [ ] ___", false),
    ("\{child}\npays £5 [ ] ___", false),
    ("\{child} pays £5 ___", false),
    ("\{child} pays £5 [ ]", false),
    ("", false),
  )

  var first = concert_job()
  first.trips[0].front = `{child} pays {cost} [ ] ___`
  first.trips[0].back = first.trips[0].front
  var second = copy first
  if each(true, false) { second.trips[0].front = wording } else { second.trips[0].back = wording }
  expect gone(first, second) == if is_same { 0 } else { 5 }
}

test "the child's and the class's names count though the wording has neither, but not the trip's" {
  var first = concert_job()
  for edit trip in first.trips { (trip.front, trip.back) = ("Please come", "") }
  var second = copy first
  second.trips[0].title = "Safari park"
  expect gone(first, second) == 0
  second.classes[0].list = "Ada Lee #choir\nBen COLE\nCy Dunn"
  expect gone(first, second) == 1
  second.classes[1].name = "Ash"
  expect gone(first, second) == 4
}
