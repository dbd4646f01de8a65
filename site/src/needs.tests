import ./fixtures { concert_job }
import ./job { Job }
import ./snapshot

fn pieces(job: Job) -> List<Piece> { slips.pieces_of(snapshot.of(job)) }

// What's to print and to take back, once the concert job has been printed and changed to `job`.
fn lists(job: Job, ticked: [Size] = []) -> (List<Text>, List<Text>) {
  ticks = Set.of(ticked.map(position => PieceId { position }))
  found = compare(pieces(job), pieces(concert_job()), ticks)
  reasons = found.reasons()
  wrong = found.to_take_back(job.classes).flat_map(bundle => bundle.pieces.map(it => it.label()))
  (found.to_print.map(it => "{it.label()}: {reasons[it.id].label}"), wrong)
}

fn with_lists(oak: Str, elm: Str = "Di Moss\nEd Park #choir") -> Job {
  var job = concert_job()
  job.classes[0].list = oak
  job.classes[1].list = elm
  job
}

expect lists(concert_job()) == ([], [])
expect lists(Job {}).1.size == 7

test "new and lost slips are printed in today's order, and a corrected name is another child" {
  job = with_lists("Ada Lee #choir\nBen Cole\nCy Dunn\nFlo Abbot #choir", "Di Ross\nEd Park #choir")
  (to_print, wrong) = lists(job, ticked: [8])
  expect to_print == [
    "Flo Abbot, Oak, Zoo: new",
    "Flo Abbot, Oak, Concert: new",
    "Ed Park, Elm, Concert: lost",
    "Di Ross, Elm, Zoo: new",
  ]
  expect wrong == ["Di Moss, Elm, Zoo"]
}

test "a new cost changes just its own trip's slips, even one that was ticked" {
  var job = concert_job()
  job.trips[1].cost = "£4"
  (to_print, wrong) = lists(job, ticked: [Size(each(0, 8))])
  expect to_print == ["Ada Lee, Oak, Concert: changed", "Ed Park, Elm, Concert: changed"]
  expect wrong == ["Ada Lee, Oak, Concert", "Ed Park, Elm, Concert"]
}

test "a namesake, a move and leaving a group each touch one slip" {
  expect lists(with_lists("Ada Lee #choir\nBen Cole\nCy Dunn\nBen Cole"))
    == (["Ben Cole, Oak, Zoo: new"], [])
  expect lists(with_lists("Ada Lee #choir\nBen Cole", "Di Moss\nEd Park #choir\nCy Dunn"))
    == (["Cy Dunn, Elm, Zoo: new"], ["Cy Dunn, Oak, Zoo"])
  expect lists(with_lists("Ada Lee\nBen Cole\nCy Dunn")) == ([], ["Ada Lee, Oak, Concert"])
}

test "a wrong slip, or a lost one, is replaced by only one of two namesakes' slips" {
  var job = with_lists("Ada Lee #choir\nAda Lee #choir\nBen Cole\nCy Dunn")
  job.trips[1].cost = "£4"
  expect lists(job, ticked: [3]).0.filter(line => line.starts_with("Ada")) == [
    "Ada Lee, Oak, Zoo: lost",
    "Ada Lee, Oak, Concert: changed",
    "Ada Lee, Oak, Zoo: new",
    "Ada Lee, Oak, Concert: new",
  ]
}

test "of two copies of a slip, a ticked one stays right, and otherwise the newer" {
  older = pieces(concert_job())[0]
  newer = Piece { ..older, id: PieceId { top_up: 1, position: 1 } }
  expect compare([older], [older, newer], Set()).wrong == [older]
  expect compare([older], [older, newer], Set.of([older.id]))
    == Needs { to_print: [older], kept: [], lost: [older], wrong: [newer] }
}

test "slips to take back go by today's order of classes, under the names that they were printed with" {
  var job = concert_job()
  job.classes[1].name = "Ash"
  job.classes.remove_range(0, 1)
  bundles = compare(pieces(job), pieces(concert_job()), Set()).to_take_back(job.classes)
  expect bundles.map(bundle => "{bundle.class_name} {bundle.pieces.size}") == ["Elm 3", "Oak 4"]
  expect lists(job).0.all(line => line.contains(", Ash, ") and line.ends_with(": changed"))
}
