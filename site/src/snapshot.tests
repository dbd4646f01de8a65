import json

import ./face
import ./fixtures { ClassSizes, Shape, class_piles_job, concert_job, shaped_job }
import ./ledger { Ledger }
import ./run { Run }
import ./slips

fn laid_out(source: Snapshot) -> Run { run.lay_out(source) else panic("it has slips") }

fn owners_by_sheet(planned: Run) -> List<Text> {
  planned.sheets().map(
    sheet => sheet.spots().map(spot => face.owner(planned, planned.cards[spot.position])).join("; ")
  )
}

test "a top-up has just its own slips, and a divider for each of their classes" {
  source = of(concert_job()).top_up(2, [3, 4, 8])
  planned = laid_out(source)
  expect owners_by_sheet(planned)
    == ["Oak divider; Elm divider", "Ada Lee, Oak; Ed Park, Elm", "Ada Lee, Oak"]
  expect planned.marked("Pile A") == "Top-up 2 · Pile A"
  expect laid_out(of(concert_job())).marked("Pile A") == "Pile A"
  expect owners_by_sheet(laid_out(of(concert_job()).top_up(1, [6])))
    == ["Elm divider; Di Moss, Elm"]
}

test "a top-up's copy doesn't keep the children who aren't in it" {
  saved = json.encode(of(concert_job()).top_up(1, [1]))
  expect saved.contains("Cole") and not saved.contains("Dunn")
}

test "a top-up that's saved and opened has the very slips that were chosen, in order" (
  shape: Shape,
  left_out: List<u8>,
) {
  var job = shaped_job(shape)
  job.classes[0].list += "Ann Young\nCy Adams"
  chosen = slips.pieces_of(of(job)).filter(piece => not left_out.any(at => at == piece.id.position))
  saved = json.encode(of(job).top_up(3, chosen.map(piece => piece.id.position)))
  printed = slips.pieces_of(json.decode_saved<Snapshot>(saved))
  expect printed.map(piece => piece.slip) == chosen.map(piece => piece.slip)
  expect printed.all(piece => piece.id.top_up == 3)
}

test "with a pile for each class, each class in a top-up takes as few sheets and piles as it can" (
  shape: Shape,
  more: ClassSizes,
  left_out: List<u8>,
) {
  today = of(class_piles_job(shape, more))
  due = slips.pieces_of(today)
  out = due.filter(piece => left_out.any(at => at == piece.id.position))
  needed = Ledger {}.needs(out, due)
  if needed.to_print.is_empty() { return }
  planned = laid_out(Ledger {}.offer(today, needed))
  for at, class in today.job().classes {
    count = needed.to_print.count(piece => piece.slip.owner.class_id == class.id)
    sheets = if count == 0 { 0 } else { (count + 1).ceil_div(shape.columns * shape.rows) }
    own = planned.piles.filter(pile => pile.class == at)
    expect own.sum(pile => pile.sheets.size) == sheets
    expect own.size == sheets.ceil_div(shape.cutter_limit)
  }
}
