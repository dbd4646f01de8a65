import ./fixtures {
  ClassSizes, Shape, class_piles_job, planned, shaped_job, small_job, with_class_piles,
}

test "the instructions leave out stacks that are blank" {
  run = planned(small_job())
  expect for_run(run).map(instruction => instruction.title(run)) == [
    "Take sheets 1–2 as pile A",
    "Trim off the margins",
    "Cut it into 2 strips",
    "Cut each strip into 2 stacks",
    "Put A1 on top of A2",
    "Put A1–A2 on top of A3",
    "Put A1–A3 on top of A4",
    "Set A1–A4 aside as the finished stack",
    "Take sheet 3 as pile B",
    "Trim off the margins",
    "Cut it into 2 strips",
    "Cut each strip into 2 stacks",
    "Put B1 on top of B2",
    "Put B1–B2 under the finished stack",
    "Split the stack at the dividers",
  ]
  expect for_run(run)[5].hint(run) == "A3 starts with No. 5: Bea Moss, Oak."
  expect for_run(run)[13].hint(run)
    == "B1 starts with No. 9: Dev Rao, Elm. Recycle the blank pieces."
}

test "following the instructions leaves every card in order" (shape: Shape) {
  run = planned(shaped_job(shape))
  var finished = List<Int>(), in_hand = List<Int>()
  for instruction in for_run(run) {
    pile = run.piles[instruction.pile]
    match instruction.move {
      :count_off => in_hand = pile.stack(0)
      :put_on(cell) => in_hand.append(pile.stack(cell))
      :set_aside => finished.extend(in_hand)
      else => {}
    }
  }

  expect finished == List.filled_by(run.cards.size, position => Int(position))
}

test "a class's piles make one bundle, which is put away before the next class's pile" {
  var job = with_class_piles(small_job())
  job.classes[1].list += "\nFay Tan"
  job.setup.cutter_limit = 1
  run = planned(job)
  all = for_run(run).filter(it => it.move is :count_off | :set_aside | :put_away | :split)
  expect all.map(instruction => instruction.title(run)) == [
    "Take sheet 1 as pile A, for Oak",
    "Set A1–A4 aside as the bundle for Oak",
    "Take sheet 2 as pile B, for Oak",
    "Put B1–B3 under the bundle for Oak, and recycle 1 blank piece",
    "Put away the bundle for Oak",
    "Take sheet 3 as pile C, for Elm",
    "Set C1–C4 aside as the bundle for Elm",
    "Put away the bundle for Elm",
  ]
  expect all[3].hint(run)
    == "B1 starts with No. 5: Bea Moss, Oak. Blank pieces are at the bottom, or still on the mat."
}

test "with a pile for each class, each bundle is a whole class in order" (
  shape: Shape,
  more: ClassSizes,
) {
  run = planned(class_piles_job(shape, more))
  var bundles = List<List<Int>>(), finished = List<Int>(), in_hand = List<Int>()
  for instruction in for_run(run) {
    pile = run.piles[instruction.pile]
    expect instruction.move is not :split
    match instruction.move {
      :count_off => in_hand = pile.stack(0)
      :put_on(cell) => in_hand.append(pile.stack(cell))
      :set_aside => {
        expect instruction.title(run).starts_with("Set ") == finished.is_empty()
        finished.extend(in_hand)
      }
      :put_away => bundles.push(replace(edit finished, []))
      else => {}
    }
  }

  var by_class = Map<Size, List<Int>>()
  for position, card in run.cards { by_class.get_or_insert(card.class_at(), []).push(position) }
  expect bundles == by_class.values() and finished.is_empty()
}
