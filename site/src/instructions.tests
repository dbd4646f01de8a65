import ./fixtures { Shape, planned, shaped_job, small_job }

test "the instructions leave out stacks that are blank" {
  run = planned(small_job())
  expect for_run(run).map(instruction => instruction.title(run)) == [
    "Take sheets 1–2 as pile A",
    "Trim off the margins",
    "Cut it into 2 strips",
    "Cut each strip into 2 stacks",
    "Put A1 on top of A2",
    "Put A1–A2 on top of A3",
    "Put A1–A3 on top of A4",
    "Set A1–A4 aside as the finished stack",
    "Take sheet 3 as pile B",
    "Trim off the margins",
    "Cut it into 2 strips",
    "Cut each strip into 2 stacks",
    "Put B1 on top of B2",
    "Put B1–B2 under the finished stack",
    "Split the stack at the dividers",
  ]
  expect for_run(run)[5].hint(run) == "A3 starts with No. 5: Bea Moss, Oak."
  expect for_run(run)[13].hint(run)
    == "B1 starts with No. 9: Dev Rao, Elm. Recycle the blank pieces."
}

test "following the instructions leaves every card in order" (shape: Shape) {
  run = planned(shaped_job(shape))
  var finished = List<Int>(), in_hand = List<Int>()
  for instruction in for_run(run) {
    pile = run.piles[instruction.pile]
    match instruction.move {
      :count_off => in_hand = pile.stack(0)
      :put_on(cell) => in_hand.append(pile.stack(cell))
      :set_aside => finished.extend(in_hand)
      else => {}
    }
  }

  expect finished == List.filled_by(run.cards.size, position => Int(position))
}
