import ./fixtures { Shape, planned, shaped_job, small_job }
import ./instructions { Move }

test "a stack that's put on another lands squarely on top of it" {
  run = planned(small_job())
  [under, _, over] =
    during(run, Instruction { pile: 0, move: :put_on(2) }, 1.0).blocks else panic("three are left")
  expect over.label == "A1–A2" and over.cards == [0, 1, 2, 3]
  expect under.label == "A3" and under.cards == [4, 5]
  expect over.corner == Point { x: 15.0, y: 164.5, z: 4.0 }
    and under.corner == Point { x: 15.0, y: 164.5 }
}

test "no card is ever lost or shown twice, and the bundles end up in order" (shape: Shape) {
  set_time_limit(120s)
  run = planned(shaped_job(shape))
  for instruction in instructions.for_run(run) {
    printed =
      run.sheets().filter(sheet => sheet.pile <= instruction.pile).sum(sheet => sheet.spots().size)
    expected = List.filled_by(printed, position => Int(position))
    expect during(run, instruction, 0.4).blocks.flat_map(block => block.cards).sorted() == expected
    if instruction.move is :split {
      bundles = during(run, instruction, 1.0).blocks
      expect bundles.flat_map(bundle => bundle.cards) == expected
      expect bundles.map(bundle => run.cards[bundle.cards[0]]) == [:divider(0), :divider(1)]
    }
  }
}

test "a later pile goes under the finished stack" {
  run = planned(small_job())
  blocks = during(run, Instruction { pile: 1, move: :set_aside }, 1.0).blocks
  [under, over] = blocks.filter(block => block.opacity > 0.0) else panic("the blanks have gone")
  expect under.cards == [8, 9] and over.cards == [0, 1, 2, 3, 4, 5, 6, 7]
  expect over.corner == under.corner.shifted(0.0, 0.0, 4.0)
}

test "the blade follows the printed lines, the outer ones first" {
  run = planned(small_job())
  (move, expected) = each(
    (Move.trim, "15 -16, 195 -16, -16 28.5, -16 268.5"),
    (Move.cut_columns, "105 -16"),
    (Move.cut_rows, "-16 148.5"),
  )

  cuts = during(run, Instruction { pile: 0, move }, 0.5).cuts
  expect cuts.map(cut => "{cut.from.x} {cut.from.y}").join(", ") == expected
}
