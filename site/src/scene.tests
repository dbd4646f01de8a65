import ./camera
import ./fixtures { ClassSizes, Shape, class_piles_job, planned, shaped_job, small_job }
import ./instructions { Move }

test "a stack that's put on another lands squarely on top of it" {
  run = planned(small_job())
  [under, _, over] =
    during(run, Instruction { pile: 0, move: :put_on(2) }, 1.0).blocks else panic("three are left")
  expect over.label == "A1–A2" and over.cards == [0, 1, 2, 3]
  expect under.label == "A3" and under.cards == [4, 5]
  expect over.corner == Point { x: 15.0, y: 164.5, z: 4.0 }
    and under.corner == Point { x: 15.0, y: 164.5 }
}

test "no card is ever lost or shown twice, and the bundles end up in order" (shape: Shape) {
  set_time_limit(120s)
  run = planned(shaped_job(shape))
  for instruction in instructions.for_run(run) {
    printed =
      run.sheets().filter(sheet => sheet.pile <= instruction.pile).sum(sheet => sheet.spots().size)
    expected = List.filled_by(printed, position => Int(position))
    expect during(run, instruction, 0.4).blocks.flat_map(block => block.cards).sorted() == expected
    if instruction.move is :split {
      bundles = during(run, instruction, 1.0).blocks
      expect bundles.flat_map(bundle => bundle.cards) == expected
      expect bundles.map(bundle => run.cards[bundle.cards[0]]) == [:divider(0), :divider(1)]
    }
  }
}

test "a later pile goes under the finished stack" {
  run = planned(small_job())
  blocks = during(run, Instruction { pile: 1, move: :set_aside }, 1.0).blocks
  [under, over] = blocks.filter(block => block.opacity > 0.0) else panic("the blanks have gone")
  expect under.cards == [8, 9] and over.cards == [0, 1, 2, 3, 4, 5, 6, 7]
  expect over.corner == under.corner.shifted(0.0, 0.0, 4.0)
}

test "the blade follows the printed lines, the outer ones first" {
  run = planned(small_job())
  (move, expected) = each(
    (Move.trim, "15 -16, 195 -16, -16 28.5, -16 268.5"),
    (Move.cut_columns, "105 -16"),
    (Move.cut_rows, "-16 148.5"),
  )

  cuts = during(run, Instruction { pile: 0, move }, 0.5).cuts
  expect cuts.map(cut => "{cut.from.x} {cut.from.y}").join(", ") == expected
}

test "with a pile for each class, no card is lost, and no block has two classes or is out of view" (
  shape: Shape,
  more: ClassSizes,
) {
  set_time_limit(120s)
  run = planned(class_piles_job(shape, more))
  (working, stored) = (camera.working_frame(run), camera.bundles_frame(run))
  for instruction in instructions.for_run(run) {
    printed = run.spots().count(spot => spot.pile <= instruction.pile)
    blocks = during(run, instruction, 0.4).blocks
    expect blocks.flat_map(block => block.cards).sorted() == List.filled_by(printed, at => Int(at))
    expect Set.of(blocks.map(block => block.id)).size == blocks.size
    expect blocks.all(block => Set.of(block.cards.map(at => run.cards[at].class_at())).size <= 1)

    frame = working.toward(stored, camera.turn_to_bundles(run, instruction, 1.0))
    for block in at_work(run, instruction, 1.0).blocks.filter(it => it.opacity > 0.0) {
      (x, y) = camera.project(block.corner.shifted(0.0, 0.0, block.height(run)))
      expect frame.left <= x <= frame.right and frame.top <= y <= frame.bottom
    }
  }

  last = instructions.for_run(run).pop() else panic("there are instructions")
  bundles = during(run, last, 1.0).blocks
  expect bundles.flat_map(it => it.cards) == List.filled_by(run.cards.size, at => Int(at))
  expect bundles.map(it => run.cards[it.cards[0]]) == run.cards.filter(card => card is :divider(_))
  expect Set.of(bundles.map(it => "{it.corner.x} {it.corner.y}")).size == bundles.size
}
