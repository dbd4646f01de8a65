// Looks at the cutting mat from above and a little to one side.
import ./instructions { Instruction }
import ./run { Run }
import ./scene { Point, between }

// How far a point moves right and down on the screen, for each millimeter across or down the sheet.
pub const across = (0.96, 0.16)
pub const down = (-0.34, 0.64)

const border = 24.0

// The part of the picture that's in view.
pub data Frame { left: F64, top: F64, right: F64, bottom: F64 }

pub fn project(point: Point) -> (F64, F64) {
  (point.x * across.0 + point.y * down.0, point.x * across.1 + point.y * down.1 - point.z)
}

// Takes in the thickest pile, cut or whole, and the finished stack at its tallest.
pub fn working_frame(run: Run) -> Frame {
  most = run.piles.map(it => it.sheets.size).max()
  pile = run.piles.find_where(it => it.sheets.size == most) else panic("a run has a pile")
  whole = scene.at_work(run, Instruction { pile, move: :count_off }, 1.0)
  cut = scene.at_work(run, Instruction { pile, move: :cut_rows }, 1.0)
  finished = scene.at_work(run, Instruction { pile: 0, move: :split }, 0.0)
  around(run, whole.blocks + cut.blocks + finished.blocks)
}

pub fn bundles_frame(run: Run) -> Frame {
  last = instructions.for_run(run).pop() else panic("a run has instructions")
  around(run, scene.during(run, last, 1.0).blocks)
}

// How far the view has gone from the working frame to the bundles' frame.
pub fn turn_to_bundles(run: Run, instruction: Instruction, progress: F64) -> F64 {
  match instruction.move {
    :split => scene.phase(progress, 0.6, 1.0)
    :put_away => scene.phase(progress, 0.2, 0.8)
    :count_off if instruction.pile > 0 and run.ends_stack(instruction.pile - 1) =>
      1.0 - scene.phase(progress, 0.0, 0.6)
    else => 0.0
  }
}

pub fn Frame.toward(self, to: Frame, share: F64) -> Frame {
  Frame {
    left: between(@left, to.left, share),
    top: between(@top, to.top, share),
    right: between(@right, to.right, share),
    bottom: between(@bottom, to.bottom, share),
  }
}

fn around(run: Run, blocks: [scene.Block]) -> Frame {
  (x, y) = project(blocks[0].corner)
  var frame = Frame { left: x, top: y, right: x, bottom: y }
  for block in blocks {
    corner = block.corner
    frame.left = min(frame.left, project(corner.shifted(0.0, block.length, 0.0)).0 - border)
    frame.right = max(frame.right, project(corner.shifted(block.width, 0.0, 0.0)).0 + border)
    frame.top = min(frame.top, project(corner.shifted(0.0, 0.0, block.height(run))).1 - border)
    frame.bottom =
      max(frame.bottom, project(corner.shifted(block.width, block.length, 0.0)).1 + border)
  }

  frame
}
