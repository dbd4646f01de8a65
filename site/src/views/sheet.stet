// Draws one side of a sheet. The screen and the printer are given the same drawing.
import ../face { Side }
import ../paper { Flip, Grid, millimeters }
import ../run { NumberedSheet, Run, pile_name }
import ./card { CardFace }

pub view SheetSide(run: Run, sheet: NumberedSheet, side: Side, flip: Flip = :long_edge) {
  grid = run.grid
  (width, height) = (millimeters(grid.slip.width), millimeters(grid.slip.height))
  turn = if side is :back and grid.tumbles(flip) { 180 } else { 0 }

  <svg
    class="sheet"
    viewBox="0 0 {millimeters(grid.sheet.width)} {millimeters(grid.sheet.height)}"
    role="img"
    aria-label="Sheet {sheet.number}, {side.name}"
  >
    for spot in sheet.spots() key spot.cell {
      area = if side is :front { grid.front(spot.cell) } else { grid.back(spot.cell, flip) }
      (left, top) = (millimeters(area.left), millimeters(area.top))
      <g
        class="cell"
        transform="translate({left} {top}) rotate({turn} {width / 2.0} {height / 2.0})"
      >
        <CardFace run={run} spot={spot} side={side}/>
      </g>
    }
    if side is :front {
      <CutLines grid={grid}/>
      <SheetLabel run={run} sheet={sheet}/>
    }
  </svg>
}

// The lines run to the sheet's edges, where they can be set against the cutter's blade.
view CutLines(grid: Grid) {
  for cut in grid.column_cuts() {
    x = millimeters(cut)
    <line class="cut-line" x1={x} x2={x} y1="0" y2={millimeters(grid.sheet.height)}/>
  }
  for cut in grid.row_cuts() {
    y = millimeters(cut)
    <line class="cut-line" x1="0" x2={millimeters(grid.sheet.width)} y1={y} y2={y}/>
  }
}

// The class comes last, so that a long name can't push the sheet's number off the paper.
view SheetLabel(run: Run, sheet: NumberedSheet) {
  trimmed = run.grid.trimmed()
  place = "Pile {pile_name(sheet.pile)} · sheet {sheet.number} of {run.sheet_count()}"

  <text class="sheet-label" x={millimeters(trimmed.left) + 2.0} y={millimeters(trimmed.top) - 1.2}>
    {run.marked(
      if run.class_name(sheet.pile) is some(class) { "{place} · {class}" } else { place }
    )}
  </text>
}
