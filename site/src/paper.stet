// The geometry of a sheet: where each slip goes, and where its back has to be printed.
// Lengths are in micrometers, so that both millimeters and inches are exact.

pub table Paper | label: Str  | short_side: Int | long_side: Int {
  a4            | "A4"        | 210_000         | 297_000
  letter        | "US Letter" | 215_900         | 279_400
  legal         | "US Legal"  | 215_900         | 355_600
  a3            | "A3"        | 297_000         | 420_000
}

// The edge about which the printer turns a sheet over.
pub type Flip = long_edge | short_edge

pub data Extent { width: Int, height: Int } where width > 0 and height > 0

// A rectangle, measured from the top left corner of the side of the sheet that it's printed on.
pub data Area { left: Int, top: Int, width: Int, height: Int }

// Slips of one size, packed edge to edge in the middle of a sheet.
pub type Grid {
  pub readonly sheet: Extent,
  pub readonly slip: Extent,
  pub readonly margin: Size,
  pub readonly columns: Size,
  pub readonly rows: Size,
}
  claim @columns >= 1 and @columns * @slip.width + 2 * @margin <= @sheet.width
  claim @rows >= 1 and @rows * @slip.height + 2 * @margin <= @sheet.height

pub fn millimeters(length: Int) -> F64 { F64(length) / 1000.0 }

// Fits as many slips as there's room for, or returns none if there isn't room for one.
pub fn fit(sheet: Extent, slip: Extent, margin: Size) -> Grid? {
  claim (result is none)
    == (slip.width + 2 * margin > sheet.width or slip.height + 2 * margin > sheet.height)
  claim if result is some(grid) {
    grid.sheet == sheet and grid.slip == slip and grid.margin == margin
  }

  // There's no room for another column or another row.
  claim if result is some(grid) {
    (grid.columns + 1) * slip.width + 2 * margin > sheet.width
      and (grid.rows + 1) * slip.height + 2 * margin > sheet.height
  }

  (width, height) = (sheet.width - 2 * margin, sheet.height - 2 * margin)
  if slip.width > width or slip.height > height { return none }
  Grid { sheet, slip, margin, columns: width / slip.width, rows: height / slip.height }
}

pub fn Grid.per_sheet(self) -> Size { @columns * @rows }

// The part of the sheet that's left when its margins have been trimmed off.
pub fn Grid.trimmed(self) -> Area {
  (width, height) = (@columns * @slip.width, @rows * @slip.height)
  Area { left: (@sheet.width - width) / 2, top: (@sheet.height - height) / 2, width, height }
}

// Where the front of a cell's card is printed. Cells count from 0, in reading order.
pub fn Grid.front(self, cell: Size) -> Area {
  claim result.width == @slip.width and result.height == @slip.height
  claim if cell < @per_sheet() {
    result.left >= @margin
      and result.left + result.width <= @sheet.width - @margin
      and result.top >= @margin
      and result.top + result.height <= @sheet.height - @margin
  }

  Area {
    left: @trimmed().left + cell % @columns * @slip.width,
    top: @trimmed().top + cell / @columns * @slip.height,
    width: @slip.width,
    height: @slip.height,
  }
}

// How far from the sheet's left edge each cut down it is. The first and the last trim the margins.
pub fn Grid.column_cuts(self) -> List<Int> {
  claim result.size == @columns + 1

  List.filled_by(@columns + 1, column => @trimmed().left + column * @slip.width)
}

// The same for the cuts across the sheet, from its top edge.
pub fn Grid.row_cuts(self) -> List<Int> {
  claim result.size == @rows + 1

  List.filled_by(@rows + 1, row => @trimmed().top + row * @slip.height)
}

// No cut goes through a slip, and there's one along each of its four edges.
pub proof fn cuts_free_each_slip(grid: Grid, cell: Size) {
  require cell < grid.per_sheet()

  spec slip = grid.front(cell)
  claim every x in grid.column_cuts() { x <= slip.left or x >= slip.left + slip.width }
  claim every y in grid.row_cuts() { y <= slip.top or y >= slip.top + slip.height }
  claim grid.column_cuts()[cell % grid.columns] == slip.left
    and grid.column_cuts()[cell % grid.columns + 1] == slip.left + slip.width
  claim grid.row_cuts()[cell / grid.columns] == slip.top
    and grid.row_cuts()[cell / grid.columns + 1] == slip.top + slip.height
}

// Whether the flip turns a sheet head over heels, and not like the page of a book. The backs are
// then printed upside down, so that each cut slip still turns like a page.
pub fn Grid.tumbles(self, flip: Flip) -> Bool {
  // That's just when the top edge comes out at the bottom.
  claim result == (comes_out(@sheet, flip, 0, 0).1 == @sheet.height)

  (@sheet.width > @sheet.height) == (flip is :long_edge)
}

// Where the back of a cell's card is printed, on the other side of the sheet.
pub fn Grid.back(self, cell: Size, flip: Flip) -> Area {
  // A pin that's pushed through the sheet goes into this front exactly if it comes out of this
  // back.
  claim every x: Int {
    every y: Int {
      covers(@front(cell), (x, y)) == covers(result, comes_out(@sheet, flip, x, y))
    }
  }

  front = @front(cell)
  if @tumbles(flip) {
    Area { ..front, top: @sheet.height - front.top - front.height }
  } else {
    Area { ..front, left: @sheet.width - front.left - front.width }
  }
}

pub proof fn fronts_never_overlap(grid: Grid, first: Size, second: Size, x: Int, y: Int) {
  require covers(grid.front(first), (x, y)) and covers(grid.front(second), (x, y))
  claim first == second
}

spec fn covers(area: Area, point: (Int, Int)) -> Bool {
  area.left < point.0 < area.left + area.width and area.top < point.1 < area.top + area.height
}

// Where a point is once the sheet has been turned over. It keeps its distance along the edge that
// the sheet turns about, and is mirrored the other way.
spec fn comes_out(sheet: Extent, flip: Flip, x: Int, y: Int) -> (Int, Int) {
  turns_about_side = match flip {
    :long_edge => sheet.height >= sheet.width
    :short_edge => sheet.height < sheet.width
  }

  if turns_about_side { (sheet.width - x, y) } else { (x, sheet.height - y) }
}
