const slip = Extent { width: 90, height: 80 }

fn grid_on(width: Int, height: Int) -> Grid {
  fit(Extent { width, height }, slip, 10) else panic("the slip fits")
}

fn corner(area: Area) -> (Int, Int) { (area.left, area.top) }

test "slips are centered, and numbered in reading order" {
  grid = grid_on(210, 300)
  expect grid.columns == 2 and grid.rows == 3
  expect corner(grid.front(0)) == (15, 30)
  expect corner(grid.front(1)) == (105, 30)
  expect corner(grid.front(4)) == (15, 190)
}

test "a slip that just fits is used" {
  expect grid_on(200, 260).per_sheet() == 6
  expect grid_on(199, 259).per_sheet() == 2
}

test "an upright sheet swaps its columns on the long edge, and its rows on the short edge" {
  grid = grid_on(210, 300)
  expect corner(grid.back(0, :long_edge)) == (105, 30) and not grid.tumbles(:long_edge)
  expect corner(grid.back(0, :short_edge)) == (15, 190) and grid.tumbles(:short_edge)
}

test "a sheet on its side does the opposite" {
  grid = grid_on(300, 210)
  expect corner(grid.back(0, :long_edge)) == (15, 105)
  expect corner(grid.back(0, :short_edge)) == (195, 25)
}
