test "a drawing is as wide as its longest row" {
  floor = Floor.from_drawing(["#.", "%=+/"])
  expect floor.width == 4 and floor.height() == 2
  expect floor.tiles == [:wall, :carpet, :outside, :outside, :cabinet, :desk, :door, :door]
}

test "there's nowhere to stand off the grid" {
  floor = Floor.from_drawing(["..", ".."])
  expect not floor.can_stand(each(-1, 4))
  expect floor.cell_at(2, 0) is none and floor.cell_at(0, -1) is none
  expect floor.cell_at(0, 1) == 2 and floor.position(2) == (0, 1)
}

test "a cell has a neighbor in each direction" {
  floor = Floor.from_drawing(["...", "...", "..."])
  expect floor.neighbors(4) == [1, 5, 7, 3]
  expect Direction.all.map(direction => floor.beside(4, direction)) == [1, 5, 7, 3]
}
