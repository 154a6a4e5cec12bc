// The shape of an office floor: a grid of tiles, each one pace across.

// Cells are numbered row by row from the top left. A number that's off the grid is outside.
pub type Cell = Int

// Whether a door can be seen through depends on the drill, so here it counts as open.
pub table Tile | can_stand: Bool | blocks_sight: Bool {
  outside      | false           | true
  wall         | false           | true
  cabinet      | false           | true
  desk         | false           | false
  carpet       | true            | false
  door         | true            | false
  exit         | false           | true
}

pub type Direction = north | east | south | west

pub data Floor { width: Size, tiles: List<Tile> } where width > 0

pub fn Floor.size(self) -> Size { @tiles.size }

pub fn Floor.height(self) -> Size { @tiles.size / @width }

pub fn Floor.tile(self, cell: Cell) -> Tile { @tiles.get(cell) else :outside }

// Nobody stands on an exit, since to step onto one is to leave the floor.
pub fn Floor.can_stand(self, cell: Cell) -> Bool { @tile(cell).can_stand }

pub fn Floor.cell_at(self, column: Int, row: Int) -> Cell? {
  if 0 <= column < @width and 0 <= row < @height() { row * @width + column } else { none }
}

// Returns the cell's column and row.
pub fn Floor.position(self, cell: Cell) -> (Int, Int) { (cell % @width, cell / @width) }

// A plan has nowhere to stand on its edge, so no step wraps around to another row.
pub fn Floor.beside(self, cell: Cell, direction: Direction) -> Cell {
  match direction {
    :north => cell - @width
    :east => cell + 1
    :south => cell + @width
    :west => cell - 1
  }
}

pub fn Floor.neighbors(self, cell: Cell) -> [Cell; 4] {
  [cell - @width, cell + 1, cell + @width, cell - 1]
}

// Any character that isn't listed marks a spot on the carpet.
pub table tile_for(symbol: Char) -> Tile {
  ' '        => :outside
  '#'        => :wall
  '%'        => :cabinet
  '='        => :desk
  '+' or '/' => :door
  else       => :carpet
}

// Reads a drawing that has a character for each tile. Short rows end in the outside.
pub fn Floor.from_drawing(rows: [Str]) -> Floor {
  var width: Size = 1, tiles = List<Tile>()
  for row in rows { width = max(width, row.char_count()) }
  for row in rows {
    for symbol in row.chars { tiles.push(tile_for(symbol)) }
    tiles.grow_by(width - row.char_count(), :outside)
  }

  Floor { width, tiles }
}

pub spec fn are_adjacent(floor: Floor, a: Int, b: Int) -> Bool {
  b == a - floor.width or b == a + 1 or b == a + floor.width or b == a - 1
}

pub spec fn is_standable(floor: Floor, cell: Int) -> Bool {
  0 <= cell < floor.tiles.size and floor.tiles[cell] is :carpet | :door
}

// Nobody can stand in the first or the last column, so no step wraps around to another row.
pub spec fn is_enclosed(floor: Floor) -> Bool {
  every cell in 0..floor.tiles.size {
    if is_standable(floor, cell) { 0 < cell % floor.width < floor.width - 1 }
  }
}
