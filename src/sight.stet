// What can be seen from a cell, in every direction and at any distance.
//
// This is symmetric shadowcasting. Each quarter of the view is scanned a row at a time, and
// whatever blocks sight narrows the beam for the rows behind it.
import ./floor { Cell, Direction, Floor, Tile }

// How far a line of sight goes sideways for how far it goes ahead.
data Slope { sideways: Int, ahead: Int }

data Beam { depth: Int, left: Slope, right: Slope }

// Returns a flag for each cell of the floor.
pub fn in_view(floor: Floor, eye: Cell, is_shut: fn(Cell) -> Bool) -> List<Bool> {
  claim result.size == floor.size()

  var visible = List.filled(floor.size(), false)
  visible[eye] = true
  for facing in Direction.all {
    var beams: List<Beam> = [
      Beam {
        depth: 1,
        left: Slope { sideways: -1, ahead: 1 },
        right: Slope { sideways: 1, ahead: 1 },
      },
    ]
    while beams.pop() is some(beam) {
      // The left edge of the gap that the scan is in.
      var gap: Slope? = none
      for offset in beam.first_offset()..=beam.last_offset() {
        cell = exposed_cell(floor, eye, facing, beam.depth, offset, is_shut)
        if cell is some(lit) and beam.reveals(floor.tile(lit), offset) { visible[lit] = true }

        if lets_light_through(floor, cell, is_shut) {
          if gap is none {
            gap = if offset == beam.first_offset() { beam.left } else { beam.left_edge_of(offset) }
          }
        } else if gap.take() is some(left) {
          beams.push(Beam { depth: beam.depth + 1, left, right: beam.left_edge_of(offset) })
        }
      }

      if gap is some(left) {
        beams.push(Beam { depth: beam.depth + 1, left, right: beam.right })
      }
    }
  }

  visible
}

fn lets_light_through(floor: Floor, spot: Cell?, is_shut: fn(Cell) -> Bool) -> Bool {
  spot is some(cell) and not floor.tile(cell).blocks_sight and not is_shut(cell)
}

// Returns none for a cell that's covered on both of its near sides. Otherwise she'd see between two
// walls that touch at a corner, and so through a slanting wall.
fn exposed_cell(
  floor: Floor,
  eye: Cell,
  facing: Direction,
  depth: Int,
  offset: Int,
  is_shut: fn(Cell) -> Bool,
) -> Cell? {
  is_exposed = offset == 0
    or lets_light_through(floor, cell_ahead(floor, eye, facing, depth - 1, offset), is_shut)
    or lets_light_through(
      floor,
      cell_ahead(floor, eye, facing, depth, offset - offset.sign()),
      is_shut,
    )
  if is_exposed { cell_ahead(floor, eye, facing, depth, offset) } else { none }
}

fn cell_ahead(floor: Floor, eye: Cell, facing: Direction, depth: Int, offset: Int) -> Cell? {
  (column, row) = floor.position(eye)
  match facing {
    :north => floor.cell_at(column + offset, row - depth)
    :east => floor.cell_at(column + depth, row + offset)
    :south => floor.cell_at(column + offset, row + depth)
    :west => floor.cell_at(column - depth, row + offset)
  }
}

// An edge that falls exactly between two cells is rounded toward the inside of the beam.
fn Beam.first_offset(self) -> Int {
  (2 * @depth * @left.sideways + @left.ahead).floor_div(2 * @left.ahead)
}

fn Beam.last_offset(self) -> Int {
  -(@right.ahead - 2 * @depth * @right.sideways).floor_div(2 * @right.ahead)
}

fn Beam.left_edge_of(self, offset: Int) -> Slope {
  Slope { sideways: 2 * offset - 1, ahead: 2 * @depth }
}

// The ground is seen only if its center is. Anything upright shows by any part of it, so the doors
// along a corridor can be seen from its end.
fn Beam.reveals(self, tile: Tile, offset: Int) -> Bool {
  if tile is not :carpet | :desk { return true }
  offset * @left.ahead >= @depth * @left.sideways
    and offset * @right.ahead <= @depth * @right.sideways
}
