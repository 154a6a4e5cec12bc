// The plain version of sight, which follows straight lines from the center of her cell. It shares
// no code with sight.stet, and has its own list of what's in the way.
import ./drill { Scene }
import ./floor { Cell, Floor }

// A line that goes `length` cells along a row or a column, and ends `sideways` cells off it.
data Line { eye: Cell, along: Int, across: Int, length: Int, sideways: F64 }

// The ground is seen if a line reaches its center, and anything upright if one reaches any part.
pub fn can_see(floor: Floor, eye: Cell, cell: Cell, is_shut: fn(Cell) -> Bool) -> Bool {
  if cell == eye { return true }
  dx = cell % floor.width - eye % floor.width
  dy = cell / floor.width - eye / floor.width
  [(dx, dy, 1, floor.width), (dy, dx, floor.width, 1)].any(((ahead, aside, along, across)) => {
    length = ahead.abs()
    if aside.abs() > length { return false }

    // No gap between two things is so narrow that it falls between these points.
    spread = if floor.tiles[cell] is :carpet | :desk { 0 } else { 2 * length - 1 }
    for point in -spread..=spread {
      // A line may graze things on one of its sides, but not on both.
      for nudge in [-0.0001, 0.0001] {
        sideways = F64(aside) + F64(point) / F64(4 * length) + nudge
        line = Line { eye, along: along * ahead.sign(), across, length, sideways }
        if sideways.abs() <= F64(length) and is_free(floor, line, is_shut) { return true }
      }
    }

    false
  })
}

fn is_free(floor: Floor, line: Line, is_shut: fn(Cell) -> Bool) -> Bool {
  var from = line.eye
  for step in 1..=line.length {
    aside =
      (line.sideways * F64(step) / F64(line.length)).round().to_int() else panic("not a number")
    to = line.eye + step * line.along + aside * line.across
    if step < line.length and is_in_the_way(floor, to, is_shut) { return false }

    // It can't slip between two things that touch at a corner.
    flanks = [from + line.along, to - line.along]
    if flanks[0] != to and flanks.all(cell => is_in_the_way(floor, cell, is_shut)) { return false }
    from = to
  }

  true
}

fn is_in_the_way(floor: Floor, cell: Cell, is_shut: fn(Cell) -> Bool) -> Bool {
  floor.tiles[cell] is :wall | :cabinet | :exit | :outside or is_shut(cell)
}

// Which of the cells that a person could be on she sees in this scene.
pub fn places_in_view(floor: Floor, scene: Scene) -> List<Bool> {
  List.filled_by(floor.size(), cell => {
    floor.tiles[cell] is :carpet | :door | :exit
      and can_see(floor, scene.warden, cell, door => scene.shut_since.has(door))
  })
}
