import random

// Returns the drawing with a ? for each cell that can't be seen from the @.
fn seen_from_mark(rows: [Str]) -> List<Text> {
  floor = Floor.from_drawing(rows)
  symbols = rows.join("")
  visible = in_view(floor, symbols.find('@') else panic("no @"), cell => symbols[cell] == '+')
  List.filled_by(rows.size, row => {
    var line = ""
    for cell in row * floor.width..(row + 1) * floor.width {
      line.push_char(if visible[cell] { Char(symbols[cell]) } else { '?' })
    }

    line
  })
}

test "a desk hides nothing, and a cabinet hides a corner" {
  expect seen_from_mark(["@.=..", "..=..", "....."]) == ["@.=..", "..=..", "....."]
  expect seen_from_mark(["@.%..", "..%..", "....."]) == ["@.%??", "..%??", "...??"]
}

test "a shut door hides a room, and an open one shows a slice of it" {
  expect seen_from_mark(["..#..", "@.+..", "..#.."]) == ["..#??", "@.+??", "..#??"]
  expect seen_from_mark(["..#..", "@./..", "..#.."]) == ["..#?.", "@./..", "..#?."]
}

test "all the doors along a corridor can be seen from its end" {
  corridor: List<Text> = ["###+####/####+####/##", "@....................", "####/####+####/####+#"]
  expect seen_from_mark(corridor.map(row => row[..])) == corridor
}

// The plain version: follow the straight line between two centers. It's stopped by a wall that it
// goes through, or by grazing walls on both of its sides.
fn has_line_of_sight(floor: Floor, from: Cell, to: Cell) -> Bool {
  (x, y) = (from % floor.width, from / floor.width)
  (dx, dy) = (to % floor.width - x, to / floor.width - y)
  length = max(dx.abs(), dy.abs())
  [-0.001, 0.001].any(nudge => {
    for step in 1..length {
      part = F64(step) / F64(length)
      column = (F64(x) + F64(dx) * part + nudge).round().to_int() else panic("not a number")
      row = (F64(y) + F64(dy) * part + nudge).round().to_int() else panic("not a number")
      if floor.tiles[row * floor.width + column] is :wall { return false }
    }

    true
  })
}

test "the carpet is seen exactly where a straight line reaches it" (seed: u32) {
  var rng = random.new(seed)
  tiles = List<Tile>.filled_by(120, _ => if rng.below(5) == 0 { :wall } else { :carpet })
  floor = Floor { width: 12, tiles }
  eye = rng.below(120)
  visible = in_view(floor, eye, _ => false)
  for cell, tile in floor.tiles {
    if tile is :carpet { expect visible[cell] == has_line_of_sight(floor, eye, cell) }
  }
}
