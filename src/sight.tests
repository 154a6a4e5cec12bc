import random
import ./plain_sight { can_see }

// Returns the drawing with a ? for each cell that can't be seen from the @.
fn seen_from_mark(rows: [Str]) -> List<Text> {
  floor = Floor.from_drawing(rows)
  symbols = rows.join("")
  visible = in_view(floor, symbols.find('@') else panic("no @"), cell => symbols[cell] == '+')
  List.filled_by(rows.size, row => {
    var line = ""
    for cell in row * floor.width..(row + 1) * floor.width {
      line.push_char(if visible[cell] { Char(symbols[cell]) } else { '?' })
    }

    line
  })
}

test "a desk hides nothing, and a cabinet hides a corner" {
  expect seen_from_mark(["@.=..", "..=..", "....."]) == ["@.=..", "..=..", "....."]
  expect seen_from_mark(["@.%..", "..%..", "....."]) == ["@.%??", "..%??", "...??"]
}

test "a shut door hides a room, and an open one shows a slice of it" {
  expect seen_from_mark(["..#..", "@.+..", "..#.."]) == ["..#??", "@.+??", "..#??"]
  expect seen_from_mark(["..#..", "@./..", "..#.."]) == ["..#?.", "@./..", "..#?."]
}

test "all the doors along a corridor can be seen from its end" {
  corridor: List<Text> = ["###+####/####+####/##", "@....................", "####/####+####/####+#"]
  expect seen_from_mark(corridor.map(row => row[..])) == corridor
}

test "a door that's wholly behind a cabinet isn't seen" {
  expect seen_from_mark([".....#", "@.%..+", ".....#"]) == [".....#", "@.%???", ".....#"]
}

// The plain version: follow the straight line between two centers. It's stopped by a wall that it
// goes through, or by grazing walls on both of its sides.
fn has_line_of_sight(floor: Floor, from: Cell, to: Cell) -> Bool {
  (x, y) = (from % floor.width, from / floor.width)
  (dx, dy) = (to % floor.width - x, to / floor.width - y)
  length = max(dx.abs(), dy.abs())
  [-0.001, 0.001].any(nudge => {
    for step in 1..length {
      part = F64(step) / F64(length)
      column = (F64(x) + F64(dx) * part + nudge).round().to_int() else panic("not a number")
      row = (F64(y) + F64(dy) * part + nudge).round().to_int() else panic("not a number")
      if floor.tiles[row * floor.width + column] is :wall { return false }
    }

    true
  })
}

test "the carpet is seen exactly where a straight line reaches it" (seed: u32) {
  var rng = random.new(seed)
  tiles = List<Tile>.filled_by(120, _ => if rng.below(5) == 0 { :wall } else { :carpet })
  floor = Floor { width: 12, tiles }
  eye = rng.below(120)
  visible = in_view(floor, eye, _ => false)
  for cell, tile in floor.tiles {
    if tile is :carpet { expect visible[cell] == has_line_of_sight(floor, eye, cell) }
  }
}

fn expect_plain_view(floor: Floor, eye: Cell, shut_doors: [Cell]) {
  expect in_view(floor, eye, cell => shut_doors.has(cell))
    == List.filled_by(floor.size(), cell => can_see(floor, eye, cell, door => shut_doors.has(door)))
}

test "every kind of tile is seen exactly where a straight line reaches it" (seed: u32) {
  var rng = random.new(seed)
  (width, height) = (rng.between(1, 24), rng.between(1, 16))
  clutter = rng.float() * 0.6
  tiles = List<Tile>.filled_by(width * height, _ => if rng.chance(clutter) {
    Tile.all[rng.below(Tile.all.size)]
  } else {
    :carpet
  })

  cells = List<Cell>.filled_by(tiles.size, cell => cell)
  shut_doors = cells.filter(cell => tiles[cell] is :door and rng.chance(0.5))
  for _ in 0..4 {
    expect_plain_view(Floor { width, tiles }, rng.below(tiles.size), shut_doors)
  }
}

test "a door is seen exactly where a line reaches it, however the doors before it stand" {
  // She's in one corner of a floor that has nothing but doors.
  floor = Floor { width: 4, tiles: List.filled(12, :door) }
  cells = List<Cell>.filled_by(12, cell => cell)
  for eye in [0, 3, 8, 11] {
    for pattern in 0..1 << 12 {
      expect_plain_view(floor, eye, cells.filter(cell => ((pattern >> cell) & 1) == 1))
    }
  }
}
