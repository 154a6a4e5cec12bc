import graph
import random
import ./plain_sight { can_see }

// Returns the drawing with a ? for each cell that can't be seen from the @.
fn seen_from_mark(rows: [Str]) -> List<Text> {
  floor = Floor.from_drawing(rows)
  symbols = rows.join("")
  visible = in_view(floor, symbols.find('@') else panic("no @"), cell => symbols[cell] == '+')
  List.filled_by(rows.size, row => {
    var line = ""
    for cell in row * floor.width..(row + 1) * floor.width {
      line.push_char(if visible[cell] { Char(symbols[cell]) } else { '?' })
    }

    line
  })
}

test "a desk hides nothing, and a cabinet hides a corner" {
  expect seen_from_mark(["@.=..", "..=..", "....."]) == ["@.=..", "..=..", "....."]
  expect seen_from_mark(["@.%..", "..%..", "....."]) == ["@.%??", "..%??", "...??"]
}

test "a shut door hides a room, and an open one shows a slice of it" {
  expect seen_from_mark(["..#..", "@.+..", "..#.."]) == ["..#??", "@.+??", "..#??"]
  expect seen_from_mark(["..#..", "@./..", "..#.."]) == ["..#?.", "@./..", "..#?."]
}

test "all the doors along a corridor can be seen from its end" {
  corridor: List<Text> = ["###+####/####+####/##", "@....................", "####/####+####/####+#"]
  expect seen_from_mark(corridor.map(row => row[..])) == corridor
}

test "a door that's wholly behind a cabinet isn't seen" {
  expect seen_from_mark([".....#", "@.%..+", ".....#"]) == [".....#", "@.%???", ".....#"]
}

test "a slanting wall has no cracks to see through" {
  expect seen_from_mark(["@.#.", ".#..", "#..."]) == ["@.#?", ".#??", "#???"]
}

test "the carpet is seen exactly where a straight line reaches it" (seed: u32) {
  var rng = random.new(seed)
  tiles = List<Tile>.filled_by(120, _ => if rng.below(5) == 0 { :wall } else { :carpet })
  floor = Floor { width: 12, tiles }
  eye = rng.below(120)
  visible = in_view(floor, eye, _ => false)
  for cell, tile in floor.tiles {
    if tile is :carpet {
      expect visible[cell] == can_see(floor, eye, cell, _ => false)
    }
  }
}

fn expect_plain_view(floor: Floor, eye: Cell, shut_doors: [Cell]) {
  expect in_view(floor, eye, cell => shut_doors.has(cell))
    == List.filled_by(floor.size(), cell => can_see(floor, eye, cell, door => shut_doors.has(door)))
}

// Returns a floor that has any tile anywhere, and which of its doors are shut.
fn cluttered_floor(edit rng: random.Rng) -> (Floor, List<Cell>) {
  (width, height) = (rng.between(1, 24), rng.between(1, 16))
  clutter = rng.float() * 0.6
  tiles = List<Tile>.filled_by(width * height, _ => if rng.chance(clutter) {
    Tile.all[rng.below(Tile.all.size)]
  } else {
    :carpet
  })

  cells = List<Cell>.filled_by(tiles.size, cell => cell)
  shut_doors = cells.filter(cell => tiles[cell] is :door and rng.chance(0.5))
  (Floor { width, tiles }, shut_doors)
}

test "every kind of tile is seen exactly where a straight line reaches it" (seed: u32) {
  var rng = random.new(seed)
  (floor, shut_doors) = cluttered_floor(edit rng)
  for _ in 0..4 {
    expect_plain_view(floor, rng.below(floor.size()), shut_doors)
  }
}

test "nothing is seen in a space that's sealed off from her" (seed: u32) {
  var rng = random.new(seed)
  (floor, shut_doors) = cluttered_floor(edit rng)
  eye = rng.below(floor.size())
  unsealed = graph.reachable([eye], cell => {
    is_open = floor.tiles[cell] is :carpet | :desk | :door and not shut_doors.has(cell)
    (x, y) = floor.position(cell)
    [(x - 1, y), (x + 1, y), (x, y - 1), (x, y + 1)]
      .filter_map(((column, row)) => floor.cell_at(column, row))
      .filter(_ => is_open or cell == eye)
  })

  for cell, is_in_view in in_view(floor, eye, cell => shut_doors.has(cell)) {
    if is_in_view { expect unsealed.has(cell) }
  }
}

test "a door is seen exactly where a line reaches it, however the doors before it stand" {
  // She's in one corner of a floor that has nothing but doors.
  floor = Floor { width: 4, tiles: List.filled(12, :door) }
  cells = List<Cell>.filled_by(12, cell => cell)
  for eye in [0, 3, 8, 11] {
    for pattern in 0..1 << 12 {
      expect_plain_view(floor, eye, cells.filter(cell => ((pattern >> cell) & 1) == 1))
    }
  }
}
