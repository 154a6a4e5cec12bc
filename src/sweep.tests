import random

// Each look is drawn along a passage: - is out of view, o is in view, P is a person in view, R is
// that person in view and reported, r is them out of view and reported, and + is a door that has
// been shut since the alarm. In the result, ~ is unseen, ? is doubtful, r is doubtful only for a
// report and . is clear.
fn passage_after(looks: [Str]) -> Text {
  size = looks[0].size
  var sweep = Sweep.new(Floor { width: size, tiles: List.filled(size, :carpet) }, 1)
  for look in looks {
    shut_doors: List<(Cell, Second)> = if look.find('+') is some(door) { [(door, 0)] } else { [] }
    sweep.add(Look {
      in_view: look.bytes.map(symbol => symbol is not '-' | 'r'),
      people: [look.find('P') else look.find('R')],
      reported: [look.find('R') else look.find('r')],
      shut_doors,
    })
  }

  List.filled_by(size, cell => symbol_for(sweep.status(cell))).join("")
}

table symbol_for(status: Status) -> Str {
  :unseen   => "~"
  :doubtful => "?"
  :reported => "r"
  :clear    => "."
}

test "a cell is clear only once it has been seen, with nobody on it" {
  expect passage_after(["ooP--"]) == "..?~~"
}

test "doubt spreads from an unseen cell at a cell each second" {
  expect passage_after(["oooo-", "o----"]) == "...?~"
  expect passage_after(["oooo-", "o----", "o----"]) == "..??~"
}

test "doubt can't cross a cell that she's watching" {
  expect passage_after(["ooo--", "--o--", "--o--", "--o--"]) == "...~~"
}

test "a person casts doubt only by going out of her sight" {
  expect passage_after(["ooPoo", "--Poo", "--oPo"]) == "...?."
  expect passage_after(["ooPoo", "--Poo", "--ooo"]) == ".?..."
}

test "seeing that person again lifts the doubt" {
  expect passage_after(["ooPoo", "--ooo", "--Poo", "--oPo"]) == "...?."
}

test "no doubt spreads from a reported person, but their own cell is never clear" {
  expect passage_after(["ooPoo", "ooRoo"]) == "..r.."
  expect passage_after(["ooPoo", "ooRoo", "--r--", "--r--"]) == "..r.."
}

test "other doubt spreads through a reported person's cell" {
  expect passage_after(["ooRo-", "--r--"]) == "..r?~"
  expect passage_after(["ooRo-", "--r--", "--r--", "--r--"]) == ".???~"
}

test "doubt spreads again from the second that a report lapses" {
  expect passage_after(["ooRoo", "--r--", "--r--", "--R--", "-----"]) == ".???."
}

test "a door that's still shut lifts the doubt behind it" {
  expect passage_after(["oo+o-", "-----", "-----", "-----", "-----"]) == "????~"
  expect passage_after(["oo+o-", "-----", "-----", "-----", "-----", "--+--"]) == "...?~"
  expect passage_after(["oo+o-", "-----", "-----", "-----", "-----", "--o--"]) == "??.?~"
}

// The plain version: try every way of having walked to this cell, on a floor that's 4 by 3.
fn could_be_at(tiles: [floor.Tile], looks: [Look], person: Int, time: Int, cell: Int) -> Bool {
  if not 0 <= cell < 12 or tiles[cell] is :wall { return false }
  if looks[time].people.get(person) is some(some(spot)) { return spot == cell }
  if looks[time].in_view[cell] { return false }
  if looks[time..].any(
    look => look.shut_doors.any(((door, since)) => door == cell and since <= time)
  ) {
    return false
  }

  time == 0
    or [0, 1, -1, 4, -4].any(step => could_be_at(tiles, looks, person, time - 1, cell + step))
}

test "a seen cell is doubtful exactly when someone could be on it" (seed: u32) {
  var rng = random.new(seed)
  tiles = List<floor.Tile>.filled_by(12, cell => if cell % 4 == 3 or rng.below(6) == 0 {
    :wall
  } else {
    :carpet
  })

  var sweep = Sweep.new(Floor { width: 4, tiles }, 1), looks = List<Look>()
  for time in 0..7 {
    spot = rng.below(12)
    look = Look {
      in_view: List.filled_by(12, _ => rng.chance(0.6)),
      people: [if rng.chance(0.5) and tiles[spot] is :carpet { spot } else { none }],
      reported: [none],
      shut_doors: [(rng.below(12), rng.below(time + 1))],
    }

    sweep.add(look)
    looks.push(look)
    for cell in 0..12 {
      expected: Status = if not looks.any(each => each.in_view[cell]) {
        :unseen
      } else if [0, 1].any(person => could_be_at(tiles, looks, person, time, cell)) {
        :doubtful
      } else {
        :clear
      }

      expect sweep.status(cell) == expected
    }
  }
}
