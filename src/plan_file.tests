import random

const annex = """
  title The annex
  map
  #########
  1@..+k..#
  #...#####
  #####
  end

  // The hall has no name.
  room k Tea room
  exit 1 West stairs
  """

// Returns what's wrong with the annex after a change to its text.
fn problem_after(before: Str, after: Str) -> Text {
  _ = parse(annex.replace(before, after)) catch problem { return problem.describe() }
  "nothing"
}

fn problem_with(line: Str) -> Text { problem_after("// The hall has no name.", line) }

test "a plan has a title, a start, doors, rooms and exits" {
  plan = parse(annex)
  expect plan.title == "The annex" and plan.start == 10 and plan.shut_doors == [13]
  expect plan.rooms.map(room => room.name) == ["Tea room", "Unnamed room 1"]
  expect plan.place_name(9) == "West stairs" and plan.exits[0].distances.from(16) == 7
}

test "a door belongs to the smaller of its rooms" {
  expect parse(annex).rooms[0].cells.sorted() == [13, 14, 15, 16]
}

test "a plan that was saved on Windows reads the same" {
  expect parse("\u{feff}" + annex.replace("\n", "\r\n")) == parse(annex)
}

test "a comment is no part of a name" {
  plan = parse(annex + "\nperson k refuses Rob Hale // he refuses")
  expect plan.people[0].name == "Rob Hale"
  expect problem_with("room @ // later") == "line 9: expected a name after @"
}

test "a plan that lacks a part is refused" {
  expect problem_after(annex, "") == "the plan has no map"
  expect problem_after("end", "") == "line 2: the map has no `end` line"
  expect problem_after("@", ".") == "the map has no @ for the warden"
  expect problem_after("exit 1 West stairs", "") == "the plan has no exit"
}

test "a slip in the map is reported where it is" {
  expect problem_after("k..#", "k...") == "line 4: column 9: there's a gap in the outer wall"
  expect problem_after("#...#####", "#...#") == "line 4: column 6: there's a gap in the outer wall"
  expect problem_after("+", "#") == "line 4: column 6: the warden can't walk to this cell"
  expect problem_after("1@.", "1#@") == "line 4: column 1: the warden can't walk to this cell"
  expect problem_after("k..", "k.k") == "line 4: k is on the map twice"
  expect problem_after("k..", "k.z") == "line 4: column 8: no line says what z is"
}

test "a slip in a line is reported where it is" {
  expect problem_with("rooms k A") == "line 9: a line can't begin with `rooms`"
  expect problem_with("room Hall") == "line 9: expected a mark, which is one character"
  expect problem_with("room h Hall") == "line 9: h isn't a mark on the map"
  expect problem_with("room @") == "line 9: expected a name after @"
  expect problem_with("room 1 Hall") == "line 9: that mark is an exit"
  expect problem_with("room k Hall") == "line 10: no door separates this room from Hall"
  expect problem_with("exit 1 Lift") == "line 11: that's already an exit"
  expect problem_with("exit @ Lift") == "line 9: the warden can't start on an exit"
  expect problem_with("map") == "line 9: there's already a map"
  expect problem_with("title \x1b[2J") == "line 9: tabs and control characters aren't allowed"
}

test "a damaged plan is refused, or puts each cell in one room" (damage: List<(u8, u8)>) {
  var bytes = copy annex.bytes
  for (at, from) in damage { bytes[at % bytes.size] = annex.bytes[from % annex.size] }
  plan = parse(bytes.utf8_lossy()) catch _ { return }
  for cell, tile in plan.floor.tiles {
    expect plan.rooms.count(room => room.cells.has(cell)) == if tile.can_stand { 1 } else { 0 }
  }
}

test "a plan may allow a time, and block an exit" {
  plan = parse("block 1 at 0:45\ntime 12:05\n" + annex)
  expect plan.time_allowed == 725 and plan.exits[0].blocked_at == 45
}

test "a plan has one time and one title" {
  expect problem_with("time 2:00\ntime 9:00") == "line 10: there's already a `time` line"
  expect problem_with("title The attic") == "line 9: there's already a `title` line"
}

// Two of each kind of line, which disagree.
const extra_lines: List<Str> = [
  "title A", "title B", "time 1:00", "time 2:00", "room @ A", "room @ B", "exit k A", "exit k B",
  "block 1 at 0:10", "block 1 at 0:20", "person k waits A", "person k leaves B", "coat k at k",
  "coat k at @", "refuge k by 1", "refuge @ by 1",
]

test "every line of a plan that's accepted has an effect" (seed: u32) {
  var rng = random.new(seed)
  var lines = annex.replace("title The annex", "").lines().map(line => Text(line))
  first_extra = lines.size
  for _ in 0..20 {
    longer = lines + [Text(extra_lines[rng.below(extra_lines.size)])]
    _ = parse(longer.join("\n")) catch _ { continue }
    lines = longer
  }

  plan = parse(lines.join("\n"))
  for number in first_extra..lines.size {
    without = parse((lines[..number] + lines[number + 1..]).join("\n")) catch _ { continue }
    expect without != plan
  }
}

fn outcome_of(lines: [Text]) -> (Plan?, Problem?) {
  plan = parse(lines.join("\n")) catch problem { return (none, problem) }
  (plan, none)
}

const comment_words: List<Str> = [
  " ", "\t", "/", "//", "map", "end", "at 0:10", "Zoë", "\x1b", "\r",
]

// Rule 16.
test "a plan is read, or refused, just as it would be without its comments" (seed: u32) {
  var rng = random.new(seed), lines = annex.lines().map(line => Text(line))

  // A line that's cut short may be refused.
  for _ in 0..rng.below(4) {
    line = extra_lines[rng.below(extra_lines.size)]
    lines.push(if rng.chance(0.3) { line[..rng.below(line.size)] } else { line })
  }

  var annotated = copy lines
  for number, edit line in annotated {
    is_map_row = 2 <= number <= 5
    if is_map_row or rng.chance(0.5) { continue }
    gap = [" ", "\t", " \t ", ""][rng.below(if line.is_empty() { 4 } else { 3 })]
    line.add("{gap}//")
    for _ in 0..rng.below(5) { line.add(comment_words[rng.below(comment_words.size)]) }
  }

  expect outcome_of(annotated) == outcome_of(lines)
}

test "slashes are part of a name unless two follow a space or a tab" {
  name = each("Sales//North", "Sales///", "Sales / North", "Sales/ /North", "Café\u{a0}//North")
  expect parse(annex + "\nroom @ {name}{each("", " // a note")}").rooms[1].name == name
}

test "the map's rows have no comments" {
  expect parse(annex.replace("@..+", "@.//")).floor.tiles[12..14] == [:door, :door]
  expect problem_after("k..#", "k..# // .") == "line 4: column 11: there's a gap in the outer wall"
  expect problem_after("k..#", "k..#\t// .") == "line 4: tabs and control characters aren't allowed"
  expect problem_after("end", "// .\nend") == "line 7: column 1: there's a gap in the outer wall"
}

test "a time has minutes and two digits of seconds" {
  time = each("", "90", "1:5", "1:60", "-1:00", ":30", "1:30:00", "99999999999999999:00")
  expect problem_with("time {time}") == "line 9: expected a time such as 2:30"
}

test "only an exit can be blocked, and only once" {
  expect problem_with("block 1 0:10") == "line 9: expected `block MARK at TIME`"
  expect problem_with("block k at 0:10") == "line 9: k isn't an exit"
  expect problem_with("block 1 at 0:10\nblock 1 at 0:20") == "line 10: that exit is blocked twice"
}

test "a plan's blocks are accepted just if they leave an exit open at the alarm" {
  var text = "map\n#2#\n1@3\n###\nend\n", is_ever_open = false
  for mark in 1..=3 {
    time = each("", "0:00", "00:00", "0:01", "1:00")
    if not time.is_empty() { text.add("block {mark} at {time}\n") }
    text.add("exit {mark} Stairs {mark}\n")
    is_ever_open = is_ever_open or not time.ends_with("0:00")
  }

  expect problem_after(annex, text)
    == if is_ever_open {
      "nothing"
    } else {
      "no exit is ever open, since they're all blocked at 0:00"
    }
}

test "a person has a mark, a habit, a name and perhaps a coat" {
  plan = parse(annex + "\ncoat k at @\nperson k wanders Zoë van Dam")
  expect plan.people == [Person { name: "Zoë van Dam", start: 14, habit: :wanders, coat: 10 }]
}

test "each person needs a name of their own" {
  expect problem_with("person k waits") == "line 9: expected a name after waits"
  expect problem_with("person k waits Ann\nperson @ waits ANN")
    == "line 10: the roll call couldn't tell two people called ANN apart"
}

test "spaces alone don't make a name, or make it different" {
  name = each("Ann  Lee", "Ann\u{a0}Lee")
  expect problem_with("person k waits Ann Lee\nperson @ waits {name}")
    == "line 10: the roll call couldn't tell two people called {name} apart"
  expect problem_with("person k waits \u{a0}") == "line 9: expected a name after waits"
  expect problem_with("room @ \u{a0}") == "line 9: expected a name after @"
}

test "a slip in a person or a coat is reported where it is" {
  expect problem_with(each("person k Ann", "person k needs_help Ann"))
    == "line 9: expected leaves, waits, wanders, refuses or needs-help after k"
  expect problem_with("person 1 waits Ann") == "line 9: that mark is an exit"
  expect problem_with("person k waits A\nperson k waits B") == "line 10: someone is already at k"
  expect problem_with("coat k") == "line 9: expected `coat MARK at MARK`"
  expect problem_with("coat k at 1") == "line 9: a coat can't be on an exit"
  expect problem_with("coat k at k") == "line 9: k isn't a person"
  expect problem_with("person k waits A\ncoat k at k\ncoat k at @")
    == "line 11: A already has a coat"
}

test "a refuge has a cell and an exit, which may be named later" {
  plan = parse("refuge k by 1\n" + annex)
  expect plan.refuges.map(refuge => (refuge.cell(), refuge.exit)) == [(14, 0)]
}

test "a refuge is on the carpet, and names an exit" {
  expect problem_with(each("refuge k", "refuge k by", "refuge k at 1"))
    == "line 9: expected `refuge MARK by MARK`"
  expect problem_with("refuge 1 by 1") == "line 9: a refuge can't be on an exit"
  expect problem_with("refuge k by @") == "line 9: @ isn't an exit"
  expect problem_with("refuge k by 2") == "line 9: 2 isn't a mark on the map"
}

test "two refuges can't share a cell or an exit" {
  hall = "map\n#####\n1a@b2\n#####\nend\nexit 1 Up\nexit 2 Down\nrefuge a by 1\n"
  expect problem_after(annex, hall + "refuge a by 2") == "line 9: there's already a refuge at a"
  expect problem_after(annex, hall + "refuge b by 1") == "line 9: Up already has a refuge"
  expect problem_after(annex, hall + "refuge b by 2") == "nothing"
}
