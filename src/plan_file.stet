// Reads a plan from the text that a trainer writes. README.md describes the format.
import unicode
import ./floor { Cell, Floor, is_enclosed }
import ./plan { Exit, Habit, Person, Plan, Refuge, Room, Second, is_sound, room_cells }
import ./routes { distances_to }

// The line is none if the problem is something that's missing.
pub data Problem { line: Int?, message: Text }

pub fn Problem.describe(self) -> Text {
  if @line is some(line) { "line {line}: {@message}" } else { @message }
}

// A line outside the map, such as `room k Kitchen`.
data Entry { line: Int, keyword: Str, rest: Str }

fn Entry.problem(self, message: Str) -> Problem { Problem { line: @line, message } }

fn Entry.time(self, word: Str) -> Second {
  parse_clock(word) else fail @problem("expected a time such as 2:30")
}

fn parse_clock(word: Str) -> Second? {
  (before, some(after)) = word.cut(':') else return none
  minutes = try u32.of(try before.parse_digits(10))
  seconds = try after.parse_digits(10)
  if after.size == 2 and seconds < 60 { Second(Int(minutes) * 60 + Int(seconds)) } else { none }
}

data Sections { entries: List<Entry>, map_rows: List<Str>, first_map_line: Int }

// A plan that's being read. A mark is a character that names one cell of the map.
type Reader { plan: Plan, first_map_line: Int, marks: Map<Char, Cell>, used_marks: Set<Char> }
  claim is_sound(@plan)
  claim every _, cell in @marks { @plan.floor.tile(cell) is :carpet | :exit }

pub fn parse(text: Str) -> Plan {
  claim if succeeds { is_sound(result) and is_enclosed(result.floor) }

  // No drill begins with every exit blocked.
  claim if succeeds { has_an_open_exit(result) }

  sections = split_sections(text)
  var reader = Reader.from_map(sections.map_rows, sections.first_map_line)

  // Exits change the floor's shape, which rooms and routes depend on.
  var exits = List<(Cell, Text)>()
  for entry in sections.entries {
    invariant every exit in exits { reader.plan.floor.tile(exit.0) is :exit }

    if entry.keyword == "exit" { exits.push(reader.cut_exit(entry)) }
  }

  reader.check_shape()
  reader.plan.exits =
    exits.map(((cell, name)) => Exit { name, distances: distances_to(reader.plan.floor, cell) })
  reader.plan.rooms = room_cells(reader.plan.floor).map(cells => Room { name: "", cells })

  // These two kinds of line refer to others, so they go last.
  for entry in sections.entries.sorted_by(each => each.keyword is "block" | "coat") {
    reader.add(entry)
  }

  reader.finish()
}

spec fn has_an_open_exit(plan: Plan) -> Bool {
  any exit in plan.exits { exit.blocked_at != 0 }
}

fn split_sections(text: Str) -> Sections {
  var entries = List<Entry>(), map_rows = List<Str>()
  var map_line: Int? = none, is_in_map = false
  for index, written in text.trim_prefix("\u{feff}").lines() {
    line = index + 1
    if is_in_map and without_comment(written).trim() != "end" {
      map_rows.push(printable(written, line))
      continue
    }

    content = printable(without_comment(written), line).trim_start()
    if is_in_map {
      is_in_map = false
    } else if content == "map" {
      if map_line is not none { fail Problem { line, message: "there's already a map" } }
      (map_line, is_in_map) = (line, true)
    } else if not content.is_empty() {
      (keyword, rest) = first_word(content)
      if keyword is "title" | "time" and entries.any(entry => entry.keyword == keyword) {
        fail Problem { line, message: "there's already a `{keyword}` line" }
      }

      entries.push(Entry { line, keyword, rest })
    }
  }

  line = map_line else fail Problem { line: none, message: "the plan has no map" }
  if is_in_map { fail Problem { line, message: "the map has no `end` line" } }
  Sections { entries, map_rows, first_map_line: line + 1 }
}

// Drops the blanks at the end of a line, and refuses it if the rest isn't safe to print.
fn printable(text: Str, line: Int) -> Str {
  trimmed = text.trim_end()
  if trimmed.char_list().any(char => char.is_unsafe_to_print()) {
    fail Problem { line, message: "tabs and control characters aren't allowed" }
  }

  trimmed
}

// A comment begins with `//`, at the start of the line or after a space or a tab.
fn without_comment(line: Str) -> Str {
  if line.starts_with("//") { return "" }
  (before_space, _) = line.cut_text(" //")
  (before_tab, _) = before_space.cut_text("\t//")
  before_tab
}

fn first_word(text: Str) -> (Str, Str) {
  (word, rest) = text.trim().cut(' ')
  (word, unicode.trim(rest else ""))
}

spec fn has_only_a_map(plan: Plan) -> Bool {
  plan.rooms.is_empty()
    and plan.exits.is_empty()
    and plan.refuges.is_empty()
    and plan.people.is_empty()
}

fn Reader.from_map(rows: [Str], first_map_line: Int) -> Reader {
  claim if succeeds { has_only_a_map(result.plan) }

  floor = Floor.from_drawing(rows)
  var marks = Map<Char, Cell>(), shut_doors = List<Cell>()
  for row, symbols in rows {
    for column, symbol in symbols.char_list() {
      cell = row * floor.width + column
      tile = floor.tile(cell)
      if tile is :door and symbol == '+' { shut_doors.push(cell) }
      if tile is not :carpet or symbol == '.' { continue }
      if marks.has(symbol) {
        fail Problem { line: first_map_line + row, message: "{symbol} is on the map twice" }
      }

      marks[symbol] = cell
    }
  }

  start = marks.get('@')
    else fail Problem { line: none, message: "the map has no @ for the warden" }
  plan = Plan { title: "Fire drill", floor, start, shut_doors, rooms: [], exits: [] }
  Reader { plan, first_map_line, marks, used_marks: Set() }
}

fn Reader.problem_at(self, cell: Cell, message: Str) -> Problem {
  (column, row) = @plan.floor.position(cell)
  Problem { line: @first_map_line + row, message: "column {column + 1}: {message}" }
}

fn Reader.marked_cell(edit self, entry: Entry, word: Str) -> Cell {
  [mark] = word.char_list() else fail entry.problem("expected a mark, which is one character")
  cell = @marks.get(mark) else fail entry.problem("{mark} isn't a mark on the map")
  @used_marks.add(mark)
  cell
}

// Reads a mark and the name that follows it.
fn Reader.named_cell(edit self, entry: Entry, text: Str) -> (Cell, Text) {
  (mark, name) = first_word(text)
  cell = @marked_cell(entry, mark)
  if name.is_empty() { fail entry.problem("expected a name after {mark}") }
  (cell, name)
}

// Returns the exit's cell and its name.
fn Reader.cut_exit(edit self, entry: Entry) -> (Cell, Text) {
  proved require has_only_a_map(@plan)

  claim has_only_a_map(@plan)
  claim if succeeds { @plan.floor.tile(result.0) is :exit }
  claim every cell: Cell {
    if (old @plan).floor.tile(cell) is :exit { @plan.floor.tile(cell) is :exit }
  }

  (cell, name) = @named_cell(entry, entry.rest)
  if cell == @plan.start { fail entry.problem("the warden can't start on an exit") }
  if @plan.floor.tile(cell) is :exit { fail entry.problem("that's already an exit") }
  @plan.floor.tiles[cell] = :exit
  (cell, name)
}

// A cell that nobody can walk to could never be checked, so it must be a slip in the drawing.
fn Reader.check_shape(self) {
  claim if succeeds { is_enclosed(@plan.floor) }

  floor = @plan.floor
  if not floor.tiles.has(:exit) { fail Problem { line: none, message: "the plan has no exit" } }
  for cell in 0..floor.size() {
    (column, _) = floor.position(cell)
    is_exposed = column == 0
      or column == floor.width - 1
      or floor.neighbors(cell).any(next => floor.tile(next) is :outside)
    if floor.can_stand(cell) and is_exposed {
      fail @problem_at(cell, "there's a gap in the outer wall")
    }
  }

  distances = distances_to(floor, @plan.start)
  for cell, tile in floor.tiles {
    is_reached =
      cell == @plan.start or floor.neighbors(cell).any(next => distances.from(next) is not none)
    if (tile.can_stand or tile is :exit) and not is_reached {
      fail @problem_at(cell, "the warden can't walk to this cell")
    }
  }
}

fn Reader.add(edit self, entry: Entry) {
  claim @plan.floor == old @plan.floor

  match entry.keyword {
    "title" => @plan.title = entry.rest
    "time" => @plan.time_allowed = entry.time(entry.rest)
    "room" => @name_room(entry)
    "exit" => {}  // These were read first.
    "refuge" => @add_refuge(entry)
    "person" => @add_person(entry)
    "block" => @block_exit(entry)
    "coat" => @add_coat(entry)
    else => fail entry.problem("a line can't begin with `{entry.keyword}`")
  }
}

fn Reader.name_room(edit self, entry: Entry) {
  (cell, name) = @named_cell(entry, entry.rest)
  edit room = @plan.rooms.first_where(each => each.cells.has(cell))
    else fail entry.problem("that mark is an exit")
  if not room.name.is_empty() {
    fail entry.problem("no door separates this room from {room.name}")
  }

  room.name = name
}

fn Reader.block_exit(edit self, entry: Entry) {
  [mark, "at", time] =
    entry.rest.words().list() else fail entry.problem("expected `block MARK at TIME`")
  cell = @marked_cell(entry, mark)
  number = @plan.exit_at(cell) else fail entry.problem("{mark} isn't an exit")
  edit exit = @plan.exits[number]
  if exit.blocked_at is not none { fail entry.problem("that exit is blocked twice") }
  exit.blocked_at = entry.time(time)
}

fn Reader.add_refuge(edit self, entry: Entry) {
  [place, "by", mark] =
    entry.rest.words().list() else fail entry.problem("expected `refuge MARK by MARK`")
  (cell, exit_cell) = (@marked_cell(entry, place), @marked_cell(entry, mark))
  if not @plan.floor.can_stand(cell) { fail entry.problem("a refuge can't be on an exit") }
  exit = @plan.exit_at(exit_cell) else fail entry.problem("{mark} isn't an exit")
  if @plan.is_refuge(cell) { fail entry.problem("there's already a refuge at {place}") }
  if @plan.refuges.any(refuge => refuge.exit == exit) {
    fail entry.problem("{@plan.exits[exit].name} already has a refuge")
  }

  @plan.refuges.push(Refuge { exit, distances: distances_to(@plan.floor, cell) })
}

fn Reader.add_person(edit self, entry: Entry) {
  (mark, rest) = first_word(entry.rest)
  (word, name) = first_word(rest)
  start = @marked_cell(entry, mark)
  habit = Habit.all.first_where(each => each.word == word)
    else fail entry.problem("expected leaves, waits, wanders, refuses or needs-help after {mark}")
  if name.is_empty() { fail entry.problem("expected a name after {word}") }
  if not @plan.floor.can_stand(start) { fail entry.problem("that mark is an exit") }
  if @plan.people.any(person => person.start == start) {
    fail entry.problem("someone is already at {mark}")
  }

  if @plan.people.any(person => name_key(person.name) == name_key(name)) {
    fail entry.problem("the roll call couldn't tell two people called {name} apart")
  }

  @plan.people.push(Person { name, start, habit })
}

// Names that differ only in case or spacing sound the same when they're called.
fn name_key(name: Str) -> Text { unicode.name_key(unicode.words(name).join(" ")) }

fn Reader.add_coat(edit self, entry: Entry) {
  [owner, "at", place] =
    entry.rest.words().list() else fail entry.problem("expected `coat MARK at MARK`")
  (start, coat) = (@marked_cell(entry, owner), @marked_cell(entry, place))
  if not @plan.floor.can_stand(coat) { fail entry.problem("a coat can't be on an exit") }
  edit person = @plan.people.first_where(each => each.start == start)
    else fail entry.problem("{owner} isn't a person")
  if person.coat is not none { fail entry.problem("{person.name} already has a coat") }
  if not person.habit.takes_exits {
    fail entry.problem("{person.name} never goes to an exit, so can't turn back for a coat")
  }

  person.coat = coat
}

fn Reader.finish(take self) -> Plan {
  claim if succeeds { is_sound(result) and result.floor == (old self).plan.floor }
  claim if succeeds { has_an_open_exit(result) }

  for mark, cell in @marks {
    if mark != '@' and not @used_marks.has(mark) {
      fail @problem_at(cell, "no line says what {mark} is")
    }
  }

  if not @plan.exits.any(exit => exit.is_open(0)) {
    fail Problem { line: none, message: "no exit is ever open, since they're all blocked at 0:00" }
  }

  if @plan.refuges.is_empty()
      and @plan.people.first_where(each => each.habit is :needs_help) is some(person) {
    fail Problem { line: none, message: "{person.name} needs help, but the plan has no refuge" }
  }

  var unnamed = 0
  for edit room in @plan.rooms {
    if room.name.is_empty() {
      unnamed += 1
      room.name = "Unnamed room {unnamed}"
    }
  }

  @plan
}
