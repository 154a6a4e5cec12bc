// Draws a floor. A cell is two columns wide, so that it looks square. Each kind of cell has a glyph
// of its own, so the map can be read without color.
import unicode
import extra/tui { Frame, Style }
import ./floor { Cell, Direction, Floor }
import ./plan { Exit, Plan, Room, Second }
import ./radio
import ./sweep { Status }

// The colors are from the 256-color palette.
pub table Symbol | left: Str | right: Str | ink: u8 | paper: u8 {
  warden         | "@"       | " "        | 231     | 27
  person         | "J"       | "o"        | 16      | 219
  reported       | "?"       | "✓"        | 16      | 183
  unseen         | "░"       | "░"        | 240     | 233
  in_view        | "·"       | " "        | 157     | 28
  clear          | "·"       | " "        | 71      | 22
  doubtful       | "?"       | " "        | 222     | 130
  marked         | "*"       | "*"        | 16      | 51
  wall           | "█"       | "█"        | 60      | 60
  cabinet        | "▓"       | "▓"        | 103     | 60
  desk           | "="       | "="        | 252     | 239
  shut_door      | "+"       | "+"        | 16      | 179
  open_door      | "/"       | " "        | 222     | 236
  refuge         | "⌂"       | "·"        | 231     | 22
  open_exit      | "E"       | "X"        | 16      | 46
  closing_exit   | "E"       | "!"        | 16      | 226
  blocked_exit   | "X"       | "X"        | 231     | 160
}

pub fn Symbol.glyph(self) -> Text { "{@left}{@right}" }

pub fn Symbol.style(self) -> Style {
  Style { color: :numbered(@ink), background: :numbered(@paper) }
}

// What to draw on the plan.
pub data Picture {
  time: Second,
  warden: Cell,
  focus: Cell,
  // Where to draw each of the plan's people, if anywhere.
  people: List<Cell?>,
  // Where each of them is, if their report stands.
  reported: List<Cell?>,
  shut_doors: Set<Cell>,
  in_view: List<Bool>,
  statuses: [Status],
  marked: Set<Cell> = Set(),
  // Whether a mark takes the right half of its cell from anyone who is on it.
  has_marks_on_top: Bool = false,
}

// A floor that's too large for the frame scrolls to keep the focus in the middle.
pub fn draw(edit frame: Frame, plan: Plan, picture: Picture) {
  (focus_column, focus_row) = plan.floor.position(picture.focus)
  left = first_shown(plan.floor.width, frame.columns / 2, focus_column)
  top = first_shown(plan.floor.height(), frame.rows, focus_row)
  people = people_by_cell(plan, picture)
  for row in 0..frame.rows {
    for column in 0..frame.columns by 2 {
      cell = plan.floor.cell_at(left + column / 2, top + row) else continue
      ground = picture.ground(cell)
      symbol = symbol_at(plan, picture, cell, ground) else continue
      here = people.get(cell) else nobody

      // If the frame's width is odd, its last column shows nothing but initials.
      if column + 1 == frame.columns and here.first_letter is none { continue }
      (first, second) = halves(symbol, ground, here, picture.has_marks_on_top)

      // The left half goes last, since a wide letter there fills the whole cell.
      frame.put(column + 1, row, second.text, second.style)
      frame.put(column, row, first.text, first.style)
    }
  }

  for room in plan.rooms {
    (start, length) = name_plate(plan.floor, room) else continue
    (column, row) = plan.floor.position(start)
    style = Style { ..Symbol.wall.style(), color: :numbered(231) }
    frame.put((column - left) * 2, row - top, tui.truncate(room.name, length * 2), style)
  }
}

// What's drawn in one of a cell's two columns.
data Half { text: Str, style: Style }

// Returns what the left and the right half of a cell show. `symbol` is the warden or else the tile,
// and `ground` is the cell's mark or else its status.
//
// A door or an exit gives up its right half to show that it's marked. An open doorway has to be
// checked like any other cell, so it also shows its status there, and so does a refuge.
fn halves(symbol: Symbol, ground: Symbol, people: People, has_marks_on_top: Bool) -> (Half, Half) {
  is_marked_opening = ground is :marked
    and symbol is :shut_door | :open_door | :open_exit | :closing_exit | :blocked_exit
  style = if is_marked_opening or symbol is :open_door | :refuge {
    ground.style()
  } else {
    symbol.style()
  }

  name_style = if people.has_report { Symbol.reported.style() } else { Symbol.person.style() }

  left = if people.first_letter is some(letter) {
    Half { text: letter, style: name_style }
  } else {
    Half { text: symbol.left, style }
  }

  right = if has_marks_on_top and ground is :marked {
    Half { text: Symbol.marked.right, style: Symbol.marked.style() }
  } else if people.has_report {
    Half { text: Symbol.reported.right, style: Symbol.reported.style() }
  } else if people.second_letter is some(letter) {
    Half { text: letter, style: name_style }
  } else if is_marked_opening
      or symbol is :refuge
      or (symbol is :open_door and ground is :unseen | :doubtful) {
    Half { text: ground.left, style }
  } else {
    Half { text: symbol.right, style }
  }

  (left, right)
}

// What there is to show of the people on one cell.
data People { first_letter: Text? = none, second_letter: Text? = none, has_report: Bool = false }

const nobody = People {}

// Where people share a cell, each letter is from the last of them whose name has one to go there.
fn people_by_cell(plan: Plan, picture: Picture) -> Map<Cell, People> {
  var cells = Map<Cell, People>()
  for spot in picture.reported {
    if spot is some(cell) { cells[cell] = People { has_report: true } }
  }

  for number, spot in picture.people {
    cell = spot else continue
    edit here = cells.get_or_insert(cell, nobody)

    // The warden hides anyone on her cell. So does a report, or they'd seem to be reported too.
    if cell == picture.warden or (here.has_report and picture.reported[number] is none) { continue }
    is_halved = here.has_report or (picture.has_marks_on_top and picture.marked.has(cell))
    start = first_columns(plan.people[number].name, if is_halved { 1 } else { 2 })
    letters = unicode.graphemes(start).filter(letter => tui.display_width(letter) > 0)
    here.first_letter = letters.first() else continue

    // A wide letter leaves a blank, if someone else's initial takes its place.
    if tui.display_width(start) == 2 { here.second_letter = letters.get(1) else " " }
  }

  cells
}

// As much of a name as fits in so many columns.
fn first_columns(name: Str, columns: Size) -> Str {
  var end: Size = 0
  for letter in name.chars {
    if tui.display_width(name[..end + letter.utf8_size()]) > columns { break }
    end += letter.utf8_size()
  }

  name[..end]
}

fn first_shown(length: Int, room: Int, focus: Int) -> Int {
  if length <= room { (length - room) / 2 } else { (focus - room / 2).clamp(0, length - room) }
}

// How many cells the view moves at a time.
const pan_cells = 5

// Returns the focus that moves the view this way, on a frame of this size. It's none if the view
// can go no further.
pub fn pan(floor: Floor, columns: Size, rows: Size, focus: Cell, direction: Direction) -> Cell? {
  var (column, row) = floor.position(focus)
  match direction {
    :north | :south => row = try pan_along(floor.height(), rows, row, direction is :south)
    :east | :west => column = try pan_along(floor.width, columns / 2, column, direction is :east)
  }

  floor.cell_at(column, row) else panic("the view stays on the floor")
}

// A view that's under five cells across moves by its own size, so that it skips nothing.
fn pan_along(length: Size, room: Size, focus: Int, is_forward: Bool) -> Int? {
  claim if result is some(next) { 0 <= next < length }

  // Rule 8: the view moves toward any place that's out of sight that way, and never past it.
  spec first = first_shown(length, room, focus)
  claim every place in 0..length {
    if room > 0 and is_forward and place >= first + room {
      result is some(next) and first < first_shown(length, room, next) <= place
    }
  }

  claim every place in 0..length {
    if room > 0 and not is_forward and place < first {
      result is some(next) and place - room < first_shown(length, room, next) < first
    }
  }

  if length <= room { return none }
  from = first_shown(length, room, focus)
  step = min(pan_cells, room)
  to = (if is_forward { from + step } else { from - step }).clamp(0, length - room)
  if to == from { none } else { to + room / 2 }
}

fn symbol_at(plan: Plan, picture: Picture, cell: Cell, ground: Symbol) -> Symbol? {
  if cell == picture.warden { return :warden }
  match plan.floor.tile(cell) {
    :outside => none
    :wall => :wall
    :cabinet => :cabinet
    :desk => :desk
    :carpet => if plan.is_refuge(cell) { :refuge } else { ground }
    :door => if picture.shut_doors.has(cell) { :shut_door } else { :open_door }
    :exit =>
      exit_symbol(plan.exits[plan.exit_at(cell) else panic("every exit is listed")], picture.time)
  }
}

pub fn exit_symbol(exit: Exit, time: Second) -> Symbol {
  match radio.news_of(exit, time) {
    :open => :open_exit
    :closing(_) => :closing_exit
    :blocked => :blocked_exit
  }
}

fn Picture.ground(self, cell: Cell) -> Symbol {
  if @marked.has(cell) { return :marked }
  match @statuses[cell] {
    :unseen => :unseen
    :doubtful | :reported => :doubtful
    :clear => if @in_view[cell] { :in_view } else { :clear }
  }
}

// Returns the start and the length of the room's longest stretch of outer wall, to the north or the
// south. A name that's written there hides nothing, and can't be taken for another room's.
fn name_plate(floor: Floor, room: Room) -> (Cell, Size)? {
  var walls = List<Cell>()
  for cell in room.cells {
    for direction in [Direction.north, Direction.south] {
      var wall = floor.beside(cell, direction)
      while floor.tile(wall) is :desk | :cabinet { wall = floor.beside(wall, direction) }
      if floor.tile(wall) is :wall and floor.tile(floor.beside(wall, direction)) is :outside {
        walls.push(wall)
      }
    }
  }

  stretches = walls.filter(wall => not walls.has(wall - 1)).map(start => {
    var length: Size = 1
    while walls.has(start + length) { length += 1 }
    (start, length)
  })

  longest = try stretches.max_by(((_, length)) => length)
  if longest.1 >= 3 { longest } else { none }
}
