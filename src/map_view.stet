// Draws a floor. A cell is two columns wide, so that it looks square. Each kind of cell has a glyph
// of its own, so the map can be read without color.
import extra/tui { Frame, Style }
import ./floor { Cell, Direction, Floor }
import ./plan { Exit, Plan, Room, Second }
import ./radio
import ./sweep { Status }

// The colors are from the 256-color palette.
pub table Symbol | glyph: Str | ink: u8 | paper: u8 {
  warden         | "@ "       | 231     | 27
  person         | "Jo"       | 16      | 219
  reported       | "?✓"       | 16      | 183
  unseen         | "░░"       | 240     | 233
  in_view        | "· "       | 157     | 28
  clear          | "· "       | 71      | 22
  doubtful       | "? "       | 222     | 130
  marked         | "**"       | 16      | 51
  wall           | "██"       | 60      | 60
  cabinet        | "▓▓"       | 103     | 60
  desk           | "=="       | 252     | 239
  shut_door      | "++"       | 16      | 179
  open_door      | "/ "       | 222     | 236
  refuge         | "⌂·"       | 231     | 22
  open_exit      | "EX"       | 16      | 46
  closing_exit   | "E!"       | 16      | 226
  blocked_exit   | "XX"       | 231     | 160
}

pub fn Symbol.style(self) -> Style {
  Style { color: :numbered(@ink), background: :numbered(@paper) }
}

// What to draw on the plan.
pub data Picture {
  time: Second,
  warden: Cell,
  focus: Cell,
  // Where to draw each of the plan's people, if anywhere.
  people: List<Cell?>,
  // Where each of them is, if their report stands.
  reported: List<Cell?>,
  shut_doors: Set<Cell>,
  in_view: List<Bool>,
  statuses: [Status],
  marked: Set<Cell> = Set(),
  // Whether a mark takes the right half of its cell from anyone who is on it.
  has_marks_on_top: Bool = false,
}

// A floor that's too large for the frame scrolls to keep the focus in the middle.
pub fn draw(edit frame: Frame, plan: Plan, picture: Picture) {
  (focus_column, focus_row) = plan.floor.position(picture.focus)
  left = first_shown(plan.floor.width, frame.columns / 2, focus_column)
  top = first_shown(plan.floor.height(), frame.rows, focus_row)
  for row in 0..frame.rows {
    for column in 0..frame.columns / 2 {
      cell = plan.floor.cell_at(left + column, top + row) else continue
      symbol = symbol_at(plan, picture, cell) else continue
      (glyph, style) = appearance(symbol, picture.ground(cell))
      frame.put(column * 2, row, glyph, style)
    }
  }

  for number, spot in picture.people {
    if spot is some(cell) and cell != picture.warden and not picture.reported.has(cell) {
      (column, row) = plan.floor.position(cell)
      is_halved = picture.has_marks_on_top and picture.marked.has(cell)
      frame.put(
        (column - left) * 2,
        row - top,
        first_columns(plan.people[number].name, if is_halved { 1 } else { 2 }),
        Symbol.person.style(),
      )
    }
  }

  // A report takes half of its cell. Anyone else there is left out, or they'd seem to be reported.
  for number, spot in picture.reported {
    cell = spot else continue
    (column, row) = plan.floor.position(cell)
    style = Symbol.reported.style()
    if picture.people[number] is not none and cell != picture.warden {
      frame.put((column - left) * 2, row - top, first_columns(plan.people[number].name, 1), style)
    }

    frame.put((column - left) * 2 + 1, row - top, Symbol.reported.glyph[1..], style)
  }

  if picture.has_marks_on_top {
    for cell in picture.marked {
      (column, row) = plan.floor.position(cell)
      frame.put((column - left) * 2 + 1, row - top, "*", Symbol.marked.style())
    }
  }

  for room in plan.rooms {
    (start, length) = name_plate(plan.floor, room) else continue
    (column, row) = plan.floor.position(start)
    style = Style { ..Symbol.wall.style(), color: :numbered(231) }
    frame.put((column - left) * 2, row - top, tui.truncate(room.name, length * 2), style)
  }
}

// A door or an exit gives up half of its glyph to show that it's marked. An open doorway has to be
// checked like any other cell, so it also shows its status there, and so does a refuge.
fn appearance(symbol: Symbol, ground: Symbol) -> (Text, Style) {
  match (symbol, ground) {
    (:shut_door | :open_door | :open_exit | :closing_exit | :blocked_exit, :marked) =>
      ("{symbol.glyph[..1]}*", ground.style())
    (:open_door, :unseen) => ("/░", ground.style())
    (:open_door, :doubtful) => ("/?", ground.style())
    (:open_door, _) => (symbol.glyph, ground.style())
    (:refuge, _) =>
      (first_columns(symbol.glyph, 1) + first_columns(ground.glyph, 1), ground.style())
    else => (symbol.glyph, symbol.style())
  }
}

// As much of a name or a glyph as fits in so many columns.
fn first_columns(text: Str, columns: Size) -> Text {
  var letters = ""
  for letter in text.chars {
    if tui.display_width("{letters}{letter}") > columns { break }
    letters.push_char(letter)
  }

  letters
}

fn first_shown(length: Int, room: Int, focus: Int) -> Int {
  if length <= room { (length - room) / 2 } else { (focus - room / 2).clamp(0, length - room) }
}

// How many cells the view moves at a time.
const pan_cells = 5

// Returns the focus that moves the view this way, on a frame of this size. It's none if the view
// can go no further.
pub fn pan(floor: Floor, columns: Size, rows: Size, focus: Cell, direction: Direction) -> Cell? {
  var (column, row) = floor.position(focus)
  match direction {
    :north | :south => row = try pan_along(floor.height(), rows, row, direction is :south)
    :east | :west => column = try pan_along(floor.width, columns / 2, column, direction is :east)
  }

  floor.cell_at(column, row) else panic("the view stays on the floor")
}

// A view that's under five cells across moves by its own size, so that it skips nothing.
fn pan_along(length: Size, room: Size, focus: Int, is_forward: Bool) -> Int? {
  claim if result is some(next) { 0 <= next < length }

  // Rule 8: the view moves toward any place that's out of sight that way, and never past it.
  spec first = first_shown(length, room, focus)
  claim every place in 0..length {
    if room > 0 and is_forward and place >= first + room {
      result is some(next) and first < first_shown(length, room, next) <= place
    }
  }

  claim every place in 0..length {
    if room > 0 and not is_forward and place < first {
      result is some(next) and place - room < first_shown(length, room, next) < first
    }
  }

  if length <= room { return none }
  from = first_shown(length, room, focus)
  step = min(pan_cells, room)
  to = (if is_forward { from + step } else { from - step }).clamp(0, length - room)
  if to == from { none } else { to + room / 2 }
}

fn symbol_at(plan: Plan, picture: Picture, cell: Cell) -> Symbol? {
  if cell == picture.warden { return :warden }
  match plan.floor.tile(cell) {
    :outside => none
    :wall => :wall
    :cabinet => :cabinet
    :desk => :desk
    :carpet => if plan.is_refuge(cell) { :refuge } else { picture.ground(cell) }
    :door => if picture.shut_doors.has(cell) { :shut_door } else { :open_door }
    :exit =>
      exit_symbol(plan.exits[plan.exit_at(cell) else panic("every exit is listed")], picture.time)
  }
}

pub fn exit_symbol(exit: Exit, time: Second) -> Symbol {
  match radio.news_of(exit, time) {
    :open => :open_exit
    :closing(_) => :closing_exit
    :blocked => :blocked_exit
  }
}

fn Picture.ground(self, cell: Cell) -> Symbol {
  if @marked.has(cell) { return :marked }
  match @statuses[cell] {
    :unseen => :unseen
    :doubtful | :reported => :doubtful
    :clear => if @in_view[cell] { :in_view } else { :clear }
  }
}

// Returns the start and the length of the room's longest stretch of outer wall, to the north or the
// south. A name that's written there hides nothing, and can't be taken for another room's.
fn name_plate(floor: Floor, room: Room) -> (Cell, Size)? {
  var walls = List<Cell>()
  for cell in room.cells {
    for direction in [Direction.north, Direction.south] {
      var wall = floor.beside(cell, direction)
      while floor.tile(wall) is :desk | :cabinet { wall = floor.beside(wall, direction) }
      if floor.tile(wall) is :wall and floor.tile(floor.beside(wall, direction)) is :outside {
        walls.push(wall)
      }
    }
  }

  stretches = walls.filter(wall => not walls.has(wall - 1)).map(start => {
    var length: Size = 1
    while walls.has(start + length) { length += 1 }
    (start, length)
  })

  longest = try stretches.max_by(((_, length)) => length)
  if longest.1 >= 3 { longest } else { none }
}
