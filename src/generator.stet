// Invents an office floor: a corridor with a row of rooms on each side, and three exits. It writes
// the same text as a trainer would, so a generated plan can be saved and edited.
import random { Rng }
import ./plan { Habit, clock }

// At this size, the whole floor shows on a terminal of 80 by 24.
const width = 39
const height = 17
const narrowest_room = 5

// A careful walk takes about four minutes, but can take over six if she has to check rooms again.
const time_allowed = 420

type Furniture = desks | big_table | shelves | cubicles

const room_kinds: List<(Text, Furniture)> = [
  ("Accounts", :desks),
  ("Design", :desks),
  ("Legal", :desks),
  ("Payroll", :desks),
  ("Sales", :desks),
  ("Support", :desks),
  ("Boardroom", :big_table),
  ("Kitchen", :big_table),
  ("Training", :big_table),
  ("Archive", :shelves),
  ("Post room", :shelves),
  ("Servers", :shelves),
  ("Lockers", :cubicles),
  ("Toilets", :cubicles),
]

// Each has an initial of its own, which is that person's mark on the map.
const names: List<Text> = [
  "Amara Obi", "Ben Ward", "Carmen Ruiz", "Dev Patel", "Elin Berg", "Farid Aziz", "Grace Kim",
  "Hugo Lima", "Ines Costa", "Jun Mori", "Kofi Addo", "Lena Novak", "Maeve Ryan", "Noor Haddad",
]

// A drill takes the first five to eight of these, besides the two people who stay inside.
const habits: List<Habit> = [:leaves, :waits, :wanders, :waits, :leaves, :waits, :leaves, :wanders]

// The inside of a room. Its front row is beside the corridor, and `inward` is 1 or -1.
data Plot { left: Int, width: Int, front: Int, depth: Int, inward: Int }

fn Plot.cell(self, across: Int, back: Int) -> Int {
  (@front + back * @inward) * width + @left + across
}

data Sketch { rng: Rng, map: List<u8>, lines: List<Text> = [], people: Map<Text, Habit> = Map() }

pub fn plan_text(seed: u32) -> Text {
  var sketch = Sketch { rng: random.new(seed), map: List.filled(width * height, u8('#')) }
  corridor = sketch.rng.between(7, 8)
  sketch.add_corridor(corridor)
  north = sketch.add_row_of_rooms(corridor - 2, corridor - 2, -1)
  south = sketch.add_row_of_rooms(corridor + 3, height - corridor - 4, 1)

  lobby = if sketch.rng.chance(0.5) { north[north.size / 2] } else { south[south.size / 2] }
  offices = (north + south).filter(plot => plot != lobby)
  sketch.furnish_rooms(offices)
  sketch.add_exits(corridor, lobby)
  sketch.add_people(offices)
  sketch.add_schedule()
  sketch.add_people_who_stay(offices)

  rows = sketch.map.chunks(width).map(row => row.utf8_lossy())

  // They're listed by name, so that their order on her screen says nothing about their habits.
  people = sketch.people.map((name, habit) => "person {Char(name[0])} {habit.word} {name}").sorted()
  "title Floor {seed}\n\nmap\n{rows.join("\n")}\nend\n\n{people.join("\n")}\n\n{sketch.lines.join("\n")}\n"
}

fn Sketch.add_corridor(edit self, row: Int) {
  plot = Plot { left: 1, width: width - 2, front: row, depth: 2, inward: 1 }
  @lay_carpet(plot)
  @map[plot.cell(@rng.below(plot.width), @rng.below(2))] = '@'
  @lines.push("room @ Corridor")
}

fn Sketch.lay_carpet(edit self, plot: Plot) {
  for back in 0..plot.depth {
    for across in 0..plot.width { @map[plot.cell(across, back)] = '.' }
  }
}

fn Sketch.add_row_of_rooms(edit self, front: Int, depth: Int, inward: Int) -> List<Plot> {
  count = @rng.between(4, 5)
  var widths = List.filled(count, narrowest_room)
  while widths.sum() + count + 1 < width { widths[@rng.below(count)] += 1 }

  var plots = List<Plot>(), left = 1
  for room_width in widths {
    plot = Plot { left, width: room_width, front, depth, inward }
    @lay_carpet(plot)
    @add_door(plot.cell(@rng.below(plot.width), -1))
    if left > 1 and @rng.chance(0.2) { @add_door(plot.cell(-1, @rng.below(2))) }
    plots.push(plot)
    left += room_width + 1
  }

  plots
}

fn Sketch.add_door(edit self, cell: Int) {
  @map[cell] = if @rng.chance(0.7) { '+' } else { '/' }
}

fn Sketch.furnish_rooms(edit self, plots: [Plot]) {
  for number, (name, furniture) in @rng.sample(room_kinds, plots.size) {
    plot = plots[number]

    // The front row and the sides stay free, so no door is blocked.
    for back in 1..plot.depth {
      for across in 1..plot.width - 1 {
        @map[plot.cell(across, back)] = furniture.symbol_at(plot, across, back)
      }
    }

    mark = u8('a') + u8(number)
    @map[plot.cell(0, plot.depth - 1)] = mark
    @lines.push("room {Char(mark)} {name}")
  }
}

// Whatever is tall stands against the back wall. Someone could circle a free-standing cabinet for
// ever, so one warden could never clear its room.
fn Furniture.symbol_at(self, plot: Plot, across: Int, back: Int) -> u8 {
  from_wall = plot.depth - 1 - back
  match self {
    :desks if across == plot.width / 2 and from_wall < 2 => '%'
    :desks if back == 1 and across % 3 != 0 => '='
    :big_table if across == 1 and from_wall == 0 => '%'
    :big_table if from_wall is 2 | 3 => '='
    :shelves if across % 3 == 1 and back >= 2 => '%'
    :cubicles if across % 2 == 1 and from_wall < 2 => '%'
    else => '.'
  }
}

fn Sketch.add_exits(edit self, corridor: Int, lobby: Plot) {
  @map[lobby.cell(0, 0)] = 'z'
  @map[corridor * width] = '1'
  @map[lobby.cell(lobby.width - 1, lobby.depth)] = '2'
  @map[(corridor + 2) * width - 1] = '3'
  @place_refuge('X', (corridor + 1) * width + 1)
  @place_refuge('Y', lobby.cell(lobby.width - 2, lobby.depth - 1))
  @place_refuge('Z', (corridor + 1) * width - 3)
  side = if lobby.inward < 0 { "North" } else { "South" }
  @lines += [
    "room z Lobby",
    "",
    "exit 1 West stairs",
    "exit 2 {side} stairs",
    "exit 3 East stairs",
    "refuge X by 1",
    "refuge Y by 2",
    "refuge Z by 3",
    "",
  ]
}

// If the warden starts on that cell, the refuge is just east of it.
fn Sketch.place_refuge(edit self, mark: u8, cell: Int) {
  @map[if @map[cell] == '@' { cell + 1 } else { cell }] = mark
}

fn Sketch.add_people(edit self, plots: [Plot]) {
  people = @rng.sample(names, @rng.between(5, habits.size))
  for number, name in people { @add_person(plots, name, habits[number]) }

  // The forgetful one either leaves unprompted, or is someone that she'll have sent out herself.
  forgetful = people[@rng.below(2)]
  @lines += ["coat {Char(forgetful[0])} at {Char(u8('a') + u8(@rng.below(plots.size)))}", ""]
}

// They're chosen last, so that they don't change the rest of what a seed gives.
fn Sketch.add_people_who_stay(edit self, plots: [Plot]) {
  pair = @rng.sample(names.filter(name => not @people.has(name)), 2)
  @add_person(plots, pair[0], :refuses)
  @add_person(plots, pair[1], :needs_help)
}

fn Sketch.add_person(edit self, plots: [Plot], name: Str, habit: Habit) {
  @map[@free_cell(plots)] = name[0]
  @people[name] = habit
}

fn Sketch.free_cell(edit self, plots: [Plot]) -> Int {
  loop {
    plot = plots[@rng.below(plots.size)]
    cell = plot.cell(@rng.below(plot.width), @rng.between(2, plot.depth - 1))
    if @map[cell] == '.' { return cell }
  }
}

// One exit is blocked early, one later, and the last soon after her time is up.
fn Sketch.add_schedule(edit self) {
  var exits = [1, 2, 3]
  @rng.shuffle(edit exits)
  @lines += [
    "time {clock(time_allowed)}",
    "block {exits[0]} at {clock(@rng.between(2, 9) * 10)}",
    "block {exits[1]} at {clock(@rng.between(14, 22) * 10)}",
    "block {exits[2]} at {clock(time_allowed + 20)}",
  ]
}
