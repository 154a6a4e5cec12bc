// What a trainer decides before a drill.
import graph
import ./floor { Cell, Floor, are_adjacent, is_standable }
import ./routes { Distances, are_shortest }

// The time since the alarm. A step takes one second.
pub type Second = Size

pub fn clock(time: Second) -> Text { "{time / 60}:{(time % 60).zero_pad(2)}" }

// Its cells are a stretch of carpet between doors, and the doors that it shares with larger rooms.
pub data Room { name: Text, cells: List<Cell> }

pub data Exit { name: Text, distances: Distances, blocked_at: Second? = none }

pub fn Exit.cell(self) -> Cell { @distances.goal }

// Whether someone who is beside it at this time can step through it.
pub fn Exit.is_open(self, time: Second) -> Bool {
  claim result == @lets_through(time, 1)

  if @blocked_at is some(blocked_at) { time < blocked_at } else { true }
}

// Whether someone who sets off at this time, from so many steps away, gets through it.
pub fn Exit.lets_through(self, time: Second, steps: Size) -> Bool {
  if @blocked_at is some(blocked_at) { time + steps <= blocked_at } else { true }
}

pub fn Exit.steps_from(self, cell: Cell) -> Size {
  @distances.from(cell) else panic("a plan has a way to every exit")
}

// A cell where someone who can't use the stairs waits for help. Its exit is numbered as in the
// plan.
pub data Refuge { exit: Size, distances: Distances }

pub fn Refuge.cell(self) -> Cell { @distances.goal }

pub fn Refuge.steps_from(self, cell: Cell) -> Size {
  @distances.from(cell) else panic("a plan has a way to every cell")
}

// What a person does when the alarm rings, and whether they can ever be got out by an exit.
pub table Habit | word: Str    | takes_exits: Bool {
  leaves        | "leaves"     | true
  waits         | "waits"      | true
  wanders       | "wanders"    | true
  refuses       | "refuses"    | false
  needs_help    | "needs-help" | false
}

pub data Person { name: Text, start: Cell, habit: Habit, coat: Cell? = none }

pub data Plan {
  title: Text,
  floor: Floor,
  start: Cell,
  shut_doors: List<Cell>,
  // Every cell that someone can stand on is in one of these.
  rooms: List<Room>,
  exits: List<Exit>,
  refuges: List<Refuge> = [],
  people: List<Person> = [],
  // When the warden should be off the floor.
  time_allowed: Second? = none,
}

// What a drill relies on: people start on carpet, and have only ground and exits to walk to.
pub spec fn is_sound(plan: Plan) -> Bool {
  plan.floor.tile(plan.start) is :carpet
    and (every door in plan.shut_doors { plan.floor.tile(door) is :door })
    and (every room in plan.rooms {
      every cell in room.cells { is_standable(plan.floor, cell) }
    })
    and (every exit in plan.exits {
      plan.floor.tile(exit.cell()) is :exit and are_shortest(plan.floor, exit.distances)
    })
    and (every refuge in plan.refuges {
      plan.floor.tile(refuge.cell()) is :carpet and are_shortest(plan.floor, refuge.distances)
    })
    and every person in plan.people {
      plan.floor.tile(person.start) is :carpet
        and if person.coat is some(coat) { is_standable(plan.floor, coat) }
    }
}

// Rule 5, for the second that begins at this time. Whoever moves goes one cell, from the ground to
// the ground or through an open exit.
pub spec fn is_lawful_move(plan: Plan, time: Second, from: Cell, to: Cell) -> Bool {
  from == to
    or (is_standable(plan.floor, from)
      and are_adjacent(plan.floor, from, to)
      and (is_standable(plan.floor, to) or is_open_exit(plan, time, to)))
}

pub spec fn is_open_exit(plan: Plan, time: Second, cell: Cell) -> Bool {
  plan.floor.tile(cell) is :exit and any exit in plan.exits {
    exit.cell() == cell and if exit.blocked_at is some(blocked_at) { time < blocked_at }
  }
}

pub fn Plan.exit_at(self, cell: Cell) -> Size? { @exits.find_where(exit => exit.cell() == cell) }

pub fn Plan.is_refuge(self, cell: Cell) -> Bool { @refuges.any(refuge => refuge.cell() == cell) }

pub fn Plan.exit_serving(self, refuge: Size) -> read Exit { @exits[@refuges[refuge].exit] }

// Names the room or the exit that a person at this cell is in.
pub fn Plan.place_name(self, cell: Cell) -> Str {
  if @exit_at(cell) is some(exit) { return @exits[exit].name }
  room = @rooms.find_where(each => each.cells.has(cell)) else panic("nobody can stand there")
  @rooms[room].name
}

// Divides a floor into the cells of its rooms, smallest room first.
pub fn room_cells(floor: Floor) -> List<List<Cell>> {
  claim every room in result {
    every cell in room { is_standable(floor, cell) }
  }

  var carpets = List<List<Cell>>(), taken = Set<Cell>()
  for cell, tile in floor.tiles {
    invariant every carpet in carpets {
      every each in carpet { is_standable(floor, each) }
    }

    if tile is not :carpet or taken.has(cell) { continue }
    carpet = graph.reachable([cell], from => {
      floor.neighbors(from).filter(next => floor.tile(next) is :carpet)
    })

    taken.add_all(carpet)
    carpets.push(carpet.keys())
  }

  var rooms = List<List<Cell>>()
  for carpet in carpets.sorted_by(cells => cells.size) {
    invariant every room in rooms {
      every each in room { is_standable(floor, each) }
    }

    room = graph.reachable(carpet, from => {
      floor.neighbors(from).filter(next => floor.tile(next) is :door and not taken.has(next))
    })

    taken.add_all(room)
    rooms.push(room.keys())
  }

  rooms
}
