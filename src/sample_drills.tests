// Floors and walks for the tests that check whole drills.
import random { Rng }
import ./drill { Action, Drill }
import ./floor { Cell, Direction }
import ./generator
import ./plan { Habit, Person, Plan, Refuge }
import ./plan_file
import ./routes { distances_to }

const legend = """
  exit 1 Up
  exit 2 Down
  person A leaves Al
  person B wanders Bo
  person C waits Cy
  coat A at C
  time 0:05
  """

pub fn generated(seed: u32) -> Plan { plan_file.parse(generator.plan_text(seed)) }

// This gives exits in the middle of a room, doors in a row, pillars and other oddities.
pub fn jumbled(seed: u32) -> Plan {
  var rng = random.new(seed), symbols = copy "@12ABC++//%%==##..............".bytes
  loop {
    rng.shuffle(edit symbols)
    rows = symbols.chunks(6).map(row => "#{row.utf8_lossy()}#\n").join("")
    return plan_file.parse("map\n########\n{rows}########\nend\n{legend}") catch _ { continue }
  }
}

// Each ? may be a wall or a door, and each * has a mark or is bare.
const warren_drawing = """
  ##########
  1**?**?**#
  #**#**#**#
  #?###?##?#
  #**?**?**2
  #**#**#**#
  ##########
  """

// Six tiny rooms, so that a random walk clears them and meets a door at nearly every turn.
pub fn warren(seed: u32) -> Plan {
  var rng = random.new(seed)
  loop {
    var contents = copy "@ABC%=..................".bytes, map = ""
    rng.shuffle(edit contents)
    for symbol in warren_drawing.bytes {
      map.push_char(Char(match symbol {
        '?' => "+++/#".bytes[rng.below(5)]
        '*' => contents.pop() else panic("each * has a symbol")
        else => symbol
      }))
    }

    return plan_file.parse("map\n{map}\nend\n{legend}") catch _ { continue }
  }
}

// Seeds take it in turn to give a generated floor, a jumbled one and so many warrens.
pub fn any_floor(seed: u32, warrens: u32 = 1) -> Plan {
  match seed % (2 + warrens) {
    0 => generated(seed)
    1 => jumbled(seed)
    else => warren(seed)
  }
}

// An empty hall with three closets off it, which a random walk soon clears. Each ? is a door.
const closets_drawing = """
  ########
  #.#.#.##
  #?#?#?##
  1.@.?..2
  ########
  """

// Half of the exits close, at any time in the first minute and a half.
pub fn closets(seed: u32) -> Plan {
  var rng = random.new(seed), map = ""
  for symbol in closets_drawing.bytes {
    map.push_char(Char(if symbol == '?' { "+/.".bytes[rng.below(3)] } else { symbol }))
  }

  var plan = plan_file.parse("map\n{map}\nend\nexit 1 Up\nexit 2 Down")
  for edit exit in plan.exits {
    exit.blocked_at = if rng.chance(0.5) { Size(rng.between(1, 90)) } else { none }
  }

  plan
}

// Gives each exit a refuge, anywhere at all, and has most people refuse or need help.
pub fn with_refuges(take plan: Plan, seed: u32) -> Plan {
  var rng = random.new(seed)
  carpet = plan.rooms.flat_map(room => room.cells).filter(cell => plan.floor.tile(cell) is :carpet)
  cells = rng.sample(carpet, plan.exits.size)
  plan.refuges = List.filled_by(cells.size, exit => Refuge {
    exit,
    distances: distances_to(plan.floor, cells[exit]),
  })

  rng.shuffle(edit plan.refuges)
  for edit person in plan.people {
    if rng.chance(0.25) { continue }
    person.habit = if rng.chance(0.3) { Habit.refuses } else { Habit.needs_help }
    person.coat = none
  }

  plan
}

// A small floor with refuges, whose exits the radio mentions early or not at all.
pub fn small_with_refuges(seed: u32) -> Plan {
  var rng = random.new(seed)
  var plan = match seed % 3 {
    0 => jumbled(seed)
    1 => warren(seed)
    else => closets(seed)
  }

  if plan.people.is_empty() {
    plan.people.push(Person { name: "Di", start: plan.start, habit: :waits })
  }

  for edit exit in plan.exits {
    exit.blocked_at = if rng.chance(0.7) { Size(rng.between(20, 100)) } else { none }
  }

  with_refuges(plan, seed)
}

const refuge_hall_text = """
  map
  #########
  1.A.@.B.2
  ####/####
  #########
  end
  exit 1 Up
  exit 2 Down
  person A waits Al
  person B waits Bo
  """

// A hall that's soon clear. The radio names both exits early, so people run out of refuges.
pub fn refuge_hall(seed: u32) -> Plan {
  var rng = random.new(seed), plan = plan_file.parse(refuge_hall_text)
  for edit exit in plan.exits { exit.blocked_at = Size(rng.between(45, 85)) }
  with_refuges(plan, seed)
}

// She walks at random and shuts many doors, but never leaves.
pub fn walk_and_stay(take plan: Plan, seed: u32, seconds: Size) -> Drill {
  var rng = random.new(seed)
  walk_at_random(Drill.new(plan, seed), edit rng, seconds, any_action)
}

// The same, but she often directs people or calls.
pub fn walk_and_report(take plan: Plan, seed: u32, seconds: Size) -> Drill {
  var rng = random.new(seed)
  walk_at_random(Drill.new(plan, seed), edit rng, seconds, often_direct_or_call)
}

// The plan is given a time limit and blocks, and she may take an exit late in the drill.
pub fn walk_and_leave_late(take plan: Plan, seed: u32, seconds: Size = 70) -> Drill {
  var rng = random.new(seed)
  plan.time_allowed = Size(rng.below(60))
  for edit exit in plan.exits {
    exit.blocked_at = if rng.chance(0.8) { Size(rng.below(70)) } else { none }
  }

  may_leave_at = rng.below(60)
  walk_at_random(Drill.new(plan, seed), edit rng, seconds, any_action, may_leave_at)
}

// With fewer seconds, it's the start of the same walk.
fn walk_at_random(
  take walk: Drill,
  edit rng: Rng,
  seconds: Size,
  choose: fn(edit Rng) -> Action,
  may_leave_at: Int? = none,
) -> Drill {
  while walk.ending is none and walk.time() < seconds {
    action = choose(edit rng)
    if not is_leaving(walk, action) or (may_leave_at is some(time) and walk.time() >= time) {
      walk.act(action) catch _ {}
    }
  }

  walk
}

fn is_leaving(walk: Drill, action: Action) -> Bool {
  action is :step(direction)
    and walk.plan.floor.tile(walk.plan.floor.beside(walk.now().warden, direction)) is :exit
}

fn any_action(edit rng: Rng) -> Action {
  match rng.below(16) {
    0 => :wait
    1 => :direct
    2 | 3 => :shut_door
    else => :step(Direction.all[rng.below(4)])
  }
}

fn often_direct_or_call(edit rng: Rng) -> Action {
  match rng.below(6) {
    0 => :direct
    1 => :call
    else => any_action(edit rng)
  }
}

// She walks at random, while the exits close early.
pub fn walk_carelessly(take plan: Plan, seed: u32) -> Drill {
  var rng = random.new(seed)
  for edit exit in plan.exits {
    exit.blocked_at = if rng.chance(0.9) { Size(rng.below(90)) } else { none }
  }

  var walk = Drill.new(plan, seed), heading = Direction.east
  while walk.ending is none and walk.time() < 80 {
    if rng.chance(0.3) { heading = Direction.all[rng.below(4)] }
    action: Action = match rng.below(8) {
      0 => :direct
      1 => :shut_door
      else => :step(heading)
    }

    walk.act(action) catch _ {}
  }

  walk
}

// Walks on from here along a route, with the keys that she would press.
pub fn follow(edit walk: Drill, route: [Cell]) {
  for cell in route[1..] {
    direction = Direction.all.first_where(
      each => walk.plan.floor.beside(walk.now().warden, each) == cell
    ) else panic("the route jumps")
    while walk.now().warden != cell { walk.act(:step(direction)) }
  }
}
