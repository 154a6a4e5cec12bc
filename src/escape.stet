// Whether the warden could still have got out, and which way. She has to open each door that was
// shut when she set off, which takes her a step. The review judges that with hindsight, but the
// advice that she gets while she walks goes by what she knows.
import ./drill { Drill }
import ./floor { Cell, Floor }
import ./plan { Exit, Plan, Second }
import ./radio
import ./routes { can_reach, distances_are_exact, distances_to, is_unbroken }

// What a way out is worked out from. Hindsight and what she knows differ only in this.
data Outlook {
  start: Cell,
  sets_off_at: Second,
  shut_doors: Set<Cell>,
  // When each of the plan's exits is blocked, if it's taken to be.
  blocked_at: List<Second?>,
}

// The doors as they really stood at this time, and every block that was to come.
fn with_hindsight(walk: Drill, time: Second, delay: Size = 0) -> Outlook {
  Outlook {
    start: walk.scenes[time].warden,
    sets_off_at: time + delay,
    shut_doors: walk.scenes[time].shut_doors(),
    blocked_at: walk.plan.exits.map(exit => exit.blocked_at),
  }
}

// Rule 6: each door as she last saw it, and only the blocks that the radio has mentioned.
fn as_she_knows_it(walk: Drill) -> Outlook {
  Outlook {
    start: walk.now().warden,
    sets_off_at: walk.time(),
    shut_doors: walk.thought_shut,
    blocked_at: walk.plan.exits.map(exit => {
      if radio.news_of(exit, walk.time()) is :open { none } else { exit.blocked_at }
    }),
  }
}

// Whether a walk that she begins at this time gets through this exit, before it's blocked, in at
// most so many steps. With a delay she sets off that much later, from the same cell and with the
// doors as they stood.
pub spec fn can_use(walk: Drill, exit: Exit, time: Second, steps: Int, delay: Int) -> Bool {
  time < walk.scenes.size
    and (if exit.blocked_at is some(blocked_at) { time + delay + steps <= blocked_at })
    and can_reach(
      walk.plan.floor,
      walk.scenes[time].shut_doors(),
      walk.scenes[time].warden,
      exit.distances.goal,
      steps,
    )
}

pub spec fn can_leave(walk: Drill, time: Second) -> Bool {
  any exit in walk.plan.exits {
    any steps: Size { can_use(walk, exit, time, steps, 0) }
  }
}

pub spec fn can_be_out_by(walk: Drill, time: Second, deadline: Int) -> Bool {
  can_delay(walk, time, 0, deadline)
}

// Whether she could set off this much later, and still be out by the deadline.
pub spec fn can_delay(walk: Drill, time: Second, delay: Int, deadline: Int) -> Bool {
  any exit in walk.plan.exits {
    any steps: Size {
      time + delay + steps <= deadline and can_use(walk, exit, time, steps, delay)
    }
  }
}

// Returns a flag for each second, which is set if the step that led to it left her with no exit.
// Someone else may open a door just in time for her, so a way out later on counts as one now.
pub fn flagged_steps(walk: Drill) -> List<Bool> {
  claim result.size == walk.scenes.size
  claim every time in 0..result.size {
    result[time] == not any later in time..result.size { can_leave(walk, later) }
  }

  var first_flagged = walk.scenes.size
  while first_flagged > 0 and way_out(walk, first_flagged - 1) is none {
    invariant every later in first_flagged..walk.scenes.size { not can_leave(walk, later) }

    first_flagged -= 1
  }

  List.filled_by(walk.scenes.size, time => time >= first_flagged)
}

pub data WayOut { exit: Size, steps: Size }

// Returns the nearest exit that she could really have got through, had she set off at this time, or
// after this delay.
pub fn way_out(walk: Drill, time: Second, delay: Size = 0) -> WayOut? {
  require time < walk.scenes.size

  claim if delay == 0 { (result is not none) == can_leave(walk, time) }
  claim if result is some(way) {
    way.exit < walk.plan.exits.size
      and can_use(walk, walk.plan.exits[way.exit], time, way.steps, delay)
  }

  claim every exit in walk.plan.exits {
    every steps: Size {
      if can_use(walk, exit, time, steps, delay) { result is some(way) and way.steps <= steps }
    }
  }

  with_hindsight(walk, time, delay).way_out(walk.plan)
}

// Returns the cells of her quickest walk to this exit, from where she was at this time.
pub fn route(walk: Drill, exit: Exit, time: Second) -> List<Cell> {
  with_hindsight(walk, time).route(walk.plan.floor, exit)
}

// Returns the last time that she could have set off and been out by the deadline.
pub fn last_chance(walk: Drill, deadline: Second) -> Second? {
  claim if result is some(time) {
    time <= walk.last_second_inside() and can_be_out_by(walk, time, deadline)
  }

  claim every later in 0..=walk.last_second_inside() {
    if can_be_out_by(walk, later, deadline) { result is some(time) and later <= time }
  }

  for time in reverse 0..min(walk.last_second_inside(), deadline) + 1 {
    if way_out(walk, time) is some(way) and time + way.steps <= deadline { return time }
  }

  none
}

// What she's told if she asks for her way out. With no way out, the route is empty.
pub data Advice { way: WayOut?, route: List<Cell> }

pub fn advice(walk: Drill) -> Advice {
  claim if result.way is some(way) {
    way.exit < walk.plan.exits.size and seems_usable(walk, walk.plan.exits[way.exit], way.steps)
  }

  // No exit is nearer, and none that's listed earlier is as near.
  claim every number, exit in walk.plan.exits {
    every steps: Size {
      if seems_usable(walk, exit, steps) { is_no_worse(result.way, number, steps) }
    }
  }

  // Rule 13.
  claim match result.way {
    some(way) => is_unbroken(
      walk.plan.floor,
      result.route,
      walk.now().warden,
      walk.plan.exits[way.exit].cell(),
    )
    none => result.route.is_empty()
  }

  outlook = as_she_knows_it(walk)
  way = outlook.way_out(walk.plan) else return Advice { way: none, route: [] }
  Advice { way, route: outlook.route(walk.plan.floor, walk.plan.exits[way.exit]) }
}

// Whether, for all that she knows, a walk of at most so many steps gets her through this exit.
pub spec fn seems_usable(walk: Drill, exit: Exit, steps: Int) -> Bool {
  (if exit.blocked_at is some(blocked_at) and blocked_at <= walk.time() + 45 {
    walk.time() + steps <= blocked_at
  })
    and can_reach(walk.plan.floor, walk.thought_shut, walk.now().warden, exit.distances.goal, steps)
}

fn Outlook.way_out(self, plan: Plan) -> WayOut? {
  nearest_exit(List.filled_by(plan.exits.size, number => {
    @steps_through(plan.floor, plan.exits[number], @blocked_at[number])
  }))
}

// Returns the fewest steps that get her through this exit, unless it's blocked by then.
fn Outlook.steps_through(self, floor: Floor, exit: Exit, blocked_at: Second?) -> Size? {
  claim if result is some(steps) { gets_through(self, floor, exit, blocked_at, steps) }
  claim every limit: Size {
    if gets_through(self, floor, exit, blocked_at, limit) {
      result is some(steps) and steps <= limit
    }
  }

  distances = distances_to(floor, exit.cell(), @shut_doors)
  prove every limit: Size {
    routes.is_within(distances.steps, @start, limit)
      == can_reach(floor, @shut_doors, @start, exit.cell(), limit)
  } by {
    distances_are_exact(floor, distances, @start, limit)
  }

  steps = try distances.from(@start)
  if blocked_at is some(time) and @sets_off_at + steps > time { none } else { steps }
}

spec fn gets_through(
  outlook: Outlook,
  floor: Floor,
  exit: Exit,
  blocked_at: Second?,
  steps: Int,
) -> Bool {
  (if blocked_at is some(time) { outlook.sets_off_at + steps <= time })
    and can_reach(floor, outlook.shut_doors, outlook.start, exit.distances.goal, steps)
}

fn Outlook.route(self, floor: Floor, exit: Exit) -> List<Cell> {
  distances_to(floor, exit.cell(), @shut_doors).route(floor, @start)
}

// Takes the steps to each exit that's of use. On a tie, it returns the first that's listed.
fn nearest_exit(steps_to: [Size?]) -> WayOut? {
  claim if result is some(way) { way.exit < steps_to.size and steps_to[way.exit] == way.steps }
  claim every number, usable in steps_to {
    if usable is some(steps) { is_no_worse(result, number, steps) }
  }

  var nearest: WayOut? = none
  for number, usable in steps_to {
    steps = usable else continue
    if nearest is some(way) and way.steps <= steps { continue }
    nearest = WayOut { exit: number, steps }
  }

  nearest
}

// The choice is nearer than this exit, or is as near and isn't listed after it.
spec fn is_no_worse(choice: WayOut?, exit: Int, steps: Int) -> Bool {
  choice is some(way) and (way.steps < steps or (way.steps == steps and way.exit <= exit))
}
