// Whether the warden could still have got out, and which way. She has to open each door that was
// shut when she set off, which takes her a step. The review judges that with hindsight, but the
// advice that she gets while she walks goes by what she knows.
import ./drill { Drill }
import ./floor { Cell }
import ./plan { Exit, Second }
import ./radio
import ./routes { Distances, can_reach, distances_are_exact, distances_to, is_unbroken }

// Whether a walk that she begins at this time gets through this exit, before it's blocked, in at
// most so many steps. With a delay she sets off that much later, from the same cell and with the
// doors as they stood.
pub spec fn can_use(walk: Drill, exit: Exit, time: Second, steps: Int, delay: Int) -> Bool {
  time < walk.scenes.size
    and (if exit.blocked_at is some(blocked_at) { time + delay + steps <= blocked_at })
    and can_reach(
      walk.plan.floor,
      walk.scenes[time].shut_doors(),
      walk.scenes[time].warden,
      exit.distances.goal,
      steps,
    )
}

pub spec fn can_leave(walk: Drill, time: Second) -> Bool {
  any exit in walk.plan.exits {
    any steps: Size { can_use(walk, exit, time, steps, 0) }
  }
}

pub spec fn can_be_out_by(walk: Drill, time: Second, deadline: Int) -> Bool {
  can_delay(walk, time, 0, deadline)
}

// Whether she could set off this much later, and still be out by the deadline.
pub spec fn can_delay(walk: Drill, time: Second, delay: Int, deadline: Int) -> Bool {
  any exit in walk.plan.exits {
    any steps: Size {
      time + delay + steps <= deadline and can_use(walk, exit, time, steps, delay)
    }
  }
}

// Returns a flag for each second, which is set if the step that led to it left her with no exit.
// Someone else may open a door just in time for her, so a way out later on counts as one now.
pub fn flagged_steps(walk: Drill) -> List<Bool> {
  claim result.size == walk.scenes.size
  claim every time in 0..result.size {
    result[time] == not any later in time..result.size { can_leave(walk, later) }
  }

  var first_flagged = walk.scenes.size
  while first_flagged > 0 and way_out(walk, first_flagged - 1) is none {
    invariant every later in first_flagged..walk.scenes.size { not can_leave(walk, later) }

    first_flagged -= 1
  }

  List.filled_by(walk.scenes.size, time => time >= first_flagged)
}

pub data WayOut { exit: Size, steps: Size }

// Returns the nearest exit that she could have got through, had she set off at this time, or after
// this delay.
pub fn way_out(walk: Drill, time: Second, delay: Size = 0) -> WayOut? {
  require time < walk.scenes.size

  claim if delay == 0 { (result is not none) == can_leave(walk, time) }
  claim if result is some(way) {
    way.exit < walk.plan.exits.size
      and can_use(walk, walk.plan.exits[way.exit], time, way.steps, delay)
  }

  claim every exit in walk.plan.exits {
    every steps: Size {
      if can_use(walk, exit, time, steps, delay) { result is some(way) and way.steps <= steps }
    }
  }

  nearest_exit(walk.plan.exits.map(exit => steps_to_use(walk, exit, time, delay)))
}

// Takes the steps to each exit that's of use. On a tie, it returns the first that's listed.
fn nearest_exit(steps_to: [Size?]) -> WayOut? {
  claim if result is some(way) { way.exit < steps_to.size and steps_to[way.exit] == way.steps }
  claim every number, usable in steps_to {
    if usable is some(steps) { is_no_worse(result, number, steps) }
  }

  var nearest: WayOut? = none
  for number, usable in steps_to {
    steps = usable else continue
    if nearest is some(way) and way.steps <= steps { continue }
    nearest = WayOut { exit: number, steps }
  }

  nearest
}

// The choice is nearer than this exit, or is as near and isn't listed after it.
spec fn is_no_worse(choice: WayOut?, exit: Int, steps: Int) -> Bool {
  choice is some(way) and (way.steps < steps or (way.steps == steps and way.exit <= exit))
}

fn steps_to_use(walk: Drill, exit: Exit, time: Second, delay: Size) -> Size? {
  require time < walk.scenes.size

  claim if result is some(steps) { can_use(walk, exit, time, steps, delay) }
  claim every limit: Size {
    if can_use(walk, exit, time, limit, delay) { result is some(steps) and steps <= limit }
  }

  scene = walk.scenes[time]
  distances = her_distances(walk, exit, time)
  prove every limit: Size {
    routes.is_within(distances.steps, scene.warden, limit)
      == can_reach(walk.plan.floor, scene.shut_doors(), scene.warden, exit.cell(), limit)
  } by {
    distances_are_exact(walk.plan.floor, distances, scene.warden, limit)
  }

  steps = try distances.from(scene.warden)
  if exit.lets_through(time + delay, steps) { steps } else { none }
}

fn her_distances(walk: Drill, exit: Exit, time: Second) -> Distances {
  distances_to(walk.plan.floor, exit.cell(), walk.scenes[time].shut_doors())
}

// Returns the cells of her quickest walk to this exit, from where she was at this time.
pub fn route(walk: Drill, exit: Exit, time: Second) -> List<Cell> {
  her_distances(walk, exit, time).route(walk.plan.floor, walk.scenes[time].warden)
}

// Returns the last time that she could have set off and been out by the deadline.
pub fn last_chance(walk: Drill, deadline: Second) -> Second? {
  claim if result is some(time) {
    time <= walk.last_second_inside() and can_be_out_by(walk, time, deadline)
  }

  claim every later in 0..=walk.last_second_inside() {
    if can_be_out_by(walk, later, deadline) { result is some(time) and later <= time }
  }

  for time in reverse 0..min(walk.last_second_inside(), deadline) + 1 {
    if way_out(walk, time) is some(way) and time + way.steps <= deadline { return time }
  }

  none
}

// What she's told if she asks for her way out. With no way out, the route is empty.
pub data Advice { way: WayOut?, route: List<Cell> }

// Rule 6: this takes each door as she last saw it, and allows only for the blocks that the radio
// has mentioned.
pub fn advice(walk: Drill) -> Advice {
  claim if result.way is some(way) {
    way.exit < walk.plan.exits.size and seems_usable(walk, walk.plan.exits[way.exit], way.steps)
  }

  // No exit is nearer, and none that's listed earlier is as near.
  claim every number, exit in walk.plan.exits {
    every steps: Size {
      if seems_usable(walk, exit, steps) { is_no_worse(result.way, number, steps) }
    }
  }

  // Rule 13.
  claim match result.way {
    some(way) => is_unbroken(
      walk.plan.floor,
      result.route,
      walk.now().warden,
      walk.plan.exits[way.exit].cell(),
    )
    none => result.route.is_empty()
  }

  way = nearest_exit(walk.plan.exits.map(exit => expected_steps(walk, exit)))
    else return Advice { way: none, route: [] }
  distances = expected_distances(walk, walk.plan.exits[way.exit])
  Advice { way, route: distances.route(walk.plan.floor, walk.now().warden) }
}

// Whether, for all that she knows, a walk of at most so many steps gets her through this exit.
pub spec fn seems_usable(walk: Drill, exit: Exit, steps: Int) -> Bool {
  (if exit.blocked_at is some(blocked_at) and blocked_at <= walk.time() + 45 {
    walk.time() + steps <= blocked_at
  })
    and can_reach(walk.plan.floor, walk.thought_shut, walk.now().warden, exit.distances.goal, steps)
}

fn expected_steps(walk: Drill, exit: Exit) -> Size? {
  claim if result is some(steps) { seems_usable(walk, exit, steps) }
  claim every limit: Size {
    if seems_usable(walk, exit, limit) { result is some(steps) and steps <= limit }
  }

  distances = expected_distances(walk, exit)
  prove every limit: Size {
    routes.is_within(distances.steps, walk.now().warden, limit)
      == can_reach(walk.plan.floor, walk.thought_shut, walk.now().warden, exit.cell(), limit)
  } by {
    distances_are_exact(walk.plan.floor, distances, walk.now().warden, limit)
  }

  steps = try distances.from(walk.now().warden)
  if radio.rules_out(exit, walk.time(), steps) { none } else { steps }
}

fn expected_distances(walk: Drill, exit: Exit) -> Distances {
  distances_to(walk.plan.floor, exit.cell(), walk.thought_shut)
}
