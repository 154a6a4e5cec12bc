// Whether the warden could still have got out, judged with hindsight of when each exit was blocked.
import ./drill { Drill }
import ./plan { Exit, Plan, Second }
import ./routes { can_reach, distances_are_exact, distances_to }

// Whether some walk from this cell gets through this exit before it's blocked.
pub spec fn can_use(plan: Plan, exit: Exit, cell: Int, time: Int) -> Bool {
  match exit.blocked_at {
    some(blocked_at) => can_reach(plan.floor, cell, exit.distances.goal, blocked_at - time)
    none => any steps: Size { can_reach(plan.floor, cell, exit.distances.goal, steps) }
  }
}

// Returns a flag for each second, which is set if the step that led to it left her with no exit.
pub fn flagged_steps(walk: Drill) -> List<Bool> {
  claim result.size == walk.scenes.size
  claim every time in 0..result.size {
    result[time] == not any exit in walk.plan.exits {
      can_use(walk.plan, exit, walk.scenes[time].warden, time)
    }
  }

  usable = walk.plan.exits.map(exit => seconds_usable(walk, exit))
  List.filled_by(walk.scenes.size, time => not usable.any(seconds => seconds[time]))
}

fn seconds_usable(walk: Drill, exit: Exit) -> List<Bool> {
  claim result.size == walk.scenes.size
  claim every time in 0..result.size {
    result[time] == can_use(walk.plan, exit, walk.scenes[time].warden, time)
  }

  // These are measured afresh, so that the claims don't rest on the distances that the plan keeps.
  distances = distances_to(walk.plan.floor, exit.cell())
  var usable = List<Bool>()
  for time, scene in walk.scenes {
    prove every limit: Size {
      routes.is_within(distances.steps, scene.warden, limit)
        == can_reach(walk.plan.floor, scene.warden, exit.cell(), limit)
    } by {
      distances_are_exact(walk.plan.floor, distances, scene.warden, limit)
    }

    usable.push(distances.from(scene.warden) is some(steps) and exit.lets_through(time, steps))
  }

  usable
}

pub data WayOut { exit: Size, steps: Size }

// Returns the nearest exit that she could have got through, had she set off at this time.
pub fn way_out(walk: Drill, time: Second) -> WayOut? {
  require time <= walk.last_second_inside()

  exits = walk.plan.exits
  ways = List.filled_by(exits.size, exit => WayOut {
    exit,
    steps: exits[exit].steps_from(walk.scenes[time].warden),
  })

  ways.filter(way => exits[way.exit].lets_through(time, way.steps)).min_by(way => way.steps)
}

// Returns the last time that she could have set off and been out by the deadline.
pub fn last_chance(walk: Drill, deadline: Second) -> Second? {
  for time in reverse 0..=walk.last_second_inside() {
    if way_out(walk, time) is some(way) and time + way.steps <= deadline { return time }
  }

  none
}
