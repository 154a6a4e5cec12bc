// The plain version of getting out: press every arrow at once, a second at a time, until an exit
// lets her through.
import ./drill { Drill, Scene }
import ./escape { WayOut }
import ./floor { Cell }
import ./plan { Exit, Plan, Second }

// Where she is, and the door that she has just opened.
data Stance { cell: Cell, opened: Cell? = none }

// Returns the first second that she could be out, if she set off from this scene.
pub fn earliest_exit(plan: Plan, scene: Scene) -> Int? {
  if plan.floor.tiles[scene.warden] is :exit { return scene.time }
  var stances: List<Stance> = [Stance { cell: scene.warden }], time: Int = scene.time
  var visited = Set.of(stances)
  while not stances.is_empty() {
    for here in replace(edit stances, []) {
      for offset in [-1, 1, -plan.floor.width, plan.floor.width] {
        target = here.cell + offset
        if plan.floor.tiles[target] is :exit and not is_blocked(plan, target, time) {
          return time + 1
        }

        if plan.floor.tiles[target] is not :carpet | :door { continue }
        next = if scene.shut_since.has(target) and here.opened != target {
          Stance { cell: here.cell, opened: target }
        } else {
          Stance { cell: target }
        }

        if visited.add(next) { stances.push(next) }
      }
    }

    time += 1
  }

  none
}

// Returns how many steps she is from this cell, were every door open.
pub fn steps_to(plan: Plan, scene: Scene, goal: Cell) -> Size {
  var reached = Set.of([scene.warden]), steps: Size = 0
  while not reached.has(goal) {
    for cell in reached.keys() {
      reached.extend(plan.floor.neighbors(cell).filter(next => plan.floor.can_stand(next)))
    }

    steps += 1
  }

  steps
}

pub fn is_blocked(plan: Plan, cell: Cell, time: Int) -> Bool {
  plan.exits.any(exit => exit.cell() == cell and exit.blocked_at is some(since) and since <= time)
}

// For her advice, this tries each exit by itself, on the floor as she knows it.
pub fn expected_way(walk: Drill) -> WayOut? {
  scene = Scene {
    ..walk.now(),
    shut_since: Map.of(walk.thought_shut.keys(), door => (door, Second(0))),
  }

  var ways = List<(Int, Size)>()
  for number, exit in walk.plan.exits {
    exits = walk.plan.exits.map(each => Exit {
      ..each,
      blocked_at: if each.cell() != exit.cell() {
        0
      } else if exit.blocked_at is some(time) and time <= scene.time + 45 {
        time
      } else {
        none
      },
    })

    if earliest_exit(Plan { ..walk.plan, exits }, scene) is some(out) {
      ways.push((out - scene.time, number))
    }
  }

  ways.min().map(((steps, exit)) => WayOut { exit, steps: Size(steps) })
}
