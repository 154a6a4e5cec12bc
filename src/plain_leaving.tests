// The plain version of when she should have left, and why.
import ./drill { Drill, Scene, is_in_earshot }
import ./floor { Cell }
import ./messages { appearance }
import ./plain_escape { earliest_exit, steps_to }
import ./plain_sight
import ./plan { Second, clock }

// When she should have left and why, and the doors that she should have shut first.
pub data Departure { time: Int, reason: Text, doors: List<Cell> = [], door_time: Size = 0 }

pub fn expected_moments(walk: Drill) -> List<Departure> {
  inside = walk.scenes.filter(scene => walk.plan.floor.tiles[scene.warden] is not :exit)
  exit_times = inside.map(scene => earliest_exit(walk.plan, scene))
  var moments = List<Departure>()
  returns = return_times(walk)
  restart = inside.find_last_where(scene => has_a_lapse(walk, scene) or returns.has(scene.time))
  counted = inside[(restart else 0)..]
  if counted.first_where(
    scene => is_clear(walk, scene) and open_doors(walk, scene).is_empty()
  )?.time is some(time)
      and exit_times[time] is some(out)
      and walk.time() - out > 20 {
    moments.push(Departure { time, reason: "The whole floor was clear, and its doors were shut." })
  } else if counted.first_where(scene => is_clear(walk, scene)) is some(scene) {
    doors = open_doors(walk, scene)
    door_time = Size(doors.sum(door => 2 * steps_to(walk.plan, scene, door) + 1))
    if not doors.is_empty()
        and earliest_exit(walk.plan, Scene { ..scene, time: scene.time + door_time }) is some(out)
        and walk.time() - out > 20 {
      moments.push(Departure {
        time: scene.time,
        reason: "The whole floor was clear.",
        doors,
        door_time,
      })
    }
  }

  if walk.plan.time_allowed is some(allowed)
      and inside.any(scene => scene.time == allowed)
      and exit_times.find_last_where(each => each is some(out) and out <= allowed) is some(time) {
    moments.push(Departure {
      time,
      reason: "That was your last chance to be out by {clock(allowed)}.",
    })
  }

  if exit_times.last() is some(none)
      and exit_times.find_last_where(each => each is not none) is some(time) {
    moments.push(Departure { time, reason: "That was your last chance to get out at all." })
  }

  moments
}

// Whether someone who was reported has just moved.
pub fn has_a_lapse(walk: Drill, scene: Scene) -> Bool {
  for number, before in walk.scenes[max(scene.time - 1, 0)].people {
    if before.reported_at is not none and before.cell != scene.people[number].cell { return true }
  }

  false
}

// Her returns, worked out from when she pressed d and who could hear it.
pub fn return_times(walk: Drill) -> List<Second> {
  plan = walk.plan
  var times = List<Second>()
  for number in 0..plan.people.size {
    for refuge in plan.refuges {
      blocked_at = plan.exits[refuge.exit].blocked_at else continue
      first = walk.scenes.first_where(
        scene => scene.time >= blocked_at - 45
          and scene.people[number].cell == refuge.cell()
          and appearance(scene.people[number].activity) == "at a refuge"
          and pressed_d(walk, scene.time)
          and is_in_earshot(plan.floor, scene.warden, refuge.cell())
          and plain_sight.places_in_view(plan.floor, scene)[refuge.cell()]
      ) else continue
      times.push(first.time + 1)
    }
  }

  times
}

fn pressed_d(walk: Drill, time: Second) -> Bool {
  walk.events.any(
    ((end, event)) => end == time + 1
      and event is :directed(_, _) | :sent_to_refuge(_, _) | :refused_to_leave(_)
  )
}

fn is_clear(walk: Drill, scene: Scene) -> Bool {
  for cell, tile in walk.plan.floor.tiles {
    if tile is :carpet | :door and walk.statuses[scene.time][cell] is :unseen | :doubtful {
      return false
    }
  }

  true
}

pub fn open_doors(walk: Drill, scene: Scene) -> List<Cell> {
  List<Cell>
    .filled_by(walk.plan.floor.size(), cell => cell)
    .filter(cell => walk.plan.floor.tiles[cell] is :door and not scene.shut_since.has(cell))
}
