// The two rules that say that she stayed too long on a clear floor.
part of review

// How much longer than the shortest way she may take to leave, once her job is done.
const time_to_finish = 20

fn stayed_too_long(walk: Drill) -> Finding? {
  // Rule 7: she's told whenever either rule says so, and the one for shut doors comes first.
  claim every time in 0..walk.scenes.size {
    if broke_shut_doors_rule(walk, time) { result is some(finding) and finding.time == time }
  }

  claim every time in 0..walk.scenes.size {
    if broke_open_door_rule(walk, time, door_time(walk, time)) { result is not none }
  }

  // She's never told unless she could have left a clear floor over 20 seconds sooner.
  claim if result is some(finding) {
    was_floor_clear(walk, finding.time) and can_be_out_by(walk, finding.time, walk.time() - 21)
  }

  // Nor is she told to have left before she moved someone that she had reported, or went back to
  // someone as the briefing says.
  claim if result is some(finding) {
    every later in finding.time + 1..walk.scenes.size {
      not had_a_lapse(walk, later) and not had_a_return(walk, later)
    }
  }

  stayed_with_doors_shut(walk) else stayed_with_a_door_open(walk)
}

fn stayed_with_doors_shut(walk: Drill) -> Finding? {
  // It names the first second that her job was done, if she could then have been out over 20
  // seconds before the walk ended.
  claim if result is some(finding) {
    finding.is_fault and broke_shut_doors_rule(walk, finding.time)
  }

  claim every time in 0..walk.scenes.size {
    if broke_shut_doors_rule(walk, time) { result is not none }
  }

  time = try first_second_when(walk, each => {
    has_clear_floor(walk, each) and open_doors(walk, each).is_empty()
  })

  way = try escape.way_out(walk, time)
  if walk.time() <= time + way.steps + time_to_finish { return none }
  should_have_left(walk, time, way, "The whole floor was clear, and its doors were shut")
}

fn stayed_with_a_door_open(walk: Drill) -> Finding? {
  // It names the first second that the floor was clear, if a door was open then, and she could have
  // had her door time and still been out over 20 seconds before the walk ended.
  claim if result is some(finding) {
    finding.is_fault and broke_open_door_rule(walk, finding.time, door_time(walk, finding.time))
  }

  claim every time in 0..walk.scenes.size {
    if broke_open_door_rule(walk, time, door_time(walk, time)) { result is not none }
  }

  time = try first_second_when(walk, each => has_clear_floor(walk, each))
  doors = open_doors(walk, time)
  if doors.is_empty() { return none }
  delay = door_time(walk, time)
  way = try escape.way_out(walk, time, delay)
  if walk.time() <= time + delay + way.steps + time_to_finish { return none }
  should_have_left(walk, time, way, "The whole floor was clear", doors)
}

// Looks only at the seconds that count, while she was inside.
fn first_second_when(walk: Drill, holds: fn(Second) -> Bool) -> Second? {
  for time in first_counted(walk)..walk.last_second_inside() + 1 {
    if holds(time) { return time }
  }

  none
}

fn has_clear_floor(walk: Drill, time: Second) -> Bool {
  walk.plan.rooms.all(room => walk.was_clear(room, time))
}

fn open_doors(walk: Drill, time: Second) -> List<Cell> {
  require time < walk.scenes.size

  claim result.is_empty() == was_every_door_shut(walk, time)

  var doors = List<Cell>()
  for cell, tile in walk.plan.floor.tiles {
    if tile is :door and not walk.scenes[time].shut_since.has(cell) { doors.push(cell) }
  }

  doors
}

// How long she's allowed for shutting the doors that are open: for each, a walk there and back as
// if no door were in her way, and a second to shut it.
fn door_time(walk: Drill, time: Second) -> Size {
  distances = distances_to(walk.plan.floor, walk.scenes[time].warden)
  Size(open_doors(walk, time).sum(door => {
    2 * (distances.from(door) else panic("a plan has a way to every cell")) + 1
  }))
}
