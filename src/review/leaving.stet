// How her own walk ended, and the moments when she should have left.
part of review

// How much longer than the shortest way she may take to leave, once her job is done.
const time_to_finish = 20

fn leaving_findings(walk: Drill, flagged: [Bool]) -> List<Finding> {
  var findings: List<Finding> = [outcome(walk)]
  if stayed_too_long(walk) is some(finding) { findings.push(finding) }
  if overtime(walk) is some(finding) { findings.push(finding) }
  if flagged.find(true) is some(first) { findings += cut_off(walk, first) }
  findings
}

fn outcome(walk: Drill) -> Finding {
  time = walk.time()
  place = walk.plan.place_name(walk.now().warden)
  text: Text = match walk.ending {
    some(:left(_)) => "You left by {place} at {clock(time)}."
    some(:trapped) => "At {clock(time)} every exit was blocked, and you were still in {place}."
    none => "You stopped the drill at {clock(time)}, in {place}."
  }

  Finding { topic: :leaving, text, is_fault: walk.ending is not some(:left(_)), time }
}

fn stayed_too_long(walk: Drill) -> Finding? {
  // Rule 7: she's told whenever either rule says so, and the one for shut doors comes first.
  claim every time in 0..walk.scenes.size {
    if lingered_from(walk, time) { result is some(finding) and finding.time == time }
  }

  claim every time in 0..walk.scenes.size {
    if idled_from(walk, time, door_time(walk, time)) { result is not none }
  }

  // She's never told unless she could have left a clear floor over 20 seconds sooner.
  claim if result is some(finding) {
    was_floor_clear(walk, finding.time) and can_be_out_by(walk, finding.time, walk.time() - 21)
  }

  // Nor is she told to have left before she moved someone that she had reported, or went back to
  // someone as the briefing says.
  claim if result is some(finding) {
    every later in finding.time + 1..walk.scenes.size {
      not had_a_lapse(walk, later) and not had_a_return(walk, later)
    }
  }

  lingering(walk) else idling(walk)
}

// Both rules ignore the seconds before this one.
fn first_counted(walk: Drill) -> Second {
  claim result == 0 or had_a_lapse(walk, result) or had_a_return(walk, result)
  claim every later in result + 1..walk.scenes.size {
    not had_a_lapse(walk, later) and not had_a_return(walk, later)
  }

  max(latest_lapse(walk), latest_return(walk))
}

// Returns the latest second in which a report lapsed, or else the alarm.
fn latest_lapse(walk: Drill) -> Second {
  claim result < walk.scenes.size and (result == 0 or had_a_lapse(walk, result))
  claim every later in result + 1..walk.scenes.size { not had_a_lapse(walk, later) }

  for time in reverse 1..walk.scenes.size {
    for number, person in walk.scenes[time].people {
      if walk.scenes[time - 1].people[number].is_reported() and not person.is_reported() {
        return time
      }
    }
  }

  0
}

spec fn had_a_lapse(walk: Drill, time: Int) -> Bool {
  0 < time < walk.scenes.size and any number in 0..walk.plan.people.size {
    was_reported(walk.scenes, number, time - 1) and not was_reported(walk.scenes, number, time)
  }
}

// Returns the time of her latest return, or else the alarm. Only the first counts for each person
// at each refuge, so that repeating `d` buys no time.
fn latest_return(walk: Drill) -> Second {
  claim result == 0 or had_a_return(walk, result)
  claim every later in result + 1..walk.scenes.size { not had_a_return(walk, later) }

  var times = Map<Stay, Second>()
  for at, (time, event) in walk.events {
    invariant every stay, first in times { went_back_to(walk, stay, first) }
    invariant every done in 0..at {
      every stay: Stay {
        if walk.events[done].1 is :sent_to_refuge(sent, _)
            and sent == stay.person
            and was_at_risk(walk, stay, walk.events[done].0 - 1) {
          times.get(stay) is some(first) and first <= walk.events[done].0
        }
      }
    }

    :sent_to_refuge(person, _) = event else continue
    :at_refuge(refuge) = walk.scenes[time - 1].people[person].activity else continue
    if radio.news_of(walk.plan.exit_serving(refuge), time - 1) is :open { continue }
    stay = Stay { person, refuge }
    times[stay] = min(times.get(stay) else time, time)
  }

  times.values().max() else 0
}

// A person, and the refuge that they're at.
data Stay { person: Size, refuge: Size }

spec fn had_a_return(walk: Drill, time: Int) -> Bool {
  any stay: Stay {
    went_back_to(walk, stay, time)
      and every earlier in 0..time { not went_back_to(walk, stay, earlier) }
  }
}

// A `d` that ended at this time reached them there, after the radio had named that refuge's exit.
spec fn went_back_to(walk: Drill, stay: Stay, time: Int) -> Bool {
  was_at_risk(walk, stay, time - 1) and any noticed in walk.events {
    noticed.0 == time and noticed.1 is :sent_to_refuge(person, _) and person == stay.person
  }
}

spec fn was_at_risk(walk: Drill, stay: Stay, time: Int) -> Bool {
  walk.scenes.get(time) is some(scene)
    and scene.people.get(stay.person) is some(person)
    and person.activity == :at_refuge(stay.refuge)
    and walk.plan.refuges.get(stay.refuge) is some(refuge)
    and walk.plan.exits.get(refuge.exit) is some(exit)
    and exit.blocked_at is some(blocked_at)
    and blocked_at <= time + 45
}

fn lingering(walk: Drill) -> Finding? {
  // It names the first second that her job was done, if she could then have been out over 20
  // seconds before the walk ended.
  claim if result is some(finding) { finding.is_fault and lingered_from(walk, finding.time) }
  claim every time in 0..walk.scenes.size {
    if lingered_from(walk, time) { result is not none }
  }

  time = try first_done(walk, first_counted(walk))
  way = try escape.way_out(walk, time)
  if walk.time() <= time + way.steps + time_to_finish { return none }
  should_have_left(walk, time, "The whole floor was clear, and its doors were shut")
}

spec fn lingered_from(walk: Drill, time: Second) -> Bool {
  first_counted(walk) <= time <= walk.last_second_inside()
    and was_done(walk, time)
    and (every earlier in first_counted(walk)..time { not was_done(walk, earlier) })
    and can_be_out_by(walk, time, walk.time() - 21)
}

spec fn was_done(walk: Drill, time: Int) -> Bool {
  was_floor_clear(walk, time) and was_every_door_shut(walk, time)
}

spec fn was_floor_clear(walk: Drill, time: Int) -> Bool {
  0 <= time < walk.scenes.size and every room in walk.plan.rooms { was_all_clear(walk, room, time) }
}

spec fn was_every_door_shut(walk: Drill, time: Int) -> Bool {
  0 <= time < walk.scenes.size and every cell, tile in walk.plan.floor.tiles {
    if tile is :door { walk.scenes[time].shut_since.has(cell) }
  }
}

fn first_done(walk: Drill, since: Second) -> Second? {
  claim if result is some(time) {
    since <= time <= walk.last_second_inside() and was_done(walk, time)
  }

  claim every later in since..=walk.last_second_inside() {
    if was_done(walk, later) { result is some(time) and time <= later }
  }

  for time in since..walk.last_second_inside() + 1 {
    if has_clear_floor(walk, time) and open_doors(walk, time).is_empty() { return time }
  }

  none
}

fn has_clear_floor(walk: Drill, time: Second) -> Bool {
  walk.plan.rooms.all(room => walk.was_clear(room, time))
}

fn open_doors(walk: Drill, time: Second) -> List<Cell> {
  require time < walk.scenes.size

  claim result.is_empty() == was_every_door_shut(walk, time)

  var doors = List<Cell>()
  for cell, tile in walk.plan.floor.tiles {
    if tile is :door and not walk.scenes[time].shut_since.has(cell) { doors.push(cell) }
  }

  doors
}

fn idling(walk: Drill) -> Finding? {
  // It names the first second that the floor was clear, if a door was open then, and she could have
  // had her door time and still been out over 20 seconds before the walk ended.
  claim if result is some(finding) {
    finding.is_fault and idled_from(walk, finding.time, door_time(walk, finding.time))
  }

  claim every time in 0..walk.scenes.size {
    if idled_from(walk, time, door_time(walk, time)) { result is not none }
  }

  time = try first_clear(walk, first_counted(walk))
  doors = open_doors(walk, time)
  if doors.is_empty() { return none }
  delay = door_time(walk, time)
  way = try escape.way_out(walk, time, delay)
  if walk.time() <= time + delay + way.steps + time_to_finish { return none }

  exit = walk.plan.exits[way.exit]
  route = escape.route(walk, exit, time)
  text = "At {clock(time)} you should have shut {doors.size.with_noun("door", "doors")} and left by {exit.name}. The whole floor was clear."
  Finding { topic: :leaving, text, time, cells: route + doors.filter(door => not route.has(door)) }
}

spec fn idled_from(walk: Drill, time: Second, delay: Int) -> Bool {
  first_counted(walk) <= time <= walk.last_second_inside()
    and was_floor_clear(walk, time)
    and (every earlier in first_counted(walk)..time { not was_floor_clear(walk, earlier) })
    and not was_every_door_shut(walk, time)
    and can_delay(walk, time, delay, walk.time() - 21)
}

fn first_clear(walk: Drill, since: Second) -> Second? {
  claim if result is some(time) {
    since <= time <= walk.last_second_inside() and was_floor_clear(walk, time)
  }

  claim every later in since..=walk.last_second_inside() {
    if was_floor_clear(walk, later) { result is some(time) and time <= later }
  }

  for time in since..walk.last_second_inside() + 1 {
    if has_clear_floor(walk, time) { return time }
  }

  none
}

// How long she's allowed for shutting the doors that are open: for each, a walk there and back as
// if no door were in her way, and a second to shut it.
fn door_time(walk: Drill, time: Second) -> Size {
  distances = distances_to(walk.plan.floor, walk.scenes[time].warden)
  Size(open_doors(walk, time).sum(door => {
    2 * (distances.from(door) else panic("a plan has a way to every cell")) + 1
  }))
}

fn overtime(walk: Drill) -> Finding? {
  claim (result is not none)
    == (walk.plan.time_allowed is some(allowed) and allowed <= walk.last_second_inside())

  // It names the last second from which she could have been out in time, if there was one.
  claim if result is some(finding) and walk.plan.time_allowed is some(allowed) {
    finding.is_fault and every time in 0..=walk.last_second_inside() {
      if can_be_out_by(walk, time, allowed) {
        time <= finding.time and can_be_out_by(walk, finding.time, allowed)
      }
    }
  }

  allowed = try walk.plan.time_allowed
  if walk.last_second_inside() < allowed { return none }
  time = escape.last_chance(walk, allowed) else {
    text = "Nobody could have left within the {clock(allowed)} that this plan allows."
    return Finding { topic: :leaving, text, time: 0 }
  }

  should_have_left(walk, time, "That was your last chance to be out by {clock(allowed)}")
}

// Every step after the first that's flagged is flagged too.
fn cut_off(walk: Drill, first: Second) -> List<Finding> {
  claim result.last() is some(step) and step.is_fault and step.time == first
  claim if first > 0 {
    result[0].is_fault and result[0].time == first - 1 and can_leave(walk, first - 1)
  }

  cells = walk.scenes[first..].map(scene => scene.warden)
  if first == 0 {
    text = "This plan left you without an open exit from the start."
    return [Finding { topic: :leaving, text, time: first, cells }]
  }

  later = walk.time() - first
  var text = "Your step at {clock(first)} left you without an open exit that you could reach."
  if later > 0 {
    text.add(" So did the {later.with_noun("step", "steps")} after it.")
  }

  [
    should_have_left(walk, first - 1, "That was your last chance to get out at all"),
    Finding { topic: :leaving, text, time: first, cells },
  ]
}

// The finding points out the route that she should have taken.
fn should_have_left(walk: Drill, time: Second, reason: Str) -> Finding {
  way = escape.way_out(walk, time) else panic("she had a way out then")
  exit = walk.plan.exits[way.exit]
  text = "At {clock(time)} you should have left by {exit.name}. {reason}."
  Finding { topic: :leaving, text, time, cells: escape.route(walk, exit, time) }
}
