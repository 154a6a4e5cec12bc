// What she couldn't vouch for when her walk ended.
part of review

fn unseen_findings(walk: Drill) -> List<Finding> {
  findings = rooms_by_name(walk).filter_map(room => unseen_part(walk, room))
  or_praise(findings, walk, :unseen, "You saw every corner.")
}

fn unseen_part(walk: Drill, room: Room) -> Finding? {
  claim points_out(walk, room, :unseen, result)

  cells = walk.cells_with(room, :unseen)
  if cells.is_empty() { return none }

  var text: Text = if was_looked_into(walk, room) {
    "You never saw {cells.size.with_noun("cell", "cells")} of {room.name}."
  } else {
    "You never looked into {room.name}."
  }

  for number, person in walk.now().people {
    if cells.has(person.cell) { text.add(" {walk.plan.people[number].name} was there.") }
  }

  Finding { topic: :unseen, text, time: walk.time(), cells }
}

// There's a fault exactly if the room has cells with this status, and it marks just those.
spec fn points_out(walk: Drill, room: Room, status: Status, outcome: Finding?) -> Bool {
  match outcome {
    some(finding) => finding.is_fault and finding.cells.size > 0 and every cell: Cell {
      finding.cells.has(cell) == has_status(walk, room, cell, status)
    }
    none => every cell in room.cells { not has_status(walk, room, cell, status) }
  }
}

// To have seen its door isn't enough.
fn was_looked_into(walk: Drill, room: Room) -> Bool {
  claim result == any cell in room.cells {
    walk.plan.floor.tile(cell) is :carpet and not has_status(walk, room, cell, :unseen)
  }

  room.cells.any(
    cell => walk.statuses[walk.time()][cell] is not :unseen
      and walk.plan.floor.tile(cell) is :carpet
  )
}

fn reentry_findings(walk: Drill) -> List<Finding> {
  in_sight = cells_of_people_in_sight(walk)
  findings = rooms_by_name(walk).filter_map(room => doubtful_part(walk, room, in_sight))
  exception = if has_doubt_in_a_checked_room(walk) {
    ", apart from the people that you could see or had reported"
  } else {
    ""
  }

  praise = "By the end, no room that you had checked was in doubt{exception}."
  or_praise(findings, walk, :reentry, praise)
}

// This counts the doubt that's no fault, too.
fn has_doubt_in_a_checked_room(walk: Drill) -> Bool {
  walk.plan.rooms.any(room => {
    was_looked_into(walk, room)
      and room.cells.any(cell => walk.statuses[walk.time()][cell] is :doubtful | :reported)
  })
}

fn doubtful_part(walk: Drill, room: Room, in_sight: Set<Cell>) -> Finding? {
  proved require every cell: Cell { in_sight.has(cell) == sees_someone_at(walk, cell) }

  claim if was_looked_into(walk, room) and not sees_all_doubt(walk, room) {
    points_out(walk, room, :doubtful, result)
  } else {
    result is none
  }

  cells = walk.cells_with(room, :doubtful)
  if cells.all(cell => in_sight.has(cell)) or not was_looked_into(walk, room) { return none }

  text: Text = match last_clear(walk, room) {
    some(time) => "{room.name} was clear at {clock(time)}, but could have been reentered.{reentries(walk, room, time)}"
    none => "{room.name} was never all clear. Someone could have reached {cells.size} of the cells that you'd seen."
  }

  Finding { topic: :reentry, text, time: walk.time(), cells }
}

// Each doubtful cell that counts holds someone that she sees at the end.
spec fn sees_all_doubt(walk: Drill, room: Room) -> Bool {
  every cell in room.cells {
    if has_status(walk, room, cell, :doubtful) { sees_someone_at(walk, cell) }
  }
}

spec fn sees_someone_at(walk: Drill, cell: Cell) -> Bool {
  any number, person in walk.now().people {
    person.cell == cell and was_seen(walk.scenes, walk.views, number, walk.time())
  }
}

fn cells_of_people_in_sight(walk: Drill) -> Set<Cell> {
  claim every cell: Cell { result.has(cell) == sees_someone_at(walk, cell) }

  Set.of(walk.now().look(walk.plan.floor).people.filter_map(spot => spot))
}

fn last_clear(walk: Drill, room: Room) -> Second? {
  claim if result is some(time) { time < walk.scenes.size and was_all_clear(walk, room, time) }
  claim every later in 0..walk.scenes.size {
    if was_all_clear(walk, room, later) { result is some(time) and later <= time }
  }

  for time in reverse 0..walk.scenes.size {
    if walk.was_clear(room, time) { return time }
  }

  none
}

// Says who really went into the room after it was last clear.
fn reentries(walk: Drill, room: Room, since: Second) -> Text {
  var text = ""
  for visit in first_visits(walk, room, since) {
    text.add(" {visit.name} did go in, at {clock(visit.time)}.")
  }

  text
}

data Visit { name: Text, time: Second }

// Returns a visit for each person who has gone into the room since this time, and for nobody else.
// Someone who was reported may have been in it already.
fn first_visits(walk: Drill, room: Room, since: Second) -> List<Visit> {
  claim every visit in result {
    any number, person in walk.plan.people {
      person.name == visit.name and first_went_in(walk, room, number, since, visit.time)
    }
  }

  claim every number, person in walk.plan.people {
    every time in since + 1..walk.scenes.size {
      if went_in(walk, room, number, time) {
        any visit in result { visit.name == person.name and visit.time <= time }
      }
    }
  }

  var visits = List<Visit>()
  cells = Set.of(room.cells)
  for number, person in walk.plan.people {
    if first_entry(walk, room, cells, number, since) is some(time) {
      visits.push(Visit { name: person.name, time })
    }
  }

  visits
}

fn first_entry(walk: Drill, room: Room, cells: Set<Cell>, person: Size, since: Second) -> Second? {
  proved require every cell: Cell { cells.has(cell) == room.cells.has(cell) }

  claim if result is some(time) { first_went_in(walk, room, person, since, time) }
  claim every later in since + 1..walk.scenes.size {
    if went_in(walk, room, person, later) { result is some(time) and time <= later }
  }

  for time in since + 1..walk.scenes.size {
    (from, to) = (walk.scenes[time - 1].people[person].cell, walk.scenes[time].people[person].cell)
    if cells.has(to) and not cells.has(from) { return time }
  }

  none
}

spec fn first_went_in(walk: Drill, room: Room, person: Int, since: Int, time: Int) -> Bool {
  since < time
    and went_in(walk, room, person, time)
    and every earlier in since + 1..time { not went_in(walk, room, person, earlier) }
}

spec fn went_in(walk: Drill, room: Room, person: Int, time: Int) -> Bool {
  was_in(walk, room, person, time) and not was_in(walk, room, person, time - 1)
}

spec fn was_in(walk: Drill, room: Room, person: Int, time: Int) -> Bool {
  0 <= time < walk.scenes.size
    and 0 <= person < walk.scenes[time].people.size
    and room.cells.has(walk.scenes[time].people[person].cell)
}

fn door_findings(walk: Drill) -> List<Finding> {
  // She can't shut a door behind her if her step out of it takes her through an exit.
  last_cell = walk.scenes[walk.last_second_inside()].warden
  left_by_door = walk.ending is some(:left(_)) and walk.plan.floor.tile(last_cell) is :door

  var doors = List<Cell>(), names = List<Text>()
  for room in rooms_by_name(walk) {
    open = room.cells.filter(
      cell => walk.plan.floor.tile(cell) is :door
        and not walk.now().shut_since.has(cell)
        and not (left_by_door and cell == last_cell)
    )
    if not open.is_empty() { names.push(room.name) }
    doors += open
  }

  if doors.is_empty() {
    exception = if left_by_door { ", except the one that you left by" } else { "" }
    return or_praise([], walk, :doors, "Every door was shut{exception}.")
  }

  text = "{doors.size.with_noun("door was", "doors were")} left open: {names.join(", ")}."
  [Finding { topic: :doors, text, time: walk.time(), cells: doors }]
}

fn rooms_by_name(walk: Drill) -> List<Room> { walk.plan.rooms.sorted_by(room => room.name[..]) }

fn or_praise(take faults: List<Finding>, walk: Drill, topic: Topic, praise: Str) -> List<Finding> {
  if not faults.is_empty() { return faults }
  [Finding { topic, text: praise, is_fault: false, time: walk.time() }]
}
