// What she couldn't vouch for when her walk ended.
part of review

fn unseen_findings(walk: Drill) -> List<Finding> {
  findings = rooms_by_name(walk).filter_map(room => unseen_part(walk, room))
  or_praise(findings, walk, :unseen, "You saw every corner.")
}

fn unseen_part(walk: Drill, room: Room) -> Finding? {
  cells = room.cells.filter(cell => walk.sweep.status(cell) is :unseen)
  if cells.is_empty() { return none }

  var text: Text = if was_looked_into(walk, room) {
    "You never saw {cells.size.with_noun("cell", "cells")} of {room.name}."
  } else {
    "You never looked into {room.name}."
  }

  for number, person in walk.now().people {
    if cells.has(person.cell) { text.add(" {walk.plan.people[number].name} was there.") }
  }

  Finding { topic: :unseen, text, time: walk.time(), cells }
}

// To have seen its door isn't enough.
fn was_looked_into(walk: Drill, room: Room) -> Bool {
  room.cells.any(cell => walk.sweep.seen[cell] and walk.plan.floor.tile(cell) is :carpet)
}

fn reentry_findings(walk: Drill) -> List<Finding> {
  findings = rooms_by_name(walk).filter_map(room => doubtful_part(walk, room))
  or_praise(
    findings,
    walk,
    :reentry,
    "Nobody could have got back into a room that you had checked.",
  )
}

fn doubtful_part(walk: Drill, room: Room) -> Finding? {
  cells = room.cells.filter(cell => walk.sweep.status(cell) is :doubtful)
  if cells.is_empty() or not was_looked_into(walk, room) { return none }

  text: Text = match walk.scenes.find_last_where(scene => walk.was_clear(room, scene.time)) {
    some(time) => "{room.name} was clear at {clock(time)}, but could have been reentered.{reentries(walk, room, time)}"
    none => "{room.name} was never all clear. Someone could have reached {cells.size} of the cells that you'd seen."
  }

  Finding { topic: :reentry, text, time: walk.time(), cells }
}

// Says who really went into the room after it was last clear.
fn reentries(walk: Drill, room: Room, last_clear: Second) -> Text {
  var text = ""
  cells = Set.of(room.cells)
  for number, person in walk.plan.people {
    if walk.scenes[last_clear..].first_where(scene => cells.has(scene.people[number].cell))
        is some(scene) {
      text.add(" {person.name} did go in, at {clock(scene.time)}.")
    }
  }

  text
}

fn door_findings(walk: Drill) -> List<Finding> {
  var doors = List<Cell>(), names = List<Text>()
  for room in rooms_by_name(walk) {
    open = room.cells.filter(
      cell => walk.plan.floor.tile(cell) is :door and not walk.now().shut_since.has(cell)
    )
    if not open.is_empty() { names.push(room.name) }
    doors += open
  }

  if doors.is_empty() { return or_praise([], walk, :doors, "Every door was shut.") }
  text = "{doors.size.with_noun("door was", "doors were")} left open: {names.join(", ")}."
  [Finding { topic: :doors, text, time: walk.time(), cells: doors }]
}

fn rooms_by_name(walk: Drill) -> List<Room> { walk.plan.rooms.sorted_by(room => room.name[..]) }

fn or_praise(take faults: List<Finding>, walk: Drill, topic: Topic, praise: Str) -> List<Finding> {
  if not faults.is_empty() { return faults }
  [Finding { topic, text: praise, is_fault: false, time: walk.time() }]
}
