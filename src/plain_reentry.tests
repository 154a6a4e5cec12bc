// The plain version of a room's finding under Reentry: live through the drill, and keep a log for
// the room that starts afresh whenever it's clear.
import ./drill { Drill }
import ./plain_sight
import ./plan { Room, clock }

pub fn expected_reentry(walk: Drill, room: Room) -> Text? {
  var log: Text? = none, arrivals = Map<Int, Text>(), outside = Set<Int>()
  for time, scene in walk.scenes {
    if room.cells.all(cell => walk.statuses[time][cell] is :clear | :reported) {
      log = "{room.name} was clear at {clock(time)}, but could have been reentered."
      arrivals.clear()
      outside.clear()
    }

    for number, person in walk.plan.people {
      if not room.cells.has(scene.people[number].cell) {
        outside.add(number)
      } else if outside.has(number) and not arrivals.has(number) {
        arrivals[number] = " {person.name} did go in, at {clock(time)}."
      }
    }
  }

  statuses = walk.statuses[walk.time()]
  doubtful = room.cells.count(cell => statuses[cell] is :doubtful)
  was_looked_into =
    room.cells.any(cell => walk.plan.floor.tiles[cell] is :carpet and statuses[cell] is not :unseen)
  if is_all_in_sight(walk, room) or not was_looked_into { return none }
  start = log
    else return "{room.name} was never all clear. Someone could have reached {doubtful} of the cells that you'd seen."
  start + arrivals.keys().sorted().map(number => arrivals[number]).join("")
}

// Whether the room's doubtful cells all hold people that she sees at the end.
pub fn is_all_in_sight(walk: Drill, room: Room) -> Bool {
  in_view = plain_sight.places_in_view(walk.plan.floor, walk.now())
  room.cells
    .filter(cell => walk.statuses[walk.time()][cell] is :doubtful)
    .all(cell => in_view[cell] and walk.now().people.any(person => person.cell == cell))
}
