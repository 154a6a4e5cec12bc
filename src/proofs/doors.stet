// Rule 14: which door `s` shuts.
part of drill

spec fn latest(walk: Drill) -> Scene { walk.scenes[walk.scenes.size - 1] }

spec fn is_occupied(scene: Scene, cell: Cell) -> Bool {
  any person in scene.people { person.cell == cell }
}

spec fn was_just_shut(before: Drill, after: Drill, door: Cell) -> Bool {
  latest(after).shut_since.has(door) and not latest(before).shut_since.has(door)
}

// It's an open door beside her, with nobody in it.
spec fn could_shut(walk: Drill, door: Cell) -> Bool {
  are_adjacent(walk.plan.floor, latest(walk).warden, door)
    and walk.plan.floor.tile(door) is :door
    and not latest(walk).shut_since.has(door)
    and not is_occupied(latest(walk), door)
}

// Her latest move from cell to cell was out of this one.
spec fn came_from(walk: Drill, cell: Cell) -> Bool {
  cell != latest(walk).warden and any time, scene in walk.scenes {
    scene.warden == cell and every later in time + 1..walk.scenes.size {
      walk.scenes[later].warden == latest(walk).warden
    }
  }
}

spec fn is_first_choice(walk: Drill, door: Cell) -> Bool {
  could_shut(walk, door) and every other: Cell {
    if could_shut(walk, other) { rank(walk, door) <= rank(walk, other) }
  }
}

// The door behind her comes first, and then north, east, south and west.
spec fn rank(walk: Drill, door: Cell) -> Int {
  (here, width) = (latest(walk).warden, walk.plan.floor.width)
  if came_from(walk, door) { return 0 }
  if door == here - width {
    1
  } else if door == here + 1 {
    2
  } else if door == here + width {
    3
  } else {
    4
  }
}
