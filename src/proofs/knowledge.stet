// Rules 1 and 2, in terms of what really happened and which cells were in view. A drill's statuses
// are claimed to be exact, and the lemmas here say what follows from that and why it's so.
part of drill

// These are the statuses for the last of these scenes.
pub spec fn are_exact(
  floor: Floor,
  scenes: [Scene],
  views: [List<Bool>],
  statuses: [Status],
) -> Bool {
  now = scenes.size - 1
  statuses.size == floor.tiles.size and every cell, status in statuses {
    is_in_doubt =
      saw_unreported_at(scenes, views, now, cell) or could_be_at(floor, scenes, views, now, cell)
    match status {
      :unseen => not was_ever_in_view(views, cell)
      :doubtful => was_ever_in_view(views, cell) and is_in_doubt
      :reported =>
        was_ever_in_view(views, cell) and not is_in_doubt and had_reported_at(scenes, now, cell)
      :clear =>
        was_ever_in_view(views, cell) and not is_in_doubt and not had_reported_at(scenes, now, cell)
    }
  }
}

pub spec fn saw_unreported_at(scenes: [Scene], views: [List<Bool>], time: Int, cell: Int) -> Bool {
  0 <= time < scenes.size and any number, person in scenes[time].people {
    person.cell == cell and person.reported_at is none and was_seen(scenes, views, number, time)
  }
}

pub spec fn had_reported_at(scenes: [Scene], time: Int, cell: Int) -> Bool {
  0 <= time < scenes.size
    and any person in scenes[time].people { person.cell == cell and person.reported_at is not none }
}

pub spec fn was_ever_in_view(views: [List<Bool>], cell: Int) -> Bool {
  any time in 0..views.size { is_checked(views, time, cell) }
}

// Whether someone could have walked here unnoticed, since the alarm or since she last located them.
pub spec fn could_be_at(
  floor: Floor,
  scenes: [Scene],
  views: [List<Bool>],
  time: Int,
  cell: Int,
) -> Bool {
  decreases time

  if not is_standable(floor, cell) or was_watched(scenes, views, time, cell) { return false }
  if time <= 0 { return true }
  any origin in 0..floor.tiles.size {
    can_step(floor, origin, cell)
      and (was_anyone_last_located_at(scenes, views, time - 1, origin)
        or could_be_at(floor, scenes, views, time - 1, origin))
  }
}

// The cell was in view at this time, or its door stayed shut from then until she saw it.
pub spec fn was_watched(scenes: [Scene], views: [List<Bool>], time: Int, cell: Int) -> Bool {
  is_checked(views, time, cell) or any later in 0..scenes.size {
    is_checked(views, later, cell) and stayed_shut(scenes, cell, time, later)
  }
}

pub spec fn stayed_shut(scenes: [Scene], door: Int, from: Int, until: Int) -> Bool {
  0 <= from <= until < scenes.size and every time in from..until + 1 { is_shut(scenes[time], door) }
}

pub spec fn is_shut(scene: Scene, door: Int) -> Bool {
  any each, _ in scene.shut_since { each == door }
}

// She located someone on this cell at this time, and hasn't since.
pub spec fn was_anyone_last_located_at(
  scenes: [Scene],
  views: [List<Bool>],
  time: Int,
  cell: Int,
) -> Bool {
  0 <= time < scenes.size and any number, person in scenes[time].people {
    person.cell == cell and is_last_time_located(scenes, views, number, time)
  }
}

// She located this person at this time, and hasn't since.
pub spec fn is_last_time_located(
  scenes: [Scene],
  views: [List<Bool>],
  number: Int,
  time: Int,
) -> Bool {
  was_located(scenes, views, number, time)
    and every later in time + 1..scenes.size { not was_located(scenes, views, number, later) }
}

// She saw them, or their report stood, which is as good.
pub spec fn was_located(scenes: [Scene], views: [List<Bool>], number: Int, time: Int) -> Bool {
  was_seen(scenes, views, number, time) or was_reported(scenes, number, time)
}

pub spec fn was_reported(scenes: [Scene], number: Int, time: Int) -> Bool {
  0 <= time < scenes.size
    and 0 <= number < scenes[time].people.size
    and scenes[time].people[number].reported_at is not none
}

pub spec fn was_seen(scenes: [Scene], views: [List<Bool>], number: Int, time: Int) -> Bool {
  0 <= time < scenes.size and time < views.size and is_in_sight(scenes[time], views[time], number)
}

// Someone who leaves shows on the exit for one second.
pub spec fn is_in_sight(scene: Scene, view: [Bool], number: Int) -> Bool {
  0 <= number < scene.people.size
    and 0 <= scene.people[number].cell < view.size
    and view[scene.people[number].cell]
    and if scene.people[number].activity is :out(_, since) { since >= scene.time }
}

// Each door is as it was at her last look at it, or else at the alarm.
pub spec fn are_as_last_seen(shut_doors: Set<Cell>, scenes: [Scene], views: [List<Bool>]) -> Bool {
  every door: Cell {
    every time, scene in scenes {
      if (time == 0 or is_checked(views, time, door))
          and every later in time + 1..scenes.size { not is_checked(views, later, door) } {
        shut_doors.has(door) == scene.shut_since.has(door)
      }
    }
  }
}

// The look has the people and the shut doors that are in view, the reports that stand, and no
// others.
pub spec fn is_true_to(scene: Scene, look: Look) -> Bool {
  look.people.size == scene.people.size
    and (every number, spot in look.people {
      match spot {
        some(cell) => is_in_sight(scene, look.in_view, number) and cell == scene.people[number].cell
        none => not is_in_sight(scene, look.in_view, number)
      }
    })
    and are_reported(scene, look.reported)
    and (every door in look.shut_doors {
      0 <= door.0 < look.in_view.size
        and look.in_view[door.0]
        and scene.shut_since.get(door.0) == door.1
    })
    and every door, since in scene.shut_since {
      if 0 <= door < look.in_view.size and look.in_view[door] { look.shut_doors.has((door, since)) }
    }
}

pub spec fn are_reported(scene: Scene, spots: [Cell?]) -> Bool {
  spots.size == scene.people.size and every number, spot in spots {
    match spot {
      some(cell) =>
        scene.people[number].reported_at is not none and cell == scene.people[number].cell
      none => scene.people[number].reported_at is none
    }
  }
}

// The harm that rule 2 is there to prevent.
pub proof fn nobody_ever_stands_on_a_clear_cell(walk: Drill, time: Second, number: Size) {
  require time < walk.scenes.size and number < walk.plan.people.size
  require walk.scenes[time].people[number].is_inside()

  claim walk.statuses[time][walk.scenes[time].people[number].cell] is not :clear

  spec scenes = walk.scenes[..time + 1]
  spec views = walk.views[..time + 1]
  if not was_located(scenes, views, number, time) {
    doubt_follows_people(walk.plan, scenes, views, number, time)
  }
}

proof fn doubt_follows_people(
  plan: Plan,
  scenes: [Scene],
  views: [List<Bool>],
  number: Int,
  time: Int,
) {
  require is_a_history(plan, scenes) and views.size == scenes.size
  require 0 <= time < scenes.size and 0 <= number < plan.people.size
  require scenes[time].people[number].is_inside()
  require every later in time..scenes.size { not was_located(scenes, views, number, later) }
  decreases time

  claim could_be_at(plan.floor, scenes, views, time, scenes[time].people[number].cell)

  // A second earlier she located them for the last time, or else the doubt had already reached
  // them.
  if time > 0 and not was_located(scenes, views, number, time - 1) {
    doubt_follows_people(plan, scenes, views, number, time - 1)
  }
}
