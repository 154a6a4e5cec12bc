// Why the sweep, which is given only her looks, agrees with what really happened.
part of drill

spec fn sums_up(
  seen: [Bool],
  evidence: Evidence,
  scenes: [Scene],
  views: [List<Bool>],
  people: Int,
) -> Bool {
  (every cell in 0..seen.size { seen[cell] == was_ever_in_view(views, cell) })
    and has_every_watch(evidence.checked, scenes, views, seen.size)
    and evidence.last_located.size == people
    and has_last_locations(evidence.last_located, scenes, views)
}

spec fn has_every_watch(
  checked: [List<Bool>],
  scenes: [Scene],
  views: [List<Bool>],
  cells: Int,
) -> Bool {
  checked.size == scenes.size and every time in 0..scenes.size {
    checked[time].size == cells and every cell in 0..cells {
      checked[time][cell] == was_watched(scenes, views, time, cell)
    }
  }
}

spec fn has_last_locations(
  last_located: [Location?],
  scenes: [Scene],
  views: [List<Bool>],
) -> Bool {
  every number, location in last_located {
    match location {
      some(last) => is_last_time_located(scenes, views, number, last.time)
        and last.cell == scenes[last.time].people[number].cell
      none => every time in 0..scenes.size { not was_located(scenes, views, number, time) }
    }
  }
}

// A door's time is when it was last shut.
proof fn door_times_are_exact(plan: Plan, scenes: [Scene], door: Cell, from: Int, until: Int) {
  require is_a_history(plan, scenes) and 0 <= from <= until < scenes.size
  decreases until

  claim stayed_shut(scenes, door, from, until)
    == (scenes[until].shut_since.get(door) is some(since) and since <= from)

  if from < until { door_times_are_exact(plan, scenes, door, from, until - 1) }
}

// `after` is `before` with the look at the last of these scenes added.
proof fn sweep_keeps_up(
  plan: Plan,
  scenes: [Scene],
  views: [List<Bool>],
  look: Look,
  before: Sweep,
  after: Sweep,
) {
  spec now = scenes.size - 1

  require is_a_history(plan, scenes) and now >= 0 and views.size == scenes.size
  require views[now] == look.in_view and is_true_to(scenes[now], look)
  require sums_up(before.seen, before.evidence, scenes[..now], views[..now], plan.people.size)
  require after.floor == plan.floor
    and before.floor == plan.floor
    and look.in_view.size == plan.floor.tiles.size
  require every cell in 0..after.seen.size {
    after.seen[cell] == (before.seen[cell] or look.in_view[cell])
  }

  require adds_doors(
    before.evidence.checked + [look.in_view],
    after.evidence.checked,
    look.shut_doors,
  )
  require adds_people(
    before.evidence.last_located,
    after.evidence.last_located,
    look.located(),
    now,
  )
  require after.evidence.reported == look.reported

  claim sums_up(after.seen, after.evidence, scenes, views, plan.people.size)
  claim are_exact(plan.floor, scenes, views, after.statuses())

  prove every time in 0..scenes.size {
    every cell in 0..after.seen.size {
      after.evidence.checked[time][cell] == was_watched(scenes, views, time, cell)
    }
  } by {
    look_adds_watches(plan, scenes, views, look, time, cell)
  }

  doubt_agrees(plan, scenes, views, after, now)
  locations_agree(plan, scenes, views, after.evidence.last_located, now)
}

proof fn look_adds_watches(
  plan: Plan,
  scenes: [Scene],
  views: [List<Bool>],
  look: Look,
  time: Int,
  cell: Cell,
) {
  spec now = scenes.size - 1

  require is_a_history(plan, scenes) and 0 <= time <= now and views.size == scenes.size
  require views[now] == look.in_view
    and is_true_to(scenes[now], look)
    and 0 <= cell < look.in_view.size

  claim was_watched(scenes, views, time, cell)
    == (was_shut(look.shut_doors, cell, time)
      or if time == now {
        look.in_view[cell]
      } else {
        was_watched(scenes[..now], views[..now], time, cell)
      })

  door_times_are_exact(plan, scenes, cell, time, now)
}

proof fn locations_agree(
  plan: Plan,
  scenes: [Scene],
  views: [List<Bool>],
  last_located: [Location?],
  time: Int,
) {
  require is_a_history(plan, scenes) and 0 <= time < scenes.size
  require last_located.size == plan.people.size and has_last_locations(last_located, scenes, views)

  claim every cell in 0..plan.floor.tiles.size {
    lists_someone_at(last_located, time, cell)
      == was_anyone_last_located_at(scenes, views, time, cell)
  }
}

proof fn doubt_agrees(plan: Plan, scenes: [Scene], views: [List<Bool>], sweep: Sweep, time: Int) {
  require is_a_history(plan, scenes) and 0 <= time < scenes.size and sweep.floor == plan.floor
  require sums_up(sweep.seen, sweep.evidence, scenes, views, plan.people.size)
  decreases time

  claim every cell in 0..plan.floor.tiles.size {
    could_hide_at(plan.floor, sweep.evidence, time, cell)
      == could_be_at(plan.floor, scenes, views, time, cell)
  }

  if time > 0 {
    doubt_agrees(plan, scenes, views, sweep, time - 1)
    locations_agree(plan, scenes, views, sweep.evidence.last_located, time - 1)
  }
}

spec fn remembers(before: Set<Cell>, after: Set<Cell>, look: Look) -> Bool {
  every door: Cell {
    is_in_view = 0 <= door < look.in_view.size and look.in_view[door]
    after.has(door)
      == ((before.has(door) and not is_in_view) or any shut in look.shut_doors { shut.0 == door })
  }
}

proof fn doors_keep_up(
  scenes: [Scene],
  views: [List<Bool>],
  look: Look,
  before: Set<Cell>,
  after: Set<Cell>,
) {
  spec now = scenes.size - 1

  require now > 0 and views.size == scenes.size
  require views[now] == look.in_view and is_true_to(scenes[now], look)
  require are_as_last_seen(before, scenes[..now], views[..now]) and remembers(before, after, look)

  claim are_as_last_seen(after, scenes, views)
}
