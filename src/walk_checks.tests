// Checks of what happened in each second of a drill: the moves, the reports and each cell's status.
import ./drill { Drill, Scene }
import ./floor { Cell }
import ./messages { appearance }
import ./plain_doubt
import ./plain_escape { is_blocked, steps_to }
import ./plain_reports
import ./plain_sight
import ./plan { Second }
import ./sample_drills { small_with_refuges, walk_and_report }

// Nobody jumps, or goes through a wall, a shut door or a blocked exit.
pub fn check_trail(walk: Drill, trail: [Cell]) {
  floor = walk.plan.floor
  for time in 1..trail.size {
    (from, to) = (trail[time - 1], trail[time])
    expect not walk.scenes[time].shut_since.has(to)
    if from == to { continue }
    expect floor.can_stand(from) and [1, floor.width].has((to - from).abs())
    expect floor.tile(to) is :carpet | :door | :exit and not is_blocked(walk.plan, to, time - 1)
  }
}

pub fn check_reports(walk: Drill, views: [List<Bool>]) {
  for time, reports in plain_reports.standing(walk, views) {
    expect walk.scenes[time].people.map(person => person.reported_at) == reports
    for number, person in walk.scenes[time].people {
      expect walk.events.has((time, :reported(number, person.cell))) == (reports[number] == time)
    }
  }
}

// Whoever is sent to a refuge takes the right one, by the quickest way, until they're sent again.
pub fn check_refuges(walk: Drill) {
  for (time, event) in walk.events {
    :sent_to_refuge(number, choice) = event else continue
    from = Scene { ..walk.scenes[time - 1], warden: walk.scenes[time - 1].people[number].cell }
    var choices = List<(Int, Size)>()
    for listed, refuge in walk.plan.refuges {
      is_mentioned =
        walk.plan.exits[refuge.exit].blocked_at is some(blocked_at) and blocked_at - 45 <= from.time
      if not is_mentioned {
        choices.push((steps_to(walk.plan, from, refuge.cell()), listed))
      }
    }

    expect choice == choices.min().map(((_, listed)) => listed)
    (steps, refuge) = choices.min() else continue
    for scene in walk.scenes[time..] {
      if scene.time > time and was_sent_to_a_refuge(walk, number, scene.time) { break }
      (person, has_arrived) = (scene.people[number], scene.time >= from.time + steps)
      expect (person.cell == walk.plan.refuges[refuge].cell()) == has_arrived
      expect person.activity
        == if has_arrived { :at_refuge(refuge) } else { :going_to_refuge(refuge) }
    }
  }
}

fn was_sent_to_a_refuge(walk: Drill, number: Size, time: Second) -> Bool {
  walk.events.any(
    ((when, event)) => when == time and event is :sent_to_refuge(person, _) and person == number
  )
}

pub fn check_clear_cells(walk: Drill) {
  var seen = List.filled(walk.plan.floor.size(), false)
  for time, scene in walk.scenes {
    for cell, is_in_view in scene.look(walk.plan.floor).in_view {
      seen[cell] = seen[cell] or is_in_view
    }

    expect walk.statuses[time].map(status => status is not :unseen) == seen
    for person in scene.people {
      if person.is_inside() { expect walk.statuses[time][person.cell] is not :clear }
    }
  }
}

// The plain version is slow, so on a large floor it's asked about only some of the seconds.
pub fn check_statuses(walk: Drill, views: [List<Bool>]) {
  floor = walk.plan.floor
  for time, scene in walk.scenes {
    look = scene.look(floor)
    expect views[time] == List.filled_by(
      floor.size(),
      cell => look.in_view[cell] and floor.tiles[cell] is :carpet | :door | :exit,
    )

    if floor.size() > 100 and (walk.time() - time) % 50 != 0 { continue }
    expected = plain_doubt.statuses(floor, walk.scenes[..=time], views)
    for cell, status in expected {
      if floor.can_stand(cell) {
        expect (time, cell, walk.statuses[time][cell]) == (time, cell, status)
      }
    }

    for room in walk.plan.rooms {
      expect walk.was_clear(room, time)
        == not room.cells.any(cell => expected[cell] is :unseen | :doubtful)
    }
  }
}

test "a call is refused just if there's nobody in sight to report" (seed: u32) {
  var walk = walk_and_report(small_with_refuges(seed), seed, each(0..30))
  in_view = plain_sight.places_in_view(walk.plan.floor, walk.now())
  if walk.now().people.any(
    person => in_view[person.cell]
      and person.reported_at is none
      and plain_reports.is_staying_inside(appearance(person.activity))
  ) {
    walk.act(:call)
  } else if walk.ending is none {
    expect walk.act(:call) fails :nobody_to_report
  }
}
