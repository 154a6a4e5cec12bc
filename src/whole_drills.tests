// The rules in NOTES.md, checked on whole drills on generated floors.
import ./careful_warden
import ./drill { Drill }
import ./floor { Cell }
import ./plain_doubt
import ./plain_escape { earliest_exit, is_blocked }
import ./plain_sight
import ./plan_file
import ./review { Review }
import ./sample_drills { generated, jumbled, potter, walk_carelessly, warren }

const sample_plan: [u8] = embed "../plans/east-wing.plan"

test "a careful warden can clear any generated floor, and nearly always in time" {
  var late = List<u32>()
  for seed in u32(0)..100 {
    walk = careful_warden.play(Drill.new(generated(seed), seed))
    faults = Review.of(walk).findings.filter(finding => finding.is_fault)
    expect faults.all(fault => fault.text.ends_with("your last chance to be out by 5:00."))
    if not faults.is_empty() { late.push(seed) }
  }

  // She always goes to the nearest room, and never looks at the clock.
  expect late == [9, 28, 33, 72]
}

test "the rules hold for a careful warden" {
  for seed in u32(0)..20 {
    check_rules(careful_warden.play(Drill.new(generated(seed), seed)))
  }
}

test "the rules hold for a careless warden" (seed: u32) {
  check_rules(walk_carelessly(generated(seed), seed))
}

test "the rules hold on a jumbled floor" (seed: u32) {
  check_rules(walk_carelessly(jumbled(seed), seed))
}

test "the rules hold for a warden who potters about a warren" (seed: u32) {
  check_rules(potter(warren(seed), seed))
}

fn check_rules(walk: Drill) {
  review = Review.of(walk)
  check_clear_cells(walk)
  check_statuses(walk)
  check_flags(walk, review)
  check_cells_reviewed(walk, review)
  check_roll(walk, review)
  check_trail(walk, walk.scenes.map(scene => scene.warden))
  for number in 0..walk.plan.people.size {
    check_trail(walk, walk.scenes.map(scene => scene.people[number].cell))
  }
}

fn check_clear_cells(walk: Drill) {
  var seen = List.filled(walk.plan.floor.size(), false)
  for time, scene in walk.scenes {
    for cell, is_in_view in scene.look(walk.plan.floor).in_view {
      seen[cell] = seen[cell] or is_in_view
    }

    expect walk.statuses[time].map(status => status is not :unseen) == seen
    for person in scene.people {
      if person.is_inside() { expect walk.statuses[time][person.cell] is not :clear }
    }
  }
}

// The plain version is slow, so on a large floor it's asked about only some of the seconds.
fn check_statuses(walk: Drill) {
  floor = walk.plan.floor
  views = walk.scenes.map(scene => plain_sight.places_in_view(floor, scene))
  for time, scene in walk.scenes {
    look = scene.look(floor)
    expect views[time] == List.filled_by(
      floor.size(),
      cell => look.in_view[cell] and floor.tiles[cell] is :carpet | :door | :exit,
    )

    if floor.size() > 100 and (walk.time() - time) % 50 != 0 { continue }
    expected = plain_doubt.statuses(floor, walk.scenes[..=time], views)
    for cell, status in expected {
      if floor.can_stand(cell) {
        expect (time, cell, walk.statuses[time][cell]) == (time, cell, status)
      }
    }

    for room in walk.plan.rooms {
      expect walk.was_clear(room, time)
        == not room.cells.any(cell => expected[cell] is :unseen | :doubtful)
    }
  }
}

fn check_flags(walk: Drill, review: Review) {
  had_a_way = walk.scenes.map(scene => earliest_exit(walk.plan, scene) is not none)
  expected = walk.scenes.map(scene => not had_a_way[scene.time..].has(true))
  expect review.flagged == expected
  if walk.ending is some(:trapped) { expect expected.last() == true }
  if walk.ending is some(:left(_)) { expect not expected.has(true) }

  finding = review.findings.first_where(each => each.text.contains("without an open exit"))
  expect finding?.time == expected.find(true)
  expect (finding?.cells.size else 0) == expected.count(is_flagged => is_flagged)
}

// The review points out all the carpet that isn't clear, and nothing that is.
fn check_cells_reviewed(walk: Drill, review: Review) {
  about_rooms = review.findings.filter(finding => finding.topic is :unseen | :reentry)
  pointed_out = Set.of(about_rooms.flat_map(finding => finding.cells))
  for cell, tile in walk.plan.floor.tiles {
    if tile is :carpet {
      expect pointed_out.has(cell) == (walk.sweep.status(cell) is not :clear)
    }
  }
}

fn check_roll(walk: Drill, review: Review) {
  lines = review.findings.filter(finding => finding.topic is :roll_call)
  expect lines.size == walk.plan.people.size
  for number, person in walk.plan.people {
    is_out = walk.plan.floor.tile(walk.now().people[number].cell) is :exit
    expect lines[number].text.starts_with(
      "{person.name} {if is_out { "left by" } else { "was still in" }}"
    )
    expect lines[number].is_fault != is_out
  }
}

// Nobody jumps, or goes through a wall, a shut door or a blocked exit.
fn check_trail(walk: Drill, trail: [Cell]) {
  floor = walk.plan.floor
  for time in 1..trail.size {
    (from, to) = (trail[time - 1], trail[time])
    expect not walk.scenes[time].shut_since.has(to)
    if from == to { continue }
    expect floor.can_stand(from) and [1, floor.width].has((to - from).abs())
    expect floor.tile(to) is :carpet | :door | :exit and not is_blocked(walk.plan, to, time - 1)
  }
}

test "a careful warden makes a clean sweep of the sample plan" {
  walk = careful_warden.play(Drill.new(plan_file.parse(sample_plan.utf8_lossy()), 1))
  expect Review.of(walk).verdict() == "a clean sweep"
}
