// The rules in NOTES.md, checked on whole drills on generated floors.
import random
import ./careful_warden
import ./drill { Action, Drill }
import ./floor { Cell, Direction }
import ./generator
import ./plan { Plan }
import ./plan_file
import ./review { Review }

const sample_plan: [u8] = embed "../plans/east-wing.plan"

fn generated(seed: u32) -> Plan { plan_file.parse(generator.plan_text(seed)) }

test "a careful warden can clear any generated floor, and nearly always in time" {
  var late = List<u32>()
  for seed in u32(0)..100 {
    walk = careful_warden.play(Drill.new(generated(seed), seed))
    faults = Review.of(walk).findings.filter(finding => finding.is_fault)
    expect faults.all(fault => fault.text.ends_with("your last chance to be out by 5:00."))
    if not faults.is_empty() { late.push(seed) }
  }

  // She always goes to the nearest room, and never looks at the clock.
  expect late == [9, 28, 33, 72]
}

test "the rules hold for a careful warden" {
  for seed in u32(0)..20 {
    check_rules(careful_warden.play(Drill.new(generated(seed), seed)))
  }
}

test "the rules hold for a careless warden" (seed: u32) {
  check_rules(walk_carelessly(generated(seed), seed))
}

// This gives exits in the middle of a room, doors in a row, pillars and other oddities.
test "the rules hold on a jumbled floor" (seed: u32) {
  var rng = random.new(seed), symbols = copy "@12ABC++//%%==##..............".bytes
  legend = "exit 1 Up\nexit 2 Down\nperson A leaves Al\nperson B wanders Bo\nperson C waits Cy"
  loop {
    rng.shuffle(edit symbols)
    rows = symbols.chunks(6).map(row => "#{row.utf8_lossy()}#\n").join("")
    text = "map\n########\n{rows}########\nend\n{legend}\ncoat A at C\ntime 0:05"
    plan = plan_file.parse(text) catch _ { continue }
    return check_rules(walk_carelessly(plan, seed))
  }
}

// She walks at random, while the exits close early.
fn walk_carelessly(take plan: Plan, seed: u32) -> Drill {
  var rng = random.new(seed)
  for edit exit in plan.exits {
    exit.blocked_at = if rng.chance(0.9) { Size(rng.below(90)) } else { none }
  }

  var walk = Drill.new(plan, seed), heading = Direction.east
  while walk.ending is none and walk.time() < 80 {
    if rng.chance(0.3) { heading = Direction.all[rng.below(4)] }
    action: Action = match rng.below(8) {
      0 => :direct
      1 => :shut_door
      else => :step(heading)
    }

    walk.act(action) catch _ {}
  }

  walk
}

fn check_rules(walk: Drill) {
  review = Review.of(walk)
  check_clear_cells(walk)
  check_flags(walk, review)
  check_cells_reviewed(walk, review)
  check_roll(walk, review)
  check_trail(walk, walk.scenes.map(scene => scene.warden))
  for number in 0..walk.plan.people.size {
    check_trail(walk, walk.scenes.map(scene => scene.people[number].cell))
  }
}

fn check_clear_cells(walk: Drill) {
  var seen = List.filled(walk.plan.floor.size(), false)
  for time, scene in walk.scenes {
    for cell, is_in_view in scene.look(walk.plan.floor).in_view {
      seen[cell] = seen[cell] or is_in_view
    }

    expect walk.statuses[time].map(status => status is not :unseen) == seen
    for person in scene.people {
      if person.is_inside() { expect walk.statuses[time][person.cell] is not :clear }
    }
  }
}

// The plain version: walk every way at once, a second at a time, until an exit lets her through.
fn could_get_out(plan: Plan, start: Cell, start_time: Int) -> Bool {
  if plan.floor.tiles[start] is :exit { return true }
  var visited = Set.of([start]), cells: List<Cell> = [start], time = start_time
  while not cells.is_empty() {
    for cell in replace(edit cells, []) {
      for next in [cell - 1, cell + 1, cell - plan.floor.width, cell + plan.floor.width] {
        if plan.floor.tiles[next] is :exit and not is_blocked(plan, next, time) { return true }
        if plan.floor.tiles[next] is :carpet | :door and visited.add(next) { cells.push(next) }
      }
    }

    time += 1
  }

  false
}

fn is_blocked(plan: Plan, cell: Cell, time: Int) -> Bool {
  plan.exits.any(exit => exit.cell() == cell and exit.blocked_at is some(since) and since <= time)
}

fn check_flags(walk: Drill, review: Review) {
  expected = walk.scenes.map(scene => not could_get_out(walk.plan, scene.warden, scene.time))
  expect review.flagged == expected
  if walk.ending is some(:trapped) { expect expected.last() == true }

  finding = review.findings.first_where(each => each.text.contains("without an open exit"))
  expect finding?.time == expected.find(true)
  expect (finding?.cells.size else 0) == expected.count(is_flagged => is_flagged)
}

// The review points out all the carpet that isn't clear, and nothing that is.
fn check_cells_reviewed(walk: Drill, review: Review) {
  about_rooms = review.findings.filter(finding => finding.topic is :unseen | :reentry)
  pointed_out = Set.of(about_rooms.flat_map(finding => finding.cells))
  for cell, tile in walk.plan.floor.tiles {
    if tile is :carpet {
      expect pointed_out.has(cell) == (walk.sweep.status(cell) is not :clear)
    }
  }
}

fn check_roll(walk: Drill, review: Review) {
  lines = review.findings.filter(finding => finding.topic is :roll_call)
  expect lines.size == walk.plan.people.size
  for number, person in walk.plan.people {
    is_out = walk.plan.floor.tile(walk.now().people[number].cell) is :exit
    expect lines[number].text.starts_with(
      "{person.name} {if is_out { "left by" } else { "was still in" }}"
    )
    expect lines[number].is_fault != is_out
  }
}

// Nobody jumps, or goes through a wall, a shut door or a blocked exit.
fn check_trail(walk: Drill, trail: [Cell]) {
  floor = walk.plan.floor
  for time in 1..trail.size {
    (from, to) = (trail[time - 1], trail[time])
    expect not walk.scenes[time].shut_since.has(to)
    if from == to { continue }
    expect floor.can_stand(from) and [1, floor.width].has((to - from).abs())
    expect floor.tile(to) is :carpet | :door | :exit and not is_blocked(walk.plan, to, time - 1)
  }
}

test "a careful warden makes a clean sweep of the sample plan" {
  walk = careful_warden.play(Drill.new(plan_file.parse(sample_plan.utf8_lossy()), 1))
  expect Review.of(walk).verdict() == "a clean sweep"
}
