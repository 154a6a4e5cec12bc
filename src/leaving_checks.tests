// Checks of what the review says about her way out: the flagged steps, and when she should have
// left.
import ./drill { Drill, Scene }
import ./floor { Cell }
import ./plain_escape { earliest_exit, is_blocked }
import ./plain_leaving { expected_moments }
import ./plan { clock }
import ./review { Finding, Review }
import ./sample_drills {
  closets, follow, jumbled, refuge_hall, walk_and_leave_late, walk_and_report, walk_and_stay,
  warren,
}

pub fn check_flags(walk: Drill, review: Review) {
  had_a_way = walk.scenes.map(scene => earliest_exit(walk.plan, scene) is not none)
  expected = walk.scenes.map(scene => not had_a_way[scene.time..].has(true))
  expect review.flagged == expected
  if walk.ending is some(:trapped) { expect expected.last() == true }
  if walk.ending is some(:left(_)) { expect not expected.has(true) }

  finding = review.findings.first_where(each => each.text.contains("without an open exit"))
  expect finding?.time == expected.find(true)
  expect (finding?.cells.size else 0) == expected.count(is_flagged => is_flagged)
}

pub fn check_moments(walk: Drill, review: Review) {
  (findings, expected) = (moments_in(review), expected_moments(walk))
  expect findings.map(finding => Int(finding.time)) == expected.map(moment => moment.time)
  for number, moment in expected {
    (finding, scene) = (findings[number], walk.scenes[moment.time])
    route = route_in(walk, finding)
    exit = walk.plan.exits.first_where(each => each.cell() == route.last()) else panic("no exit")
    chore: Text = match moment.doors.size {
      0 => ""
      1 => "shut 1 door and "
      else => "shut {moment.doors.size} doors and "
    }

    expect finding.text
      == "At {clock(scene.time)} you should have {chore}left by {exit.name}. {moment.reason}"
    expect finding.is_fault and route[0] == scene.warden
    expect finding.cells[route.size..] == moment.doors.filter(door => not route.has(door))

    // No way out is quicker than the one that's marked, and its exit is still open.
    start = scene.time + moment.door_time
    out = start + route.size - 1 + route.count(cell => scene.shut_since.has(cell))
    expect earliest_exit(walk.plan, Scene { ..scene, time: start }) == out
    expect not is_blocked(walk.plan, exit.cell(), out - 1)
  }
}

pub fn moments_in(review: Review) -> List<Finding> {
  review.findings.filter(finding => finding.text.contains("you should have"))
}

// A finding's cells begin with her way out.
fn route_in(walk: Drill, finding: Finding) -> List<Cell> {
  end = finding.cells.find_where(cell => walk.plan.floor.tiles[cell] is :exit) else panic("no exit")
  copy finding.cells[..=end]
}

test "whenever she stops, she's told that she stayed too long just if a rule says so" (seed: u32) {
  plan = closets(seed)
  for seconds in 0..90 {
    walk = walk_and_stay(plan, seed, Size(seconds))
    check_moments(walk, Review.of(walk))
  }
}

test "the same holds if she goes back to people at refuges, however often" (seed: u32) {
  walk = walk_and_report(refuge_hall(seed), seed, each(25, 35, 45, 55, 65))
  check_moments(walk, Review.of(walk))
}

test "had she left when and how the review says, she'd have been out in time" (seed: u32) {
  plan = if each(true, false) { warren(seed) } else { jumbled(seed) }
  for finding in moments_in(Review.of(walk_and_leave_late(plan, seed))) {
    var walk = walk_and_leave_late(plan, seed, finding.time)
    follow(edit walk, route_in(walk, finding))
    expect walk.ending is some(:left(_)) and not Review.of(walk).flagged.has(true)
    if finding.text.contains("to be out by") {
      expect walk.time() <= (walk.plan.time_allowed else 0)
    }
  }
}

test "if she's told that she stayed too long, she could have been out over 20 seconds sooner" (
  seed: u32,
) {
  whole = walk_and_stay(closets(seed), seed, Size(seed % 90))
  for finding in moments_in(Review.of(whole)) {
    if not finding.text.contains("floor was clear") { continue }
    var walk = walk_and_stay(whole.plan, seed, finding.time)
    follow(edit walk, route_in(whole, finding))
    expect walk.ending is some(:left(_)) and whole.time() - walk.time() > 20
  }
}
