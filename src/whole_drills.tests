// The rules in NOTES.md, checked on whole drills on generated floors.
import random
import ./careful_warden
import ./drill { Drill, Scene }
import ./escape
import ./floor { Cell, Direction }
import ./messages { appearance }
import ./plain_doubt
import ./plain_escape { earliest_exit, expected_way, is_blocked, steps_to }
import ./plain_leaving { expected_moments, has_a_lapse, open_doors, return_times }
import ./plain_reentry { expected_reentry, is_all_in_sight }
import ./plain_reports
import ./plain_roll_call { expected_line }
import ./plain_sight
import ./plan { Second, clock }
import ./plan_file
import ./review { Finding, Review }
import ./sample_drills {
  closets, dawdle, fuss, generated, jumbled, potter, refuge_hall, small_with_refuges,
  walk_carelessly, warren,
}

const sample_plan: [u8] = embed "../plans/east-wing.plan"

test "a careful warden makes a clean sweep of a generated floor, in time" {
  for seed in u32(0)..100 {
    walk = careful_warden.play(Drill.new(generated(seed), seed))
    expect (seed, Review.of(walk).verdict()) == (seed, "a clean sweep, with 2 reported inside")
  }
}

test "the rules hold for a careful warden" {
  for seed in u32(0)..20 {
    check_rules(careful_warden.play(Drill.new(generated(seed), seed)))
  }
}

test "the rules hold for a careless warden" (seed: u32) {
  check_rules(walk_carelessly(generated(seed), seed))
}

test "the rules hold on a jumbled floor" (seed: u32) {
  check_rules(walk_carelessly(jumbled(seed), seed))
}

test "the rules hold for a warden who potters about a warren" (seed: u32) {
  check_rules(potter(warren(seed), seed))
}

test "the rules hold for a warden who directs people and calls at random" (seed: u32) {
  check_rules(fuss(small_with_refuges(seed), seed, each(15, 35, 60, 90)))
}

test "a call is refused just if there's nobody in sight to report" (seed: u32) {
  var walk = fuss(small_with_refuges(seed), seed, each(0..30))
  in_view = plain_sight.places_in_view(walk.plan.floor, walk.now())
  if walk.now().people.any(
    person => in_view[person.cell]
      and person.reported_at is none
      and plain_reports.is_staying_inside(appearance(person.activity))
  ) {
    walk.act(:call)
  } else if walk.ending is none {
    expect walk.act(:call) fails :nobody_to_report
  }
}

fn check_rules(walk: Drill) {
  review = Review.of(walk)
  views = walk.scenes.map(scene => plain_sight.places_in_view(walk.plan.floor, scene))
  check_reports(walk, views)
  check_refuges(walk)
  check_clear_cells(walk)
  check_statuses(walk, views)
  check_flags(walk, review)
  check_moments(walk, review)
  check_cells_reviewed(walk, review)
  check_reentries(walk, review)
  check_doors(walk, review)
  check_roll(walk, review, views)
  check_praise(walk, review)
  check_trail(walk, walk.scenes.map(scene => scene.warden))
  for number in 0..walk.plan.people.size {
    check_trail(walk, walk.scenes.map(scene => scene.people[number].cell))
  }
}

fn check_reports(walk: Drill, views: [List<Bool>]) {
  for time, reports in plain_reports.standing(walk, views) {
    expect walk.scenes[time].people.map(person => person.reported_at) == reports
    for number, person in walk.scenes[time].people {
      expect walk.events.has((time, :reported(number, person.cell))) == (reports[number] == time)
    }
  }
}

// Whoever is sent to a refuge takes the right one, by the quickest way, until they're sent again.
fn check_refuges(walk: Drill) {
  for (time, event) in walk.events {
    :sent_to_refuge(number, choice) = event else continue
    from = Scene { ..walk.scenes[time - 1], warden: walk.scenes[time - 1].people[number].cell }
    var choices = List<(Int, Size)>()
    for listed, refuge in walk.plan.refuges {
      is_mentioned =
        walk.plan.exits[refuge.exit].blocked_at is some(blocked_at) and blocked_at - 45 <= from.time
      if not is_mentioned {
        choices.push((steps_to(walk.plan, from, refuge.cell()), listed))
      }
    }

    expect choice == choices.min().map(((_, listed)) => listed)
    (steps, refuge) = choices.min() else continue
    for scene in walk.scenes[time..] {
      if scene.time > time and was_sent_to_a_refuge(walk, number, scene.time) { break }
      (person, has_arrived) = (scene.people[number], scene.time >= from.time + steps)
      expect (person.cell == walk.plan.refuges[refuge].cell()) == has_arrived
      expect person.activity
        == if has_arrived { :at_refuge(refuge) } else { :going_to_refuge(refuge) }
    }
  }
}

fn was_sent_to_a_refuge(walk: Drill, number: Size, time: Second) -> Bool {
  walk.events.any(
    ((when, event)) => when == time and event is :sent_to_refuge(person, _) and person == number
  )
}

fn check_clear_cells(walk: Drill) {
  var seen = List.filled(walk.plan.floor.size(), false)
  for time, scene in walk.scenes {
    for cell, is_in_view in scene.look(walk.plan.floor).in_view {
      seen[cell] = seen[cell] or is_in_view
    }

    expect walk.statuses[time].map(status => status is not :unseen) == seen
    for person in scene.people {
      if person.is_inside() { expect walk.statuses[time][person.cell] is not :clear }
    }
  }
}

// The plain version is slow, so on a large floor it's asked about only some of the seconds.
fn check_statuses(walk: Drill, views: [List<Bool>]) {
  floor = walk.plan.floor
  for time, scene in walk.scenes {
    look = scene.look(floor)
    expect views[time] == List.filled_by(
      floor.size(),
      cell => look.in_view[cell] and floor.tiles[cell] is :carpet | :door | :exit,
    )

    if floor.size() > 100 and (walk.time() - time) % 50 != 0 { continue }
    expected = plain_doubt.statuses(floor, walk.scenes[..=time], views)
    for cell, status in expected {
      if floor.can_stand(cell) {
        expect (time, cell, walk.statuses[time][cell]) == (time, cell, status)
      }
    }

    for room in walk.plan.rooms {
      expect walk.was_clear(room, time)
        == not room.cells.any(cell => expected[cell] is :unseen | :doubtful)
    }
  }
}

fn check_flags(walk: Drill, review: Review) {
  had_a_way = walk.scenes.map(scene => earliest_exit(walk.plan, scene) is not none)
  expected = walk.scenes.map(scene => not had_a_way[scene.time..].has(true))
  expect review.flagged == expected
  if walk.ending is some(:trapped) { expect expected.last() == true }
  if walk.ending is some(:left(_)) { expect not expected.has(true) }

  finding = review.findings.first_where(each => each.text.contains("without an open exit"))
  expect finding?.time == expected.find(true)
  expect (finding?.cells.size else 0) == expected.count(is_flagged => is_flagged)
}

fn moments_in(review: Review) -> List<Finding> {
  review.findings.filter(finding => finding.text.contains("you should have"))
}

// A finding's cells begin with her way out.
fn route_in(walk: Drill, finding: Finding) -> List<Cell> {
  end = finding.cells.find_where(cell => walk.plan.floor.tiles[cell] is :exit) else panic("no exit")
  copy finding.cells[..=end]
}

fn check_moments(walk: Drill, review: Review) {
  (findings, expected) = (moments_in(review), expected_moments(walk))
  expect findings.map(finding => Int(finding.time)) == expected.map(moment => moment.time)
  for number, moment in expected {
    (finding, scene) = (findings[number], walk.scenes[moment.time])
    route = route_in(walk, finding)
    exit = walk.plan.exits.first_where(each => each.cell() == route.last()) else panic("no exit")
    chore: Text = match moment.doors.size {
      0 => ""
      1 => "shut 1 door and "
      else => "shut {moment.doors.size} doors and "
    }

    expect finding.text
      == "At {clock(scene.time)} you should have {chore}left by {exit.name}. {moment.reason}"
    expect finding.is_fault and route[0] == scene.warden
    expect finding.cells[route.size..] == moment.doors.filter(door => not route.has(door))

    // No way out is quicker than the one that's marked, and its exit is still open.
    start = scene.time + moment.door_time
    out = start + route.size - 1 + route.count(cell => scene.shut_since.has(cell))
    expect earliest_exit(walk.plan, Scene { ..scene, time: start }) == out
    expect not is_blocked(walk.plan, exit.cell(), out - 1)
  }
}

test "whenever she stops, she's told that she stayed too long just if a rule says so" (seed: u32) {
  plan = closets(seed)
  for seconds in 0..90 {
    walk = dawdle(plan, seed, Size(seconds))
    check_moments(walk, Review.of(walk))
  }
}

test "the same holds if she goes back to people at refuges, however often" (seed: u32) {
  walk = fuss(refuge_hall(seed), seed, each(25, 35, 45, 55, 65))
  check_moments(walk, Review.of(walk))
}

// Walks on from here along a route, with the keys that she would press.
fn follow(edit walk: Drill, route: [Cell]) {
  for cell in route[1..] {
    direction = Direction.all.first_where(
      each => walk.plan.floor.beside(walk.now().warden, each) == cell
    ) else panic("the route jumps")
    while walk.now().warden != cell { walk.act(:step(direction)) }
  }
}

test "had she left when and how the review says, she'd have been out in time" (seed: u32) {
  plan = if each(true, false) { warren(seed) } else { jumbled(seed) }
  for finding in moments_in(Review.of(potter(plan, seed))) {
    var walk = potter(plan, seed, finding.time)
    follow(edit walk, route_in(walk, finding))
    expect walk.ending is some(:left(_)) and not Review.of(walk).flagged.has(true)
    if finding.text.contains("to be out by") {
      expect walk.time() <= (walk.plan.time_allowed else 0)
    }
  }
}

test "if she's told that she stayed too long, she could have been out over 20 seconds sooner" (
  seed: u32,
) {
  whole = dawdle(closets(seed), seed, Size(seed % 90))
  for finding in moments_in(Review.of(whole)) {
    if not finding.text.contains("floor was clear") { continue }
    var walk = dawdle(whole.plan, seed, finding.time)
    follow(edit walk, route_in(whole, finding))
    expect walk.ending is some(:left(_)) and whole.time() - walk.time() > 20
  }
}

// A drill that's cut short at any second. On a generated floor, she may be far from an exit.
fn unfinished_walk(seed: u32) -> Drill {
  plan = match seed % 3 {
    0 => generated(seed)
    1 => jumbled(seed)
    else => warren(seed)
  }

  potter(plan, seed, Size(each(0, 5, 15, 30, 45)))
}

test "her advice is the quickest way out that she knows of" (seed: u32) {
  walk = unfinished_walk(seed)
  if walk.ending is not none { return }
  advice = escape.advice(walk)
  expect advice.way == expected_way(walk)
  expect advice.route.is_empty() == (advice.way is none)
}

test "if she follows her advice, she's out by that exit within the time that it gives" (seed: u32) {
  var walk = unfinished_walk(seed)
  if walk.ending is not none { return }
  (advice, start) = (escape.advice(walk), walk.time())
  way = advice.way else return
  expect advice.route[0] == walk.now().warden
  expect way.steps
    == advice.route.size - 1 + advice.route.count(cell => walk.thought_shut.has(cell))

  // On a longer walk than this, the radio may have news for her on the way.
  if way.steps > 46 { return }
  follow(edit walk, advice.route)
  expect walk.ending == :left(way.exit) and walk.time() <= start + way.steps
}

test "her advice is the review's, unless that rests on something that she couldn't know" (
  seed: u32,
) {
  walk = unfinished_walk(seed)
  (advice, time) = (escape.advice(walk), walk.time())
  if walk.ending is not none or walk.thought_shut != walk.now().shut_doors() { return }
  if advice.way is some(way) and way.steps > 46 { return }
  expect advice.way == escape.way_out(walk, time)
}

test "the rules hold for a careful warden who stays on" {
  for seed in u32(0)..8 {
    var walk = careful_warden.check_the_floor(Drill.new(generated(seed), seed))
    for _ in 0..seed * 10 {
      if walk.ending is none { walk.act(:wait) }
    }

    check_rules(walk)
  }
}

// The review points out all the carpet that's unseen or doubtful and no other, but leaves out a
// room's doubt if that's all in sight.
fn check_cells_reviewed(walk: Drill, review: Review) {
  about_rooms = review.findings.filter(finding => finding.topic is :unseen | :reentry)
  pointed_out = Set.of(about_rooms.flat_map(finding => finding.cells))
  excused =
    Set.of(walk.plan.rooms.filter(room => is_all_in_sight(walk, room)).flat_map(room => room.cells))
  for cell, tile in walk.plan.floor.tiles {
    if tile is :carpet {
      status = walk.sweep.status(cell)
      expect pointed_out.has(cell)
        == (status is :unseen or (status is :doubtful and not excused.has(cell)))
    }
  }
}

fn check_reentries(walk: Drill, review: Review) {
  faults = review.findings.filter(finding => finding.topic is :reentry and finding.is_fault)
  expect faults.map(fault => fault.text).sorted()
    == walk.plan.rooms.filter_map(room => expected_reentry(walk, room)).sorted()
}

fn check_doors(walk: Drill, review: Review) {
  faults = review.findings.filter(finding => finding.topic is :doors and finding.is_fault)
  pointed_out = faults.flat_map(fault => fault.cells)
  for cell, tile in walk.plan.floor.tiles {
    is_open = tile is :door and not walk.now().shut_since.has(cell)
    expect pointed_out.has(cell) == (is_open and not left_from(walk, cell))
  }
}

fn left_from(walk: Drill, cell: Cell) -> Bool {
  walk.plan.floor.tiles[walk.now().warden] is :exit and walk.scenes[walk.time() - 1].warden == cell
}

test "a warden who shuts each door behind her is never blamed for one" (seed: u32) {
  var plan = jumbled(seed), rng = random.new(seed)
  plan.people.clear()
  plan.shut_doors =
    plan.rooms.flat_map(room => room.cells).filter(cell => plan.floor.tile(cell) is :door)
  var walk = Drill.new(plan, seed)
  while walk.ending is none {
    (from, direction) = (walk.now().warden, Direction.all[rng.below(4)])
    while walk.now().warden == from {
      walk.act(:step(direction)) catch :obstacle { break }
    }

    walk.act(:shut_door) catch :no_open_door | :over {}
  }

  expect not Review.of(walk).findings.any(finding => finding.topic is :doors and finding.is_fault)
}

fn check_roll(walk: Drill, review: Review, views: [List<Bool>]) {
  lines = review.findings.filter(finding => finding.topic is :roll_call)
  expect lines.size == walk.plan.people.size
  for number, person in walk.plan.people {
    is_out = walk.plan.floor.tile(walk.now().people[number].cell) is :exit
    expect lines[number].text.starts_with(
      "{person.name} {if is_out { "left by" } else { "was still in" }}"
    )
    if is_out {
      expect not lines[number].is_fault and walk.now().people[number].reported_at is none
    } else {
      expect (lines[number].text, lines[number].is_fault) == expected_line(walk, views, number)
    }

    if walk.scenes.first_where(scene => walk.plan.floor.tile(scene.people[number].cell) is :exit)
        is some(scene) {
      exit = walk.plan.place_name(scene.people[number].cell)
      expect lines[number].text == "{person.name} left by {exit} at {clock(scene.time)}."
    }
  }
}

// Praise for the rooms and the doors has to be true just as it's worded.
fn check_praise(walk: Drill, review: Review) {
  for finding in review.findings {
    if finding.topic is :unseen | :reentry | :doors and not finding.is_fault {
      expect is_deserved(walk, finding.text)
    }
  }
}

fn is_deserved(walk: Drill, praise: Str) -> Bool {
  (rooms, tiles, statuses) = (walk.plan.rooms, walk.plan.floor.tiles, walk.statuses[walk.time()])
  cells = rooms.flat_map(room => room.cells)
  in_doubt = rooms
    .filter(
      room => room.cells.any(cell => tiles[cell] is :carpet and statuses[cell] is not :unseen)
    )
    .flat_map(room => room.cells)
    .filter(cell => statuses[cell] is :doubtful | :reported)
  left_open = open_doors(walk, walk.now())
  match praise {
    "You saw every corner." => not cells.any(cell => statuses[cell] is :unseen)
    "By the end, no room that you had checked was in doubt." => in_doubt.is_empty()
    "By the end, no room that you had checked was in doubt, apart from the people that you could see or had reported." =>
      not in_doubt.is_empty() and in_doubt.all(cell => holds_someone_known(walk, cell))
    "Every door was shut." => left_open.is_empty()
    "Every door was shut, except the one that you left by." =>
      left_open is [door] and left_from(walk, door)
    else => panic("say here what this praise means")
  }
}

// Whether someone is on this cell at the end, whom she sees or has reported.
fn holds_someone_known(walk: Drill, cell: Cell) -> Bool {
  is_in_view = plain_sight.places_in_view(walk.plan.floor, walk.now())[cell]
  walk.now().people
    .any(person => person.cell == cell and (is_in_view or person.reported_at is not none))
}

// Nobody jumps, or goes through a wall, a shut door or a blocked exit.
fn check_trail(walk: Drill, trail: [Cell]) {
  floor = walk.plan.floor
  for time in 1..trail.size {
    (from, to) = (trail[time - 1], trail[time])
    expect not walk.scenes[time].shut_since.has(to)
    if from == to { continue }
    expect floor.can_stand(from) and [1, floor.width].has((to - from).abs())
    expect floor.tile(to) is :carpet | :door | :exit and not is_blocked(walk.plan, to, time - 1)
  }
}

test "a careful warden makes a clean sweep of the sample plan" {
  walk = careful_warden.play(Drill.new(plan_file.parse(sample_plan.utf8_lossy()), 1))
  expect Review.of(walk).verdict() == "a clean sweep"
}

// Otherwise a change to the sample drills could leave the checks above with nothing to check.
test "the sample drills bring out every kind of finding" {
  reports =
    List.filled_by(200, number => Review.of(potter(warren(u32(number)), u32(number))).report())
  parts: List<Text> = [
    "did go in", "never all clear", "to be out by", "to get out at all", "left open", "Al left by",
  ]
  for part in parts { expect reports.count(report => report.contains(part)) >= 5 }
}

test "the closets bring out each way of staying too long" {
  reports = List.filled_by(200, number => {
    Review.of(dawdle(closets(u32(number)), u32(number), 89)).report()
  })

  parts: List<Text> = [
    "its doors were shut",
    "shut 1 door and",
    "doors and left by Up",
    "and left by Down",
  ]
  for part in parts {
    expect (part, reports.count(report => report.contains(part)) >= 5) == (part, true)
  }
}

test "the floors with refuges bring out each kind of report, and lapses" {
  walks = List.filled_by(200, number => fuss(small_with_refuges(u32(number)), u32(number), 90))
  reports = walks.map(walk => Review.of(walk).report())
  parts: List<Text> = [
    "refusing. You reported",
    "refuge. You reported",
    "stranded. You reported",
    "Up was blocked.",
    "could have been reentered",
    "could see or had reported",
  ]
  for part in parts {
    expect (part, reports.count(report => report.contains(part)) >= 5) == (part, true)
  }

  with_lapses = walks.filter(walk => walk.scenes.any(scene => has_a_lapse(walk, scene)))
  expect with_lapses.count(walk => Review.of(walk).report().contains("floor was clear")) >= 5
}

test "the hall with refuges brings out returns that move nobody, under both rules" {
  var reports = List<Text>()
  for seed in u32(0)..200 {
    walk = fuss(refuge_hall(seed), seed, 65)
    if return_times(walk).max() is some(time) and not has_a_lapse(walk, walk.scenes[time]) {
      reports += moments_in(Review.of(walk))
        .filter(each => each.time == time)
        .map(each => each.text)
    }
  }

  parts: List<Text> = ["its doors were shut", "shut 1 door and"]
  for part in parts {
    expect (part, reports.count(report => report.contains(part)) >= 5) == (part, true)
  }
}
