// Checks of what the review says about the rooms, the doors and the people.
import random
import ./drill { Drill }
import ./floor { Cell, Direction }
import ./plain_leaving { open_doors }
import ./plain_reentry { expected_reentry, is_all_in_sight }
import ./plain_roll_call { expected_line }
import ./plain_sight
import ./plan { clock }
import ./review { Review }
import ./sample_drills { jumbled }

// The review points out all the carpet that's unseen or doubtful and no other, but leaves out a
// room's doubt if that's all in sight.
pub fn check_cells_reviewed(walk: Drill, review: Review) {
  about_rooms = review.findings.filter(finding => finding.topic is :unseen | :reentry)
  pointed_out = Set.of(about_rooms.flat_map(finding => finding.cells))
  excused =
    Set.of(walk.plan.rooms.filter(room => is_all_in_sight(walk, room)).flat_map(room => room.cells))
  for cell, tile in walk.plan.floor.tiles {
    if tile is :carpet {
      status = walk.sweep.status(cell)
      expect pointed_out.has(cell)
        == (status is :unseen or (status is :doubtful and not excused.has(cell)))
    }
  }
}

pub fn check_reentries(walk: Drill, review: Review) {
  faults = review.findings.filter(finding => finding.topic is :reentry and finding.is_fault)
  expect faults.map(fault => fault.text).sorted()
    == walk.plan.rooms.filter_map(room => expected_reentry(walk, room)).sorted()
}

pub fn check_doors(walk: Drill, review: Review) {
  faults = review.findings.filter(finding => finding.topic is :doors and finding.is_fault)
  pointed_out = faults.flat_map(fault => fault.cells)
  for cell, tile in walk.plan.floor.tiles {
    is_open = tile is :door and not walk.now().shut_since.has(cell)
    expect pointed_out.has(cell) == (is_open and not left_from(walk, cell))
  }
}

fn left_from(walk: Drill, cell: Cell) -> Bool {
  walk.plan.floor.tiles[walk.now().warden] is :exit and walk.scenes[walk.time() - 1].warden == cell
}

pub fn check_roll(walk: Drill, review: Review, views: [List<Bool>]) {
  lines = review.findings.filter(finding => finding.topic is :roll_call)
  expect lines.size == walk.plan.people.size
  for number, person in walk.plan.people {
    is_out = walk.plan.floor.tile(walk.now().people[number].cell) is :exit
    expect lines[number].text.starts_with(
      "{person.name} {if is_out { "left by" } else { "was still in" }}"
    )
    if is_out {
      expect not lines[number].is_fault and walk.now().people[number].reported_at is none
    } else {
      expect (lines[number].text, lines[number].is_fault) == expected_line(walk, views, number)
    }

    if walk.scenes.first_where(scene => walk.plan.floor.tile(scene.people[number].cell) is :exit)
        is some(scene) {
      exit = walk.plan.place_name(scene.people[number].cell)
      expect lines[number].text == "{person.name} left by {exit} at {clock(scene.time)}."
    }
  }
}

// Praise for the rooms and the doors has to be true just as it's worded.
pub fn check_praise(walk: Drill, review: Review) {
  for finding in review.findings {
    if finding.topic is :unseen | :reentry | :doors and not finding.is_fault {
      expect is_deserved(walk, finding.text)
    }
  }
}

fn is_deserved(walk: Drill, praise: Str) -> Bool {
  (rooms, tiles, statuses) = (walk.plan.rooms, walk.plan.floor.tiles, walk.statuses[walk.time()])
  cells = rooms.flat_map(room => room.cells)
  in_doubt = rooms
    .filter(
      room => room.cells.any(cell => tiles[cell] is :carpet and statuses[cell] is not :unseen)
    )
    .flat_map(room => room.cells)
    .filter(cell => statuses[cell] is :doubtful | :reported)
  left_open = open_doors(walk, walk.now())
  match praise {
    "You saw every corner." => not cells.any(cell => statuses[cell] is :unseen)
    "By the end, no room that you had checked was in doubt." => in_doubt.is_empty()
    "By the end, no room that you had checked was in doubt, apart from the people that you could see or had reported." =>
      not in_doubt.is_empty() and in_doubt.all(cell => holds_someone_known(walk, cell))
    "Every door was shut." => left_open.is_empty()
    "Every door was shut, except the one that you left by." =>
      left_open is [door] and left_from(walk, door)
    else => panic("say here what this praise means")
  }
}

// Whether someone is on this cell at the end, whom she sees or has reported.
fn holds_someone_known(walk: Drill, cell: Cell) -> Bool {
  is_in_view = plain_sight.places_in_view(walk.plan.floor, walk.now())[cell]
  walk.now().people
    .any(person => person.cell == cell and (is_in_view or person.reported_at is not none))
}

test "a warden who shuts each door behind her is never blamed for one" (seed: u32) {
  var plan = jumbled(seed), rng = random.new(seed)
  plan.people.clear()
  plan.shut_doors =
    plan.rooms.flat_map(room => room.cells).filter(cell => plan.floor.tile(cell) is :door)
  var walk = Drill.new(plan, seed)
  while walk.ending is none {
    (from, direction) = (walk.now().warden, Direction.all[rng.below(4)])
    while walk.now().warden == from {
      walk.act(:step(direction)) catch :obstacle { break }
    }

    walk.act(:shut_door) catch :no_open_door | :over {}
  }

  expect not Review.of(walk).findings.any(finding => finding.topic is :doors and finding.is_fault)
}
