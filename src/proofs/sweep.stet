// What the sweep promises, in terms of the ways that a person could have walked.
part of sweep

// Standing still counts as a step.
pub spec fn can_step(floor: Floor, from: Int, to: Int) -> Bool {
  is_standable(floor, from) and (from == to or are_adjacent(floor, from, to))
}

// The sweep never cries wolf: if a cell is doubtful, she can see someone unreported on it, or
// someone could have got there unnoticed.
pub proof fn doubt_has_a_cause(sweep: Sweep, cell: Cell) {
  require 0 <= cell < sweep.seen.size and sweep.evidence.checked.size > 0

  spec now = sweep.evidence.checked.size - 1
  claim (sweep.status(cell) is :doubtful)
    == (sweep.seen[cell]
      and (has_unreported(sweep.evidence, now, cell)
        or could_hide_at(sweep.floor, sweep.evidence, now, cell)))

  hiding_is_exact(sweep, now)
}

pub spec fn is_status(sweep: Sweep, cell: Int, status: Status) -> Bool {
  now = sweep.evidence.checked.size - 1
  is_occupied = lists_someone_at(sweep.evidence.last_located, now, cell)
  is_in_doubt = has_unreported(sweep.evidence, now, cell)
    or could_hide_at(sweep.floor, sweep.evidence, now, cell)
  0 <= cell < sweep.seen.size and match status {
    :unseen => not sweep.seen[cell]
    :doubtful => sweep.seen[cell] and is_in_doubt
    :reported => sweep.seen[cell] and not is_in_doubt and is_occupied
    :clear => sweep.seen[cell] and not is_in_doubt and not is_occupied
  }
}

pub spec fn has_unreported(evidence: Evidence, now: Int, cell: Int) -> Bool {
  any person, location in evidence.last_located {
    location is some(last)
      and last.time == now
      and last.cell == cell
      and person < evidence.reported.size
      and evidence.reported[person] is none
  }
}

pub spec fn could_hide_at(floor: Floor, evidence: Evidence, time: Int, cell: Int) -> Bool {
  decreases time

  if not is_standable(floor, cell) or is_checked(evidence.checked, time, cell) { return false }
  if time <= 0 { return true }
  any origin in 0..floor.tiles.size {
    can_step(floor, origin, cell)
      and (lists_someone_at(evidence.last_located, time - 1, origin)
        or could_hide_at(floor, evidence, time - 1, origin))
  }
}

proof fn hiding_is_exact(sweep: Sweep, time: Int) {
  require 0 <= time < sweep.hiding.size
  decreases time

  claim every cell in 0..sweep.floor.tiles.size {
    sweep.hiding[time][cell] == could_hide_at(sweep.floor, sweep.evidence, time, cell)
  }

  if time > 0 { hiding_is_exact(sweep, time - 1) }
}

pub spec fn is_checked(checked: [List<Bool>], time: Int, cell: Int) -> Bool {
  0 <= time < checked.size and 0 <= cell < checked[time].size and checked[time][cell]
}

// The sweep's own record has someone as last located on this cell at this time.
pub spec fn lists_someone_at(last_located: [Location?], time: Int, cell: Int) -> Bool {
  any location in last_located {
    location is some(last) and last.time == time and last.cell == cell
  }
}

// `after` is `before`, with each of these doorways checked for as long as its door has been shut.
pub spec fn adds_doors(before: [List<Bool>], after: [List<Bool>], doors: [(Cell, Second)]) -> Bool {
  after.size == before.size and every time in 0..after.size {
    after[time].size == before[time].size and every cell in 0..after[time].size {
      after[time][cell] == (before[time][cell] or was_shut(doors, cell, time))
    }
  }
}

pub spec fn was_shut(doors: [(Cell, Second)], cell: Int, time: Int) -> Bool {
  any door in doors { door.0 == cell and door.1 <= time }
}

pub spec fn adds_people(
  before: [Location?],
  after: [Location?],
  people: [Cell?],
  now: Int,
) -> Bool {
  after.size == before.size and after.size == people.size and every person in 0..people.size {
    match people[person] {
      some(cell) => after[person] is some(last) and last.time == now and last.cell == cell
      none => after[person] == before[person]
    }
  }
}

spec fn is_up_to_date(floor: Floor, evidence: Evidence, hiding: [List<Bool>], time: Int) -> Bool {
  0 <= time < hiding.size <= evidence.checked.size
    and hiding[time].size == floor.tiles.size
    and evidence.checked[time].size == floor.tiles.size
    and every cell in 0..floor.tiles.size {
      hiding[time][cell]
        == (is_standable(floor, cell)
          and not evidence.checked[time][cell]
          and (time == 0
            or can_be_entered(floor, hiding[time - 1], evidence.last_located, time - 1, cell)))
    }
}

spec fn can_be_entered(
  floor: Floor,
  hiding: [Bool],
  last_located: [Location?],
  time: Int,
  cell: Int,
) -> Bool {
  any origin in 0..hiding.size {
    (hiding[origin] or lists_someone_at(last_located, time, origin))
      and can_step(floor, origin, cell)
  }
}
