// What the warden can be sure of, worked out from her looks alone.
//
// For each second we keep the cells where someone could be out of her sight. At the alarm that's
// all that she can't see. It spreads from there, and from wherever she last located each occupant,
// at a cell each second, which is as fast as anyone walks. Someone whose report stands is as good
// as in sight, so nothing spreads from them.
import ./floor { Cell, Floor, are_adjacent, is_standable }
import ./plan { Second }

part proofs/sweep

pub type Status =
  | unseen
  | doubtful
  // It's doubtful, but only because a reported person is on it.
  | reported
  | clear

// What she sees in one second.
pub data Look {
  in_view: List<Bool>,
  // Where each occupant is, if she can see them.
  people: List<Cell?>,
  // Where each occupant is, if their report stands.
  reported: List<Cell?>,
  // The doors that she sees shut, and when she shut them. Nobody else shuts a door, so nobody has
  // been in one of these doorways since then.
  shut_doors: List<(Cell, Second)>,
}

// Where each occupant is, if she knows.
pub fn Look.located(self) -> List<Cell?> {
  require @reported.size == @people.size

  List.filled_by(@people.size, person => @people[person] else @reported[person])
}

// Where she knew someone to be, and when.
pub data Location { time: Second, cell: Cell }

pub data Evidence {
  // For each second, the cells where she'd have known of anyone. A later look may add to these.
  checked: List<List<Bool>>,
  // For each occupant, the latest second that she saw them or that their report stood.
  last_located: List<Location?>,
  // As in the latest look.
  reported: List<Cell?>,
}

pub type Sweep {
  pub readonly floor: Floor,
  pub readonly seen: List<Bool>,
  pub readonly evidence: Evidence,
  hiding: List<List<Bool>>,
}
  claim @seen.size == @floor.size() and @hiding.size == @evidence.checked.size
  claim @evidence.reported.size == @evidence.last_located.size
  claim every time in 0..@hiding.size { is_up_to_date(@floor, @evidence, @hiding, time) }

pub fn Sweep.new(take floor: Floor, occupants: Size) -> Sweep {
  claim result.evidence.last_located.size == occupants
  claim result.floor == floor and not result.seen.has(true)
  claim result.evidence.checked.is_empty()
    and result.evidence.last_located.all(last => last is none)

  evidence = Evidence {
    checked: [],
    last_located: List.filled(occupants, none),
    reported: List.filled(occupants, none),
  }

  Sweep { seen: List.filled(floor.size(), false), floor, evidence, hiding: [] }
}

// Adds the next second. That can tell her about earlier ones, which are then worked out again.
pub fn Sweep.add(edit self, look: Look) {
  require look.in_view.size == @floor.size() and look.people.size == @evidence.last_located.size
  require look.reported.size == look.people.size

  claim @floor == old @floor and @evidence.reported == look.reported
  claim every cell in 0..@seen.size { @seen[cell] == ((old @seen)[cell] or look.in_view[cell]) }
  claim adds_doors(old @evidence.checked + [look.in_view], @evidence.checked, look.shut_doors)
  claim adds_people(
    old @evidence.last_located,
    @evidence.last_located,
    look.located(),
    old @evidence.checked.size,
  )

  now = @evidence.checked.size
  @seen = List.filled_by(@seen.size, cell => @seen[cell] or look.in_view[cell])
  @evidence.checked.push(look.in_view)
  @hiding.truncate(note_doors(edit @evidence.checked, look.shut_doors))
  @hiding.truncate(note_people(edit @evidence.last_located, look.located(), now))
  @evidence.reported = look.reported
  catch_up(@floor, @evidence, edit @hiding)
}

pub fn Sweep.status(self, cell: Cell) -> Status {
  require 0 <= cell < @seen.size and @evidence.checked.size > 0

  claim (result is :unseen) == not @seen[cell]

  now = @evidence.checked.size - 1
  if not @seen[cell] { return :unseen }
  if @hiding[now][cell] { return :doubtful }
  here = Location { time: now, cell }
  if not @evidence.last_located.has(here) { return :clear }
  for person, last in @evidence.last_located {
    if last == here and @evidence.reported[person] is none { return :doubtful }
  }

  :reported
}

pub fn Sweep.statuses(self) -> List<Status> {
  require @evidence.checked.size > 0

  claim result.size == @floor.tiles.size
  claim every cell, status in result { is_status(self, cell, status) }

  prove every cell in 0..@seen.size { is_status(self, cell, @status(cell)) } by {
    doubt_has_a_cause(self, cell)
  }

  List.filled_by(@seen.size, cell => @status(cell))
}

// Returns the first second whose hiding places this may change.
fn note_doors(edit checked: List<List<Bool>>, shut_doors: [(Cell, Second)]) -> Second {
  claim adds_doors(old checked, checked, shut_doors)
  claim result <= checked.size and every time in 0..result { checked[time] == (old checked)[time] }

  var first_changed: Second = checked.size
  for (door, since) in shut_doors {
    first_changed = min(first_changed, note_door(edit checked, door, since))
  }

  first_changed
}

fn note_door(edit checked: List<List<Bool>>, door: Cell, since: Second) -> Second {
  claim adds_doors(old checked, checked, [(door, since)])
  claim result <= checked.size and every time in 0..result { checked[time] == (old checked)[time] }

  var first_changed: Second = checked.size
  for time in since..checked.size {
    if not checked[time][door] {
      checked[time][door] = true
      first_changed = min(first_changed, time)
    }
  }

  first_changed
}

// Returns the first second whose hiding places this may change.
fn note_people(edit last_located: List<Location?>, people: [Cell?], now: Second) -> Second {
  require people.size == last_located.size

  claim adds_people(old last_located, last_located, people, now)
  claim result <= now and every person in 0..people.size {
    if people[person] is not none and (old last_located)[person] is some(earlier) {
      result <= earlier.time + 1
    }
  }

  var first_changed = now
  for person, spot in people {
    cell = spot else continue
    if last_located[person] is some(earlier) {
      first_changed = min(first_changed, earlier.time + 1)
    }

    last_located[person] = Location { time: now, cell }
  }

  first_changed
}

// Works out the hiding places for each second that has none yet.
fn catch_up(floor: Floor, evidence: Evidence, edit hiding: List<List<Bool>>) {
  proved require hiding.size <= evidence.checked.size
  proved require every time in 0..hiding.size { is_up_to_date(floor, evidence, hiding, time) }

  claim hiding.size == evidence.checked.size
  claim every time in 0..hiding.size { is_up_to_date(floor, evidence, hiding, time) }

  while hiding.size < evidence.checked.size {
    time = hiding.size
    origins = if time == 0 {
      List.filled(floor.size(), true)
    } else {
      with_last_locations(hiding[time - 1], evidence.last_located, time - 1)
    }

    hiding.push(spread(floor, origins, evidence.checked[time]))
  }
}

fn with_last_locations(
  take cells: List<Bool>,
  last_located: [Location?],
  time: Second,
) -> List<Bool> {
  claim result.size == (old cells).size
  claim every cell in 0..result.size {
    result[cell] == ((old cells)[cell] or lists_someone_at(last_located, time, cell))
  }

  for location in last_located {
    if location is some(last) and last.time == time { cells[last.cell] = true }
  }

  cells
}

// Someone who was last seen on an exit has gone, so nothing spreads from there.
fn spread(floor: Floor, origins: [Bool], checked: [Bool]) -> List<Bool> {
  require origins.size == floor.size() and checked.size == floor.size()

  claim result.size == floor.size()
  claim every cell in 0..result.size {
    result[cell]
      == (is_standable(floor, cell)
        and not checked[cell]
        and any origin in 0..origins.size { origins[origin] and can_step(floor, origin, cell) })
  }

  List.filled_by(floor.size(), cell => {
    floor.can_stand(cell)
      and not checked[cell]
      and (origins[cell]
        or floor.neighbors(cell).any(next => floor.can_stand(next) and origins[next]))
  })
}
