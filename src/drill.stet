// One practice walk, a second at a time. Time passes only when the warden does something.
import random { Rng }
import ./floor { Cell, Direction, Floor, are_adjacent, is_standable }
import ./occupant { Occupant, is_in_character, is_in_place }
import ./plan { Plan, Room, Second, is_lawful_move, is_sound }
import ./sight
import ./sweep {
  Evidence, Look, Location, Status, Sweep, adds_doors, adds_people, can_step, could_hide_at,
  is_checked, lists_someone_at, was_shut,
}

part proofs/doors, proofs/drill, proofs/evidence, proofs/knowledge, proofs/reports

// How many cells her voice carries over the alarm.
pub const earshot = 5

pub type Action = step(Direction) | wait | shut_door | direct | call

// An action that's refused takes no time.
pub table Refusal  | message: Str {
  over             | "The drill is over."
  obstacle         | "You can't walk there."
  blocked_exit     | "That exit is blocked. Find another."
  no_open_door     | "There's no open door beside you."
  doorway_in_use   | "Someone is in the doorway."
  nobody_near      | "Nobody that you can see is near enough to hear you."
  nobody_to_report | "There's nobody in sight to report."
}

// Exits are numbered as in the plan.
pub type Ending =
  | left(exit: Size)
  // Every exit is blocked, and she's still inside.
  | trapped

pub type Event =
  | directed(person: Size, exit: Size?)
  | sent_to_refuge(person: Size, refuge: Size?)
  | refused_to_leave(person: Size)
  | reported(person: Size, cell: Cell)
  | found_open(door: Cell)

// How things really stood at one second.
pub data Scene {
  time: Second,
  warden: Cell,
  // In the order of the plan's people.
  people: List<Occupant>,
  // The doors that are shut, and since when.
  shut_since: Map<Cell, Second>,
}

pub fn Scene.shut_doors(self) -> Set<Cell> {
  claim every cell: Cell { result.has(cell) == @shut_since.has(cell) }

  Set.of(@shut_since.keys())
}

// Returns a flag for each cell, which is set if the warden can see it.
pub fn Scene.view(self, floor: Floor) -> List<Bool> {
  sight.in_view(floor, @warden, cell => @shut_since.has(cell))
}

// Where each person is, if their report stands.
pub fn Scene.reported(self) -> List<Cell?> {
  claim are_reported(self, result)

  @people.map(person => if person.is_reported() { person.cell } else { none })
}

// What the warden sees of this scene.
pub fn Scene.look(self, floor: Floor) -> Look {
  claim result.in_view == @view(floor) and result.in_view.size == floor.size()
  claim is_true_to(self, result)

  in_view = @view(floor)
  var shut_doors = List<(Cell, Second)>()
  for door, since in @shut_since {
    if in_view[door] { shut_doors.push((door, since)) }
  }

  people: List<Cell?> =
    @people.map(person => if in_view[person.cell] { person.spot(@time) } else { none })

  Look { in_view, people, reported: @reported(), shut_doors }
}

pub type Drill {
  pub readonly plan: Plan,
  // One for each second since the alarm.
  pub readonly scenes: List<Scene>,
  pub readonly sweep: Sweep,
  // For each second, the status that each cell had then.
  pub readonly statuses: List<List<Status>>,
  // The doors that were shut when she last saw them, or else on the plan.
  pub readonly thought_shut: Set<Cell>,
  pub readonly events: List<(Second, Event)> = [],
  pub readonly ending: Ending? = none,
  // The cells that were in view in each scene.
  pub readonly views: ProofOnly<List<List<Bool>>>,
  rng: Rng,
} where scenes.size > 0
  // Rule 5: everyone's moves are lawful, and her own step onto an exit is her last.
  claim is_sound(@plan) and is_a_history(@plan, @scenes)
  claim (@ending is some(:left(_)))
    == not is_standable(@plan.floor, @scenes[@scenes.size - 1].warden)
  claim is_standable(@plan.floor, @scenes[max(@scenes.size - 2, 0)].warden)
  // Rules 1 and 2: each second's statuses are exact for what she had seen by then.
  claim @views.size == @scenes.size and @statuses.size == @scenes.size
  claim every time in 0..@scenes.size { @views[time] == @scenes[time].view(@plan.floor) }
  claim @sweep.floor == @plan.floor
    and sums_up(@sweep.seen, @sweep.evidence, @scenes, @views, @plan.people.size)
  claim every time in 0..@scenes.size {
    are_exact(@plan.floor, @scenes[..time + 1], @views[..time + 1], @statuses[time])
  }
  // Rule 6: a door that's opened out of her sight still looks shut.
  claim are_as_last_seen(@thought_shut, @scenes, @views)
  // Rule 9: every report that stands is true.
  claim are_reports_true(@scenes, @views)

// The seed decides when people set off and where they wander.
pub fn Drill.new(take plan: Plan, seed: u32) -> Drill {
  proved require is_sound(plan)

  claim identical(result.plan, old plan) and result.scenes.size == 1

  var rng = random.new(seed)
  scene = Scene {
    time: 0,
    people: plan.people.map(person => Occupant.new(person, edit rng)),
    warden: plan.start,
    shut_since: Map.of(plan.shut_doors, door => (door, Second(0))),
  }

  look = scene.look(plan.floor)
  var sweep = Sweep.new(plan.floor, plan.people.size)
  spec before = sweep
  sweep.add(look)
  proof sweep_keeps_up(plan, [scene], [look.in_view], look, before, sweep)
  Drill {
    statuses: [sweep.statuses()],
    sweep,
    thought_shut: Set.of(plan.shut_doors),
    plan,
    scenes: [scene],
    views: proof_only([look.in_view]),
    rng,
  }
}

pub fn Drill.time(self) -> Second { @scenes.size - 1 }

pub fn Drill.now(self) -> read Scene { @scenes[@time()] }

pub fn Drill.last_second_inside(self) -> Second {
  claim result < @scenes.size and is_standable(@plan.floor, @scenes[result].warden)
  claim every later in result + 1..@scenes.size {
    not is_standable(@plan.floor, @scenes[later].warden)
  }

  if @ending is some(:left(_)) { @time() - 1 } else { @time() }
}

// Returns the cells of this room that have this status now.
pub fn Drill.cells_with(self, room: Room, status: Status) -> List<Cell> {
  claim every cell: Cell { result.has(cell) == has_status(self, room, cell, status) }

  room.cells.filter(cell => @statuses[@time()][cell] == status)
}

pub spec fn has_status(walk: Drill, room: Room, cell: Cell, status: Status) -> Bool {
  statuses = walk.statuses[walk.statuses.size - 1]
  room.cells.has(cell) and 0 <= cell < statuses.size and statuses[cell] == status
}

// A reported person doesn't count against their room.
pub fn Drill.was_clear(self, room: Room, time: Second) -> Bool {
  claim result == was_all_clear(self, room, time)

  room.cells.all(cell => @statuses[time][cell] is :clear | :reported)
}

pub spec fn was_all_clear(walk: Drill, room: Room, time: Int) -> Bool {
  every cell in room.cells {
    0 <= time < walk.statuses.size
      and 0 <= cell < walk.statuses[time].size
      and walk.statuses[time][cell] is :clear | :reported
  }
}

pub fn Drill.clear_rooms(self, time: Second) -> Size {
  @plan.rooms.count(room => @was_clear(room, time))
}

pub fn Drill.act(edit self, action: Action) {
  // The past is never rewritten, and an action that's refused takes no time.
  claim if fails { identical(self, old self) }
  claim if succeeds {
    @scenes.size == old @scenes.size + 1 and identical(@scenes[..@scenes.size - 1], old @scenes[..])
  }

  // Rule 14: she shuts at most one door, and is refused only if there's none that she could shut.
  claim every one: Cell, other: Cell {
    if was_just_shut(old self, self, one) and was_just_shut(old self, self, other) { one == other }
  }

  claim if action is :shut_door and old @ending is none {
    succeeds == any door: Cell { could_shut(old self, door) }
  }

  // It's the right door, and it ends the second shut unless someone has stepped into it.
  claim every door: Cell {
    was_just_shut(old self, self, door)
      == (succeeds
        and action is :shut_door
        and is_first_choice(old self, door)
        and not is_occupied(latest(self), door))
  }

  if @ending is not none { fail Refusal.over }
  var next = copy @now()
  match action {
    :step(direction) => next.step(@plan, direction)
    :wait => {}
    :shut_door => next.shut_since[@door_to_shut()] = next.time + 1
    :direct => for event in next.direct_people(@plan) { @events.push((next.time + 1, event)) }
    :call => for event in next.report_people(@plan.floor) { @events.push((next.time + 1, event)) }
  }

  next.advance(@plan, edit @rng)
  @record(next)
}

// She takes the door behind her if she can, and otherwise the first of north, east, south and west.
fn Drill.door_to_shut(self) -> Cell {
  claim if succeeds { is_first_choice(self, result) }
  claim every door: Cell {
    if could_shut(self, door) { succeeds }
  }

  claim every door: Cell {
    if succeeds and is_first_choice(self, door) { result == door }
  }

  floor = @plan.floor
  scene = @now()
  doors = floor.neighbors(scene.warden)
    .filter(cell => floor.tile(cell) is :door and not scene.shut_since.has(cell))
  if doors.is_empty() { fail Refusal.no_open_door }
  empty = doors.filter(door => not scene.people.any(person => person.cell == door))
  if @cell_behind_her() is some(behind) and empty.has(behind) { return behind }
  empty.first() else fail Refusal.doorway_in_use
}

// Returns the cell that her latest move was out of.
fn Drill.cell_behind_her(self) -> Cell? {
  claim every cell: Cell { (result == cell) == came_from(self, cell) }

  @scenes.last_where(scene => scene.warden != @now().warden)?.warden
}

fn ending_at(plan: Plan, warden: Cell, time: Second) -> Ending? {
  if plan.exit_at(warden) is some(exit) { return :left(exit) }
  if plan.exits.any(exit => exit.is_open(time)) { none } else { :trapped }
}

// Adds the next second, and what she learns from it.
fn Drill.record(edit self, take scene: Scene) {
  proved require is_a_history(@plan, @scenes + [scene])
  proved require has_true_reports(@scenes, @views, scene.time, scene.people)
  proved require @ending is none

  claim identical(@scenes[..], old @scenes + [scene])

  look = scene.look(@plan.floor)
  for door in @thought_shut.keys().sorted() {
    is_beside_her = @plan.floor.neighbors(scene.warden).has(door)
    if look.in_view[door] and not scene.shut_since.has(door) and not is_beside_her {
      @events.push((scene.time, :found_open(door)))
    }
  }

  spec before = @sweep
  spec thought_before = @thought_shut
  remember_doors(edit @thought_shut, look)
  @sweep.add(look)
  @statuses.push(@sweep.statuses())
  @ending = ending_at(@plan, scene.warden, scene.time)
  @scenes.push(scene)
  @views = proof_only(@views + [look.in_view])
  proof sweep_keeps_up(@plan, @scenes, @views, look, before, @sweep)
  proof doors_keep_up(@scenes, @views, look, thought_before, @thought_shut)
}

fn remember_doors(edit thought_shut: Set<Cell>, look: Look) {
  claim remembers(old thought_shut, thought_shut, look)

  thought_shut.retain(door => not look.in_view[door])
  for (door, _) in look.shut_doors { thought_shut.add(door) }
}

// A step toward a shut door only opens it, so that she can look before she goes in.
fn Scene.step(edit self, plan: Plan, direction: Direction) {
  proved require is_sound(plan) and is_standable(plan.floor, @warden)

  claim is_lawful_move(plan, @time, old @warden, @warden)
  claim @warden == old @warden or not (old @shut_since).has(@warden)
  claim every door, since in @shut_since { (old @shut_since).get(door) == since }

  target = plan.floor.beside(@warden, direction)
  if plan.exit_at(target) is some(exit) {
    if not plan.exits[exit].is_open(@time) { fail Refusal.blocked_exit }
  } else if not plan.floor.can_stand(target) {
    fail Refusal.obstacle
  }

  if @shut_since.swap_remove(target) is none { @warden = target }
}

fn Scene.direct_people(edit self, plan: Plan) -> List<Event> {
  claim @people.size == (old @people).size and every number, person in @people {
    person.cell == (old @people)[number].cell
      and person.reported_at == (old @people)[number].reported_at
      and person.is_inside() == (old @people)[number].is_inside()
      and (person.is_inside() or person == (old @people)[number])
      and if is_in_place(plan, @time, (old @people)[number]) { is_in_place(plan, @time, person) }
  }

  claim if are_in_character(plan, old @people) { are_in_character(plan, @people) }

  var events = List<Event>()
  for number, spot in @look(plan.floor).people {
    edit person = @people[number]
    if spot is none
        or not person.is_inside()
        or not is_in_earshot(plan.floor, @warden, person.cell) {
      continue
    }

    match plan.people[number].habit {
      :leaves | :waits | :wanders => {
        person.send_to_exit(plan, @time)
        events.push(:directed(number, if person.activity is :leaving(exit) { exit } else { none }))
      }
      :refuses => {
        person.activity = :refusing
        events.push(:refused_to_leave(number))
      }
      :needs_help => events.push(:sent_to_refuge(number, person.send_to_refuge(plan, @time)))
    }
  }

  if events.is_empty() { fail Refusal.nobody_near }
  events
}

fn Scene.report_people(edit self, floor: Floor) -> List<Event> {
  // She reports just those in sight who are unreported, and refusing, at a refuge or stranded.
  claim @people.size == (old @people).size and every number, person in @people {
    before = (old @people)[number]
    is_due = is_in_sight(old self, (old self).view(floor), number)
      and before.reported_at is none
      and before.activity is :refusing | :at_refuge(_) | :stranded
    person == Occupant { ..before, reported_at: person.reported_at }
      and if is_due {
        person.reported_at is some(call) and call == @time + 1
      } else {
        person.reported_at == before.reported_at
      }
  }

  var events = List<Event>()
  for number, spot in @look(floor).people {
    edit person = @people[number]
    if spot is some(cell) and person.needs_reporting() {
      person.reported_at = @time + 1
      events.push(:reported(number, cell))
    }
  }

  if events.is_empty() { fail Refusal.nobody_to_report }
  events
}

pub fn is_in_earshot(floor: Floor, speaker: Cell, listener: Cell) -> Bool {
  (from, to) = (floor.position(speaker), floor.position(listener))
  (to.0 - from.0).pow(2) + (to.1 - from.1).pow(2) <= earshot * earshot
}

// People open doors as they go through, and never shut them.
fn Scene.advance(edit self, plan: Plan, edit rng: Rng) {
  proved require is_sound(plan) and every person in @people { is_in_place(plan, @time, person) }

  claim @time == old @time + 1 and @people.size == (old @people).size
  claim every number, person in @people {
    is_in_place(plan, @time, person) and goes_on(plan, old @time, (old @people)[number], person)
  }

  claim every number, person in @people {
    before = (old @people)[number]
    person.reported_at == if person.cell == before.cell { before.reported_at } else { none }
  }

  claim if are_in_character(plan, old @people) { are_in_character(plan, @people) }
  claim every person in @people { not @shut_since.has(person.cell) }
  claim every door, since in @shut_since { (old @shut_since).get(door) == since }
  claim every door, _ in old @shut_since { @shut_since.has(door) or is_occupied(self, door) }

  for edit person in @people { person.advance(plan, @time, edit rng) }
  @shut_since.retain((door, _) => not @people.any(person => person.cell == door))
  @time += 1
}
