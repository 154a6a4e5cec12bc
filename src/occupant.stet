// How the people on the floor behave. They can squeeze past each other, so they may share a cell.
import random { Rng }
import ./floor { Cell, is_standable }
import ./plan { Person, Plan, Second, is_lawful_move, is_sound }
import ./radio
import ./routes { distances_to }

// The most that someone who leaves unprompted spends on packing up.
const longest_delay = 30

// Exits and refuges are numbered as in the plan.
pub type Activity =
  | staying
  | packing(until: Second)
  | wandering(goal: Cell)
  | leaving(exit: Size)
  | fetching(coat: Cell)
  | refusing
  | going_to_refuge(refuge: Size)
  | at_refuge(refuge: Size)
  // They know of no exit that they could still use, or they need help and have no refuge.
  | stranded
  | out(exit: Size, time: Second)

pub data Occupant {
  cell: Cell,
  activity: Activity,
  // Where there's a coat that they'll remember when they get to an exit.
  forgotten_coat: Cell?,
  useless_exits: List<Size> = [],
  // When the warden told the chief warden where they are, for as long as that report stands.
  reported_at: Second? = none,
}

// They're on the ground, or on the exit that they have left by, and any cell that they mean to go
// to is ground too.
pub spec fn is_in_place(plan: Plan, time: Int, person: Occupant) -> Bool {
  (if person.forgotten_coat is some(coat) { is_standable(plan.floor, coat) })
    and match person.activity {
      :out(exit, since) =>
        since <= time and exit < plan.exits.size and person.cell == plan.exits[exit].cell()
      :wandering(goal) | :fetching(goal) =>
        is_standable(plan.floor, person.cell) and is_standable(plan.floor, goal)
      else => is_standable(plan.floor, person.cell)
    }
}

// Rule 11: someone who refuses never moves, and someone who needs help never uses an exit.
pub spec fn is_in_character(person: Person, occupant: Occupant) -> Bool {
  match person.habit {
    :leaves | :waits | :wanders => true
    :refuses => occupant.activity is :staying | :refusing and occupant.cell == person.start
    :needs_help => occupant.activity is :staying | :going_to_refuge(_) | :at_refuge(_) | :stranded
  }
}

pub fn Occupant.new(person: Person, edit rng: Rng) -> Occupant {
  claim result.cell == person.start and result.forgotten_coat == person.coat
  claim result.activity is :staying | :packing(_) or result.activity == :wandering(person.start)
  claim result.reported_at is none

  // Rule 10: those who refuse or need help begin like someone who waits.
  claim if person.habit is :waits | :refuses | :needs_help { result.activity is :staying }

  activity: Activity = match person.habit {
    :waits | :refuses | :needs_help => :staying
    :leaves => :packing(Second(rng.between(0, longest_delay)))
    :wanders => :wandering(person.start)
  }

  Occupant { cell: person.start, activity, forgotten_coat: person.coat }
}

pub fn Occupant.is_inside(self) -> Bool { @activity is not :out(_, _) }

pub fn Occupant.is_reported(self) -> Bool { @reported_at is not none }

// Whether she has done all that she can for them, short of telling the chief warden.
pub fn Occupant.needs_reporting(self) -> Bool {
  @activity is :refusing | :at_refuge(_) | :stranded and not @is_reported()
}

// Where they can be seen. Someone who leaves shows on the exit for one second.
pub fn Occupant.spot(self, now: Second) -> Cell? {
  if @activity is :out(_, time) and time < now { none } else { @cell }
}

// Lives through the second that begins at this time.
pub fn Occupant.advance(edit self, plan: Plan, time: Second, edit rng: Rng) {
  proved require is_sound(plan) and is_in_place(plan, time, self)

  // Nobody outruns the doubt that the sweep spreads.
  claim is_lawful_move(plan, time, old @cell, @cell) and is_in_place(plan, time + 1, self)

  // Someone who is out stays out, and got out by an exit that was open.
  claim if not (old self).is_inside() { self == old self }
  claim if (old self).is_inside() and @activity is :out(exit, since) {
    exit < plan.exits.size
      and plan.exits[exit].is_open(time)
      and @cell == plan.exits[exit].cell()
      and since == time + 1
  }

  // A report stands for just as long as they stay put.
  claim @reported_at == if @cell == old @cell { old @reported_at } else { none }
  claim if old @activity is :staying | :refusing | :at_refuge(_) | :stranded { self == old self }
  claim if old @activity is :going_to_refuge(_) { @activity is :going_to_refuge(_) | :at_refuge(_) }

  from = @cell
  match @activity {
    :staying | :refusing | :at_refuge(_) | :stranded | :out(_, _) => {}
    :packing(until) => if time >= until { @activity = @way_out(plan) }
    :wandering(goal) if goal == @cell => @activity = :wandering(somewhere(plan, edit rng))
    :wandering(goal) => if rng.below(2) == 0 { @walk_toward(plan, goal) }
    :fetching(coat) if coat == @cell => @activity = :staying
    :fetching(coat) => @walk_toward(plan, coat)
    :leaving(exit) => @walk_out(plan, exit, time)
    :going_to_refuge(refuge) => @walk_to_refuge(plan, refuge)
  }

  if @cell != from { @reported_at = none }
}

// The warden passes on what the radio has told her. She can talk someone out of going back for a
// coat, but not out of one that they haven't missed yet.
pub fn Occupant.send_to_exit(edit self, plan: Plan, time: Second) {
  require @is_inside()

  claim @is_inside() and @cell == old @cell
  claim @activity is :leaving(_) | :stranded and @forgotten_coat == old @forgotten_coat

  for number, exit in plan.exits {
    if radio.rules_out(exit, time, exit.steps_from(@cell)) { @useless_exits.push_unique(number) }
  }

  @activity = @way_out(plan)
}

// Returns the refuge that they take, if there's one to choose.
pub fn Occupant.send_to_refuge(edit self, plan: Plan, time: Second) -> Size? {
  require @is_inside()

  claim self == Occupant { ..old self, activity: @activity }
  claim @activity is :going_to_refuge(_) | :at_refuge(_) | :stranded

  choice = nearest_refuge(plan, @cell, time)
  if choice is some(refuge) {
    @activity = :going_to_refuge(refuge)
  } else if @activity is not :at_refuge(_) {
    @activity = :stranded
  }

  choice
}

fn nearest_refuge(plan: Plan, from: Cell, time: Second) -> Size? {
  List<Size>
    .filled_by(plan.refuges.size, refuge => refuge)
    .filter(refuge => radio.news_of(plan.exit_serving(refuge), time) is :open)
    .min_by(refuge => plan.refuges[refuge].steps_from(from))
}

fn somewhere(plan: Plan, edit rng: Rng) -> Cell {
  room = plan.rooms[rng.below(plan.rooms.size)]
  room.cells[rng.below(room.cells.size)]
}

fn Occupant.walk_toward(edit self, plan: Plan, goal: Cell) {
  @cell = distances_to(plan.floor, goal).next_step(plan.floor, @cell)
    else panic("a plan has a way to every cell")
}

// They only find that an exit is blocked, or miss their coat, when they're right beside it.
fn Occupant.walk_out(edit self, plan: Plan, number: Size, time: Second) {
  exit = plan.exits[number]
  next = exit.distances.next_step(plan.floor, @cell) else panic("a plan has a way to every exit")
  if next != exit.cell() {
    @cell = next
  } else if not exit.is_open(time) {
    @useless_exits.push_unique(number)
    @activity = @way_out(plan)
  } else if @forgotten_coat.take() is some(coat) {
    @activity = :fetching(coat)
  } else {
    @cell = next
    @activity = :out(number, time + 1)
  }
}

// They may be there already.
fn Occupant.walk_to_refuge(edit self, plan: Plan, number: Size) {
  refuge = plan.refuges[number]
  if @cell != refuge.cell() {
    @cell =
      refuge.distances.next_step(plan.floor, @cell) else panic("a plan has a way to every cell")
  }

  if @cell == refuge.cell() { @activity = :at_refuge(number) }
}

fn Occupant.way_out(self, plan: Plan) -> Activity {
  choices =
    List<Size>.filled_by(plan.exits.size, exit => exit).filter(exit => not @useless_exits.has(exit))
  nearest = choices.min_by(exit => plan.exits[exit].steps_from(@cell)) else return :stranded
  :leaving(nearest)
}
