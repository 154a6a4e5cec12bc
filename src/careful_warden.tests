// A warden who plays a generated floor by the briefing. She acts only on what her screen would
// show.
import ./drill { Drill, is_in_earshot }
import ./floor { Cell, Direction, Floor }
import ./occupant { Occupant }
import ./plan { Room }
import ./radio
import ./routes { distances_to }

// `paths` is the floor with the doors between rooms walled up, since she keeps to the corridor.
type Warden { walk: Drill, paths: Floor, corridor: Room }

pub fn play(take walk: Drill) -> Drill {
  var warden = Warden.new(walk)
  warden.check_the_floor()
  while warden.is_inside() {
    warden.head_out()

    // The radio may have made her move someone as she passed.
    if warden.awaits_an_arrival() { warden.check_the_floor() }
  }

  warden.walk
}

// Stops where she'd have headed for an exit.
pub fn check_the_floor(take walk: Drill) -> Drill {
  var warden = Warden.new(walk)
  warden.check_the_floor()
  warden.walk
}

fn Warden.new(take walk: Drill) -> Warden {
  corridor =
    copy (walk.plan.rooms.first_where(room => room.name == "Corridor") else panic("no corridor"))
  var paths = copy walk.plan.floor
  for cell, tile in walk.plan.floor.tiles {
    if tile is :door and not paths.neighbors(cell).any(side => corridor.cells.has(side)) {
      paths.tiles[cell] = :wall
    }
  }

  Warden { walk, paths, corridor }
}

fn Warden.is_inside(self) -> Bool { @walk.ending is none }

fn Warden.here(self) -> Cell { @walk.now().warden }

fn Warden.is_clear(self, cell: Cell) -> Bool { @walk.sweep.status(cell) is :clear | :reported }

fn Warden.is_open_door(self, cell: Cell) -> Bool {
  @walk.plan.floor.tile(cell) is :door and not @walk.thought_shut.has(cell)
}

fn Warden.nearest(self, cells: [Cell]) -> Cell? {
  distances = distances_to(@paths, @here())
  cells
    .filter(cell => @paths.can_stand(cell))
    .min_by(cell => distances.from(cell) else panic("no way there"))
}

// Rooms that share a door cast doubt on each other, so she tries them all before any again. The
// corridor comes last, since it's doubtful for as long as any room is.
fn Warden.check_the_floor(edit self) {
  while @is_inside() {
    var rooms = @walk.plan.rooms.filter(
      room => room.cells.any(cell => not @is_clear(cell) or @is_open_door(cell))
    )
    if rooms.is_empty() {
      // Anyone who is still inside is reported by now, so she knows where they are.
      number = @walk.now().people.find_where(person => @needs_another_refuge(person)) else return
      @go_and_move(number)
      continue
    }

    if rooms.size > 1 { rooms.retain(room => room != @corridor) }
    while @is_inside() and @nearest(rooms.flat_map(room => room.cells)) is some(cell) {
      @check_room(rooms.first_where(room => room.cells.has(cell)) else panic("it's in a room"))
      rooms.retain(room => not room.cells.has(cell))
    }
  }
}

fn Warden.check_room(edit self, room: Room) {
  while @is_inside() {
    goal = @nearest(room.cells.filter(cell => not @is_clear(cell))) else break
    while @is_inside() and not @is_clear(goal) { @step_toward(goal) }
  }

  if @awaits_an_arrival() { @look_at_side_doors(room) }
  doors = room.cells.flat_map(cell => @paths.neighbors(cell).filter(next => @is_open_door(next)))
  for door in doors.sorted_by(door => @paths.can_stand(door)) {
    while @is_inside() and @is_open_door(door) { @go_and_shut(door) }
  }
}

// She has sent someone to a refuge, and hasn't yet reported them there.
fn Warden.awaits_an_arrival(self) -> Bool {
  @walk.now().people.any(
    person => person.activity is :going_to_refuge(_) | :at_refuge(_) and not person.is_reported()
  )
}

// The way to a refuge may go through a door between two rooms, which she can't see from the
// corridor.
fn Warden.look_at_side_doors(edit self, room: Room) {
  for cell in room.cells {
    for door in @paths.neighbors(cell) {
      if @walk.plan.floor.tile(door) is not :door or @paths.can_stand(door) { continue }
      while @is_inside() and not @walk.now().view(@walk.plan.floor)[door] { @step_toward(cell) }
    }
  }
}

fn Warden.go_and_shut(edit self, door: Cell) {
  sides = @paths.neighbors(door)
  spot = sides.first_where(side => @corridor.cells.has(side))
    else @nearest(sides)
    else panic("a door has sides")
  if @here() != spot { return @step_toward(spot) }
  @walk.act(:shut_door) catch :doorway_in_use { @step_toward(spot) }
}

fn Warden.go_and_move(edit self, number: Size) {
  while @is_inside() and @needs_another_refuge(@walk.now().people[number]) {
    @step_toward(@walk.now().people[number].cell)
  }
}

fn Warden.head_out(edit self) {
  from = @here()
  exits =
    @walk.plan.exits.filter(exit => not radio.rules_out(exit, @walk.time(), exit.steps_from(from)))
  exit = exits.min_by(each => each.steps_from(from)) else return @walk.act(:wait)
  @step_toward(exit.cell())
  if @is_inside() and @is_open_door(from) and @here() != from { @walk.act(:shut_door) }
}

// She stops to direct anyone who isn't going where they should, and to report those who stay.
fn Warden.step_toward(edit self, goal: Cell) {
  if @sees_straggler() { return @walk.act(:direct) }
  if @sees_someone_to_report() { return @walk.act(:call) }
  next = distances_to(@paths, goal).next_step(@paths, @here()) else return @walk.act(:wait)
  direction = Direction.all.first_where(each => @paths.beside(@here(), each) == next)
    else panic("not beside her")
  @walk.act(:step(direction))
}

fn Warden.sees_straggler(self) -> Bool {
  for number, spot in @walk.now().look(@walk.plan.floor).people {
    person = @walk.now().people[number]
    is_straggling = person.activity is :staying | :packing(_) | :wandering(_) | :fetching(_)
      or @needs_another_refuge(person)
    if spot is some(cell) and is_straggling and is_in_earshot(@paths, @here(), cell) { return true }
  }

  false
}

// The radio has mentioned the exit of the refuge that she sent them to, but not every exit.
fn Warden.needs_another_refuge(self, person: Occupant) -> Bool {
  (plan, time) = (@walk.plan, @walk.time())
  person.activity is :going_to_refuge(refuge) | :at_refuge(refuge)
    and radio.news_of(plan.exit_serving(refuge), time) is not :open
    and plan.exits.any(exit => radio.news_of(exit, time) is :open)
}

fn Warden.sees_someone_to_report(self) -> Bool {
  in_view = @walk.now().view(@walk.plan.floor)
  @walk.now().people.any(person => in_view[person.cell] and person.needs_reporting())
}
