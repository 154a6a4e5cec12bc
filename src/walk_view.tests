// Rule 6: while she walks, the screen shows only what she could know.
import random { Rng }
import ./fake_screen { Screen, read_map }
import ./floor { Cell }
import ./plain_doubt { is_seen }
import ./plain_sight { places_in_view }
import ./plan { Habit, Person, Plan, Second }
import ./sample_drills { any_floor, with_refuges }

// A drill on a screen of its own, with the cells that have been in view in each second.
type World { screen: Screen, views: List<List<Bool>> = [] }

fn World.new(take plan: Plan, seed: u32) -> World {
  World { screen: Screen.new(App { ..App.new(plan, seed), dialog: none }) }
}

fn World.walk(self) -> read Drill { @screen.state.walk }

fn World.is_over(self) -> Bool { @screen.state.debrief is not none }

fn World.press(edit self, keys: Str) -> tui.Frame {
  frame = @screen.press(keys)
  walk = @screen.state.walk
  if @views.size < walk.scenes.size { @views.push(places_in_view(walk.plan.floor, walk.now())) }
  frame
}

fn World.people_in_sight(self) -> List<Size> {
  walk = @walk()
  List<Size>
    .filled_by(walk.plan.people.size, number => number)
    .filter(number => is_seen(walk.plan.floor, walk.scenes, @views, number, walk.time()))
}

// All that reaches her eyes and ears in one second.
data Senses {
  people: List<(Text, Cell, Text)>,
  shut_doors: List<Cell>,
  closing_times: List<Second?>,
}

fn World.senses(self) -> Senses {
  (walk, scene) = (@walk(), @walk().now())
  Senses {
    people: @people_in_sight().map(number => {
      person = scene.people[number]
      (walk.plan.people[number].name, person.cell, "{appearance(person.activity)}")
    }),
    shut_doors: scene.shut_since.keys().filter(door => @views[scene.time][door]).sorted(),
    closing_times: walk.plan.exits.map(exit => {
      if exit.blocked_at is some(time) and time <= scene.time + 45 { time } else { none }
    }),
  }
}

fn any_plan(seed: u32, edit rng: Rng) -> Plan {
  var plan = any_floor(seed, warrens: 2)
  for edit exit in plan.exits { exit.blocked_at = Size(rng.below(200)) }
  if rng.chance(0.5) { with_refuges(plan, seed) } else { plan }
}

fn any_key(edit rng: Rng) -> Text { "{Char("hjklhjkl    ssdc".bytes[rng.below(16)])}" }

// Changes some of the things that she can't see at the alarm, and perhaps some that she can.
fn varied(take plan: Plan, edit rng: Rng) -> Plan {
  carpet = List<Cell>
    .filled_by(plan.floor.size(), cell => cell)
    .filter(cell => plan.floor.tiles[cell] is :carpet)
  stranger = Person {
    name: "Stranger",
    start: carpet[rng.below(carpet.size)],
    habit: Habit.all[rng.below(Habit.all.size)],
  }

  number = rng.below(plan.people.size)
  match rng.below(7) {
    0 => plan.people.insert(number, stranger)
    1 => _ = plan.people.remove(number)
    2 => plan.people[number].name = stranger.name
    3 => plan.people[number].start = stranger.start
    4 => plan.people[number].habit = stranger.habit
    5 => plan.people[number].coat = stranger.start
    else => plan.exits[rng.below(plan.exits.size)].blocked_at = if rng.chance(0.5) {
      Size(rng.between(46, 200))
    } else {
      none
    }
  }

  plan
}

// Types the same keys into two drills until she could tell them apart. Returns how long that took.
fn compare_worlds(seed: u32) -> Second {
  var rng = random.new(seed)
  plan = any_plan(seed, edit rng)
  var one = World.new(plan, seed)
  var other = World.new(varied(plan, edit rng), seed +% u32(rng.below(2)))
  var key = ""
  for _ in 0..120 {
    (screen, other_screen) = (one.press(key), other.press(key))
    if one.is_over() or other.is_over() { break }
    expect one.walk().time() == other.walk().time()
    if one.senses() != other.senses() { break }
    expect screen.text() == other_screen.text()
    expect screen.runs() == other_screen.runs()
    expect one.press("w").runs() == other.press("w").runs()
    key = any_key(edit rng)
  }

  one.walk().time()
}

test "two drills that she can't tell apart have the same screen, colors and all" (seed: u32) {
  _ = compare_worlds(seed)
}

test "many such pairs stay alike for half a minute" {
  set_time_limit(120s)
  expect List.filled_by(100, number => compare_worlds(u32(number))).count(time => time >= 30) >= 10
}

// Rule 10.
test "nothing shows who will refuse or needs help, until she directs one of them" (seed: u32) {
  var rng = random.new(seed)
  plan = with_refuges(any_plan(seed, edit rng), seed)
  people = plan.people.map(person => if person.habit is :refuses | :needs_help {
    Person { ..person, habit: :waits }
  } else {
    person
  })

  var one = World.new(plan, seed), other = World.new(Plan { ..plan, people }, seed), key = ""
  for _ in 0..60 {
    (screen, other_screen) = (one.press(key), other.press(key))
    if other.walk().events.any(
      ((_, event)) => event is :directed(number, _) and people[number] != plan.people[number]
    ) {
      break
    }

    expect screen.runs() == other_screen.runs()
    key = any_key(edit rng)
  }
}

// The plain version of the map: what should be drawn on a cell where someone could stand.
fn World.expected_glyph(self, cell: Cell) -> Text {
  walk = @walk()
  reported = walk.now().people
    .find_last_where(person => person.cell == cell and person.reported_at is not none)
  if cell == walk.now().warden {
    return if reported is none { "@ " } else { "@✓" }
  }

  is_refuge = walk.plan.refuges.any(refuge => refuge.cell() == cell)
  if reported is some(number) {
    if @people_in_sight().has(number) { return "{walk.plan.people[number].name[..1]}✓" }
    return if is_refuge { "⌂✓" } else if walk.plan.floor.tiles[cell] is :door { "/✓" } else { "?✓" }
  }

  if @people_in_sight().last_where(number => walk.now().people[number].cell == cell)
      is some(number) {
    return walk.plan.people[number].name[..2]
  }

  if walk.plan.floor.tiles[cell] is :door {
    last_look = @views.find_last_where(in_view => in_view[cell]) else 0
    if walk.scenes[last_look].shut_since.has(cell) { return "++" }
    return match walk.statuses[walk.time()][cell] {
      :unseen => "/░"
      :doubtful | :reported => "/?"
      :clear => "/ "
    }
  }

  match walk.statuses[walk.time()][cell] {
    :unseen => if is_refuge { "⌂░" } else { "░░" }
    :doubtful | :reported => if is_refuge { "⌂?" } else { "? " }
    :clear => if is_refuge { "⌂·" } else { "· " }
  }
}

test "the map has each cell's status, each door as she last saw it, and those in sight" (
  seed: u32,
) {
  var rng = random.new(seed)
  var world = World.new(any_plan(seed, edit rng), seed), key = ""
  for _ in 0..60 {
    screen = world.press(key).text()
    if world.is_over() { break }
    for cell, (left, right) in read_map(screen, world.walk(), world.walk().time()) {
      if world.walk().plan.floor.can_stand(cell) {
        expect "{left}{right}" == world.expected_glyph(cell)
      }
    }

    key = any_key(edit rng)
  }
}

// Puts a crowd where she starts, some with long names, and has the exits close together.
fn crowded(take plan: Plan, edit rng: Rng) -> Plan {
  for number in 0..rng.below(12) {
    plan.people.push(Person {
      name: "Visitor {number}{" de la Cruz".repeat(rng.below(5))}",
      start: plan.start,
      habit: Habit.all[rng.below(Habit.all.size)],
    })
  }

  closing_time = Size(rng.below(70))
  for edit exit in plan.exits { exit.blocked_at = closing_time }
  plan
}

test "every message is on the screen, whole, in the second that she gets it" (seed: u32) {
  var rng = random.new(seed)
  var world = World.new(crowded(any_plan(seed, edit rng), edit rng), seed), key = ""
  for _ in 0..40 {
    screen = world.press(key).text().words().list().join(" ")
    if world.is_over() { break }
    if world.screen.state.refusal is some(refusal) {
      expect screen.contains(refusal.message)
    } else {
      for message in messages.at(world.walk(), world.walk().time()) {
        expect screen.contains(message)
      }
    }

    key = any_key(edit rng)
  }
}

// Rule 12.
test "asking for her way out changes nothing in the drill or its review" (seed: u32) {
  var rng = random.new(seed)
  plan = any_plan(seed, edit rng)
  var asking = World.new(plan, seed), other = World.new(plan, seed)
  for _ in 0..40 {
    key = any_key(edit rng)
    expect asking.press("w{key}").runs() == other.press(key).runs()
    expect asking.walk().scenes == other.walk().scenes
    if other.is_over() { break }
  }

  if not other.is_over() { _ = (asking.press("wqy"), other.press("qy")) }
  expect other.is_over() and asking.screen.state.debrief == other.screen.state.debrief
}

// Rule 13. With nobody else in, no mark is hidden.
test "the marks on the screen lead from her to the exit that's named" (seed: u32) {
  var rng = random.new(seed)
  var world = World.new(Plan { ..any_plan(seed, edit rng), people: [] }, seed)
  for _ in 0..40 {
    screen = world.press("{any_key(edit rng)}w").text()
    if world.is_over() { break }

    (plan, warden) = (world.walk().plan, world.walk().now().warden)
    glyphs = read_map(screen, world.walk(), world.walk().time())
    marked = List<Cell>.filled_by(glyphs.size, cell => cell).filter(cell => glyphs[cell].1 == '*')
    exit = plan.exits.first_where(each => screen.contains("Your way out is {each.name},")) else {
      expect screen.contains("You can't reach any exit in time.") and marked.is_empty()
      continue
    }

    // There's never a choice of marks to step to, and none is left over.
    var trail: List<Cell> = [warden]
    while trail.last() is some(cell) and cell != exit.cell() {
      ahead = plan.floor.neighbors(cell).filter(next => marked.has(next) and not trail.has(next))
      expect ahead.size == 1
      trail += ahead
    }

    expect trail[1..].sorted() == marked
  }
}
