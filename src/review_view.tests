import random
import ./app { App }
import ./fake_screen { Screen, read_map }
import ./helpers { walk_on }
import ./sample_drills {
  any_floor, generated, walk_and_leave_late, walk_and_report, warren, with_refuges,
}

// The plain version of who is shown beside the mark on this cell, if anyone.
fn expected_initial(walk: Drill, time: Size, cell: Cell) -> Char? {
  scene = walk.scenes[time]
  if scene.warden == cell { return '@' }
  var initial: Char? = none
  for number, person in scene.people {
    letter = walk.plan.people[number].name.char_list()[0]
    is_drawn = person.is_reported() or not scene.reported().has(cell)
    if person.spot(time) == cell and is_drawn and letter != '王' { initial = letter }
  }

  initial
}

test "the map marks just a finding's cells, whoever is on them, with no need of color" (seed: u32) {
  var plan = any_floor(seed)
  plan.people[Int(seed / 3) % plan.people.size].name = "王芳"
  walk = if each(true, false) {
    walk_and_leave_late(plan, seed)
  } else {
    walk_and_report(with_refuges(plan, seed), seed, 60)
  }

  var viewer = review_screen(walk), key = "\r"
  for finding in review.Review.of(walk).findings {
    for cell, (left, right) in read_map(viewer.press(key).text(), walk, finding.time) {
      expect (cell, right == '*') == (cell, finding.cells.has(cell))
      if right == '*' and expected_initial(walk, finding.time, cell) is some(initial) {
        expect left == initial
      }
    }

    key = down
  }
}

fn review_screen(take walk: Drill, size: (Int, Int) = (80, 24)) -> Screen {
  var state = App { walk, seed: 1 }
  state.start_review()
  Screen.new(state, size)
}

const up = "\x1b[A"
const down = "\x1b[B"
const forward = "\x1b[C"
const back = "\x1b[D"

// It's 70 cells wide, and 40 of them fit on the screen.
const wide_floor = """
  map
  ######################################################################
  #...............................................................#k.P.#
  1@..............................................................+....#
  ######################################################################
  end
  exit 1 Stairs
  room k Kitchen
  person P waits Priya Nair
  """

// The last finding is Priya Nair's line of the roll call.
const show_priya = down.repeat(9) + "\r"

fn shows_kitchen(screen: Str) -> Bool { screen.contains("██Kitchen") and screen.contains("Pr░░██") }

test "the view stays on a finding while she goes back in time" {
  var viewer = review_screen(walk_on(wide_floor, "...<"))
  expect viewer.press(show_priya).text().contains("Priya Nair was still in Kitchen")
  for time in reverse 0..4 {
    screen = viewer.press(back).text()
    expect screen.contains("Replay 0:0{time}") and shows_kitchen(screen)
  }
}

test "h and l move the view as far as the floor's edge, until she chooses a finding" {
  var viewer = review_screen(walk_on(wide_floor, "...<"))
  east_end = viewer.press(show_priya + back.repeat(4)).text()
  expect viewer.press("l").text() == east_end
  expect not viewer.press("hhhhh").text().contains("EX@ ")
  west_end = viewer.press("h").text()
  expect west_end.contains("EX@ ") and viewer.press("h").text() == west_end
  expect viewer.press(forward).text() == west_end.replace("Replay 0:00", "Replay 0:01")
  screen = viewer.press(up + down).text()
  expect screen.contains("Replay 0:04") and screen.contains("██Kitchen") and screen.contains("Pr")
}

test "no key is lost if she types it before the replay is drawn" {
  var viewer = review_screen(walk_on(wide_floor, "...<"))
  expect viewer.press(show_priya + back + "hhhhhh").text().contains("EX@ ")
  expect viewer.press("\r\rhhhhhh" + back).text().contains("EX@ ")
}

test "the replay's hints name the keys that move the view, and fit on the screen" {
  var viewer = review_screen(walk_on(wide_floor, "<"))
  hints = viewer.press("\r").text().lines()[23]
  expect hints.starts_with("↑↓ finding") and hints.contains("h j k l") and hints.ends_with("q quit")
}

// The replay's rows that aren't the map: a heading above it, and five below.
const text_rows = 6

// Returns the part of the map with this corner and size, in cells.
fn crop(screen: Str, corner: (Int, Int), size: (Int, Int)) -> List<List<Char>> {
  screen.lines()[1 + corner.1..][..size.1]
    .map(line => copy line.pad_end(400).char_list()[corner.0 * 2..][..size.0 * 2])
}

// A replay on a screen that's no larger than its floor, beside one that shows the whole floor.
type Twins { small: Screen, whole: Screen, size: (Int, Int), limit: (Int, Int) }

fn Twins.new(seed: u32, edit rng: random.Rng) -> Twins {
  walk = walk_and_leave_late(if seed % 2 == 0 { generated(seed) } else { warren(seed) }, seed)
  (width, height) = (walk.plan.floor.width, walk.plan.floor.height())
  size = (rng.between(1, width), rng.between(1, height))
  var twins = Twins {
    small: review_screen(walk, (size.0 * 2 + rng.below(2), size.1 + text_rows)),
    whole: review_screen(walk, (width * 2, height + text_rows)),
    size,
    limit: (width - size.0, height - size.1),
  }

  twins.press("\r")
  twins
}

// Only the small screen gets the keys that move the view.
fn Twins.press(edit self, key: Str) {
  _ = @small.press(key)
  if not "hjkl".contains(key) { _ = @whole.press(key) }
}

fn Twins.expect_view(edit self, corner: (Int, Int)) {
  expect crop(@small.render().text(), (0, 0), @size) == crop(@whole.render().text(), corner, @size)
}

fn Twins.keep_on_floor(self, column: Int, row: Int) -> (Int, Int) {
  (column.clamp(0, @limit.0), row.clamp(0, @limit.1))
}

// The plain version of where the view is, if she hasn't moved it.
fn Twins.resting_corner(self) -> (Int, Int) {
  (walk, debrief) = (@whole.state.walk, @whole.state.debrief else panic("it's a review"))
  finding = debrief.finding()
  follows_her = finding.topic.title == "Your way out" or finding.cells.is_empty()
  middle = if follows_her { walk.scenes[debrief.time].warden } else { finding.cells[0] }
  (column, row) = walk.plan.floor.position(middle)
  @keep_on_floor(column - @size.0 / 2, row - @size.1 / 2)
}

fn Twins.corner_after(self, corner: (Int, Int), key: Str) -> (Int, Int) {
  (across, along) = (min(5, @size.0), min(5, @size.1))
  match key {
    "h" => @keep_on_floor(corner.0 - across, corner.1)
    "l" => @keep_on_floor(corner.0 + across, corner.1)
    "k" => @keep_on_floor(corner.0, corner.1 - along)
    "j" => @keep_on_floor(corner.0, corner.1 + along)
    else => corner
  }
}

const replay_keys: List<Text> = [
  "h",
  "j",
  "k",
  "l",
  up,
  down,
  down,
  back,
  forward,
  "[",
  "[",
  "]",
  "\r\r",
]

test "after any keys, the view is on the finding, on her, or where she moved it" (seed: u32) {
  set_time_limit(120s)
  var rng = random.new(seed), twins = Twins.new(seed, edit rng), moved: (Int, Int)? = none
  for _ in 0..40 {
    corner = moved else twins.resting_corner()
    twins.expect_view(corner)
    key = replay_keys[rng.below(replay_keys.size)]
    twins.press(key)
    if key == up or key == down or key == "\r\r" { moved = none }
    if twins.corner_after(corner, key) != corner { moved = twins.corner_after(corner, key) }
  }
}

// Rule 8.
test "she can bring any cell into view at any second, on a screen of any size" (seed: u32) {
  var rng = random.new(seed), twins = Twins.new(seed, edit rng)
  floor = twins.whole.state.walk.plan.floor
  twins.press(down.repeat(rng.below(8)) + back.repeat(rng.below(71)))
  var corner = twins.resting_corner()
  (column, row) = floor.position(rng.below(floor.size()))
  for _ in 0..floor.width + floor.height() {
    key = if column < corner.0 {
      "h"
    } else if column >= corner.0 + twins.size.0 {
      "l"
    } else if row < corner.1 {
      "k"
    } else if row >= corner.1 + twins.size.1 {
      "j"
    } else {
      return twins.expect_view(corner)
    }

    twins.press(key)
    corner = twins.corner_after(corner, key)
  }

  panic("the cell never came into view")
}

test "on a floor that fits the screen, the keys that move the view do nothing" {
  var viewer = review_screen(walk_on(wide_floor, "...<"), (each(140, 141, 200), each(10, 24)))
  screen = viewer.press(show_priya).text()
  expect viewer.press(each("h", "j", "k", "l")).text() == screen
}
