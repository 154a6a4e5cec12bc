import ./app { App }
import ./helpers { walk_on }
import ./sample_drills { generated, jumbled, potter, warren }
import ./view

// Returns the cells that have a * on them, and those that have someone on them.
fn read_map(screen: Str, walk: Drill, time: Size) -> (Set<Cell>, Set<Cell>) {
  (floor, scene) = (walk.plan.floor, walk.scenes[time])
  rows = screen.lines().map(line => line.pad_end(240).char_list())

  // The map is placed by finding her on it.
  (her_column, her_row) = floor.position(scene.warden)
  top = rows.find_where(row => row.has('@')) else panic("she isn't drawn")
  left = rows[top].find('@') else panic("she isn't drawn")
  var starred = Set<Cell>()
  for cell in 0..floor.size() {
    (column, row) = floor.position(cell)
    if rows[top + row - her_row][left + (column - her_column) * 2 + 1] == '*' {
      _ = starred.add(cell)
    }
  }

  (starred, Set.of(scene.people.filter_map(person => person.spot(time)) + [scene.warden]))
}

test "the map marks just a finding's cells, whatever they are, with no need of color" (seed: u32) {
  plan = match seed % 3 {
    0 => generated(seed)
    1 => jumbled(seed)
    else => warren(seed)
  }

  var state = App { walk: potter(plan, seed), seed }, session = ui.Session.new((80, 24))
  state.start_review()
  session.send_keys("\r")
  for finding in review.Review.of(state.walk).findings {
    frame =
      session.render((edit provider) => with ui.View = edit provider { view.show(edit state) })
    (starred, occupied) = read_map(frame.text(), state.walk, finding.time)
    expect starred == Set.of(finding.cells).difference(occupied)
    session.send_keys("\x1b[B")
  }
}

// A review on a screen of its own.
type Viewer { state: App, session: ui.Session }

fn Viewer.new(take walk: Drill, size: (Int, Int) = (80, 24)) -> Viewer {
  var state = App { walk, seed: 1 }
  state.start_review()
  Viewer { state, session: ui.Session.new(size) }
}

fn Viewer.press(edit self, keys: Str) -> Text {
  @session.send_keys(keys)
  @session.render((edit provider) => with ui.View = edit provider { view.show(edit @state) }).text()
}

const up = "\x1b[A"
const down = "\x1b[B"
const forward = "\x1b[C"
const back = "\x1b[D"

// It's 70 cells wide, and 40 of them fit on the screen.
const wide_floor = """
  map
  ######################################################################
  #...............................................................#k.P.#
  1@..............................................................+....#
  ######################################################################
  end
  exit 1 Stairs
  room k Kitchen
  person P waits Priya Nair
  """

// The last finding is Priya Nair's line of the roll call.
const show_priya = down.repeat(9) + "\r"

fn shows_kitchen(screen: Str) -> Bool { screen.contains("██Kitchen") and screen.contains("Pr░░██") }

test "the view stays on a finding while she goes back in time" {
  var viewer = Viewer.new(walk_on(wide_floor, "...<"))
  expect viewer.press(show_priya).contains("Priya Nair was still in Kitchen")
  for time in reverse 0..4 {
    screen = viewer.press(back)
    expect screen.contains("Replay 0:0{time}") and shows_kitchen(screen)
  }
}

test "h and l move the view as far as the floor's edge, until she chooses a finding" {
  var viewer = Viewer.new(walk_on(wide_floor, "...<"))
  east_end = viewer.press(show_priya + back.repeat(4))
  expect viewer.press("l") == east_end
  expect not viewer.press("hhhhh").contains("EX@ ")
  west_end = viewer.press("h")
  expect west_end.contains("EX@ ") and viewer.press("h") == west_end
  expect viewer.press(forward) == west_end.replace("Replay 0:00", "Replay 0:01")
  screen = viewer.press(up + down)
  expect screen.contains("Replay 0:04") and screen.contains("██Kitchen") and screen.contains("Pr")
}

test "the replay's hints name the keys that move the view, and fit on the screen" {
  var viewer = Viewer.new(walk_on(wide_floor, "<"))
  hints = viewer.press("\r").lines()[23]
  expect hints.starts_with("↑↓ finding") and hints.contains("h j k l") and hints.ends_with("q quit")
}
