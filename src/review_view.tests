import ./app { App }
import ./sample_drills { generated, jumbled, potter, warren }
import ./view

// Returns the cells that have a * on them, and those that have someone on them.
fn read_map(screen: Str, walk: Drill, time: Size) -> (Set<Cell>, Set<Cell>) {
  (floor, scene) = (walk.plan.floor, walk.scenes[time])
  rows = screen.lines().map(line => line.pad_end(240).char_list())

  // The map is placed by finding her on it.
  (her_column, her_row) = floor.position(scene.warden)
  top = rows.find_where(row => row.has('@')) else panic("she isn't drawn")
  left = rows[top].find('@') else panic("she isn't drawn")
  var starred = Set<Cell>()
  for cell in 0..floor.size() {
    (column, row) = floor.position(cell)
    if rows[top + row - her_row][left + (column - her_column) * 2 + 1] == '*' {
      _ = starred.add(cell)
    }
  }

  (starred, Set.of(scene.people.filter_map(person => person.spot(time)) + [scene.warden]))
}

test "the map marks just a finding's cells, whatever they are, with no need of color" (seed: u32) {
  plan = match seed % 3 {
    0 => generated(seed)
    1 => jumbled(seed)
    else => warren(seed)
  }

  var state = App { walk: potter(plan, seed), seed }, session = ui.Session.new((80, 24))
  state.start_review()
  session.send_keys("\r")
  for finding in review.Review.of(state.walk).findings {
    frame =
      session.render((edit provider) => with ui.View = edit provider { view.show(edit state) })
    (starred, occupied) = read_map(frame.text(), state.walk, finding.time)
    expect starred == Set.of(finding.cells).difference(occupied)
    session.send_keys("\x1b[B")
  }
}
