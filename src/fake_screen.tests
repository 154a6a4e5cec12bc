// Runs the interface with no terminal, and reads the map back.
import extra/term_ui as ui
import extra/tui { Frame }
import ./app { App }
import ./drill { Drill }
import ./plan { Second }
import ./view

pub data Screen { state: App, session: ui.Session }

pub fn Screen.new(take state: App, size: (Int, Int) = (80, 24)) -> Screen {
  Screen { state, session: ui.Session.new(size) }
}

pub fn Screen.render(edit self) -> Frame {
  @session.render((edit provider) => with ui.View = edit provider { view.show(edit @state) })
}

pub fn Screen.press(edit self, keys: Str) -> Frame {
  @session.send_keys(keys)
  @render()
}

// Returns the two halves of each cell, from a screen that shows the whole floor at this time. The
// wide letter that the tests use fills both.
pub fn read_map(text: Str, walk: Drill, time: Second) -> List<(Char, Char)> {
  floor = walk.plan.floor
  rows = text.replace("王", "王王").lines().map(line => line.pad_end(240).char_list())

  // The map is placed by finding her on it.
  (her_column, her_row) = floor.position(walk.scenes[time].warden)
  top = rows.find_where(row => row.has('@')) else panic("she isn't drawn")
  left = rows[top].find('@') else panic("she isn't drawn")
  List.filled_by(floor.size(), cell => {
    (column, row) = floor.position(cell)
    glyph = rows[top + row - her_row][left + (column - her_column) * 2..]
    (glyph[0], glyph[1])
  })
}
