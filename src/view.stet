// What the screen shows, and what each key does.
import extra/term_ui as ui
import extra/tui { Frame, Style }
import ./drill { Drill }

pub fn show(edit walk: Drill) {
  ui.canvas((edit frame) => draw_floor(edit frame, walk))
  if ui.is_pressed(:up) { walk.step(:north) }
  if ui.is_pressed(:right) { walk.step(:east) }
  if ui.is_pressed(:down) { walk.step(:south) }
  if ui.is_pressed(:left) { walk.step(:west) }
  if ui.is_pressed(:char('q'), help: "quit") { ui.quit() }
  ui.key_help()
}

fn draw_floor(edit frame: Frame, walk: Drill) {
  for cell, tile in walk.floor.tiles {
    (column, row) = walk.floor.position(cell)
    glyph = if cell == walk.warden { "@ " } else if tile.can_stand { "· " } else { "██" }
    frame.put(column * 2, row, glyph, Style {})
  }
}
