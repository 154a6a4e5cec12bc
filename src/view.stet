// What the screen shows, and what each key does.
import extra/term_ui as ui
import ./app { App }
import ./walk_view

pub fn show(edit state: App) {
  walk_view.show(edit state)
  if ui.is_pressed(:char('q')) { ui.quit() }
}
