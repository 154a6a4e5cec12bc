// Chooses the screen, and any dialog over it.
import extra/term_ui as ui
import ./app { App }
import ./briefing
import ./review_view
import ./walk_view

pub fn show(edit state: App) {
  if edit state.debrief is some(debrief) {
    review_view.show(state.walk, edit debrief)
    if ui.is_pressed(:char('r')) { state.walk_again() }
    if ui.is_pressed(:char('q')) { ui.quit() }
    return
  }

  walk_view.show(edit state)
  if ui.is_pressed(:char('q')) { state.dialog = :stop }
  if ui.is_pressed(:char('?')) { state.dialog = :briefing }
  match state.dialog {
    some(:briefing) => briefing_dialog(edit state)
    some(:stop) => stop_dialog(edit state)
    none => {}
  }
}

fn briefing_dialog(edit state: App) {
  ui.dialog(
    "briefing",
    "The Warden's Last Look: {state.walk.plan.title}",
    width: :fixed(80),
    gap: 1,
    () => {
      briefing.show()
      if ui.is_pressed(:enter, help: "walk") or ui.is_pressed(:escape) { state.dialog = none }
      if ui.is_pressed(:char('q'), help: "quit") { ui.quit() }
      ui.key_help()
    },
  )
}

fn stop_dialog(edit state: App) {
  ui.dialog("stop", "Stop the drill?", width: :fixed(56), () => {
    if ui.is_pressed(:char('y'), help: "stop and review") { state.start_review() }
    if ui.is_pressed(:char('n'), help: "keep walking") or ui.is_pressed(:escape) {
      state.dialog = none
    }

    if ui.is_pressed(:char('q'), help: "quit") { ui.quit() }
    ui.key_help()
  })
}
