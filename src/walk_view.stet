// The screen during the walk, which shows only what the warden could know.
import extra/term_ui as ui
import extra/tui { Key, Style }
import ./app { App }
import ./drill { Action, Drill }
import ./map_view { Picture }
import ./plan { clock }

const bindings: List<(Key, Action)> = [
  (:up, :step(:north)),
  (:right, :step(:east)),
  (:down, :step(:south)),
  (:left, :step(:west)),
  (:char('k'), :step(:north)),
  (:char('l'), :step(:east)),
  (:char('j'), :step(:south)),
  (:char('h'), :step(:west)),
  (:char('s'), :shut_door),
  (:char(' '), :wait),
]

pub fn show(edit state: App) {
  for (key, action) in bindings {
    if ui.is_pressed(key) { state.act(action) }
  }

  heading(state.walk)
  ui.canvas((edit frame) => map_view.draw(edit frame, state.walk.plan, picture(state.walk)))
  ui.label(state.refusal?.message else "", style: Style { color: :yellow })
  ui.label("arrows walk  s shut door  space wait  q quit", style: Style { dim: true })
}

fn heading(walk: Drill) {
  ui.row(gap: 2, () => {
    ui.label(walk.plan.place_name(walk.now().warden), style: Style { bold: true }, width: :fill)
    ui.label("{walk.clear_rooms(walk.time())} of {walk.plan.rooms.size} areas clear")
    ui.label(clock(walk.time()))
  })
}

fn picture(walk: Drill) -> Picture {
  look = walk.now().look(walk.plan.floor)
  Picture {
    warden: walk.now().warden,
    shut_doors: walk.thought_shut,
    in_view: look.in_view,
    statuses: walk.statuses[walk.time()],
  }
}
