// What she reads before the alarm, and again whenever she presses ?. It fills 80 by 24.
import extra/term_ui as ui
import extra/tui { Run }
import ./drill { earshot }
import ./map_view { Symbol }

const duties = """
  Check that this floor is empty, and then leave before your time is up or the last exit is blocked. Each thing that you do takes one second, except w.

  A cell is clear once you've seen it, and doubtful again if someone could have reached it unseen. People open doors but never shut them. So shut each door behind you: if it's still shut at your last look, nobody went in.

  Some people refuse to go, or need a refuge. Call to report anyone you see refusing, at a refuge or stranded, and leave them. Until they move, they spread no doubt, and their own doubtful cell doesn't count against you. If the radio names their refuge's exit, direct them again and report them anew.
  """

const keys = """
  arrows or h j k l  walk, or open a shut door    w      show your way out
  d  direct everyone you can see within {earshot} cells   c      call the chief warden
  s  shut the door beside you                     space  wait and watch
  """

// Four entries fill a row.
const entry_columns = 19

const legend: List<(Symbol, Text)> = [
  (:warden, "you"),
  (:person, "an occupant"),
  (:desk, "desk"),
  (:cabinet, "tall cabinet"),
  (:unseen, "unseen"),
  (:doubtful, "doubtful"),
  (:clear, "clear"),
  (:in_view, "clear, in view"),
  (:shut_door, "shut door"),
  (:open_door, "open door"),
  (:refuge, "refuge"),
  (:reported, "reported person"),
  (:open_exit, "exit"),
  (:closing_exit, "closing exit"),
  (:blocked_exit, "blocked exit"),
]

pub fn show() {
  ui.text(duties)
  ui.text(keys)
  ui.column(() => {
    for row in legend.chunks(4) {
      ui.row(() => for (symbol, meaning) in row { explain(symbol, meaning) })
    }
  })
}

fn explain(symbol: Symbol, meaning: Str) {
  ui.styled_text(
    [Run { text: symbol.glyph(), style: symbol.style() }, Run { text: " {meaning}" }],
    width: :fixed(entry_columns),
  )
}
