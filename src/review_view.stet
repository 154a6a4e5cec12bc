// The review's two pages: a list of the findings, and a replay that shows where everyone really
// was.
import extra/term_ui as ui
import extra/tui { Style }
import ./app { Debrief }
import ./drill { Drill }
import ./floor { Cell, Direction }
import ./map_view { Picture }
import ./plan { clock }
import ./review { Finding }

const long_jump = 10

const pan_keys: List<(Char, Direction)> = [('h', :west), ('j', :south), ('k', :north), ('l', :east)]

pub fn show(walk: Drill, edit debrief: Debrief) {
  heading(walk.plan.title, debrief.review.verdict())
  if debrief.shows_map { replay_page(walk, edit debrief) } else { findings_page(edit debrief) }
  if ui.is_pressed(:enter) {
    debrief.shows_map = not debrief.shows_map
    debrief.select(debrief.selected)
  }
}

// A long title is cut short, so that the verdict is shown whole.
fn heading(title: Str, verdict: Str) {
  ui.with_size(height: :fixed(1), (columns, _) => {
    ending = ": {verdict}"
    start = tui.truncate("Review of {title}", max(columns - tui.display_width(ending), 0))
    ui.label(start + ending, style: Style { bold: true })
  })
}

fn findings_page(edit debrief: Debrief) {
  findings = debrief.review.findings
  selected = ui.list("findings", findings.size, debrief.selected, index => {
    ui.row(gap: 1, padding: (1, 0), () => {
      is_first = index == 0 or findings[index - 1].topic != findings[index].topic
      ui.label(
        if is_first { findings[index].topic.title } else { "" },
        style: Style { bold: true },
        width: :fixed(15),
      )
      show_finding(findings[index])
    })
  })

  debrief.select(selected)
  ui.label("↑↓ choose  enter show on the map  r walk again  q quit", style: Style { dim: true })
}

fn show_finding(finding: Finding) {
  ui.label(finding.sign(), style: Style {
    bold: true,
    color: if finding.is_fault { :red } else { :green },
  })

  ui.text(finding.text, width: :fill)
}

fn replay_page(walk: Drill, edit debrief: Debrief) {
  if ui.is_pressed(:up) { debrief.select(debrief.selected - 1) }
  if ui.is_pressed(:down) { debrief.select(debrief.selected + 1) }
  if ui.is_pressed(:left) { debrief.replay(-1) }
  if ui.is_pressed(:right) { debrief.replay(1) }
  if ui.is_pressed(:char('[')) { debrief.replay(-long_jump) }
  if ui.is_pressed(:char(']')) { debrief.replay(long_jump) }

  replay_map(walk, edit debrief)
  ui.row(gap: 2, () => {
    ui.label("Replay {clock(debrief.time)} of {clock(walk.time())}")
    if debrief.review.flagged[debrief.time] {
      ui.label(" NO OPEN EXIT WITHIN REACH ", style: map_view.Symbol.blocked_exit.style())
    }
  })

  ui.row(height: :fixed(3), gap: 1, () => show_finding(debrief.finding()))
  ui.label(
    "↑↓ finding  ←→ 1s  [ ] 10s  h j k l move view  enter list  r walk again  q quit",
    style: Style { dim: true },
  )
}

fn replay_map(walk: Drill, edit debrief: Debrief) {
  ui.with_size((columns, rows) => {
    for (key, direction) in pan_keys {
      if ui.is_pressed(:char(key))
          and map_view.pan(walk.plan.floor, columns, rows, focus(walk, debrief), direction)
            is some(cell) {
        debrief.moved_focus = cell
      }
    }

    ui.canvas((edit frame) => map_view.draw(edit frame, walk.plan, picture(walk, debrief)))
  })
}

// Until she moves the view, it stays on the finding's place, or follows her if it's about her walk
// or has no place.
fn focus(walk: Drill, debrief: Debrief) -> Cell {
  finding = debrief.finding()
  place: Cell? = if finding.topic is :leaving { none } else { finding.cells.first() }
  debrief.moved_focus else place else walk.scenes[debrief.time].warden
}

// People and doors are as they really were, and the ground is as she knew it then.
fn picture(walk: Drill, debrief: Debrief) -> Picture {
  scene = walk.scenes[debrief.time]
  marked: List<Cell> = if debrief.time == debrief.finding().time {
    debrief.finding().cells
  } else {
    []
  }

  Picture {
    time: scene.time,
    warden: scene.warden,
    focus: focus(walk, debrief),
    people: scene.people.map(person => person.spot(scene.time)),
    reported: scene.reported(),
    shut_doors: scene.shut_doors(),
    in_view: scene.look(walk.plan.floor).in_view,
    statuses: walk.statuses[scene.time],
    marked: Set.of(marked),
    has_marks_on_top: true,
  }
}
