// The screen during the walk, which shows only what the warden could know.
import extra/term_ui as ui
import extra/tui { Key, Run, Style }
import ./app { App }
import ./drill { Action, Drill, are_as_last_seen, are_reported, was_seen }
import ./escape { Advice }
import ./floor { Cell }
import ./map_view { Picture }
import ./messages { appearance }
import ./plan { Second, clock }
import ./radio

// These rows are kept even when they're empty, so that the map doesn't jump.
const people_rows = 2
const message_rows = 2

const bindings: List<(Key, Action)> = [
  (:up, :step(:north)),
  (:right, :step(:east)),
  (:down, :step(:south)),
  (:left, :step(:west)),
  (:char('k'), :step(:north)),
  (:char('l'), :step(:east)),
  (:char('j'), :step(:south)),
  (:char('h'), :step(:west)),
  (:char('s'), :shut_door),
  (:char('d'), :direct),
  (:char('c'), :call),
  (:char(' '), :wait),
]

pub fn show(edit state: App) {
  // The advice goes at her next key, even one that does nothing else.
  ui.intercept_keys(_ => {
    state.advice = none
    false
  })

  for (key, action) in bindings {
    if ui.is_pressed(key) { state.act(action) }
  }

  if ui.is_pressed(:char('w')) { state.ask_way_out() }

  heading(state.walk)
  known = picture(state.walk, state.advice)
  ui.canvas((edit frame) => map_view.draw(edit frame, state.walk.plan, known))
  exit_list(state.walk)
  ui.column(height: :fixed(people_rows), () => people_in_sight(state.walk, known))
  message_list(state)
  ui.label(
    "arrows walk  d direct  c call  s shut door  w route  space wait  ? help  q stop",
    style: Style { dim: true },
  )
}

fn heading(walk: Drill) {
  ui.row(gap: 2, () => {
    ui.label(walk.plan.place_name(walk.now().warden), style: Style { bold: true }, width: :fill)
    ui.label("{walk.clear_rooms(walk.time())} of {walk.plan.rooms.size} areas clear")
    if walk.plan.time_allowed is some(allowed) {
      style = Style { bold: true, color: if walk.time() >= allowed { :red } else { :usual } }
      ui.label("{clock(walk.time())} of {clock(allowed)}", style: style)
    } else {
      ui.label(clock(walk.time()))
    }
  })
}

fn exit_list(walk: Drill) {
  var runs = List<Run>()
  for exit in walk.plan.exits {
    symbol = map_view.exit_symbol(exit, walk.time())
    news: Text = match radio.news_of(exit, walk.time()) {
      :open => ""
      :closing(blocked_at) => " to {clock(blocked_at)}"
      :blocked => " blocked"
    }

    runs.push(Run { text: symbol.glyph(), style: symbol.style() })
    runs.push(Run { text: " {exit.name}{news}  " })
  }

  ui.styled_text(runs)
}

fn people_in_sight(walk: Drill, known: Picture) {
  var names = List<Text>()
  for number, person in walk.now().people {
    if known.people[number] is not none {
      names.push("{walk.plan.people[number].name} ({appearance(person.activity)})")
    }
  }

  ui.text(if names.is_empty() { "Nobody is in sight." } else { "In sight: {names.join(", ")}" })
}

// Shows the latest messages, and dims those from earlier seconds. Whatever is new is shown whole,
// even if that takes rows from the map until her next key.
fn message_list(state: App) {
  var earlier = List<Run>(), fresh = paragraphs(state.walk, state.walk.time())
  for time in 0..state.walk.time() { earlier += paragraphs(state.walk, time) }
  if reply(state) is some(run) { earlier += replace(edit fresh, [run]) }

  ui.with_size(height: :fit, (columns, _) => {
    fresh_rows = wrapped(fresh, columns)
    rows = wrapped(earlier.last_items(message_rows), columns) + fresh_rows
    height = max(fresh_rows.size, message_rows)
    ui.column(height: :fixed(height), () => {
      for row in rows.last_items(height) { ui.styled_text(row, wraps: false) }
    })
  })
}

// The answer to a key that took no time.
fn reply(state: App) -> Run? {
  if state.advice is some(advice) {
    return Run {
      text: messages.way_out(state.walk.plan, advice.way),
      style: Style { color: :cyan },
    }
  }

  state.refusal.map(refusal => Run { text: refusal.message, style: Style { color: :yellow } })
}

// Each message has a row of its own, unless there are too many in this second.
fn paragraphs(walk: Drill, time: Second) -> List<Run> {
  var said = messages.at(walk, time)
  if said.size > message_rows { said = [said.join(" ")] }
  said.map(text => Run { text: "{clock(time)} {text}", style: Style { dim: time < walk.time() } })
}

fn wrapped(runs: [Run], columns: Size) -> List<List<Run>> {
  runs.flat_map(run => tui.wrap([run], columns))
}

fn picture(walk: Drill, advice: Advice?) -> Picture {
  // The map is given the people that she can see or has reported, and the doors and the ground as
  // she knows them.
  claim result.people.size == walk.plan.people.size and every number, spot in result.people {
    match spot {
      some(cell) => was_seen(walk.scenes, walk.views, number, walk.time())
        and cell == walk.now().people[number].cell
      none => not was_seen(walk.scenes, walk.views, number, walk.time())
    }
  }

  claim are_reported(walk.now(), result.reported)
  claim are_as_last_seen(result.shut_doors, walk.scenes, walk.views)
  claim result.statuses == walk.statuses[walk.time()][..]
    and result.in_view == walk.views[walk.time()]

  // Nothing is marked but the route that she has asked for.
  claim every cell: Cell {
    result.marked.has(cell) == (advice is some(given) and given.route.has(cell))
  }

  look = walk.now().look(walk.plan.floor)
  Picture {
    time: walk.time(),
    warden: walk.now().warden,
    focus: walk.now().warden,
    people: look.people,
    reported: look.reported,
    shut_doors: walk.thought_shut,
    in_view: look.in_view,
    statuses: walk.statuses[walk.time()],
    marked: if advice is some(given) { Set.of(given.route) } else { Set() },
  }
}
