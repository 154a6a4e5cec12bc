// The roll call, in words.
part of review

fn roll_call_findings(walk: Drill) -> List<Finding> {
  answers = call_roll(walk)
  List.filled_by(answers.size, number => account_for(walk, number, answers[number]))
}

fn account_for(walk: Drill, number: Size, answer: Answer) -> Finding {
  match answer.whereabouts {
    :safe(exit, time) => Finding {
      topic: :roll_call,
      text: "{answer.name} left by {walk.plan.exits[exit].name} at {clock(time)}.",
      is_fault: false,
      time,
      cells: [walk.plan.exits[exit].cell()],
    }
    :inside(cell) => Finding {
      topic: :roll_call,
      text: "{answer.name} {left_behind(walk, number)}",
      time: walk.time(),
      cells: [cell],
    }
  }
}

fn left_behind(walk: Drill, number: Size) -> Text {
  occupant = walk.now().people[number]
  contact: Text = match walk.sweep.evidence.last_seen[number] {
    some(sighting) => "You last saw them at {clock(sighting.time)}."
    none => "You never saw them."
  }

  "was still in {walk.plan.place_name(occupant.cell)}, {appearance(occupant.activity)}. {contact}"
}
