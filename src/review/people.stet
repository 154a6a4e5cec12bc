// The roll call, in words.
part of review

fn roll_call_findings(walk: Drill) -> List<Finding> {
  answers = call_roll(walk)
  List.filled_by(answers.size, number => account_for(walk, number, answers[number]))
}

fn account_for(walk: Drill, number: Size, answer: Answer) -> Finding {
  match answer.whereabouts {
    :safe(exit, time) => Finding {
      topic: :roll_call,
      text: "{answer.name} left by {walk.plan.exits[exit].name} at {clock(time)}.",
      is_fault: false,
      time,
      cells: [walk.plan.exits[exit].cell()],
    }
    :inside(cell, reported_at) => {
      activity = walk.now().people[number].activity
      var text = "{answer.name} was still in {walk.plan.place_name(cell)}, {appearance(activity)}. {last_contact(walk, number, reported_at)}"
      var is_fault = reported_at is none or activity is :stranded
      if reported_at is not none and activity is :at_refuge(refuge) {
        exit = walk.plan.exit_serving(refuge)
        if not exit.is_open(walk.time()) {
          text.add(" {exit.name} was blocked.")
          is_fault = true
        }
      }

      Finding { topic: :roll_call, text, is_fault, time: walk.time(), cells: [cell] }
    }
  }
}

// A report only lapses after she has directed someone that she can see. So once it has, she last
// located them by sight.
fn last_contact(walk: Drill, number: Size, reported_at: Second?) -> Text {
  if reported_at is some(time) { return "You reported them at {clock(time)}." }
  match walk.sweep.evidence.last_located[number] {
    some(sighting) => "You last saw them at {clock(sighting.time)}."
    none => "You never saw them."
  }
}
