// How her own walk ended, and the moments when she should have left.
part of review

fn leaving_findings(walk: Drill, flagged: [Bool]) -> List<Finding> {
  var findings: List<Finding> = [outcome(walk)]
  if stayed_too_long(walk) is some(finding) { findings.push(finding) }
  if overtime(walk) is some(finding) { findings.push(finding) }
  if flagged.find(true) is some(first) { findings += cut_off(walk, first) }
  findings
}

fn outcome(walk: Drill) -> Finding {
  time = walk.time()
  place = walk.plan.place_name(walk.now().warden)
  text: Text = match walk.ending {
    some(:left(_)) => "You left by {place} at {clock(time)}."
    some(:trapped) => "At {clock(time)} every exit was blocked, and you were still in {place}."
    none => "You stopped the drill at {clock(time)}, in {place}."
  }

  Finding { topic: :leaving, text, is_fault: walk.ending is not some(:left(_)), time }
}

fn overtime(walk: Drill) -> Finding? {
  claim (result is not none)
    == (walk.plan.time_allowed is some(allowed) and allowed <= walk.last_second_inside())

  // It names the last second from which she could have been out in time, if there was one.
  claim if result is some(finding) and walk.plan.time_allowed is some(allowed) {
    finding.is_fault and every time in 0..=walk.last_second_inside() {
      if can_be_out_by(walk, time, allowed) {
        time <= finding.time and can_be_out_by(walk, finding.time, allowed)
      }
    }
  }

  allowed = try walk.plan.time_allowed
  if walk.last_second_inside() < allowed { return none }
  time = escape.last_chance(walk, allowed) else {
    text = "Nobody could have left within the {clock(allowed)} that this plan allows."
    return Finding { topic: :leaving, text, time: 0 }
  }

  missed_chance(walk, time, "be out by {clock(allowed)}")
}

// Every step after the first that's flagged is flagged too.
fn cut_off(walk: Drill, first: Second) -> List<Finding> {
  claim result.last() is some(step) and step.is_fault and step.time == first
  claim if first > 0 {
    result[0].is_fault and result[0].time == first - 1 and can_leave(walk, first - 1)
  }

  cells = walk.scenes[first..].map(scene => scene.warden)
  if first == 0 {
    text = "This plan left you without an open exit from the start."
    return [Finding { topic: :leaving, text, time: first, cells }]
  }

  later = walk.time() - first
  var text = "Your step at {clock(first)} left you without an open exit that you could reach."
  if later > 0 {
    text.add(" So did the {later.with_noun("step", "steps")} after it.")
  }

  [
    missed_chance(walk, first - 1, "get out at all"),
    Finding { topic: :leaving, text, time: first, cells },
  ]
}

fn missed_chance(walk: Drill, time: Second, aim: Str) -> Finding {
  way = escape.way_out(walk, time) else panic("she had a way out then")
  should_have_left(walk, time, way, "That was your last chance to {aim}")
}

// The finding points out the route that she should have taken, and any doors to shut first.
fn should_have_left(
  walk: Drill,
  time: Second,
  way: WayOut,
  reason: Str,
  doors: [Cell] = [],
) -> Finding {
  exit = walk.plan.exits[way.exit]
  route = escape.route(walk, exit, time)
  chore: Text = if doors.is_empty() {
    ""
  } else {
    "shut {doors.size.with_noun("door", "doors")} and "
  }

  text = "At {clock(time)} you should have {chore}left by {exit.name}. {reason}."
  Finding { topic: :leaving, text, time, cells: route + doors.filter(door => not route.has(door)) }
}
