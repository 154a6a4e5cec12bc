import ./helpers { after }

fn flagged_times(walk: Drill) -> List<Int> {
  flags = flagged_steps(walk)
  List<Int>.filled_by(flags.size, time => time).filter(time => flags[time])
}

test "nothing is flagged while an exit stays open" {
  expect flagged_times(after(">>>>>>>>....", "block 2 at 0:01")).is_empty()
}

test "the step that takes her too far is flagged, and so is each one after it" {
  walk = after(">>><<<", "block 1 at 0:06\nblock 2 at 0:00")
  expect walk.ending == :trapped and flagged_times(walk) == [3, 4, 5, 6]
  expect way_out(walk, 2) == WayOut { exit: 0, steps: 3 } and way_out(walk, 3) is none
}

test "leaving in the last second isn't flagged, but waiting through it is" {
  blocks = "block 1 at 0:03\nblock 2 at 0:03"
  expect flagged_times(after("..<", blocks)).is_empty()
  expect flagged_times(after("...", blocks)) == [3]
}

test "a plan may leave her no exit from the start" {
  expect flagged_times(after(".", "block 1 at 0:00\nblock 2 at 0:08")) == [0, 1]
}

test "the last chance to be on time allows for an exit that's blocked meanwhile" {
  expect last_chance(after(">>>>>>>>.....>"), 10) == 9
  expect last_chance(after(">>>>>>>>.....", "block 2 at 0:08"), 10) == 4
  expect last_chance(after(".<"), 0) is none
}

test "a step isn't flagged if someone then opens the door just in time for her" {
  // She shuts herself in with Ann, and sends her out first.
  lines = "person k waits Ann\nblock 1 at 0:12\nblock 2 at 0:00"
  walk = after(">^^^sd><vv<<", lines)
  expect walk.ending == :left(0) and flagged_times(walk).is_empty()
  expect way_out(walk, 7) is none and way_out(walk, 8) == WayOut { exit: 0, steps: 4 }
}
