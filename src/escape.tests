import ./helpers { after, robs_kitchen, two_way_hall, walk_on }

fn flagged_times(walk: Drill) -> List<Int> {
  flags = flagged_steps(walk)
  List<Int>.filled_by(flags.size, time => time).filter(time => flags[time])
}

test "nothing is flagged while an exit stays open" {
  expect flagged_times(after(">>>>>>>>....", "block 2 at 0:01")).is_empty()
}

test "the step that takes her too far is flagged, and so is each one after it" {
  walk = after(">>><<<", "block 1 at 0:06\nblock 2 at 0:00")
  expect walk.ending == :trapped and flagged_times(walk) == [3, 4, 5, 6]
  expect way_out(walk, 2) == WayOut { exit: 0, steps: 3 } and way_out(walk, 3) is none
}

test "leaving in the last second isn't flagged, but waiting through it is" {
  blocks = "block 1 at 0:03\nblock 2 at 0:03"
  expect flagged_times(after("..<", blocks)).is_empty()
  expect flagged_times(after("...", blocks)) == [3]
}

test "a plan may leave her no exit from the start" {
  expect flagged_times(after(".", "block 1 at 0:00\nblock 2 at 0:08")) == [0, 1]
}

test "the last chance to be on time allows for an exit that's blocked meanwhile" {
  expect last_chance(after(">>>>>>>>.....>"), 10) == 9
  expect last_chance(after(">>>>>>>>.....", "block 2 at 0:08"), 10) == 4
  expect last_chance(after(".<"), 0) is none
}

test "a step isn't flagged if someone then opens the door just in time for her" {
  // She shuts herself in with Ann, and sends her out first.
  lines = "person k waits Ann\nblock 1 at 0:12\nblock 2 at 0:00"
  walk = after(">^^^sd><vv<<", lines)
  expect walk.ending == :left(0) and flagged_times(walk).is_empty()
  expect way_out(walk, 7) is none and way_out(walk, 8) == WayOut { exit: 0, steps: 4 }
}

test "her advice is the quickest walk to an exit, and a shut door costs a second" {
  expect advice(walk_on(robs_kitchen, ">>>>s"))
    == Advice { way: WayOut { exit: 0, steps: 5 }, route: [12, 11, 10, 9, 8] }
}

test "her advice leaves out an exit that she knows she can't reach in time" {
  expect advice(walk_on(two_way_hall, "......")).way == WayOut { exit: 0, steps: 4 }
  expect advice(walk_on(two_way_hall, ".......")).way == WayOut { exit: 1, steps: 6 }
  expect advice(walk_on("{two_way_hall}\nblock 2 at 0:12", "......."))
    == Advice { way: none, route: [] }
}

test "her advice takes a door that was opened out of her sight as still shut" {
  // She's behind one shut door while Ann leaves by the other.
  plan = "map\n#########\n1.+.A+@.#\n#########\nend\nexit 1 Stairs\nperson A leaves Ann"
  walk = walk_on(plan, ".".repeat(40))
  expect way_out(walk, 40)?.steps == 7 and advice(walk).way?.steps == 8
  expect advice(walk_on(plan, ".".repeat(40) + "<")).way?.steps == 6
}

test "her advice doesn't give away a block before the radio mentions it" {
  // The west stairs are 50 steps away, and the east stairs 60.
  wall = "#".repeat(111)
  map = "map\n{wall}\n1{".".repeat(49)}@{".".repeat(59)}2\n{wall}\nend"
  plan = "{map}\nexit 1 West stairs\nexit 2 East stairs\nblock 1 at 0:46"
  expect way_out(walk_on(plan, ""), 0) == WayOut { exit: 1, steps: 60 }
  expect advice(walk_on(plan, "")).way == WayOut { exit: 0, steps: 50 }
  expect advice(walk_on(plan, ".")).way == WayOut { exit: 1, steps: 60 }
}
