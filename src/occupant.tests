import ./helpers { after, perform, suite_cell }

// Returns the plan's first person, after the warden has waited for so many seconds.
fn after_waiting(seconds: Size, lines: Str) -> Occupant {
  after(".".repeat(seconds), lines).now().people[0]
}

test "someone who waits stays put" {
  expect after_waiting(60, "person k waits Ann").cell == suite_cell(1, 1)
}

test "someone who leaves takes the nearest exit, and leaves the door open" {
  walk = after(".".repeat(60), "person s leaves Ann")
  expect walk.now().people[0].activity is :out(1, _)
  expect walk.now().shut_since.keys() == [suite_cell(2, 3)]
}

test "someone who finds an exit blocked tries the next" {
  ann = after_waiting(60, "person s leaves Ann\nblock 2 at 0:00")
  expect ann.activity is :out(0, _) and ann.useless_exits == [1]
}

test "someone who wanders visits every room, and never leaves" {
  walk = after(".".repeat(300), "person k wanders Ann")
  places = Set<Text>.of(walk.scenes.map(scene => "{walk.plan.place_name(scene.people[0].cell)}"))
  expect places.keys().sorted() == ["Hall", "Kitchen", "Store"]
}

test "someone turns back at the exit for a coat, and stays there" {
  walk = after(".".repeat(90), "person k leaves Ann\ncoat k at s")
  expect walk.scenes.any(scene => scene.people[0].cell == suite_cell(1, 4))
  expect walk.now().people[0].cell == suite_cell(6, 1) and walk.now().people[0].activity is :staying
}

test "anyone who is directed leaves" {
  habit = each("waits", "wanders", "leaves")
  expect after("d", "person @ {habit} Ann").now().people[0].activity == :out(0, 1)
}

test "she sends people to the nearest exit that she doesn't know to be useless" {
  // Ann is directed at 0:07, and is seven steps from the east stairs.
  (blocked_at, exit) = each(("0:00", 0), ("0:13", 0), ("0:14", 1))
  walk = after(">>>>>>^d" + ".".repeat(12), "person s waits Ann\nblock 2 at {blocked_at}")
  expect walk.now().people[0].activity is :out(used, _) and used == exit
}

test "someone who can reach no exit in time is stranded" {
  walk = after(">^d", "person k waits Ann\nblock 1 at 0:04\nblock 2 at 0:09")
  expect walk.now().people[0].activity is :stranded and walk.events == [(3, :directed(0, none))]
}

test "someone who has turned back gives up the coat if she directs them again" {
  var walk = after(">^d.....", "person k waits Ann\ncoat k at s")
  expect walk.now().people[0].activity is :fetching(_)
  perform(edit walk, "d...")
  expect walk.now().people[0].activity is :out(0, _)
}
