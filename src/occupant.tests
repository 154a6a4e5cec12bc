import ./helpers { after, suite_cell }

// Returns the plan's first person, after the warden has waited for so many seconds.
fn after_waiting(seconds: Size, lines: Str) -> Occupant {
  after(".".repeat(seconds), lines).now().people[0]
}

test "someone who waits stays put" {
  expect after_waiting(60, "person k waits Ann").cell == suite_cell(1, 1)
}

test "someone who leaves takes the nearest exit, and leaves the door open" {
  walk = after(".".repeat(60), "person s leaves Ann")
  expect walk.now().people[0].activity is :out(1, _)
  expect walk.now().shut_since.keys() == [suite_cell(2, 3)]
}

test "someone who finds an exit blocked tries the next" {
  ann = after_waiting(60, "person s leaves Ann\nblock 2 at 0:00")
  expect ann.activity is :out(0, _) and ann.useless_exits == [1]
}

test "someone who wanders visits every room, and never leaves" {
  walk = after(".".repeat(300), "person k wanders Ann")
  places = Set<Text>.of(walk.scenes.map(scene => "{walk.plan.place_name(scene.people[0].cell)}"))
  expect places.keys().sorted() == ["Hall", "Kitchen", "Store"]
}

test "someone turns back at the exit for a coat, and stays there" {
  walk = after(".".repeat(90), "person k leaves Ann\ncoat k at s")
  expect walk.scenes.any(scene => scene.people[0].cell == suite_cell(1, 4))
  expect walk.now().people[0].cell == suite_cell(6, 1) and walk.now().people[0].activity is :staying
}
