import ./helpers { after, closing_hall, nias_hall, perform, robs_kitchen, suite_cell, walk_on }
import ./messages

// Returns the plan's first person, after the warden has waited for so many seconds.
fn after_waiting(seconds: Size, lines: Str) -> Occupant {
  after(".".repeat(seconds), lines).now().people[0]
}

test "someone who waits stays put" {
  expect after_waiting(60, "person k waits Ann").cell == suite_cell(1, 1)
}

test "someone who leaves takes the nearest exit, and leaves the door open" {
  walk = after(".".repeat(60), "person s leaves Ann")
  expect walk.now().people[0].activity is :out(1, _)
  expect walk.now().shut_since.keys() == [suite_cell(2, 3)]
}

test "someone who finds an exit blocked tries the next" {
  ann = after_waiting(60, "person s leaves Ann\nblock 2 at 0:00")
  expect ann.activity is :out(0, _) and ann.useless_exits == [1]
}

test "someone who wanders visits every room, and never leaves" {
  walk = after(".".repeat(300), "person k wanders Ann")
  places = Set<Text>.of(walk.scenes.map(scene => "{walk.plan.place_name(scene.people[0].cell)}"))
  expect places.keys().sorted() == ["Hall", "Kitchen", "Store"]
}

test "someone turns back at the exit for a coat, and stays there" {
  walk = after(".".repeat(90), "person k leaves Ann\ncoat k at s")
  expect walk.scenes.any(scene => scene.people[0].cell == suite_cell(1, 4))
  expect walk.now().people[0].cell == suite_cell(6, 1) and walk.now().people[0].activity is :staying
}

test "anyone who is directed leaves" {
  habit = each("waits", "wanders", "leaves")
  expect after("d", "person @ {habit} Ann").now().people[0].activity == :out(0, 1)
}

test "she sends people to the nearest exit that she doesn't know to be useless" {
  // Ann is directed at 0:07, and is seven steps from the east stairs.
  (blocked_at, exit) = each(("0:00", 0), ("0:13", 0), ("0:14", 1))
  walk = after(">>>>>>^d" + ".".repeat(12), "person s waits Ann\nblock 2 at {blocked_at}")
  expect walk.now().people[0].activity is :out(used, _) and used == exit
}

test "someone who can reach no exit in time is stranded" {
  walk = after(">^d", "person k waits Ann\nblock 1 at 0:04\nblock 2 at 0:09")
  expect walk.now().people[0].activity is :stranded and walk.events == [(3, :directed(0, none))]
}

test "someone who has turned back gives up the coat if she directs them again" {
  var walk = after(">^d.....", "person k waits Ann\ncoat k at s")
  expect walk.now().people[0].activity is :fetching(_)
  perform(edit walk, "d...")
  expect walk.now().people[0].activity is :out(0, _)
}

// Returns the first person's column, and how they look.
fn shown_after(plan: Str, keys: Str) -> (Int, Text) {
  walk = walk_on(plan, keys)
  person = walk.now().people[0]
  (walk.plan.floor.position(person.cell).0, messages.appearance(person.activity))
}

fn told_after(plan: Str, keys: Str) -> List<Text> { messages.at(walk_on(plan, keys), keys.size) }

test "until directed, someone who refuses or needs help is like someone who waits" {
  habit = each("refuses", "needs-help")
  (keys, others) = (">^" + ".".repeat(40), "refuge s by 2\nperson s wanders Bo")
  expect after(keys, "person k {habit} Ann\n{others}").scenes
    == after(keys, "person k waits Ann\n{others}").scenes
}

test "someone who refuses says so each time, and never moves" {
  expect told_after(robs_kitchen, each(">>d", ">>d.d")) == ["Rob Hale refuses to leave."]
  expect shown_after(robs_kitchen, each(">>d", ">>d.d.....")) == (5, "refusing")
}

test "someone who needs help walks to the nearest refuge, and stays there" {
  expect told_after(nias_hall, "d") == ["You send Nia Cole to the refuge by West stairs."]
  expect shown_after(nias_hall, "d") == (2, "going to a refuge")
  expect shown_after(nias_hall, each("d.", "d.d", "d" + ".".repeat(60))) == (1, "at a refuge")
}

test "someone who starts on a refuge is at it as soon as they're directed" {
  plan = nias_hall.replace("1W", "1.").replace("refuge W", "refuge N")
  expect shown_after(plan, ".") == (3, "not leaving")
  expect shown_after(plan, "d") == (3, "at a refuge")
  expect shown_after("{plan}\nblock 2 at 0:50", ".....d") == (3, "stranded")
}

test "of two refuges that are as near, they take the first listed" {
  (first, second, name) = each(("W by 1", "E by 2", "Up"), ("E by 2", "W by 1", "Down"))
  plan = "map\n#####\n1W@E2\n#####\nend\nexit 1 Up\nexit 2 Down\nperson @ needs-help Nia"
  expect told_after("{plan}\nrefuge {first}\nrefuge {second}", "d")
    == ["You send Nia to the refuge by {name}."]
}

test "directing them again chooses afresh, by what the radio had said when she spoke" {
  expect shown_after(nias_hall, "d...d") == (1, "at a refuge")
  expect told_after(nias_hall, "d....d") == ["You send Nia Cole to the refuge by East stairs."]
  expect shown_after(nias_hall, "d....d") == (2, "going to a refuge")
  expect shown_after(nias_hall, "....dd") == (3, "going to a refuge")
}

test "with no refuge to choose, they're stranded unless they're already at one" {
  expect told_after(closing_hall, "d") == ["There's no refuge for Nia Cole."]
  expect shown_after(closing_hall, "d..") == (3, "stranded")

  plan = "{nias_hall}\nblock 2 at 0:50"
  expect told_after(plan, each("d....d", "....dd")) == ["There's no refuge for Nia Cole."]
  expect shown_after(plan, "d....d") == (1, "at a refuge")
  expect shown_after(plan, "....dd") == (2, "stranded")
}
