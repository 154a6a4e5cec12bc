import ./plan_file

test "any seed gives a plan with rooms, people, a coat and three exits that close" (seed: u32) {
  plan = plan_file.parse(plan_text(seed))
  expect plan.floor.width == 39 and plan.floor.height() == 17
  expect 9 <= plan.rooms.size <= 11 and not plan.rooms.any(room => room.name.starts_with("Unnamed"))
  expect 7 <= plan.people.size <= 10 and plan.people.count(person => person.coat is not none) == 1
  expect plan.exits.count(exit => exit.blocked_at is not none) == 3

  allowed = plan.time_allowed else panic("no time is allowed")
  expect plan.exits.count(exit => exit.is_open(allowed)) == 1
}

test "any seed gives a refuge near each exit, and one person of each kind who stays" (seed: u32) {
  plan = plan_file.parse(plan_text(seed))
  expect plan.refuges.map(refuge => refuge.exit) == [0, 1, 2]
  for refuge in plan.refuges {
    expect plan.exits[refuge.exit].steps_from(refuge.cell()) <= 3
  }

  expect plan.people.count(person => person.habit is :refuses) == 1
  expect plan.people.count(person => person.habit is :needs_help) == 1

  // Their place in the list mustn't give them away.
  expect plan.people.map(person => person.name).is_sorted()
}

test "a seed always gives the same floor, and another gives a different one" {
  expect plan_text(1) == plan_text(1)
  expect plan_file.parse(plan_text(1)).floor != plan_file.parse(plan_text(2)).floor
}
