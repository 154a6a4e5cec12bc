const office = Floor.from_drawing([
  "#######",
  "#.=.#.#",
  "#.+.#.#",
  "#######",
])

test "a route goes around a desk and through a door" {
  distances = distances_to(office, 8)
  expect [8, 15, 16, 17, 10].map(cell => distances.from(cell)) == [0, 1, 2, 3, 4]
  expect distances.next_step(office, 10) == 17
}

test "there's no step from the goal, a desk, a sealed room or off the grid" {
  expect distances_to(office, 8).next_step(office, each(8, 9, 12, -1, 28)) is none
}

test "a shut door is a step longer, so a route may go round it" {
  hall = Floor.from_drawing(["#######", "#.+++.#", "#.....#", "#######"])
  expect distances_to(hall, 8, Set.of([9])).from(12) == 5
  distances = distances_to(hall, 8, Set.of([9, 10, 11]))
  expect distances.from(12) == 6 and distances.next_step(hall, 12) == 19
}
