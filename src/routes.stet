// Quickest walks across a floor. An occupant opens doors in passing, so only the warden's walks
// have any shut doors to allow for.
import ./floor { Cell, Floor, are_adjacent, is_standable }

// How many steps each cell is from the goal. It's none where there's no way.
pub data Distances { goal: Cell, shut_doors: Set<Cell>, steps: List<Size?> }

pub fn Distances.from(self, cell: Cell) -> Size? { try @steps.get(cell) }

// Returns the next cell of a quickest walk to the goal, if there is one.
pub fn Distances.next_step(self, floor: Floor, cell: Cell) -> Cell? {
  claim if result is some(next) { are_adjacent(floor, cell, next) }
  claim if are_shortest(floor, self) and result is some(next) {
    next == @goal or is_standable(floor, next)
  }

  claim if are_shortest(floor, self) and @from(cell) is not none {
    if result is some(next) { @from(next) is not none } else { cell == @goal }
  }

  here = try @from(cell)
  for next in floor.neighbors(cell) {
    if @from(next) is some(there) and there + steps_to_cross(@shut_doors, cell) <= here {
      return next
    }
  }

  none
}

// Returns the cells of a quickest walk to the goal, with both of its ends.
pub fn Distances.route(self, floor: Floor, start: Cell) -> List<Cell> {
  claim if are_shortest(floor, self) and @from(start) is not none {
    is_unbroken(floor, result, start, @goal)
  }

  var cells: List<Cell> = [start]
  while @next_step(floor, cells[cells.size - 1]) is some(next) { cells.push(next) }

  cells
}

// Each step is from the ground to a cell beside it.
pub spec fn is_unbroken(floor: Floor, route: [Cell], start: Cell, goal: Cell) -> Bool {
  route.size > 0
    and route[0] == start
    and route[route.size - 1] == goal
    and every i in 1..route.size {
      is_standable(floor, route[i - 1]) and are_adjacent(floor, route[i - 1], route[i])
    }
}

// It takes a step to open a door, and another to go through it. Most searches are an occupant's,
// and it's much quicker for those to skip the lookup.
inline fn steps_to_cross(shut_doors: Set<Cell>, cell: Cell) -> Size {
  if not shut_doors.is_empty() and shut_doors.has(cell) { 2 } else { 1 }
}

// Whether someone at `start` can be at `goal` after at most so many steps.
pub spec fn can_reach(
  floor: Floor,
  shut_doors: Set<Cell>,
  start: Int,
  goal: Int,
  steps: Int,
) -> Bool {
  decreases steps

  if steps <= 0 { return steps == 0 and start == goal }
  if start == goal { return true }
  if not is_standable(floor, start) { return false }
  left = if shut_doors.has(start) { steps - 2 } else { steps - 1 }
  can_reach(floor, shut_doors, start - floor.width, goal, left)
    or can_reach(floor, shut_doors, start + 1, goal, left)
    or can_reach(floor, shut_doors, start + floor.width, goal, left)
    or can_reach(floor, shut_doors, start - 1, goal, left)
}

pub fn distances_to(floor: Floor, goal: Cell, take shut_doors: Set<Cell> = Set()) -> Distances {
  require 0 <= goal < floor.size()

  claim result.goal == goal and identical(result.shut_doors, old shut_doors)
  claim are_shortest(floor, result)

  var steps = List<Size?>.filled(floor.size(), none)
  var frontier: List<Cell> = [goal], distance: Size = 0
  steps[goal] = 0
  while not frontier.is_empty() {
    // No distance is too short, and those that are off the frontier are final.
    invariant leads_to(floor, shut_doors, steps, goal)
    invariant every cell in 0..steps.size {
      if steps[cell] is some(n) {
        n < distance + crossing(shut_doors, cell)
          and if n >= distance {
            frontier.has(cell)
          } else {
            is_settled(floor, shut_doors, steps, cell, n)
          }
      }
    }

    frontier = widen(floor, shut_doors, edit steps, frontier, distance)
    distance += 1
  }

  Distances { goal, shut_doors, steps }
}

// Measures the cells beside those that are at this distance, and returns the next frontier. A shut
// door is a step further than its neighbors, so it stays on the frontier for a second round.
fn widen(
  floor: Floor,
  shut_doors: Set<Cell>,
  edit steps: List<Size?>,
  frontier: [Cell],
  distance: Size,
) -> List<Cell> {
  require steps.size == floor.size()
  proved require is_frontier(steps, frontier, distance)

  claim steps.size == floor.size()
  claim is_frontier(steps, result, distance + 1)
  claim has_grown(floor, shut_doors, old steps, steps, result, distance)
  claim every cell in frontier {
    if (old steps)[cell] == distance { is_surrounded(floor, steps, cell) } else { result.has(cell) }
  }

  var reached = List<Cell>()
  reached.reserve(frontier.size * 2)
  for cell in frontier {
    if steps[cell] != distance {
      reached.push(cell)
      continue
    }

    neighbors = floor.neighbors(cell)
    for side, next in neighbors {
      invariant every i in 0..side { is_measured(floor, steps, neighbors[i]) }

      if steps.get(next) is some(none) and floor.can_stand(next) {
        steps[next] = distance + steps_to_cross(shut_doors, next)
        reached.push(next)
      }
    }
  }

  reached
}

pub spec fn are_shortest(floor: Floor, distances: Distances) -> Bool {
  leads_to(floor, distances.shut_doors, distances.steps, distances.goal)
    and every cell in 0..distances.steps.size {
      if distances.steps[cell] is some(n) {
        is_settled(floor, distances.shut_doors, distances.steps, cell, n)
      }
    }
}

pub spec fn is_within(steps: [Size?], cell: Int, limit: Int) -> Bool {
  0 <= cell < steps.size and steps[cell] is some(n) and n <= limit
}

spec fn crossing(shut_doors: Set<Cell>, cell: Cell) -> Int {
  if shut_doors.has(cell) { 2 } else { 1 }
}

spec fn is_frontier(steps: [Size?], frontier: [Cell], distance: Int) -> Bool {
  every cell in frontier {
    0 <= cell < steps.size and steps[cell] is some(n) and distance <= n <= distance + 1
  }
}

// No distance is too short: each cell that has one is the goal, or is beside a nearer cell.
spec fn leads_to(floor: Floor, shut_doors: Set<Cell>, steps: [Size?], goal: Int) -> Bool {
  steps.size == floor.tiles.size and is_within(steps, goal, 0) and every cell in 0..steps.size {
    if cell != goal and steps[cell] is some(n) {
      is_standable(floor, cell) and is_beside(floor, steps, cell, n - crossing(shut_doors, cell))
    }
  }
}

// Whether a neighbor of this cell is within so many steps of the goal.
spec fn is_beside(floor: Floor, steps: [Size?], cell: Int, limit: Int) -> Bool {
  is_within(steps, cell - floor.width, limit)
    or is_within(steps, cell + 1, limit)
    or is_within(steps, cell + floor.width, limit)
    or is_within(steps, cell - 1, limit)
}

// No distance beside this cell is too long.
spec fn is_settled(
  floor: Floor,
  shut_doors: Set<Cell>,
  steps: [Size?],
  cell: Int,
  distance: Int,
) -> Bool {
  every next in 0..steps.size {
    if are_adjacent(floor, cell, next) and is_standable(floor, next) {
      is_within(steps, next, distance + crossing(shut_doors, next))
    }
  }
}

spec fn is_measured(floor: Floor, steps: [Size?], cell: Int) -> Bool {
  if is_standable(floor, cell) { cell < steps.size and steps[cell] is not none }
}

spec fn is_surrounded(floor: Floor, steps: [Size?], cell: Int) -> Bool {
  is_measured(floor, steps, cell - floor.width)
    and is_measured(floor, steps, cell + 1)
    and is_measured(floor, steps, cell + floor.width)
    and is_measured(floor, steps, cell - 1)
}

spec fn has_grown(
  floor: Floor,
  shut_doors: Set<Cell>,
  before: [Size?],
  after: [Size?],
  reached: [Int],
  distance: Int,
) -> Bool {
  before.size == after.size and every cell in 0..after.size {
    after[cell] == before[cell]
      or (before[cell] is none
        and after[cell] is some(n)
        and n == distance + crossing(shut_doors, cell)
        and reached.has(cell)
        and is_standable(floor, cell)
        and is_beside(floor, before, cell, distance))
  }
}

// The distances say exactly who can reach the goal in so many steps.
pub proof fn distances_are_exact(floor: Floor, distances: Distances, cell: Int, limit: Int) {
  require are_shortest(floor, distances)
  decreases limit

  claim is_within(distances.steps, cell, limit)
    == can_reach(floor, distances.shut_doors, cell, distances.goal, limit)

  if limit > 0 and is_standable(floor, cell) {
    left = limit - crossing(distances.shut_doors, cell)
    distances_are_exact(floor, distances, cell - floor.width, left)
    distances_are_exact(floor, distances, cell + 1, left)
    distances_are_exact(floor, distances, cell + floor.width, left)
    distances_are_exact(floor, distances, cell - 1, left)
  }
}
