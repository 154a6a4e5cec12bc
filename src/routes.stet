// Shortest walks across a floor. Doors don't count, since anyone can open one as they pass.
import ./floor { Cell, Floor, are_adjacent, is_standable }

// How many steps each cell is from the goal. It's none where there's no way.
pub data Distances { goal: Cell, steps: List<Size?> }

pub fn Distances.from(self, cell: Cell) -> Size? { try @steps.get(cell) }

// Returns a cell that's one step nearer to the goal, if there is one.
pub fn Distances.next_step(self, floor: Floor, cell: Cell) -> Cell? {
  claim if result is some(next) { are_adjacent(floor, cell, next) }

  here = try @from(cell)
  for next in floor.neighbors(cell) {
    if @from(next) is some(there) and there < here { return next }
  }

  none
}

// Whether someone at `start` can be at `goal` after at most so many steps.
pub spec fn can_reach(floor: Floor, start: Int, goal: Int, steps: Int) -> Bool {
  decreases steps

  if steps <= 0 { return steps == 0 and start == goal }
  if start == goal { return true }
  is_standable(floor, start)
    and (can_reach(floor, start - floor.width, goal, steps - 1)
      or can_reach(floor, start + 1, goal, steps - 1)
      or can_reach(floor, start + floor.width, goal, steps - 1)
      or can_reach(floor, start - 1, goal, steps - 1))
}

pub fn distances_to(floor: Floor, goal: Cell) -> Distances {
  require 0 <= goal < floor.size()

  claim result.goal == goal and are_shortest(floor, result)

  var steps = List<Size?>.filled(floor.size(), none)
  var frontier: List<Cell> = [goal], distance: Size = 0
  steps[goal] = 0
  while not frontier.is_empty() {
    invariant leads_to(floor, steps, goal)
    invariant every cell in frontier { 0 <= cell < steps.size and steps[cell] == distance }
    invariant every cell in 0..steps.size {
      if steps[cell] is some(n) {
        n <= distance
          and if n == distance { frontier.has(cell) } else { is_settled(floor, steps, cell, n) }
      }
    }

    frontier = widen(floor, edit steps, frontier, distance + 1)
    distance += 1
  }

  Distances { goal, steps }
}

// Gives this distance to the cells beside the frontier that have none yet, and returns them.
fn widen(floor: Floor, edit steps: List<Size?>, frontier: [Cell], distance: Size) -> List<Cell> {
  require steps.size == floor.size()

  claim steps.size == floor.size()
  claim every cell in result { 0 <= cell < steps.size and steps[cell] == distance }
  claim has_grown(floor, old steps, steps, frontier, result, distance)
  claim every cell in frontier { is_surrounded(floor, steps, cell) }

  var reached = List<Cell>()
  for cell in frontier {
    neighbors = floor.neighbors(cell)
    for side, next in neighbors {
      invariant every i in 0..side { is_measured(floor, steps, neighbors[i]) }

      if floor.can_stand(next) and steps[next] is none {
        steps[next] = distance
        reached.push(next)
      }
    }
  }

  reached
}

pub spec fn are_shortest(floor: Floor, distances: Distances) -> Bool {
  leads_to(floor, distances.steps, distances.goal) and every cell in 0..distances.steps.size {
    if distances.steps[cell] is some(n) { is_settled(floor, distances.steps, cell, n) }
  }
}

pub spec fn is_within(steps: [Size?], cell: Int, limit: Int) -> Bool {
  0 <= cell < steps.size and steps[cell] is some(n) and n <= limit
}

// No distance is too short: each cell that has one is the goal, or is beside a nearer cell.
spec fn leads_to(floor: Floor, steps: [Size?], goal: Int) -> Bool {
  steps.size == floor.tiles.size and is_within(steps, goal, 0) and every cell in 0..steps.size {
    if cell != goal and steps[cell] is some(n) {
      is_standable(floor, cell)
        and (is_within(steps, cell - floor.width, n - 1)
          or is_within(steps, cell + 1, n - 1)
          or is_within(steps, cell + floor.width, n - 1)
          or is_within(steps, cell - 1, n - 1))
    }
  }
}

// No distance beside this cell is too long.
spec fn is_settled(floor: Floor, steps: [Size?], cell: Int, distance: Int) -> Bool {
  every next in 0..steps.size {
    if are_adjacent(floor, cell, next) and is_standable(floor, next) {
      is_within(steps, next, distance + 1)
    }
  }
}

spec fn is_measured(floor: Floor, steps: [Size?], cell: Int) -> Bool {
  if is_standable(floor, cell) { cell < steps.size and steps[cell] is not none }
}

spec fn is_surrounded(floor: Floor, steps: [Size?], cell: Int) -> Bool {
  is_measured(floor, steps, cell - floor.width)
    and is_measured(floor, steps, cell + 1)
    and is_measured(floor, steps, cell + floor.width)
    and is_measured(floor, steps, cell - 1)
}

spec fn has_grown(
  floor: Floor,
  before: [Size?],
  after: [Size?],
  frontier: [Int],
  reached: [Int],
  distance: Int,
) -> Bool {
  before.size == after.size and every cell in 0..after.size {
    after[cell] == before[cell]
      or (before[cell] is none
        and after[cell] is some(n)
        and n == distance
        and reached.has(cell)
        and is_standable(floor, cell)
        and any source in frontier { are_adjacent(floor, source, cell) })
  }
}

// The distances say exactly who can reach the goal in so many steps.
pub proof fn distances_are_exact(floor: Floor, distances: Distances, cell: Int, limit: Int) {
  require are_shortest(floor, distances)
  decreases limit

  claim is_within(distances.steps, cell, limit) == can_reach(floor, cell, distances.goal, limit)

  if limit > 0 {
    distances_are_exact(floor, distances, cell - floor.width, limit - 1)
    distances_are_exact(floor, distances, cell + 1, limit - 1)
    distances_are_exact(floor, distances, cell + floor.width, limit - 1)
    distances_are_exact(floor, distances, cell - 1, limit - 1)
  }
}
