// The plain version of rules 1 and 2, worked out afresh from what really happened. It follows each
// person apart from the others, and uses neither `Scene.look` nor the times that doors were shut.
import ./drill { Scene }
import ./floor { Cell, Floor }
import ./sweep { Status }

// Returns each cell's status in the last of these scenes. There's a view for each scene.
pub fn statuses(floor: Floor, scenes: [Scene], views: [List<Bool>]) -> List<Status> {
  watched = watched_cells(scenes, views)

  // Someone that she has never seen could have begun anywhere.
  places = List<Cell>.filled_by(floor.size(), cell => cell).filter(cell => is_ground(floor, cell))
  var doubtful = roam(floor, places.filter(cell => not watched[0][cell]), watched[1..])
  var reported = Set<Cell>()
  for person, occupant in scenes[scenes.size - 1].people {
    if occupant.reported_at is some(call) {
      reported.add(scenes[call - 1].people[person].cell)
      continue
    }

    time = scenes.find_last_where(scene => is_seen(floor, scenes, views, person, scene.time))
      else continue
    cell = scenes[time].people[person].cell
    if is_ground(floor, cell) { doubtful.add_all(roam(floor, [cell], watched[time + 1..])) }
  }

  List.filled_by(floor.size(), cell => {
    if not views[..scenes.size].any(view => view[cell]) { return :unseen }
    if doubtful.has(cell) { :doubtful } else if reported.has(cell) { :reported } else { :clear }
  })
}

// Someone who leaves shows on the exit only in the second that they step onto it.
pub fn is_seen(
  floor: Floor,
  scenes: [Scene],
  views: [List<Bool>],
  person: Size,
  time: Size,
) -> Bool {
  has_gone = time > 0 and floor.tiles[scenes[time - 1].people[person].cell] is :exit
  views[time][scenes[time].people[person].cell] and not has_gone
}

// For each second, the cells where she'd have known of anyone. Those are the cells in view, and the
// doorways whose doors stayed shut until she saw them.
fn watched_cells(scenes: [Scene], views: [List<Bool>]) -> List<List<Bool>> {
  var watched = copy views[..scenes.size], vouched_for = Set<Cell>()
  for time, scene in reverse scenes {
    vouched_for.extend(scene.shut_since.keys().filter(door => views[time][door]))
    vouched_for.retain(door => scene.shut_since.has(door))
    for door in vouched_for { watched[time][door] = true }
  }

  watched
}

// Where someone who sets off from one of these cells could be, after keeping out of her sight.
fn roam(floor: Floor, starts: [Cell], watched: [List<Bool>]) -> Set<Cell> {
  var cells = Set.of(starts)
  for is_watched in watched {
    for cell in replace(edit cells, Set()) {
      for next in [cell, cell - 1, cell + 1, cell - floor.width, cell + floor.width] {
        if is_ground(floor, next) and not is_watched[next] { cells.add(next) }
      }
    }
  }

  cells
}

fn is_ground(floor: Floor, cell: Cell) -> Bool { floor.tiles[cell] is :carpet | :door }
