// What holds of every drill, from the alarm to its latest second.
part of drill

// Each scene is possible, and follows from the one before it.
pub spec fn is_a_history(plan: Plan, scenes: [Scene]) -> Bool {
  every time, scene in scenes {
    scene.time == time
      and is_possible(plan, scene)
      and if time > 0 { follows(plan, scenes[time - 1], scene) }
  }
}

// Nobody is missing or out of character, or in a wall, the furniture or a shut door.
pub spec fn is_possible(plan: Plan, scene: Scene) -> Bool {
  scene.people.size == plan.people.size
    and (is_standable(plan.floor, scene.warden)
      or any exit in plan.exits { exit.cell() == scene.warden })
    and not scene.shut_since.has(scene.warden)
    and (every person in scene.people {
      is_in_place(plan, scene.time, person) and not scene.shut_since.has(person.cell)
    })
    and are_in_character(plan, scene.people)
    and every door, since in scene.shut_since {
      plan.floor.tile(door) is :door and since <= scene.time
    }
}

pub spec fn are_in_character(plan: Plan, people: [Occupant]) -> Bool {
  people.size == plan.people.size
    and every number, person in people { is_in_character(plan.people[number], person) }
}

// Everyone's move is lawful, and a door keeps its time for as long as it stays shut.
pub spec fn follows(plan: Plan, before: Scene, after: Scene) -> Bool {
  after.people.size == before.people.size
    and is_lawful_move(plan, before.time, before.warden, after.warden)
    and not before.shut_since.has(after.warden)
    and (every number, person in after.people {
      goes_on(plan, before.time, before.people[number], person)
    })
    and every door, since in after.shut_since {
      since == (before.shut_since.get(door) else after.time)
    }
}

// Someone who is out stays out, and is down as leaving in the second that they did.
pub spec fn goes_on(plan: Plan, time: Second, before: Occupant, after: Occupant) -> Bool {
  is_lawful_move(plan, time, before.cell, after.cell)
    and if before.is_inside() {
      if after.activity is :out(_, since) { since == time + 1 }
    } else {
      after == before
    }
}
