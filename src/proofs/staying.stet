// Rule 7: what the claims on staying too long mean, in terms of what really happened.
part of review

spec fn broke_shut_doors_rule(walk: Drill, time: Second) -> Bool {
  first_counted(walk) <= time <= walk.last_second_inside()
    and was_done(walk, time)
    and (every earlier in first_counted(walk)..time { not was_done(walk, earlier) })
    and can_be_out_by(walk, time, walk.time() - 21)
}

spec fn broke_open_door_rule(walk: Drill, time: Second, delay: Int) -> Bool {
  first_counted(walk) <= time <= walk.last_second_inside()
    and was_floor_clear(walk, time)
    and (every earlier in first_counted(walk)..time { not was_floor_clear(walk, earlier) })
    and not was_every_door_shut(walk, time)
    and can_delay(walk, time, delay, walk.time() - 21)
}

spec fn was_done(walk: Drill, time: Int) -> Bool {
  was_floor_clear(walk, time) and was_every_door_shut(walk, time)
}

spec fn was_floor_clear(walk: Drill, time: Int) -> Bool {
  0 <= time < walk.scenes.size and every room in walk.plan.rooms { was_all_clear(walk, room, time) }
}

spec fn was_every_door_shut(walk: Drill, time: Int) -> Bool {
  0 <= time < walk.scenes.size and every cell, tile in walk.plan.floor.tiles {
    if tile is :door { walk.scenes[time].shut_since.has(cell) }
  }
}

spec fn had_a_lapse(walk: Drill, time: Int) -> Bool {
  0 < time < walk.scenes.size and any number in 0..walk.plan.people.size {
    was_reported(walk.scenes, number, time - 1) and not was_reported(walk.scenes, number, time)
  }
}

spec fn had_a_return(walk: Drill, time: Int) -> Bool {
  any stay: Stay {
    went_back_to(walk, stay, time)
      and every earlier in 0..time { not went_back_to(walk, stay, earlier) }
  }
}

// A `d` that ended at this time reached them there, after the radio had named that refuge's exit.
spec fn went_back_to(walk: Drill, stay: Stay, time: Int) -> Bool {
  was_at_risk(walk, stay, time - 1) and any noticed in walk.events {
    noticed.0 == time and noticed.1 is :sent_to_refuge(person, _) and person == stay.person
  }
}

spec fn was_at_risk(walk: Drill, stay: Stay, time: Int) -> Bool {
  walk.scenes.get(time) is some(scene)
    and scene.people.get(stay.person) is some(person)
    and person.activity == :at_refuge(stay.refuge)
    and walk.plan.refuges.get(stay.refuge) is some(refuge)
    and walk.plan.exits.get(refuge.exit) is some(exit)
    and exit.blocked_at is some(blocked_at)
    and blocked_at <= time + 45
}
