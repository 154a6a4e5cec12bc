// The plain version of the roll call's line for someone who is inside, and of whether it's a fault.
import ./drill { Drill }
import ./messages { appearance }
import ./plain_doubt
import ./plain_escape { is_blocked }
import ./plan { clock }

pub fn expected_line(walk: Drill, views: [List<Bool>], number: Size) -> (Text, Bool) {
  (plan, person) = (walk.plan, walk.now().people[number])
  shown_as = appearance(person.activity)
  start = "{plan.people[number].name} was still in {plan.place_name(person.cell)}, {shown_as}."
  call = person.reported_at else {
    seen = walk.scenes.find_last_where(
      scene => plain_doubt.is_seen(plan.floor, walk.scenes, views, number, scene.time)
    ) else return ("{start} You never saw them.", true)
    return ("{start} You last saw them at {clock(seen)}.", true)
  }

  line = "{start} You reported them at {clock(call)}."
  for refuge in plan.refuges {
    exit = plan.exits[refuge.exit]
    if shown_as == "at a refuge"
        and refuge.cell() == person.cell
        and is_blocked(plan, exit.cell(), walk.time()) {
      return ("{line} {exit.name} was blocked.", true)
    }
  }

  (line, shown_as == "stranded")
}
