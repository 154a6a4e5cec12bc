// The plain version of whose reports stand, worked out from when she called and what was in view.
import ./drill { Drill }
import ./messages { appearance }
import ./plan { Second }

// For each second and each person, returns the time of their report if one stands.
pub fn standing(walk: Drill, views: [List<Bool>]) -> List<List<Second?>> {
  var reports: List<List<Second?>> = [List.filled(walk.plan.people.size, none)]
  for time in 1..walk.scenes.size {
    has_called = walk.events.any(((when, event)) => when == time and event is :reported(_, _))
    var latest = copy reports[time - 1]
    for number, before in walk.scenes[time - 1].people {
      if before.cell != walk.scenes[time].people[number].cell {
        latest[number] = none
      } else if has_called
          and latest[number] is none
          and views[time - 1][before.cell]
          and is_staying_inside(appearance(before.activity)) {
        latest[number] = Second(time)
      }
    }

    reports.push(latest)
  }

  reports
}

pub fn is_staying_inside(shown_as: Str) -> Bool {
  shown_as is "refusing" | "at a refuge" | "stranded"
}
