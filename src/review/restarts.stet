// What restarts the clock on staying too long: a report that lapses, or her return to someone at a
// refuge.
part of review

// Both rules ignore the seconds before this one.
fn first_counted(walk: Drill) -> Second {
  claim result == 0 or had_a_lapse(walk, result) or had_a_return(walk, result)
  claim every later in result + 1..walk.scenes.size {
    not had_a_lapse(walk, later) and not had_a_return(walk, later)
  }

  max(latest_lapse(walk), latest_return(walk))
}

// Returns the latest second in which a report lapsed, or else the alarm.
fn latest_lapse(walk: Drill) -> Second {
  claim result < walk.scenes.size and (result == 0 or had_a_lapse(walk, result))
  claim every later in result + 1..walk.scenes.size { not had_a_lapse(walk, later) }

  for time in reverse 1..walk.scenes.size {
    for number, person in walk.scenes[time].people {
      if walk.scenes[time - 1].people[number].is_reported() and not person.is_reported() {
        return time
      }
    }
  }

  0
}

// A person, and the refuge that they're at.
data Stay { person: Size, refuge: Size }

// Returns the time of her latest return, or else the alarm. Only the first counts for each person
// at each refuge, so that repeating `d` buys no time.
fn latest_return(walk: Drill) -> Second {
  claim result == 0 or had_a_return(walk, result)
  claim every later in result + 1..walk.scenes.size { not had_a_return(walk, later) }

  var times = Map<Stay, Second>()
  for at, (time, event) in walk.events {
    invariant every stay, first in times { went_back_to(walk, stay, first) }
    invariant every done in 0..at {
      every stay: Stay {
        if walk.events[done].1 is :sent_to_refuge(sent, _)
            and sent == stay.person
            and was_at_risk(walk, stay, walk.events[done].0 - 1) {
          times.get(stay) is some(first) and first <= walk.events[done].0
        }
      }
    }

    :sent_to_refuge(person, _) = event else continue
    :at_refuge(refuge) = walk.scenes[time - 1].people[person].activity else continue
    if radio.news_of(walk.plan.exit_serving(refuge), time - 1) is :open { continue }
    stay = Stay { person, refuge }
    times[stay] = min(times.get(stay) else time, time)
  }

  times.values().max() else 0
}
