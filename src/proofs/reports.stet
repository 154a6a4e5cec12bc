// Rule 9: anyone reported is exactly where she saw them when she called, and isn't out.
part of drill

pub spec fn are_reports_true(scenes: [Scene], views: [List<Bool>]) -> Bool {
  every time, scene in scenes { has_true_reports(scenes, views, time, scene.people) }
}

// These are the people at this time. A report is dated a second after the look that it came from.
pub spec fn has_true_reports(
  scenes: [Scene],
  views: [List<Bool>],
  time: Int,
  people: [Occupant],
) -> Bool {
  every number, person in people {
    if person.reported_at is some(call) {
      call <= time
        and was_seen(scenes, views, number, call - 1)
        and person.cell == scenes[call - 1].people[number].cell
        and person.activity is not :out(_, _)
    }
  }
}
