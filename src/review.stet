// What the learner is told after her walk.
import ./drill { Drill, has_status, was_all_clear, was_reported, was_seen }
import ./escape { WayOut, can_be_out_by, can_delay, can_leave }
import ./floor { Cell }
import ./messages { appearance }
import ./plan { Room, Second, clock }
import ./radio
import ./roll_call { Answer, call_roll }
import ./routes { distances_to }
import ./sweep { Status }

part proofs/staying, review/leaving, review/people, review/restarts, review/rooms, review/staying

pub table Topic | title: Str {
  leaving       | "Your way out"
  unseen        | "Unseen corners"
  reentry       | "Reentry"
  doors         | "Doors"
  roll_call     | "Roll call"
}

pub data Finding {
  topic: Topic,
  text: Text,
  is_fault: Bool = true,
  // The second to show on the map, and the cells to point out.
  time: Second,
  cells: List<Cell> = [],
}

pub data Review {
  findings: List<Finding>,
  // For each second, whether she was without an open exit.
  flagged: List<Bool>,
  // How many reports stood at the end.
  reported: Size,
}

pub fn Review.of(walk: Drill) -> Review {
  claim result.flagged == escape.flagged_steps(walk)

  flagged = escape.flagged_steps(walk)
  findings = leaving_findings(walk, flagged)
    + unseen_findings(walk)
    + reentry_findings(walk)
    + door_findings(walk)
    + roll_call_findings(walk)
  Review { findings, flagged, reported: walk.now().people.count(person => person.is_reported()) }
}

pub fn Review.verdict(self) -> Text {
  faults = @findings.count(finding => finding.is_fault)
  verdict: Text = if faults == 0 {
    "a clean sweep"
  } else {
    "{faults.with_noun("thing", "things")} to work on"
  }

  if @reported == 0 { verdict } else { "{verdict}, with {@reported} reported inside" }
}

pub fn Review.report(self) -> Text {
  var report = ""
  for group in @findings.chunks_by(finding => finding.topic) {
    report.add("\n{group[0].topic.title}\n")
    for finding in group { report.add("  {finding.sign()} {finding.text}\n") }
  }

  report
}

pub fn Finding.sign(self) -> Str {
  if @is_fault { "!" } else { "✓" }
}
