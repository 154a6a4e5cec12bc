// What the warden hears and notices, in words.
import ./drill { Drill, Event }
import ./escape { WayOut }
import ./plan { Plan, Second }
import ./radio
import ./occupant { Activity }

pub fn at(walk: Drill, time: Second) -> List<Text> {
  noticed = walk.events.filter(((when, _)) => when == time)
  noticed.map(((_, event)) => describe(walk.plan, event)) + radio.calls(walk.plan, time)
}

fn describe(plan: Plan, event: Event) -> Text {
  match event {
    :directed(person, some(exit)) =>
      "You send {plan.people[person].name} to {plan.exits[exit].name}."
    :directed(person, none) => "There's no exit that {plan.people[person].name} can reach in time."
    :sent_to_refuge(person, some(refuge)) =>
      "You send {plan.people[person].name} to the refuge by {plan.exit_serving(refuge).name}."
    :sent_to_refuge(person, none) => "There's no refuge for {plan.people[person].name}."
    :refused_to_leave(person) => "{plan.people[person].name} refuses to leave."
    :reported(person, cell) => "You report {plan.people[person].name}, in {plan.place_name(cell)}."
    :found_open(door) => "Someone has opened a door of {plan.place_name(door)}."
  }
}

pub fn way_out(plan: Plan, answer: WayOut?) -> Text {
  way = answer else return "You can't reach any exit in time."
  "Your way out is {plan.exits[way.exit].name}, {way.steps.with_noun("second", "seconds")} away."
}

pub table appearance(activity: Activity) -> Str {
  :staying            => "not leaving"
  :packing(_)         => "packing up"
  :wandering(_)       => "wandering"
  :leaving(_)         => "leaving"
  :fetching(_)        => "going back for a coat"
  :refusing           => "refusing"
  :going_to_refuge(_) => "going to a refuge"
  :at_refuge(_)       => "at a refuge"
  :stranded           => "stranded"
  :out(_, _)          => "out"
}
