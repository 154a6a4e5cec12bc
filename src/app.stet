// The state of the interface.
import ./drill { Action, Drill, Refusal }
import ./plan { Plan }

pub data App {
  walk: Drill,
  // Why the last key did nothing.
  refusal: Refusal? = none,
}

pub fn App.new(take plan: Plan, seed: u32) -> App { App { walk: Drill.new(plan, seed) } }

pub fn App.act(edit self, action: Action) {
  @refusal = none
  @walk.act(action) catch refusal { @refusal = refusal }
}
