// The state of the interface.
import ./drill { Action, Drill, Refusal }
import ./escape { Advice }
import ./floor { Cell }
import ./plan { Plan, Second, is_sound }
import ./review { Finding, Review }

pub type Dialog = briefing | stop

// A review, and her place in it.
pub data Debrief {
  review: Review,
  selected: Size = 0,
  time: Second,
  shows_map: Bool = false,
  // The middle of the replay's view, once she has moved it.
  moved_focus: Cell? = none,
}

pub fn Debrief.finding(self) -> read Finding { @review.findings[@selected] }

// Chooses a finding, and goes to its second and its place.
pub fn Debrief.select(edit self, index: Int) {
  @selected = index.clamp(0, @review.findings.size - 1)
  @time = @finding().time
  @moved_focus = none
}

pub fn Debrief.replay(edit self, seconds: Int) {
  @time = (@time + seconds).clamp(0, @review.flagged.size - 1)
}

pub data App {
  walk: Drill,
  seed: u32,
  // Why the last key did nothing.
  refusal: Refusal? = none,
  // Her way out, if the last key asked for it.
  advice: Advice? = none,
  dialog: Dialog? = :briefing,
  // This is none until the walk is over.
  debrief: Debrief? = none,
}

pub fn App.new(take plan: Plan, seed: u32) -> App {
  proved require is_sound(plan)

  App { walk: Drill.new(plan, seed), seed }
}

pub fn App.act(edit self, action: Action) {
  @refusal = none
  @walk.act(action) catch refusal { @refusal = refusal }
  if @walk.ending is not none { @start_review() }
}

pub fn App.ask_way_out(edit self) {
  // Rule 12: the drill is left as it was, and the review is made from that alone.
  claim identical(self, App { ..old self, refusal: none, advice: escape.advice(old @walk) })

  @refusal = none
  @advice = escape.advice(@walk)
}

pub fn App.start_review(edit self) {
  @dialog = none
  @debrief = Debrief { review: Review.of(@walk), time: @walk.time() }
}

pub fn App.walk_again(edit self) { self = App { ..App.new(@walk.plan, @seed), dialog: none } }
