// What the warden is told about the exits. Occupants have no radios.
import ./plan { Exit, Plan, Second, clock }

// How long before an exit is blocked she hears of it.
const warning_time = 45

pub type ExitNews = open | closing(Second) | blocked

pub fn news_of(exit: Exit, time: Second) -> ExitNews {
  claim (result is :blocked) == not exit.is_open(time)

  // She hears of a block 45 seconds ahead. Until then, the exit is like one that stays open.
  claim (result is :open) == if exit.blocked_at is some(since) { since > time + 45 } else { true }
  claim if result is :closing(since) { exit.blocked_at == since }

  blocked_at = exit.blocked_at else return :open
  if time >= blocked_at {
    :blocked
  } else if blocked_at - time <= warning_time {
    :closing(blocked_at)
  } else {
    :open
  }
}

// Whether she knows by now that someone who is so many steps from this exit won't get through it.
pub fn rules_out(exit: Exit, time: Second, steps: Size) -> Bool {
  news_of(exit, time) is not :open and not exit.lets_through(time, steps)
}

// Returns what's said in this second.
pub fn calls(plan: Plan, time: Second) -> List<Text> {
  var said = List<Text>()
  for exit in plan.exits {
    news = news_of(exit, time)
    if time > 0 and news == news_of(exit, time - 1) { continue }
    match news {
      :open => {}
      :closing(blocked_at) =>
        said.push("Radio: {exit.name} will be blocked at {clock(blocked_at)}.")
      :blocked => said.push("Radio: {exit.name} now blocked.")
    }
  }

  if time == plan.time_allowed {
    said.push("Radio: time is up. Leave now, whatever is unchecked.")
  }

  said
}
