// What `w` tells her, checked at any second of a drawn drill.
import ./drill { Drill }
import ./escape
import ./plain_escape { expected_way }
import ./sample_drills { any_floor, follow, walk_and_leave_late }

// A drill that's cut short at any second. On a generated floor, she may be far from an exit.
fn unfinished_walk(seed: u32) -> Drill {
  walk_and_leave_late(any_floor(seed), seed, Size(each(0, 5, 15, 30, 45)))
}

test "her advice is the quickest way out that she knows of" (seed: u32) {
  walk = unfinished_walk(seed)
  if walk.ending is not none { return }
  advice = escape.advice(walk)
  expect advice.way == expected_way(walk)
  expect advice.route.is_empty() == (advice.way is none)
}

test "if she follows her advice, she's out by that exit within the time that it gives" (seed: u32) {
  var walk = unfinished_walk(seed)
  if walk.ending is not none { return }
  (advice, start) = (escape.advice(walk), walk.time())
  way = advice.way else return
  expect advice.route[0] == walk.now().warden
  expect way.steps
    == advice.route.size - 1 + advice.route.count(cell => walk.thought_shut.has(cell))

  // On a longer walk than this, the radio may have news for her on the way.
  if way.steps > 46 { return }
  follow(edit walk, advice.route)
  expect walk.ending == :left(way.exit) and walk.time() <= start + way.steps
}

test "her advice is the review's, unless that rests on something that she couldn't know" (
  seed: u32,
) {
  walk = unfinished_walk(seed)
  (advice, time) = (escape.advice(walk), walk.time())
  if walk.ending is not none or walk.thought_shut != walk.now().shut_doors() { return }
  if advice.way is some(way) and way.steps > 46 { return }
  expect advice.way == escape.way_out(walk, time)
}
