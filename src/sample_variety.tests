// The sample drills have to bring out every kind of finding. Otherwise a change to them could leave
// the checks of whole drills with nothing to check.
import ./drill { Drill }
import ./leaving_checks { moments_in }
import ./plain_leaving { has_a_lapse, return_times }
import ./review { Review }
import ./sample_drills {
  closets, refuge_hall, small_with_refuges, walk_and_leave_late, walk_and_report, walk_and_stay,
  warren,
}

fn samples(walk_for: fn(u32) -> Drill) -> List<Drill> {
  List.filled_by(200, seed => walk_for(u32(seed)))
}

fn reports_of(walks: [Drill]) -> List<Text> { walks.map(walk => Review.of(walk).report()) }

// Each part has to be in at least five of the texts.
fn expect_often(texts: [Text], parts: [Str]) {
  for part in parts {
    expect (part, texts.count(text => text.contains(part)) >= 5) == (part, true)
  }
}

test "the sample drills bring out every kind of finding" {
  expect_often(reports_of(samples(seed => walk_and_leave_late(warren(seed), seed))), [
    "did go in", "never all clear", "to be out by", "to get out at all", "left open", "Al left by",
  ])
}

test "the closets bring out each way of staying too long" {
  expect_often(reports_of(samples(seed => walk_and_stay(closets(seed), seed, 89))), [
    "its doors were shut",
    "shut 1 door and",
    "doors and left by Up",
    "and left by Down",
  ])
}

test "the floors with refuges bring out each kind of report, and lapses" {
  walks = samples(seed => walk_and_report(small_with_refuges(seed), seed, 90))
  expect_often(reports_of(walks), [
    "refusing. You reported",
    "refuge. You reported",
    "stranded. You reported",
    "Up was blocked.",
    "could have been reentered",
    "could see or had reported",
  ])

  with_lapses = walks.filter(walk => walk.scenes.any(scene => has_a_lapse(walk, scene)))
  expect_often(reports_of(with_lapses), ["floor was clear"])
}

test "the hall with refuges brings out returns that move nobody, under both rules" {
  var texts = List<Text>()
  for walk in samples(seed => walk_and_report(refuge_hall(seed), seed, 65)) {
    if return_times(walk).max() is some(time) and not has_a_lapse(walk, walk.scenes[time]) {
      texts += moments_in(Review.of(walk)).filter(each => each.time == time).map(each => each.text)
    }
  }

  expect_often(texts, ["its doors were shut", "shut 1 door and"])
}
