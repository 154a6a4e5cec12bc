// The sample drills have to bring out every kind of finding. Otherwise a change to them could leave
// the checks of whole drills with nothing to check.
import ./leaving_checks { moments_in }
import ./plain_leaving { has_a_lapse, return_times }
import ./review { Review }
import ./sample_drills { closets, dawdle, fuss, potter, refuge_hall, small_with_refuges, warren }

test "the sample drills bring out every kind of finding" {
  reports =
    List.filled_by(200, number => Review.of(potter(warren(u32(number)), u32(number))).report())
  parts: List<Text> = [
    "did go in", "never all clear", "to be out by", "to get out at all", "left open", "Al left by",
  ]
  for part in parts { expect reports.count(report => report.contains(part)) >= 5 }
}

test "the closets bring out each way of staying too long" {
  reports = List.filled_by(200, number => {
    Review.of(dawdle(closets(u32(number)), u32(number), 89)).report()
  })

  parts: List<Text> = [
    "its doors were shut",
    "shut 1 door and",
    "doors and left by Up",
    "and left by Down",
  ]
  for part in parts {
    expect (part, reports.count(report => report.contains(part)) >= 5) == (part, true)
  }
}

test "the floors with refuges bring out each kind of report, and lapses" {
  walks = List.filled_by(200, number => fuss(small_with_refuges(u32(number)), u32(number), 90))
  reports = walks.map(walk => Review.of(walk).report())
  parts: List<Text> = [
    "refusing. You reported",
    "refuge. You reported",
    "stranded. You reported",
    "Up was blocked.",
    "could have been reentered",
    "could see or had reported",
  ]
  for part in parts {
    expect (part, reports.count(report => report.contains(part)) >= 5) == (part, true)
  }

  with_lapses = walks.filter(walk => walk.scenes.any(scene => has_a_lapse(walk, scene)))
  expect with_lapses.count(walk => Review.of(walk).report().contains("floor was clear")) >= 5
}

test "the hall with refuges brings out returns that move nobody, under both rules" {
  var reports = List<Text>()
  for seed in u32(0)..200 {
    walk = fuss(refuge_hall(seed), seed, 65)
    if return_times(walk).max() is some(time) and not has_a_lapse(walk, walk.scenes[time]) {
      reports += moments_in(Review.of(walk))
        .filter(each => each.time == time)
        .map(each => each.text)
    }
  }

  parts: List<Text> = ["its doors were shut", "shut 1 door and"]
  for part in parts {
    expect (part, reports.count(report => report.contains(part)) >= 5) == (part, true)
  }
}
