// Plays whole drills, with careful and random wardens on every kind of sample floor, and runs all
// the checks on each. The checks are in the *_checks files, and what they expect in the plain_*
// ones.
import ./careful_warden
import ./drill { Drill }
import ./leaving_checks { check_flags, check_moments }
import ./plain_sight
import ./plan_file
import ./review { Review }
import ./review_checks {
  check_cells_reviewed, check_doors, check_praise, check_reentries, check_roll,
}
import ./sample_drills {
  generated, jumbled, small_with_refuges, walk_and_leave_late, walk_and_report, walk_carelessly,
  warren,
}
import ./walk_checks {
  check_clear_cells, check_refuges, check_reports, check_statuses, check_trail,
}

const sample_plan: [u8] = embed "../plans/east-wing.plan"

fn check_rules(walk: Drill) {
  review = Review.of(walk)
  views = walk.scenes.map(scene => plain_sight.places_in_view(walk.plan.floor, scene))
  check_reports(walk, views)
  check_refuges(walk)
  check_clear_cells(walk)
  check_statuses(walk, views)
  check_flags(walk, review)
  check_moments(walk, review)
  check_cells_reviewed(walk, review)
  check_reentries(walk, review)
  check_doors(walk, review)
  check_roll(walk, review, views)
  check_praise(walk, review)
  check_trail(walk, walk.scenes.map(scene => scene.warden))
  for number in 0..walk.plan.people.size {
    check_trail(walk, walk.scenes.map(scene => scene.people[number].cell))
  }
}

test "the rules hold for a careful warden" {
  for seed in u32(0)..20 {
    check_rules(careful_warden.play(Drill.new(generated(seed), seed)))
  }
}

test "the rules hold for a careful warden who stays on" {
  for seed in u32(0)..8 {
    var walk = careful_warden.check_the_floor(Drill.new(generated(seed), seed))
    for _ in 0..seed * 10 {
      if walk.ending is none { walk.act(:wait) }
    }

    check_rules(walk)
  }
}

test "the rules hold for a careless warden" (seed: u32) {
  check_rules(walk_carelessly(generated(seed), seed))
}

test "the rules hold on a jumbled floor" (seed: u32) {
  check_rules(walk_carelessly(jumbled(seed), seed))
}

test "the rules hold for a warden who potters about a warren" (seed: u32) {
  check_rules(walk_and_leave_late(warren(seed), seed))
}

test "the rules hold for a warden who directs people and calls at random" (seed: u32) {
  check_rules(walk_and_report(small_with_refuges(seed), seed, each(15, 35, 60, 90)))
}

test "a careful warden makes a clean sweep of a generated floor, in time" {
  for seed in u32(0)..100 {
    walk = careful_warden.play(Drill.new(generated(seed), seed))
    expect (seed, Review.of(walk).verdict()) == (seed, "a clean sweep, with 2 reported inside")
  }
}

test "a careful warden makes a clean sweep of the sample plan" {
  walk = careful_warden.play(Drill.new(plan_file.parse(sample_plan.utf8_lossy()), 1))
  expect Review.of(walk).verdict() == "a clean sweep"
}
