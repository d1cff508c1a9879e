// What's proved of a whole hunt: that its answer is right, and that it can always go on.
part of hunt

// Suppose that every build from `culprit` on is bad, and that every wrong result is struck. Then
// whatever crashes or can't be tested, the hunt never blames another build.
pub proof fn never_blames_the_wrong_build(hunt: Hunt, culprit: Size) {
  require 0 < culprit < hunt.builds.size
  require every build in 0..hunt.builds.size {
    every attempt in hunt.builds[build].counted() {
      (if attempt.outcome is :passed { build < culprit })
        and (if attempt.outcome is :failed { build >= culprit })
    }
  }

  claim if hunt.conclusion() is some(:first_bad(named)) { named == culprit }
  claim if hunt.conclusion() is some(:range(first, last)) { first <= culprit <= last }
  claim hunt.conclusion() is not some(:contradictory)
}

// With --confirm the same holds even if every build has one wrong result that counts.
pub proof fn confirming_outlasts_a_wrong_result(hunt: Hunt, culprit: Size) {
  require hunt.confirms and 0 < culprit < hunt.builds.size
  require every build in 0..hunt.builds.size {
    attempts = hunt.builds[build].counted()
    if build < culprit { failures_in(attempts) <= 1 } else { passes_in(attempts) <= 1 }
  }

  claim if hunt.conclusion() is some(:first_bad(named)) { named == culprit }
  claim if hunt.conclusion() is some(:range(first, last)) { first <= culprit <= last }
  claim hunt.conclusion() is not some(:contradictory)
}

// The builds are bad from `culprit` on, every result is right, and only builds that can't be tested
// are given up.
spec fn is_true_to(hunt: Hunt, culprit: Size, is_testable: [Bool]) -> Bool {
  hunt.builds.size == is_testable.size and every build in 1..is_testable.size - 1 {
    attempts = hunt.builds[build].counted()
    (if passes_in(attempts) > 0 { is_testable[build] and build < culprit })
      and (if failures_in(attempts) > 0 { is_testable[build] and build >= culprit })
      and (if is_given_up(attempts) { not is_testable[build] })
  }
}

proof fn ends_at_the_nearest_testable_builds(hunt: Hunt, culprit: Size, is_testable: [Bool]) {
  require 0 < culprit < is_testable.size
  require is_true_to(hunt, culprit, is_testable) and hunt.conclusion() is not none

  spec good = search.bounds(hunt.standings()).good
  spec bad = search.bounds(hunt.standings()).bad
  claim good < culprit <= bad and search.contradiction(hunt.standings()) is none
  claim (good == 0 or is_testable[good]) and (bad == is_testable.size - 1 or is_testable[bad])
  claim every build in good + 1..bad { not is_testable[build] }
}

// The answer doesn't depend on which builds were tested, so no suspicion can change it.
pub proof fn any_order_gives_the_same_answer(
  one: Hunt,
  other: Hunt,
  culprit: Size,
  is_testable: [Bool],
) {
  require 0 < culprit < is_testable.size
  require is_true_to(one, culprit, is_testable) and is_true_to(other, culprit, is_testable)
  require one.conclusion() is not none and other.conclusion() is not none

  claim one.conclusion() == other.conclusion()

  ends_at_the_nearest_testable_builds(one, culprit, is_testable)
  ends_at_the_nearest_testable_builds(other, culprit, is_testable)
}

// A first test goes on just as long as no other result tells what its own would be. One does if an
// earlier build fails, or if a later one passes with no failure before it.
pub proof fn abandons_just_the_tests_that_are_answered(hunt: Hunt, bench: BenchName, build: Size) {
  require hunt.claims.get(bench) is some(held) and held.build == build
  require hunt.standings()[build] is :untested

  spec standings = hunt.standings()
  claim hunt.is_waiting_for(bench)
    == not ((any early in 0..build { standings[early].is_failing })
      or any late in build + 1..standings.size {
        standings[late].is_passing and every early in 0..late { not standings[early].is_failing }
      })
}

// The benches never all wait for each other, as they would if each left a build to the others.
pub proof fn some_bench_can_always_go_on(hunt: Hunt) {
  require hunt.conclusion() is none and hunt.claims.is_empty()
  require any bench in hunt.benches { not hunt.is_struck(bench) }

  claim any bench in hunt.benches { not hunt.is_struck(bench) and hunt.choose(bench) is not none }
}

// If a bench has to wait though nobody is testing, then a build is left to some other bench, and
// that one can go on.
pub proof fn a_standstill_points_to_a_bench(hunt: Hunt, idle: BenchName) {
  require hunt.conclusion() is none and hunt.claims.is_empty()
  require hunt.benches.has(idle) and hunt.choose(idle) is none

  claim any bench in hunt.benches {
    not hunt.is_struck(bench)
      and hunt.first_left_to(bench) is not none
      and hunt.choose(bench) is not none
  }
}

// The testers are never left with a range while a build in it could still be tried.
pub proof fn gives_a_range_only_after_trying(hunt: Hunt) {
  claim if hunt.conclusion() is some(:range(first, last)) {
    every build in first..last { is_given_up(hunt.builds[build].counted()) }
  }
}
