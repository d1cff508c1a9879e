// The terms in which the claims of `Bench.take_turns` speak of a run's tests so far.
part of bench

// How many of these tests came after the last pass or failure, apart from the abandoned ones.
spec fn attempts_in_a_row(tests: [Outcome?]) -> Int {
  if tests.is_empty() { return 0 }
  earlier = attempts_in_a_row(tests[..tests.size - 1])
  match tests[tests.size - 1] {
    some(:passed | :failed) => 0
    some(_) => earlier + 1
    none => earlier
  }
}

spec fn tests_so_far() -> [Outcome?] { Bench.take_turn.calls.map(call => call.result else none) }

spec fn has_passed_first() -> Bool {
  any Bench.take_turn(_, _, _, build) returned outcome {
    build.position == 0 and outcome is some(:passed)
  }
}

spec fn has_failed_last() -> Bool {
  any Bench.take_turn(_, _, hunt, build) returned outcome {
    build.position == hunt.builds.size - 1 and outcome is some(:failed)
  }
}

// Every vetting that passed the first build has gone on to fail the last.
spec fn has_ended_each_vetting(bench: BenchName) -> Bool {
  after Bench.take_turn(_, _, hunt, build) returned outcome {
    not begins_vetting(hunt, bench, build.position, outcome) or has_failed_last()
  }
}

spec fn begins_vetting(hunt: Hunt, bench: BenchName, build: Size, outcome: Outcome?) -> Bool {
  build == 0
    and outcome is some(:passed)
    and hunt.claims.get(bench) is some(held)
    and held.is_vetting
}

spec fn has_begun_vetting_since(bench: BenchName, over: Disagreement) -> Bool {
  any Bench.take_turn(_, _, hunt, build) returned outcome {
    begins_vetting(hunt, bench, build.position, outcome) and disagrees(hunt, bench, over)
  }
}

spec fn has_disagreed(bench: BenchName) -> Bool {
  any Vetting.notice(_, hunt, _) returned _ { has_disagreement(hunt, bench) }
}

// A test is new if it could narrow the search when it began, even if it was then abandoned.
spec fn is_new(hunt: Hunt, build: Size) -> Bool { hunt.needs().get(build) is some(:test) }

spec fn has_made_new_test() -> Bool {
  any Bench.take_turn(_, _, hunt, build) returned _ { is_new(hunt, build.position) }
}

spec fn has_under_two_new_tests() -> Bool {
  after Bench.take_turn(_, _, hunt, build) returned _ {
    not (is_new(hunt, build.position) and has_made_new_test())
  }
}

spec fn has_failed_new_test(suspect: Size) -> Bool {
  any Bench.take_turn(_, _, hunt, build) returned outcome {
    build.position == suspect and is_new(hunt, build.position) and outcome is some(:failed)
  }
}
