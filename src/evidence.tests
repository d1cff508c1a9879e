fn after(outcomes: [Outcome]) -> Standing {
  standing_of(outcomes.map(outcome => Attempt { bench: "a", outcome }))
}

test "one result is believed, and two that agree confirm it" {
  expect after([]) == :untested
  expect after([:passed]) == :passed
  expect after([:failed]) == :failed
  expect after([:passed, :passed]) == :good
  expect after([:failed, :failed]) == :bad
}

test "a third result settles two that disagree" {
  expect after([:passed, :failed]) == :split
  expect after([:passed, :failed, :passed]) == :good
  expect after([:passed, :failed, :failed]) == :bad
}

test "a build is set aside at its third lost attempt, and never fails for them" {
  expect after([:bench_crashed, :timed_out]) == :untested
  expect after([:bench_crashed, :timed_out, :passed]) == :passed
  expect after([:bench_crashed, :timed_out, :test_crashed]) == :untestable
}

test "a result that can't be confirmed isn't relied on" {
  expect after([:untestable]) == :untestable
  expect after([each(Outcome.passed, Outcome.failed), :untestable]) == :untestable
}
