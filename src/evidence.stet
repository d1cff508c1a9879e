// What the attempts to test one build say about it.
import json { Json }
import ./names { BenchName }

// How an attempt ended. A lost one says nothing about the build.
pub table Outcome | is_lost: Bool | words: Str {
  passed          | false         | "passed"
  failed          | false         | "failed"
  untestable      | false         | "untestable"
  timed_out       | true          | "timed out"
  test_crashed    | true          | "test crashed"
  bench_crashed   | true          | "bench crashed"
}

// A struck attempt is kept for the report, and counts for nothing.
pub data Attempt { bench: BenchName, outcome: Outcome, is_struck: Bool = false }

pub Attempt is Json { omits_defaults = true }

// `passed` and `failed` rest on one result, and `good` and `bad` are confirmed. A `split` build has
// passed as often as it has failed.
pub table Standing | is_passing: Bool | is_failing: Bool {
  untested         | false            | false
  passed           | true             | false
  failed           | false            | true
  split            | false            | false
  good             | true             | false
  bad              | false            | true
  untestable       | false            | false
}

const results_to_confirm = 2

// Without a limit, a build that hangs or crashes every bench would be handed out forever.
const max_lost_attempts = 3

fn count(attempts: [Attempt], outcome: Outcome) -> Size {
  attempts.count(attempt => attempt.outcome == outcome)
}

// The claims do their own counting, with the numbers in README.md, so that they don't share a slip
// in the table or the constants above.
pub spec fn passes_in(attempts: [Attempt]) -> Int {
  attempts.count(attempt => attempt.outcome is :passed)
}

pub spec fn failures_in(attempts: [Attempt]) -> Int {
  attempts.count(attempt => attempt.outcome is :failed)
}

pub spec fn is_given_up(attempts: [Attempt]) -> Bool {
  attempts.count(attempt => attempt.outcome is :untestable) >= 1
    or attempts.count(attempt => attempt.outcome is :timed_out | :test_crashed | :bench_crashed)
      >= 3
}

pub fn standing_of(attempts: [Attempt]) -> Standing {
  // It takes two results that agree, and outnumber the others, to confirm a build.
  claim (result is :good) == (passes_in(attempts) >= max(2, failures_in(attempts) + 1))
  claim (result is :bad) == (failures_in(attempts) >= max(2, passes_in(attempts) + 1))

  // Any other build is untestable just if a test said so, or three attempts were lost.
  claim (result is :untestable) == (result is not :good | :bad and is_given_up(attempts))

  // The rest go by their results alone, however many attempts were lost.
  claim if result is not :untestable {
    result.is_passing == (passes_in(attempts) > failures_in(attempts))
      and result.is_failing == (failures_in(attempts) > passes_in(attempts))
      and (result is :untested) == (passes_in(attempts) + failures_in(attempts) == 0)
      and (result is :split) == (passes_in(attempts) == failures_in(attempts) > 0)
  }

  passes = count(attempts, :passed)
  failures = count(attempts, :failed)
  if passes >= results_to_confirm and passes > failures { return :good }
  if failures >= results_to_confirm and failures > passes { return :bad }

  // This also sets aside a result that was in doubt and then couldn't be confirmed.
  lost = attempts.count(attempt => attempt.outcome.is_lost)
  if count(attempts, :untestable) > 0 or lost >= max_lost_attempts { return :untestable }

  if passes > failures { return :passed }
  if failures > passes { return :failed }
  if passes > 0 { :split } else { :untested }
}
