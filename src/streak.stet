// A bench's attempts since its last pass or failure, or since it joined.
import ./evidence { Attempt, Outcome }
import ./hunt { Hunt, Mark }
import ./names { BenchName }

// After this many, either the bench is broken or it's in a run of builds that hang, crash or can't
// be tested. It has to find out which, since a broken one would set aside build after build.
const attempts_before_check = 3

pub type Streak {
  pub readonly size: Size = 0,
  pub readonly follows_result: Bool = false,
  pub readonly marks: List<Mark> = [],  // the attempts that a failed check would take back
}

pub fn Streak.new() -> Streak { Streak {} }

// `hunt` is as it stood when the build was claimed.
pub fn Streak.add(edit self, hunt: Hunt, bench: BenchName, build: Size, outcome: Outcome) {
  claim @size == if outcome is :passed | :failed { 0 } else { old @size + 1 }

  if outcome is :passed | :failed {
    self = Streak { follows_result: true }
    return
  }

  @size += 1

  // If the bench worked until now, a build that crashed or hung may be what broke its camera.
  if outcome is :untestable or not @follows_result {
    earlier = hunt.builds[build].count_of(Attempt { bench, outcome })
    @marks.push(Mark { build, outcome, earlier })
  }
}

pub fn Streak.calls_for_check(self) -> Bool { @size >= attempts_before_check }
