// A bench's attempts since its last pass or failure, or since it joined.
import ./evidence { Outcome }

// After this many, either the bench is broken or it's in a run of builds that hang, crash or can't
// be tested. It has to find out which, since a broken one would set aside build after build.
const attempts_before_check = 3

pub type Streak {
  pub readonly size: Size,
  pub readonly marked: List<Size>,  // the builds that it called untestable
}

pub fn Streak.new() -> Streak { Streak { size: 0, marked: [] } }

pub fn Streak.add(edit self, build: Size, outcome: Outcome) {
  if outcome is :passed | :failed {
    self = Streak.new()
  } else {
    @size += 1
    if outcome is :untestable { @marked.push(build) }
  }
}

pub fn Streak.calls_for_check(self) -> Bool { @size >= attempts_before_check }
