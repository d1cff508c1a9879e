// When one run of a bench is vetted. It's never saved, so no run can rest on another's vetting.
import ./evidence { Attempt, Outcome, standing_of }
import ./hunt { End, Hunt }
import ./names { BenchName }

// Another bench's result that's the opposite of one of this bench's. `rival` is its place among the
// build's results, which never changes, since none is ever removed.
pub data Disagreement { build: Size, rival: Size }

pub spec fn disagrees(hunt: Hunt, bench: BenchName, over: Disagreement) -> Bool {
  0 < over.build < hunt.builds.size - 1
    and hunt.builds[over.build].results().get(over.rival) is some(theirs)
    and theirs.bench != bench
    and not theirs.is_struck
    and any ours in hunt.builds[over.build].results() {
      ours.bench == bench and not ours.is_struck and ours.outcome != theirs.outcome
    }
}

pub spec fn has_disagreement(hunt: Hunt, bench: BenchName) -> Bool {
  any over: Disagreement { disagrees(hunt, bench, over) }
}

pub spec fn is_tied(hunt: Hunt, build: Size) -> Bool { hunt.standings().get(build) is some(:split) }

fn disagreements(hunt: Hunt, bench: BenchName) -> List<Disagreement> {
  claim every over: Disagreement { result.has(over) == disagrees(hunt, bench, over) }

  var found = List<Disagreement>()
  for build in hunt.position_of_end(:first) + 1..hunt.position_of_end(:last) {
    results = hunt.builds[build].results()
    for rival, theirs in results {
      if theirs.bench == bench or theirs.is_struck { continue }
      opposite: Outcome = if theirs.outcome is :passed { :failed } else { :passed }
      if results.has(Attempt { bench, outcome: opposite }) {
        found.push(Disagreement { build, rival })
      }
    }
  }

  found
}

pub type Vetting {
  pub readonly next: End?,             // the build that the run has to test before any other
  pub readonly strikes: Bool = false,  // whether the wrong result there gets the bench struck
  pub readonly covered: List<Disagreement> = [],
}

pub fn Vetting.new(must_be_vetted: Bool) -> Vetting {
  Vetting { next: if must_be_vetted { :first } else { none } }
}

// A vetting covers a whole build. But after a strike that build may be tied with a newer result,
// and the run has to be vetted again before it can break that tie.
fn Vetting.covers(self, hunt: Hunt, over: Disagreement) -> Bool {
  if standing_of(hunt.builds[over.build].counted()) is :split {
    @covered.has(over)
  } else {
    @covered.any(known => known.build == over.build)
  }
}

spec fn is_due(hunt: Hunt, bench: BenchName, covered: [Disagreement]) -> Bool {
  any over: Disagreement {
    disagrees(hunt, bench, over)
      and ((every known in covered { known.build != over.build })
        or (is_tied(hunt, over.build) and not covered.has(over)))
  }
}

// Begins a vetting if there's a disagreement that none has covered. One that's half done is
// finished first.
pub fn Vetting.notice(edit self, hunt: Hunt, bench: BenchName) {
  claim @covered == old @covered
  claim if old @next is not some(:last)
      and hunt.conclusion() is none
      and is_due(hunt, bench, @covered) {
    @next is some(:first) and @strikes
  } else {
    @next == old @next and @strikes == old @strikes
  }

  claim if @strikes and not old @strikes { has_disagreement(hunt, bench) }

  // A tie keeps the hunt open, so it always has to be covered.
  claim if @next is none {
    every over: Disagreement {
      if disagrees(hunt, bench, over) and is_tied(hunt, over.build) { @covered.has(over) }
    }
  }

  if @next is not some(:last)
      and disagreements(hunt, bench).any(over => not @covers(hunt, over))
      and hunt.conclusion() is none {
    @next = :first
    @strikes = true
  }
}

// Follows a test that didn't send the bench away. `hunt` is as it stood when the build was claimed.
pub fn Vetting.advance(edit self, hunt: Hunt, bench: BenchName) {
  claim every over: Disagreement {
    @covered.has(over)
      == ((old @covered).has(over) or (old @next is some(:first) and disagrees(hunt, bench, over)))
  }

  claim if old @next is some(:first) {
    @next is some(:last) and @strikes == old @strikes
  } else {
    @next is none and not @strikes
  }

  if @next is some(:first) {
    @covered += disagreements(hunt, bench).filter(over => not @covered.has(over))
    @next = :last
  } else {
    @next = none
    @strikes = false
  }
}
