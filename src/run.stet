// What one run of a bench remembers between its tests, and what it decides from that.
import ./evidence { Outcome }
import ./hunt { End, Hunt, Mark }
import ./names { BenchName }
import ./streak { Streak }
import ./suspicion { Suspicion }
import ./vetting { Vetting, disagrees }

pub type Run {
  pub readonly vetting: Vetting,
  pub readonly streak: Streak,
  pub readonly suspicion: Suspicion,
}

pub fn Run.new(must_be_vetted: Bool, suspicion: Suspicion) -> Run {
  Run { vetting: Vetting.new(must_be_vetted), streak: Streak.new(), suspicion }
}

// Claims the run's next build, if the hunt has one for it.
pub fn Run.claim_build(edit self, edit hunt: Hunt, bench: BenchName, now: Moment) {
  @vetting.notice(hunt, bench)
  if @vetting.next is some(end) {
    hunt.claim_for_vetting(bench, end, now)
  } else if @streak.calls_for_check() {
    hunt.claim_for_check(bench, now)
  } else {
    _ = hunt.claim_next(bench, now, @suspicion.next_build(hunt))
  }
}

// The run has to leave, since it didn't get the known result of the build at `end`.
pub data Dismissal { end: End, penalty: Penalty? }

// What becomes of the bench's earlier attempts.
pub type Penalty = strike | take_back(List<Mark>)

// Returns none if the run may go on. `tested` is none for a build between the first and the last.
pub fn Run.judge(self, tested: End?, outcome: Outcome) -> Dismissal? {
  end = try tested
  penalty: Penalty? = match (end, outcome) {
    (:first, :passed) | (:last, :failed) => return none
    (_, :passed | :failed) if @vetting.strikes => :strike

    // If a check is due when a vetting begins, one test of the first build does for both.
    (:first, _) if @streak.calls_for_check() => :take_back(@streak.marks)
    else => none
  }

  Dismissal { end, penalty }
}

// Follows a test that didn't dismiss the run. `hunt` is as it stood when the build was claimed. An
// abandoned test has no outcome.
pub fn Run.remember(edit self, hunt: Hunt, bench: BenchName, build: Size, recorded: Outcome?) {
  // Only a vetting's test of the first build covers a disagreement.
  claim every over in @vetting.covered {
    (old @vetting).covered.has(over)
      or (recorded is not none
        and (old @vetting).next is some(:first)
        and disagrees(hunt, bench, over))
  }

  @suspicion = @suspicion.after_test(hunt, build, recorded)
  outcome = recorded else return
  @vetting.advance(hunt, bench)
  @streak.add(hunt, bench, build, outcome)
}
