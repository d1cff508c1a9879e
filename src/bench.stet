// One bench's part in a hunt: claim a build, test it, record the result, and go round again.
part bench/history

import io
import tasks
import ./evidence { Outcome }
import ./folder { Folder, Seat }
import ./hunt { End, Hunt }
import ./names { BenchName, BuildName }
import ./report
import ./run { Penalty, Run }
import ./suspicion { Suspicion }
import ./tester { Job, Tester, outcome_of }
import ./vetting { Disagreement, Vetting, disagrees, has_disagreement, is_tied }

// The folder is polled, since inotify doesn't see what other machines write.
const poll_interval = 1s

// A result that comes just as the hunt ends may contradict its answer. A live bench reports it, or
// abandons its test, well within this many polls.
const polls_for_late_results = 3

// How long a bench that's stopping early tries to record a result, and then to give up its claim.
pub const time_to_leave = 10s

type Bench { name: BenchName, folder: Folder, seat: Seat, tester: Tester }

// A build as it was when the bench claimed it. The saved hunt may have been replaced since.
data ClaimedBuild { position: Size, name: BuildName }

pub type Problem =
  | lost_seat   // Its lock has gone, or the hunt doesn't list it.
  | lost_build  // The hunt no longer gives it the build that it's testing.
  | interrupted
  | broken
  | blind
  | struck
  | struck_in_vetting(End)

pub Problem is Shown {
  fn text(self) -> LogLine {
    match self {
      :lost_seat | :lost_build =>
        "this bench is no longer in the hunt. Its lock was lost, or the hunt was replaced"
      :broken => "this bench seems broken, since it can't pass the build that's known to work"
      :blind =>
        "this bench can't see the fault, since it doesn't fail the build that's known to be bad"
      :struck => "this bench was struck from the hunt"
      :struck_in_vetting(:first) => "this bench was struck from the hunt. It disagreed with another, and seems broken, since it fails the build that's known to work"
      :struck_in_vetting(:last) => "this bench was struck from the hunt. It disagreed with another, and can't see the fault, since it passes the build that's known to be bad"
      :interrupted => "interrupted"
    }
  }
}

// Works until the hunt is over, and returns it as it then stood. If it's canceled, it stops its
// test, leaves the hunt and fails.
pub fn work(name: BenchName, folder: Folder, tester: Tester, suspect: BuildName?) -> Hunt {
  claim before Bench.take_turns(_, vets, _) {
    last Folder.change returned joined and vets == (joined.vets or joined.struck_names.has(name))
  }

  // A run suspects just the build that it was told to.
  claim before Bench.take_turns(_, _, first) {
    if suspect is some(build) {
      last Folder.change returned joined
        and first is :untried(at)
        and joined.builds[at].name == build
    } else {
      first is :over
    }
  }

  // A seat leaves a file behind, so an unknown suspect is refused before one is taken.
  if suspect is some(build) { _ = folder.look().position_of(build) }

  bench = Bench { name, folder, seat: folder.take_seat(name), tester }
  var suspicion = Suspicion.over
  must_be_vetted = folder
    .change((edit hunt) => {
      // The hunt may have been replaced since that look.
      if suspect is some(build) { suspicion = :untried(hunt.position_of(build)) }
      hunt.join(name)
    })
    .must_vet(name)

  bench.take_turns(must_be_vetted, suspicion) catch e {
    // This needs a limit of its own, since stopping the test may use up the time for cleanups.
    tasks.uncanceled(time_to_leave, () => bench.leave()) catch _ {}  // `e` is the one to report.
    fail e
  }
}

// A bench whose lock can't be seen is taken for crashed, even by itself, and then mustn't go on.
fn Bench.check_seat(self, hunt: Hunt) {
  if not hunt.benches.has(@name) or not @folder.has_seat(@seat) { fail Problem.lost_seat }
}

// This isn't part of every change, since a struck bench still has to give up its claim and leave.
fn Bench.check_not_struck(self, hunt: Hunt) {
  if hunt.is_struck(@name) { fail Problem.struck }
}

// A copy of the hunt that's put back during a test may give this bench another build, or none.
fn Bench.check_claim(self, hunt: Hunt, build: ClaimedBuild) {
  if not hunt.gives(@name, build.position, build.name) { fail Problem.lost_build }
}

fn Bench.change<E>(self, apply: fn(edit Hunt) fails E) -> Hunt {
  @folder.change((edit hunt) => {
    @check_seat(hunt)
    apply(edit hunt)
  })
}

fn Bench.look(self, build: ClaimedBuild) -> Hunt {
  hunt = @folder.look()
  @check_seat(hunt)
  @check_not_struck(hunt)
  @check_claim(hunt, build)
  hunt
}

fn Bench.leave(self) { _ = @change((edit hunt) => hunt.leave(@name)) }

// Tests one build after another, and returns the hunt once it's over.
fn Bench.take_turns(self, must_be_vetted: Bool, first_suspicion: Suspicion) -> Hunt {
  require first_suspicion is not :failed(_)

  // A run that has to be vetted asks for no other build until it has passed the first and then
  // failed the last. Any other vetting is for a disagreement, and only that can strike.
  claim before Hunt.claim_next(_, _, _, _) {
    not must_be_vetted or (has_passed_first() and has_failed_last())
  }

  claim before Hunt.claim_for_vetting(_, _, end, _) {
    (must_be_vetted and not has_failed_last() and (end is :last) == has_passed_first())
      or has_disagreed(@name)
  }

  claim before Bench.take_turn(_, run, hunt, _) {
    if run.vetting.strikes {
      has_disagreed(@name) and hunt.claims.get(@name) is some(held) and held.is_vetting
    }
  }

  // While it's tied with another bench, it asks for no build unless it has been vetted since.
  claim before Hunt.claim_next(hunt, _, _, _) {
    has_ended_each_vetting(@name) and every over: Disagreement {
      if disagrees(hunt, @name, over) and is_tied(hunt, over.build) {
        has_begun_vetting_since(@name, over)
      }
    }
  }

  // It takes no build once it has been struck.
  claim before Bench.take_turn(_, _, hunt, _) { not hunt.struck_runs.has(@name) }

  // After three attempts in a row with neither a pass nor a failure, it only asks for the first
  // build.
  claim before Hunt.claim_next(_, _, _, _) { attempts_in_a_row(tests_so_far()) < 3 }
  claim before Hunt.claim_for_check(_, _, _) { attempts_in_a_row(tests_so_far()) >= 3 }

  // It asks for nothing more once a check or its vetting has failed.
  claim before Bench.change(_, _) {
    Bench.take_turn never failed
      and every Bench.take_turn(_, _, hunt, build) returned outcome {
        (build.position != 0 or outcome is none | some(:passed))
          and (build.position != hunt.builds.size - 1 or outcome is none | some(:failed))
      }
  }

  // Its suspicion has no say after its second new test.
  claim before Hunt.claim_next(_, _, _, wanted) { wanted is none or has_under_two_new_tests() }

  // It first asks for the suspect, and for the build before that just if the suspect has failed.
  claim before Hunt.claim_next(hunt, _, _, wanted) {
    match first_suspicion {
      :untried(suspect) if not has_made_new_test() => wanted is some(build)
        and build == if hunt.standings()[suspect].is_failing { suspect - 1 } else { suspect }
      :untried(suspect) if has_under_two_new_tests() and has_failed_new_test(suspect) =>
        wanted is some(build) and build == suspect - 1
      else => wanted is none
    }
  }

  var run = Run.new(must_be_vetted, first_suspicion)
  loop {
    invariant run.streak.size == attempts_in_a_row(tests_so_far())
    invariant run.vetting.next is some(:last) or has_ended_each_vetting(@name)
    invariant every over in run.vetting.covered { has_begun_vetting_since(@name, over) }
    invariant if run.vetting.strikes { has_disagreed(@name) }
    invariant (run.vetting.next is not none)
      == (run.vetting.strikes or (must_be_vetted and not has_failed_last()))
    invariant if run.vetting.next is some(:last) or has_failed_last() { has_passed_first() }
    invariant if run.vetting.next is some(:first) and not run.vetting.strikes {
      not has_passed_first()
    }

    invariant run.suspicion == match first_suspicion {
      :untried(_) if not has_made_new_test() => first_suspicion
      :untried(suspect) if has_under_two_new_tests() and has_failed_new_test(suspect) =>
        Suspicion.failed(suspect)
      else => Suspicion.over
    }

    hunt = @wait_for_build(edit run)
    held = hunt.claims.get(@name) else return hunt
    spec earlier_tests = tests_so_far()
    build = ClaimedBuild { position: held.build, name: hunt.builds[held.build].name }
    recorded = @take_turn(run, hunt, build)
    prove tests_so_far() == earlier_tests + [recorded]
    prove if recorded is not none and run.vetting.next is some(:first) {
      begins_vetting(hunt, @name, build.position, recorded) and every over: Disagreement {
        if disagrees(hunt, @name, over) { has_begun_vetting_since(@name, over) }
      }
    }

    prove every over in run.vetting.covered { has_begun_vetting_since(@name, over) }
    run.remember(hunt, @name, build.position, recorded)
  }
}

spec fn holds_as_vetting_asks(hunt: Hunt, bench: BenchName, next: End?) -> Bool {
  if hunt.claims.get(bench) is some(held) {
    held.is_vetting == (next is not none)
      and (if next is some(:first) { held.build == 0 })
      and (held.build == hunt.builds.size - 1) == (next is some(:last))
  }
}

// Waiting changes nothing in a run, unless it sees a disagreement and is to be vetted for that.
spec fn at_most_began_vetting(was: Run, now: Run, bench: BenchName) -> Bool {
  now.streak == was.streak
    and now.suspicion == was.suspicion
    and now.vetting.covered == was.vetting.covered
    and (now.vetting == was.vetting
      or (has_disagreed(bench)
        and was.vetting.next is not some(:last)
        and now.vetting.next is some(:first)
        and now.vetting.strikes))
}

// Returns the hunt once this bench holds a build in it, or has left it because it's over.
fn Bench.wait_for_build(self, edit run: Run) -> Hunt {
  claim if succeeds {
    at_most_began_vetting(old run, run, @name)
      and holds_as_vetting_asks(result, @name, run.vetting.next)
      and not result.struck_runs.has(@name)
  }

  var has_said_waiting = false, polls_since_end = 0
  loop {
    invariant at_most_began_vetting(old run, run, @name)

    if tasks.is_canceled() { fail Problem.interrupted }
    now = Clock.now()
    hunt = @change((edit hunt) => {
      @check_not_struck(hunt)
      hunt.release(@name)  // A copy that was put back may give it a build from earlier.
      run.claim_build(edit hunt, @name, now)

      // It leaves in the change that gives it the answer, so that no strike can come between them.
      polls_since_end = if hunt.conclusion() is none { 0 } else { polls_since_end + 1 }
      if polls_since_end > 0
          and (hunt.claims.is_empty() or polls_since_end > polls_for_late_results) {
        hunt.leave(@name)
      }
    })

    if hunt.claims.has(@name) or not hunt.benches.has(@name) { return hunt }
    if polls_since_end == 0 and not has_said_waiting {
      say("Waiting for the other benches.")
      has_said_waiting = true
    }

    if tasks.sleep(poll_interval) is not :woke { fail Problem.interrupted }
  }
}

// Tests the build, judges the outcome and records it. Returns none if the test was abandoned, and
// fails if the run has to leave.
fn Bench.take_turn(self, run: Run, hunt: Hunt, build: ClaimedBuild) -> Outcome? {
  proved require hunt.gives(@name, build.position, build.name)

  // A bench records a result only if its test ended by itself, with that exit code.
  claim before Bench.record(_, _, outcome, _) {
    (if outcome is :passed { last Tester.run returned some(:exited(0)) })
      and (if outcome is :untestable { last Tester.run returned some(:exited(125)) })
      and (if outcome is :failed { last Tester.run returned some(:exited(1)) })
  }

  // Whatever the saved hunt has become, an ending goes only to the build that the test was given.
  claim before Hunt.finish(latest, name, outcome) {
    outcome is :bench_crashed
      or (last Tester.run(_, job, _, _) returned _
        and latest.claims.get(name) is some(held)
        and latest.builds[held.build].name == job.build)
  }

  // It keeps the claim until its test is over, and records every ending.
  claim before Bench.change(_, _) { Tester.run returned _ }
  claim if succeeds {
    after Tester.run(_, _, _, _) returned some(_) { Bench.record returned _ }
  }

  claim before Tester.run(_, job, _, _) { job.build == build.name }
  claim before Bench.record(_, tested, outcome, penalty) {
    tested == build and is_deserved(penalty, run, hunt, build.position, outcome)
  }

  // The run goes on only if it gave the first build or the last its known result.
  claim if succeeds and result is some(outcome) {
    (if build.position == 0 { outcome is :passed })
      and (if build.position == hunt.builds.size - 1 { outcome is :failed })
  }

  // It returns what it recorded.
  claim if succeeds {
    if result is some(outcome) {
      Bench.record(_, _, outcome, _) returned _
    } else {
      Bench.record never called
    }
  }

  outcome = @test(hunt, build) else {
    @release(build)
    return none
  }

  dismissal = run.judge(hunt.end_at(build.position), outcome)
  @record_despite_signal(build, outcome, dismissal?.penalty)
  match dismissal?.end {
    some(:first) => fail Problem.broken
    some(:last) => fail Problem.blind
    none => outcome
  }
}

// A vetting that may strike does so just for the opposite of a known result. Otherwise the streak's
// marks are taken back just if this was a failed check.
spec fn is_deserved(
  penalty: Penalty?,
  run: Run,
  hunt: Hunt,
  build: Size,
  outcome: Outcome,
) -> Bool {
  is_opposite =
    (build == 0 and outcome is :failed) or (build == hunt.builds.size - 1 and outcome is :passed)
  if run.vetting.strikes and is_opposite {
    penalty is some(:strike)
  } else if run.streak.size >= 3 and build == 0 and outcome is not :passed {
    penalty is some(:take_back(marks)) and marks == run.streak.marks
  } else {
    penalty is none
  }
}

// Returns none if the test was abandoned.
fn Bench.test(self, hunt: Hunt, build: ClaimedBuild) -> Outcome? {
  job = Job { bench: @name, build: build.name, log: @folder.log_file(@name, build.position) }
  activity = report.activity(hunt, @name, build.position)
  say("{@name} is {activity}, with its output in {job.log.display()}")

  ending = try @tester.run(job, @seat, () => @watch(build))
  outcome = outcome_of(ending)
  say("{build.name}: {outcome.words} ({ending})")
  outcome
}

fn Bench.release(self, build: ClaimedBuild) {
  _ = @change((edit hunt) => {
    @check_claim(hunt, build)
    hunt.release(@name)
  })
}

// A signal mustn't cost a finished test.
fn Bench.record_despite_signal(self, build: ClaimedBuild, outcome: Outcome, penalty: Penalty?) {
  @record(build, outcome, penalty) catch e {
    if not tasks.is_canceled() { fail e }

    // If the attempt was saved after all, so that the claim has gone, this adds nothing.
    tasks.uncanceled(time_to_leave, () => @record(build, outcome, penalty))
  }
}

fn Bench.record(self, build: ClaimedBuild, outcome: Outcome, penalty: Penalty?) {
  claim before Hunt.finish(hunt, name, recorded) {
    (name == @name and recorded == outcome and hunt.gives(name, build.position, build.name))
      or recorded is :bench_crashed
  }

  claim if succeeds { Hunt.finish(_, @name, outcome) called }

  // Just this penalty is applied, in the change that records the attempt.
  claim Bench.change.calls.size <= 1
  claim before Hunt.remove_marks(_, name, marks) {
    name == @name and penalty is some(:take_back(wanted)) and marks == wanted
  }

  claim if succeeds and penalty is some(:take_back(_)) { Hunt.remove_marks called }
  claim before Hunt.strike(hunt, name) {
    name == @name
      and penalty is some(:strike)
      and (build.position == 0 or build.position == hunt.builds.size - 1)
  }

  // A bench that strikes itself then leaves.
  claim every Bench.change(_, _) returned saved {
    if penalty is some(:strike)
        and (build.position == 0 or build.position == saved.builds.size - 1) {
      saved.struck_runs.has(@name) and fails
    }
  }

  var struck_on: End? = none
  updated = @change((edit hunt) => {
    @check_claim(hunt, build)
    hunt.finish(@name, outcome)
    match penalty {
      // The build is no longer the last if the hunt has been replaced by a longer one.
      some(:strike) => if hunt.end_at(build.position) is some(end) {
        _ = hunt.strike(@name)
        struck_on = end
      }
      some(:take_back(marks)) => hunt.remove_marks(@name, marks)
      none => {}
    }
  })

  if struck_on is some(end) { fail Problem.struck_in_vetting(end) }
  @check_not_struck(updated)
  if report.contradiction(updated) is some(line) { say(line) }
}

// Returns when this bench's test should be stopped, and fails if the bench then has to leave.
fn Bench.watch(self, build: ClaimedBuild) {
  while tasks.sleep(poll_interval) is :woke {
    // A bench that can't see the folder can't be sure that the build is still its own.
    hunt = @look(build) catch e {
      if not tasks.is_canceled() { say("Abandoning {build.name}: {e}") }
      if e is Problem(problem) and problem is :lost_seat | :lost_build { fail problem }
      return
    }

    if not hunt.is_waiting_for(@name) {
      return say("Abandoning {build.name}, which no longer matters.")
    }
  }
}

// Progress goes to standard error, where a reader that has gone away doesn't stop the bench.
fn say(line: Str) { io.print_error(line) }
