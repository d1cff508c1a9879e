// One bench's part in a hunt: claim a build, test it, record the result, and go round again.
import io
import tasks
import ./folder { Folder, Seat }
import ./hunt { Hunt }
import ./names { BenchName }
import ./report
import ./tester { Job, Tester, outcome_of }

// The folder is polled, since inotify doesn't see what other machines write.
const poll_interval = 1s

pub data Bench { name: BenchName, folder: Folder, tester: Tester }

pub type Problem = lost_seat

pub Problem is Shown {
  fn text(self) -> LogLine {
    match self {
      :lost_seat =>
        "this bench is no longer in the hunt. Its lock was lost, or the hunt was replaced"
    }
  }
}

// Works until the hunt is over, and returns it as it then stood.
pub fn Bench.work(self) -> Hunt {
  seat = @folder.take_seat(@name)
  _ = @folder.change((edit hunt) => hunt.join(@name))
  ended = @take_turns(seat) catch e {
    @leave() catch _ {}  // The first failure is the one to report.
    fail e
  }

  @leave()
  ended
}

// A bench whose lock can't be seen is taken for crashed, even by itself, and then mustn't go on.
fn Bench.change(self, apply: fn(edit Hunt)) -> Hunt {
  @folder.change((edit hunt) => {
    if not hunt.benches.has(@name) { fail Problem.lost_seat }
    apply(edit hunt)
  })
}

fn Bench.leave(self) { _ = @folder.change((edit hunt) => hunt.leave(@name)) }

fn Bench.take_turns(self, seat: Seat) -> Hunt {
  var is_waiting = false
  loop {
    now = Clock.now()
    hunt = @change((edit hunt) => { _ = hunt.claim_next(@name, now) })
    if hunt.claims.get(@name) is some(held) {
      is_waiting = false
      @test(hunt, held.build, seat)
    } else if hunt.conclusion() is not none {
      return hunt
    } else {
      if not is_waiting { say("Waiting for the other benches.") }
      is_waiting = true
      _ = tasks.sleep(poll_interval)
    }
  }
}

fn Bench.test(self, hunt: Hunt, build: Size, seat: Seat) {
  job = Job { bench: @name, build: hunt.builds[build].name, log: @folder.log_file(@name, build) }
  verb = if hunt.needs()[build] is :retest { "Retesting" } else { "Testing" }
  say("{verb} {job.build}, with its output in {job.log.display()}")

  ending = @tester.run(job, seat)
  outcome = outcome_of(ending)
  say("{job.build}: {outcome.words} ({ending})")

  updated = @change((edit latest) => latest.finish(@name, outcome))
  if report.contradiction(updated) is some(line) { say(line) }
}

// Progress goes to standard error, where a reader that has gone away doesn't stop the bench.
fn say(line: Str) { io.print_error(line) }
