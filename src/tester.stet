// Runs the operator's test command on one build, and decides what its ending means.
import exec
import io
import net
import tasks
import unix { Machine, ProcessControl }
import ./evidence { Outcome }
import ./folder { Seat }

// `grace` is how long a test has between SIGTERM and SIGKILL, as to finish flashing a camera.
pub data Tester { program: Setting, arguments: List<Text>, timeout: Duration, grace: Duration }

// A test inherits two descriptors, far above those that scripts use for their own files and locks.
const first_inherited_descriptor = 250

// `exec` gives up within ten seconds on a process that outlasts SIGKILL.
const time_to_kill = 12s

// At a shutdown the test may get its signal before the bench does, and exit as if it had failed.
const time_for_signals = 250ms

pub data Job { bench: Text, build: Text, log: Path }

pub type Ending = exited(Int) | killed(Int) | timed_out | needed_terminal

pub Ending is Shown {
  fn text(self) -> LogLine {
    match self {
      :exited(code) => "exit code {code}"
      :killed(signal) => "signal {signal}"
      :timed_out => "stopped at its time limit"
      :needed_terminal => "stopped because it tried to use the terminal"
    }
  }
}

pub data CannotRun { reason: LogLine }

pub CannotRun is Shown {
  fn text(self) -> LogLine { "can't run the test command: {@reason}" }
}

// Codes such as 2, 101, 127 and 255 are how scripts and tools end when they're broken themselves.
pub fn outcome_of(ending: Ending) -> Outcome {
  claim (result is :failed) == (ending is :exited(1))
  claim (result is :passed) == (ending is :exited(0))
  claim (result is :untestable) == (ending is :exited(125))

  match ending {
    :exited(0) => :passed
    :exited(1) => :failed
    :exited(125) => :untestable
    :exited(_) | :killed(_) | :needed_terminal => :test_crashed
    :timed_out => :timed_out
  }
}

// Returns once the test has ended, and what it left running has been stopped. If `watch` returns
// first, or this task is canceled, a test that's still running is stopped and the result is none.
// It's none too if the test ended just before the cancel. If `watch` fails, so does this, once the
// test has been stopped.
pub fn Tester.run<E>(self, job: Job, seat: Seat, watch: concurrent fn() fails E) -> Ending? {
  // A test that's told to stop may exit with any code.
  claim if succeeds and result is some(:exited(code)) {
    Exec.wait returned :exited(code) and exec.stop never called
  }

  // A test that didn't end by itself is always stopped.
  claim if succeeds {
    Exec.wait returned :exited(_) | :killed(_) or exec.stop called
  }

  // The test's processes inherit one end of this pipe, so it closes when the last has gone.
  (lifeline, inherited_end) = match Exec.pipe() {
    :ok(reader, writer) => (reader, writer)
    :failed(cause) => fail CannotRun { reason: "{cause}" }
  }

  child = @start(job, seat, inherited_end)
  pid = Exec.pid(child)
  var is_settled = false
  ending = try tasks.cancel_when_with(
    edit is_settled,
    () => @see_out(child, lifeline, watch),
    (edit settled) => {
      settled = wait_for_exit(pid) and tasks.sleep(time_for_signals) is :woke
      _ = tasks.sleep(forever)  // To return would stop the test.
    },
  )

  if is_settled and ending is :exited(_) | :killed(_) { return ending }
  if tasks.sleep(time_for_signals) is :woke { ending } else { none }
}

// Waits for the test's own process, whatever it leaves running. Returns false if that can't be
// seen, or if this is canceled.
fn wait_for_exit(pid: Int) -> Bool {
  start_time = match Machine.process(pid) {
    :ok(process) => process.start_time else return false
    :failed(:missing) => 0  // It has gone or it's hidden, which the wait tells apart.
    :failed(_) => return false
  }

  ProcessControl.wait_for_exit(pid, start_time) is :exited
}

// Waits for the test or stops it, and returns once its build is safe to hand on.
fn Tester.see_out<E>(
  self,
  child: exec.Child,
  lifeline: net.Conn,
  watch: concurrent fn() fails E,
) -> Ending? {
  var problem: E? = none
  var ending = tasks.cancel_when_with(
    edit problem,
    () => @wait(child),
    (edit found) => {
      watch() catch e { found = e }
    },
  )

  if ending is not some(:exited(_) | :killed(_)) {
    if @own_ending(child) is some(own) { ending = own } else { @stop(child) }
  }

  // With no result, the build may go to another bench as soon as this returns.
  has_result = problem is none and ending is some(known) and not outcome_of(known).is_lost
  if not has_result { wait_for_survivors(lifeline) }
  if take problem is some(e) { fail e }
  ending
}

// `exec` takes a test for over if the process that tracks it is killed, or has given up on one that
// it can't kill, as under sudo.
fn wait_for_survivors(lifeline: net.Conn) {
  if closes_within(lifeline, 1s) { return }
  io.print_error("Waiting for a process of the test that couldn't be stopped.")
  _ = closes_within(lifeline, forever)
}

fn closes_within(pipe: net.Conn, time: Duration) -> Bool {
  tasks.uncanceled(
    time,
    () => loop {
      var ignored: List<u8> = []
      match Net.read(pipe, edit ignored, 4096) {
        :ok(_) => {}
        :closed => return true
        :timed_out | :canceled => return false
        :malformed => panic("a pipe can't be reset")
      }
    },
  )
}

// Returns none if it's canceled.
fn Tester.wait(self, child: exec.Child) -> Ending? {
  // It gives up on a paused test just if that was by SIGTTIN (21) or SIGTTOU (22).
  claim before Exec.wait(_) { not Exec.wait returned :stopped(21 | 22) }
  claim (result is some(:needed_terminal)) == Exec.wait returned :stopped(21 | 22)

  ending: Ending = tasks.limit_waits(
    @timeout,
    () => loop {
      match Exec.wait(child) {
        :exited(code) => return :exited(code)
        :killed(signal) => return :killed(signal)

        // A test runs in the background, so one that asks for a password would be paused for good.
        :stopped(signal) => if unix.SignalKind.of_number(signal) is some(:ttin | :ttou) {
          return :needed_terminal
        }
        :timed_out | :canceled => return :timed_out
        :closed | :malformed => panic("nothing else waits for the test")
      }
    },
  )

  if ending is :timed_out and tasks.is_canceled() { none } else { ending }
}

// `exec` says how a test ended only once what it left running has gone too, which may take the
// whole grace period. This waits for that, or returns none if the test itself is still running.
fn Tester.own_ending(self, child: exec.Child) -> Ending? {
  if Machine.process(Exec.pid(child)) is not :failed(:missing) { return none }

  // A process that /proc hides looks the same, so the wait needs a limit.
  match tasks.uncanceled(@grace + time_to_kill, () => exec.wait_for_end(child)) {
    :exited(code) => :exited(code)
    :killed(signal) => :killed(signal)
    :timed_out => none
    :gone => panic("nothing else waits for the test")
  }
}

fn Tester.stop(self, child: exec.Child) {
  // A process that's stuck in a driver can outlast SIGKILL, and it may still be using the camera.
  if exec.stop(child, :term, @grace) is :timed_out {
    _ = tasks.uncanceled(forever, () => exec.wait_for_end(child))
  }
}

fn Tester.start(self, job: Job, seat: Seat, take lifeline: net.Conn) -> exec.Child {
  // The test shares the bench's lock. So if the bench is killed, its build isn't handed to another
  // until the last of the test's processes has gone.
  lock = match Exec.from_file(seat.file.handle, 0) {
    :ok(shared) => shared
    :failed(cause) => fail seat.file.error(cause)
  }

  // If `exec` created the log, only this user could read it, whatever the umask.
  _ = io.open_to_write(job.log, durable: false)

  options = exec.Start {
    output: :file(job.log, :append),
    error: :same_as_output,
    group: :tree(0s),
    ends_group: :after(@grace),
    parent_death_signal: :term,
    extra_fds: [lock.id(), lifeline.id()],
    first_extra_fd: first_inherited_descriptor,
    env: [
      exec.Variable { name: "HUNT_BUILD", value: job.build },
      exec.Variable { name: "HUNT_BENCH", value: job.bench },
    ],
  }

  // A start that's canceled halfway would kill the test at once, with no SIGTERM and no grace.
  command = exec.any_program(@program, @arguments + [job.build])
  match tasks.uncanceled(forever, () => exec.start(command, options)) {
    :started(child) => child
    :not_runnable => fail CannotRun {
      reason: "it isn't a program, or a script that begins with #!",
    }
    :failed(cause) => fail CannotRun {
      reason: "{cause} (the program, or the log {job.log.display()})",
    }
  }
}

test "only the codes 0, 1 and 125 say anything about the build" {
  expect outcome_of(:exited(125)) == :untestable
  expect outcome_of(:exited(each(2, 101, 124, 126, 127, 139, 255))) == :test_crashed
  expect outcome_of(:killed(each(1, 9, 11))) == :test_crashed
}
