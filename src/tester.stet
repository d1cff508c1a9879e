// Runs the operator's test command on one build, and decides what its ending means.
//
// A test is its own process, and whatever that starts. `exec` says how it ended only once they've
// all gone, which may be a whole grace period after its own process has exited.
import exec
import io
import net
import tasks
import unix { Machine, ProcessControl }
import ./evidence { Outcome }
import ./folder { Seat }

// `grace` is how long a test has between SIGTERM and SIGKILL, as to finish flashing a camera.
pub data Tester { program: Setting, arguments: List<Text>, timeout: Duration, grace: Duration }

// A test inherits two descriptors, far above those that scripts use for their own files and locks.
const first_inherited_descriptor = 250

// `exec` gives up within ten seconds on a process that outlasts SIGKILL.
const time_to_kill = 12s

// At a shutdown the test may get its signal before the bench does, and exit as if it had failed.
// So an ending counts only if the bench then goes this long without a signal.
const time_for_signals = 250ms

pub data Job { bench: Text, build: Text, log: Path }

pub type Ending = exited(Int) | killed(Int) | timed_out | needed_terminal

pub Ending is Shown {
  fn text(self) -> LogLine {
    match self {
      :exited(code) => "exit code {code}"
      :killed(signal) => "signal {signal}"
      :timed_out => "stopped at its time limit"
      :needed_terminal => "stopped because it tried to use the terminal"
    }
  }
}

pub data CannotRun { reason: LogLine }

pub CannotRun is Shown {
  fn text(self) -> LogLine { "can't run the test command: {@reason}" }
}

// Codes such as 2, 101, 127 and 255 are how scripts and tools end when they're broken themselves.
pub fn outcome_of(ending: Ending) -> Outcome {
  claim (result is :failed) == (ending is :exited(1))
  claim (result is :passed) == (ending is :exited(0))
  claim (result is :untestable) == (ending is :exited(125))

  match ending {
    :exited(0) => :passed
    :exited(1) => :failed
    :exited(125) => :untestable
    :exited(_) | :killed(_) | :needed_terminal => :test_crashed
    :timed_out => :timed_out
  }
}

// Returns once the test has ended, and what it left running has been stopped. If `watch` returns
// first, or this task is canceled, a test that's still running is stopped and the result is none.
// It's none too if the ending doesn't count. If `watch` fails, so does this, once the test has been
// stopped.
pub fn Tester.run<E>(self, job: Job, seat: Seat, watch: concurrent fn() fails E) -> Ending? {
  // A test that's told to stop may exit with any code.
  claim if succeeds and result is some(:exited(code)) {
    Exec.wait returned :exited(code) and exec.stop never called
  }

  // A test that didn't end by itself is always stopped.
  claim if succeeds {
    Exec.wait returned :exited(_) | :killed(_) or exec.stop called
  }

  // The test's processes inherit one end of this pipe, so it closes when the last has gone.
  (lifeline, inherited_end) = match Exec.pipe() {
    :ok(reader, writer) => (reader, writer)
    :failed(cause) => fail CannotRun { reason: "{cause}" }
  }

  child = @start(job, seat, inherited_end)
  (seen, was_quiet_after_exit) =
    while_timing_exit(Exec.pid(child), () => @see_out(child, lifeline, watch))
  ending = try seen
  if counts(ending, was_quiet_after_exit) { ending } else { none }
}

// Whether a quiet time followed the ending. A signal that comes after that takes nothing away.
fn counts(ending: Ending, was_quiet_after_exit: Bool) -> Bool {
  // The time has already passed if the test ended by itself, and its leftovers were slow to stop.
  if was_quiet_after_exit and ending is :exited(_) | :killed(_) { return true }

  // Otherwise it begins now that the whole test has gone. This is the usual case.
  stays_quiet()
}

// Whether the bench has had no signal by the end of `time_for_signals`. One would cancel this task.
fn stays_quiet() -> Bool { tasks.sleep(time_for_signals) is :woke }

// Calls `see_out`, and also returns whether the test's own process exited, and a quiet time
// followed, before that was done. This only looks on, and never cuts `see_out` short.
fn while_timing_exit<E>(pid: Int, see_out: fn() -> Ending? fails E) -> (Ending?, Bool) {
  var was_quiet_after_exit = false
  ending = tasks.cancel_when_with(edit was_quiet_after_exit, see_out, (edit was_quiet) => {
    was_quiet = wait_for_own_process(pid) and stays_quiet()
    _ = tasks.sleep(forever)  // To return would stop the test.
  })

  (ending, was_quiet_after_exit)
}

// Waits for the test's own process, whatever it leaves running. Returns false if that can't be
// seen, or if this is canceled.
fn wait_for_own_process(pid: Int) -> Bool {
  start_time = match Machine.process(pid) {
    :ok(process) => process.start_time else return false
    :failed(:missing) => 0  // It has gone or it's hidden, which the wait tells apart.
    :failed(_) => return false
  }

  ProcessControl.wait_for_exit(pid, start_time) is :exited
}

// Waits for the test or stops it, and returns once its build is safe to hand on.
fn Tester.see_out<E>(
  self,
  child: exec.Child,
  lifeline: net.Conn,
  watch: concurrent fn() fails E,
) -> Ending? {
  // The test races `watch`, which returns or fails if it's to be stopped.
  var problem: E? = none
  var ending = tasks.cancel_when_with(
    edit problem,
    () => @wait_for_whole_test(child),
    (edit found) => {
      watch() catch e { found = e }
    },
  )

  // If that wait was cut short, a test that had already exited still keeps its own ending.
  if ending is not some(:exited(_) | :killed(_)) {
    if @wait_for_leftovers(child) is some(own) { ending = own } else { @stop(child) }
  }

  // With no result, the build may go to another bench as soon as this returns.
  has_result = problem is none and ending is some(known) and not outcome_of(known).is_lost
  if not has_result { wait_for_survivors(lifeline) }
  if take problem is some(e) { fail e }
  ending
}

// `exec` takes a test for over if the process that tracks it is killed, or has given up on one that
// it can't kill, as under sudo.
fn wait_for_survivors(lifeline: net.Conn) {
  if closes_within(lifeline, 1s) { return }
  io.print_error("Waiting for a process of the test that couldn't be stopped.")
  _ = closes_within(lifeline, forever)
}

fn closes_within(pipe: net.Conn, time: Duration) -> Bool {
  tasks.uncanceled(
    time,
    () => loop {
      var ignored: List<u8> = []
      match Net.read(pipe, edit ignored, 4096) {
        :ok(_) => {}
        :closed => return true
        :timed_out | :canceled => return false
        :malformed => panic("a pipe can't be reset")
      }
    },
  )
}

// Waits for the test and all that it started, up to its time limit. Returns none if it's canceled.
fn Tester.wait_for_whole_test(self, child: exec.Child) -> Ending? {
  // It gives up on a paused test just if that was by SIGTTIN (21) or SIGTTOU (22).
  claim before Exec.wait(_) { not Exec.wait returned :stopped(21 | 22) }
  claim (result is some(:needed_terminal)) == Exec.wait returned :stopped(21 | 22)

  ending: Ending = tasks.limit_waits(
    @timeout,
    () => loop {
      match Exec.wait(child) {
        :exited(code) => return :exited(code)
        :killed(signal) => return :killed(signal)

        // A test runs in the background, so one that asks for a password would be paused for good.
        :stopped(signal) => if unix.SignalKind.of_number(signal) is some(:ttin | :ttou) {
          return :needed_terminal
        }
        :timed_out | :canceled => return :timed_out
        :closed | :malformed => panic("nothing else waits for the test")
      }
    },
  )

  if ending is :timed_out and tasks.is_canceled() { none } else { ending }
}

// If the test's own process has exited, waits for what that left running, despite the time limit or
// a cancel, and returns how it ended. Returns none if that process is still running.
fn Tester.wait_for_leftovers(self, child: exec.Child) -> Ending? {
  if Machine.process(Exec.pid(child)) is not :failed(:missing) { return none }

  // A process that /proc hides looks the same, so the wait needs a limit.
  match tasks.uncanceled(@grace + time_to_kill, () => exec.wait_for_end(child)) {
    :exited(code) => :exited(code)
    :killed(signal) => :killed(signal)
    :timed_out => none
    :gone => panic("nothing else waits for the test")
  }
}

fn Tester.stop(self, child: exec.Child) {
  // A process that's stuck in a driver can outlast SIGKILL, and it may still be using the camera.
  if exec.stop(child, :term, @grace) is :timed_out {
    _ = tasks.uncanceled(forever, () => exec.wait_for_end(child))
  }
}

fn Tester.start(self, job: Job, seat: Seat, take lifeline: net.Conn) -> exec.Child {
  // The test shares the bench's lock. So if the bench is killed, its build isn't handed to another
  // until the last of the test's processes has gone.
  lock = match Exec.from_file(seat.file.handle, 0) {
    :ok(shared) => shared
    :failed(cause) => fail seat.file.error(cause)
  }

  // If `exec` created the log, only this user could read it, whatever the umask.
  _ = io.open_to_write(job.log, durable: false)

  options = exec.Start {
    output: :file(job.log, :append),
    error: :same_as_output,
    group: :tree(0s),
    ends_group: :after(@grace),
    parent_death_signal: :term,
    extra_fds: [lock.id(), lifeline.id()],
    first_extra_fd: first_inherited_descriptor,
    env: [
      exec.Variable { name: "HUNT_BUILD", value: job.build },
      exec.Variable { name: "HUNT_BENCH", value: job.bench },
    ],
  }

  // A start that's canceled halfway would kill the test at once, with no SIGTERM and no grace.
  command = exec.any_program(@program, @arguments + [job.build])
  match tasks.uncanceled(forever, () => exec.start(command, options)) {
    :started(child) => child
    :not_runnable => fail CannotRun {
      reason: "it isn't a program, or a script that begins with #!",
    }
    :failed(cause) => fail CannotRun {
      reason: "{cause} (the program, or the log {job.log.display()})",
    }
  }
}

test "only the codes 0, 1 and 125 say anything about the build" {
  expect outcome_of(:exited(125)) == :untestable
  expect outcome_of(:exited(each(2, 101, 124, 126, 127, 139, 255))) == :test_crashed
  expect outcome_of(:killed(each(1, 9, 11))) == :test_crashed
}
