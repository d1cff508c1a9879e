// The fake cameras, the test command that uses them, and the inputs that generated scenes share.
import sockets
import tasks
import ../evidence { Outcome }

// How the test command behaves on a build.
pub data Behavior { takes: Duration = 10s, exit_code: u8, cleanup_takes: Duration = 0s }

// The cameras. They see every test that any bench starts.
pub port Lab {
  begin(bench: Str, build: Str) -> (Size, Behavior)  // The number is for `end`.
  end(number: Size)
}

pub data RunningTest { bench: Text, build: Text }

pub shared type FakeLab {
  pub first_bad: Text = "b5",
  // Exceptions, for a build on any bench ("b2"), on one bench ("a b2"), or for a whole bench ("a").
  pub quirks: Map<Text, Behavior> = Map(),
  pub script: List<Behavior> = [],  // For the first tests in `started`, whatever their builds.
  pub started: List<Text> = [],
  pub running: Map<Size, RunningTest> = Map(),  // A test that's ended by SIGKILL stays in here.
  pub overlaps: List<Text> = [],
}

pub FakeLab is Lab {
  fn begin(edit self, bench: Str, build: Str) -> (Size, Behavior) {
    @started.push("{bench} {build}")
    if @running.any((_, other) => other.build == build) { @overlaps.push(build) }
    @running[@started.size] = RunningTest { bench, build }
    behavior = @script.get(@started.size - 1)
      else @quirks.get("{bench} {build}")
      else @quirks.get(build)
      else @quirks.get(bench)
      else Behavior { exit_code: if build < @first_bad { 0 } else { 1 } }
    (@started.size, behavior)
  }

  fn end(edit self, number: Size) { _ = @running.swap_remove(number) }
}

with Lab = FakeLab {}

pub fn camera_test() -> u8 {
  bench = Env.get("HUNT_BENCH") else panic("the bench is named")
  build = Env.get("HUNT_BUILD") else panic("the build is named")
  expect Env.args().last() == build

  sockets.receive_signals([:term], signals => {
    (number, behavior) = Lab.begin(bench, build)
    is_interrupted = signals.next(wait: behavior.takes) is not none
    if is_interrupted { _ = tasks.sleep(behavior.cleanup_takes) }
    Lab.end(number)

    // Many scripts exit with 1 when they're interrupted.
    if is_interrupted { 1 } else { behavior.exit_code }
  })
}

// The builds whose tests the bench has started, in order, as in "b4 b6 b5".
pub fn tested_by(bench: Str) -> Text {
  Lab.started.filter_map(line => line.strip_prefix("{bench} ")).join(" ")
}

// How one test goes, on a bench that has a time limit.
pub table Turn | outcome: Outcome | exit_code: u8 | takes: Duration {
  passing      | :passed          | 0             | 0s
  failing      | :failed          | 1             | 0s
  skipping     | :untestable      | 125           | 0s
  crashing     | :test_crashed    | 139           | 0s
  hanging      | :timed_out       | 0             | 1h
}

pub fn Turn.behavior(self) -> Behavior { Behavior { takes: @takes, exit_code: @exit_code } }

pub type Member = a | b | c
pub type Seconds = Int where 0 <= it <= 6
pub type Culprit = Int where 1 <= it <= 8
pub type Kind = quick | slow | broken | crashing

// Sets how b1 to b7 behave. Any result that they give is right.
pub fn set_builds(culprit: Culprit, kinds: [Kind; 7]) {
  Lab.first_bad = "b{culprit}"
  for index, kind in kinds {
    truth: u8 = if index + 1 < culprit { 0 } else { 1 }
    Lab.quirks["b{index + 1}"] = Behavior {
      takes: if kind is :slow { 9s } else { 2s },
      exit_code: match kind {
        :quick | :slow => truth
        :broken => 125
        :crashing => 139
      },
      cleanup_takes: 3s,
    }
  }
}
