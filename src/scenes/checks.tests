// A bench's check of itself, and the attempts that a failed one takes back.
import tasks
import unix
import server/scenarios { CommandResult, HostProcess, run_command, wait, wait_for, write_file }
import ../evidence { Attempt, Outcome }
import ../main {
  b0_to_b3, builds_with_125, copy_of_hunt, join, numbered, plant_tie, report_has, saved_attempts,
  saved_hunt, with_hunt,
}
import ./lab { Behavior, FakeLab, Lab, Member, Turn, tested_by }
import ./messages { cannot_see, found_b5, seems_broken, struck, struck_as_blind, struck_as_broken }

with Lab = FakeLab {}

// Starts a bench that gives b4, b2 and b6 a 125, and returns as it begins a check that takes a
// minute.
fn join_unplugged() -> HostProcess {
  Lab.quirks["dead"] = Behavior { takes: 1s, exit_code: 125 }
  Lab.quirks["dead b0"] = Behavior { takes: 1m, exit_code: 125 }
  bench = join("dead")
  wait_for(1m, () => Lab.started.has("dead b0"))
  bench
}

// A bench joins, and its tests go like this. After the last of them, its camera is unplugged.
data Shift { member: Member, has_suspect: Bool, turns: List<Turn> }
type Shifts = List<Shift> where it.size <= 4
type LastBuild = Int where 2 <= it <= 40

// The builds before `last` where the bench has a result that counts, and another has the opposite.
fn disputed_by(bench: Str, last: Str, kept: [(Text, Attempt)]) -> List<Text> {
  var found = List<Text>()
  for (build, ours) in kept {
    if build == "0" or build == last or ours.bench != bench or ours.is_struck { continue }
    for (other, theirs) in kept {
      if other != build or theirs.bench == bench or theirs.is_struck { continue }
      if (ours.outcome, theirs.outcome) is (:passed, :failed) | (:failed, :passed) {
        found.push(build)
      }
    }
  }

  found
}

// Adds a shift's attempts to `kept`, and returns the error that its bench has to leave with, if
// any.
fn follow_shift(
  shift: Shift,
  last: Str,
  tested: [Text],
  edit kept: List<(Text, Attempt)>,
) -> Text? {
  bench = shift.member.name
  var in_a_row = 0, has_result = false, parting: Text? = none
  var vetting = List<Text>(), covered = List<Text>(), may_be_struck = false
  if kept.any(((_, attempt)) => attempt.bench == bench and attempt.is_struck) {
    vetting = ["0", last]
  }

  for index, build in tested {
    expect parting is none
    disputed = disputed_by(bench, last, kept)
    if disputed.any(name => not covered.has(name)) {
      vetting = ["0", last]
      covered = disputed
      may_be_struck = true
    }

    is_vetting = not vetting.is_empty()
    if is_vetting {
      expect build == vetting.remove(0)
    } else {
      expect (build == "0") == (in_a_row == 3) and build != last
    }

    outcome = shift.turns.get(index)?.outcome else Outcome.untestable
    if build == "0" and outcome is not :passed { parting = seems_broken }
    if build == last and outcome is not :failed { parting = cannot_see }
    if parting is not none and not is_vetting {
      three = kept.split_off(kept.size - 3)
      if has_result {
        kept.append(three.filter(((_, attempt)) => attempt.outcome is not :untestable))
      }
    }

    kept.push((build, Attempt { bench, outcome }))
    in_a_row = if outcome is :passed | :failed { 0 } else { in_a_row + 1 }
    if outcome is :passed | :failed {
      has_result = true
      if parting is not none and is_vetting and may_be_struck {
        parting = if build == "0" { struck_as_broken } else { struck_as_blind }
        for edit entry in kept {
          if entry.1.bench == bench { entry.1.is_struck = true }
        }
      }
    }
  }

  parting
}

test "a broken bench gives up, and the others finish the hunt" with scenarios {
  with_hunt(() => {
    Lab.quirks["broken"] = Behavior { takes: 1s, exit_code: 127 }
    broken = join("broken")
    expect broken.wait_for_exit(1m) == 1 and broken.stderr().contains("this bench seems broken")
    expect tested_by("broken") == "b4 b2 b6 b0"
    expect run_command("work cam --name a camera-test").stdout == found_b5
  })
}

test "a bench whose camera is unplugged finds itself broken, and leaves the hunt open"
    with scenarios {
  with_hunt(builds: numbered(100, 500), () => {
    Lab.quirks["dead"] = Behavior { takes: 0s, exit_code: 125 }
    dead = join("dead")
    expect dead.wait_for_exit(1h) == 1 and dead.stderr().ends_with(seems_broken)
    expect tested_by("dead") == "300 200 400 100"
    expect saved_hunt().builds[1..].all(build => build.attempts.is_empty())
  })
}

test "a bench that fails its own check, or can't run it, leaves without blaming a build"
    with scenarios {
  with_hunt(() => {
    Lab.quirks["a"] = Behavior { exit_code: 127 }
    Lab.quirks["a b0"] = Behavior { exit_code: each(1, 125) }
    bench = join("a")
    expect bench.wait_for_exit(1m) == 1 and bench.stderr().contains("this bench seems broken")
    expect Lab.started.last() == "a b0" and report_has("So far b0 passes and b8 fails")
  })
}

test "a bench doesn't check itself for lost attempts that have results between them"
    with scenarios {
  with_hunt(() => {
    Lab.first_bad = "b8"
    for build in ["b3", "b4", "b6"] { Lab.quirks[build] = Behavior { exit_code: 139 } }
    expect join("a").wait_for_exit(5m) == 0
    expect tested_by("a") == "b4 b2 b6 b3 b5 b7"
  })
}

test "a run of builds that hang doesn't drive away a healthy bench" with scenarios {
  with_hunt(() => {
    for build in ["b3", "b4", "b5"] { Lab.quirks[build] = Behavior { takes: 100h, exit_code: 0 } }
    benches = ["a", "b", "c"][..each(1, 3)].map(name => join(name, "--timeout 20s"))
    for bench in benches { expect bench.wait_for_exit(1h) == 3 }
    expect report_has("one of the 4 from b3 to b6")
  })
}

test "two unplugged benches leave, while a third goes on to name the build" with scenarios {
  with_hunt(() => {
    for name in ["n0", "n1"] { Lab.quirks[name] = Behavior { takes: 1s, exit_code: 125 } }

    // The hunt may end on their 125s if the third has a result before they've checked themselves,
    // which the simulation's delays can put off for over ten seconds.
    for build in 1..=7 {
      Lab.quirks["n2 b{build}"] = Behavior { takes: 30s, exit_code: if build < 5 { 0 } else { 1 } }
    }

    results = simulate(
      only: [],
      () => tasks.map_index(3, n => run_command("work cam --name n{n} camera-test")),
    )
    expect results.map(result => result.exit_code) == [1, 1, 0] and results[2].stdout == found_b5
    expect builds_with_125() == ["b0"] and Lab.overlaps == []
  })
}

test "a bench that's checking itself abandons that test when the hunt ends" with scenarios {
  with_hunt(() => {
    Lab.quirks["a"] = Behavior { takes: 1s, exit_code: 127 }
    Lab.quirks["a b0"] = Behavior { takes: 1h, exit_code: 0 }
    a = join("a")
    wait(1m)
    expect report_has("checking itself on b0")

    expect join("b").wait_for_exit(5m) == 0
    expect a.wait_for_exit(1s) == 0 and a.stdout() == found_b5
    expect a.stderr().ends_with("Abandoning b0, which no longer matters.\n")
  })
}

test "a check that's interrupted, or whose bench crashes, removes nothing" with scenarios {
  with_hunt(() => {
    join_unplugged().signal(each(unix.SignalKind.int, unix.SignalKind.kill))
    wait(1s)
    _ = join(each("dead", "other"))  // This records the crash.
    expect builds_with_125() == ["b2", "b4", "b6"]
  })
}

test "a check that's abandoned as the hunt ends removes nothing, and retry is the cure"
    with scenarios {
  with_hunt(() => {
    for bench in [join_unplugged(), join("a")] { expect bench.wait_for_exit(5m) == 3 }
    expect builds_with_125() == ["b2", "b4", "b6"]
    expect run_command("retry cam").exit_code == 0
    expect run_command("work cam --name a camera-test").stdout == found_b5
  })
}

test "a check that's abandoned while the hunt goes on is made again" with scenarios {
  with_hunt(() => {
    dead = join_unplugged()
    FileControl.flock.answer_next(:failed(:unsupported))
    wait(5s)
    expect Lab.started[3..] == ["dead b0", "dead b0"] and builds_with_125() == ["b2", "b4", "b6"]
    expect dead.wait_for_exit(5m) == 1 and builds_with_125() == ["b0"]
  })
}

test "a broken bench's 125s and crash are removed, but a sound bench's 125s stay" with scenarios {
  with_hunt(builds: numbered(1, 9), () => {
    Lab.quirks["dead"] = Behavior { exit_code: 125 }
    Lab.quirks["dead 3"] = Behavior { exit_code: 2 }
    dead = run_command("work cam --name dead camera-test")
    expect dead.exit_code == 1 and dead.stdout == "" and dead.stderr.ends_with(seems_broken)
    expect run_command("report cam") == CommandResult {
      exit_code: 5,
      stdout: """
        Still searching. So far 1 passes and 9 fails, with 7 builds between.

        No bench is at work.

        BUILD  STANDING  ATTEMPTS
        1      good      known from the start, untestable on dead
        9      bad       known from the start

        """,
    }

    Lab.first_bad = "2"
    for build in ["3", "5", "7"] { Lab.quirks[build] = Behavior { exit_code: 125 } }
    left = run_command("work cam --name left camera-test")
    expect left.exit_code == 0
    expect left.stdout == "The first bad build is 2. The last good one is 1.\n"
    expect run_command("report cam") == CommandResult {
      stdout: """
        The first bad build is 2. The last good one is 1.

        BUILD  STANDING    ATTEMPTS
        1      good        known from the start, untestable on dead, passed on left
        2      bad         failed on left
        3      untestable  untestable on left
        5      untestable  untestable on left
        7      untestable  untestable on left
        9      bad         known from the start

        """,
    }
  })
}

test "runs with a mistyped command leave their suspect open for the mended one" with scenarios {
  with_hunt(builds: numbered(100, 500), () => {
    Lab.first_bad = "317"
    Lab.quirks["x"] = Behavior { exit_code: 127 }
    line = "work cam --name x --suspect 316 camera-test"
    for _ in 0..3 { expect run_command(line).stderr.ends_with(seems_broken) }

    Lab.quirks.clear()
    expect run_command(line).stdout == "The first bad build is 317. The last good one is 316.\n"
  })
}

test "a failed check takes back the crashes that came after a retry" with scenarios {
  with_hunt(builds: b0_to_b3, () => {
    // The second bench keeps the hunt open, and isn't left b1, since it has tried that.
    join("b").signal(:kill)
    Lab.quirks["b"] = Behavior { takes: 1h, exit_code: 1 }
    Lab.quirks["a"] = Behavior { exit_code: 127 }
    (_, a) = (join("b"), join("a"))
    wait(1m)
    expect run_command("retry cam").stdout == "1 build can be tried again.\n"
    expect a.wait_for_exit(1m) == 1 and Lab.started[2..] == ["a b1", "a b1", "a b1", "a b0"]
    expect saved_hunt().builds[1].attempts == []
  })
}

test "a failed check leaves a 125 that another bench gave the same build after a retry"
    with scenarios {
  with_hunt(() => {
    dead = join_unplugged()
    expect run_command("retry cam").exit_code == 0
    Lab.quirks["a"] = Behavior { takes: 1h, exit_code: 0 }
    Lab.quirks["a b4"] = Behavior { exit_code: 125 }
    _ = join("a")
    expect dead.wait_for_exit(5m) == 1 and report_has("b4     untestable  untestable on a\n")
  })
}

test "a failed check leaves the struck 125s of an earlier run" with scenarios {
  with_hunt(() => {
    join_unplugged().signal(:term)
    wait(1s)
    expect run_command("strike cam dead") == struck("3 attempts by dead")

    Lab.started.clear()
    Lab.script = [Behavior { exit_code: 0 }, Behavior { exit_code: 1 }]
    expect run_command("work cam --name dead camera-test").stderr.ends_with(seems_broken)
    expect Lab.started[2..] == ["dead b4", "dead b2", "dead b6", "dead b0"]
    for build in ["b2", "b4", "b6"] {
      expect report_has("{build}     untested  untestable on dead (struck)\n")
    }
  })
}

test "a failed check leaves an earlier run's crash, even if a copy of the hunt took its own away"
    with scenarios {
  with_hunt(() => {
    Lab.quirks["a"] = Behavior { exit_code: 127 }
    earlier = join("a")
    wait(15s)
    earlier.signal(:term)
    expect earlier.wait_for_exit(1m) == 143

    Lab.quirks["a b0"] = Behavior { takes: 1m, exit_code: 127 }
    bench = join("a", "--suspect b4")
    wait_for(1m, () => Lab.started.has("a b0"))
    crash = `{"bench":"a","outcome":"test_crashed"}`
    expect copy_of_hunt().contains("{crash},{crash}")
    if each(true, false) {
      write_file("cam/hunt.json", copy_of_hunt().replace("{crash},{crash}", crash))
    }

    expect bench.wait_for_exit(5m) == 1
    expect saved_attempts().map(((build, _)) => build) == ["b0", "b4"]
  })
}

test "a failed check strikes nobody, even after a vetting that could have" with scenarios {
  with_hunt(() => {
    plant_tie("b1", "a", "b")
    Lab.script = [0, 1, 0, 2, 2, 2, 1].map(code => Behavior { exit_code: u8(code) })
    expect run_command("work cam --name a camera-test").stderr.ends_with(seems_broken)
    expect saved_hunt().struck_names == [] and saved_attempts().size == 2 + 7
  })
}

test "whatever fails, a failed check and the removal of its 125s are saved together"
    with scenarios {
  with_hunt(() => {
    Lab.quirks["dead"] = Behavior { takes: 0s, exit_code: 125 }
    _ = simulate(() => run_command("work cam --name dead camera-test"))

    // A fault may turn any of the four tests into a crash.
    saved = saved_hunt()
    attempts = saved.builds[1..].flat_map(build => build.attempts)
    if saved.builds[0].attempts.any(attempt => attempt.outcome is not :bench_crashed) {
      expect attempts == []
    } else if Lab.started.has("dead b0") {
      expect attempts.size == 3
    }
  })
}

test "whenever a bench breaks, it finds out after three attempts, and takes back just what it should" (
  last: LastBuild,
  confirms: Bool,
  shifts: Shifts,
) with scenarios {
  with_hunt(builds: numbered(0, last), confirms: confirms, () => {
    var kept = List<(Text, Attempt)>()
    for shift in shifts {
      Lab.started.clear()
      Lab.script = shift.turns.map(turn => turn.behavior())
      Lab.quirks[shift.member.name] = Behavior { takes: 0s, exit_code: 125 }
      suspect = if shift.has_suspect { "--suspect 1" } else { "" }
      bench = run_command("work cam --name {shift.member.name} {suspect} --timeout 2s camera-test")

      tested = Lab.started.map(line => copy line.trim_prefix("{shift.member.name} "))
      if follow_shift(shift, "{last}", tested, edit kept) is some(parting) {
        expect bench.exit_code == 1 and bench.stdout == "" and bench.stderr.ends_with(parting)
      } else {
        expect bench.exit_code is 0 | 3 | 4
      }

      for build in saved_hunt().builds {
        expect build.attempts
          == kept.filter(((name, _)) => name == build.name).map(((_, attempt)) => attempt)
      }
    }
  })
}
