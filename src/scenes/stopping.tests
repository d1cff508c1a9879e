// Tests that don't end by themselves: abandoned, interrupted, timed out, paused or never started.
import unix
import server/scenarios { run_command, start_command, wait }
import ../evidence { Attempt }
import ../main { b0_to_b3, copy_of_hunt, join, report_has, saved_attempts, saved_hunt, with_hunt }
import ./lab { Behavior, FakeLab, Lab, tested_by }
import ./messages { found_b5 }

with Lab = FakeLab {}

test "a test that no longer matters is abandoned, and its exit code is ignored" with scenarios {
  with_hunt(() => {
    Lab.quirks["b2"] = Behavior { takes: 1h, exit_code: 0 }
    (a, b) = (join("a"), join("b"))
    wait(12s)
    expect b.stderr().contains("Abandoning b2, which no longer matters.\nb is testing b5")
    expect a.wait_for_exit(1m) == 0 and b.wait_for_exit(1m) == 0
    expect report_has(found_b5) and not report_has("b2")
  })
}

test "an abandoned test has its grace period, and is then killed" with scenarios {
  with_hunt(() => {
    Lab.quirks["b2"] = Behavior { takes: 1h, exit_code: 0, cleanup_takes: 1h }
    (a, b) = (join("a"), join("b", "--grace 2m"))

    // The first bench doesn't wait for the straggler.
    expect a.wait_for_exit(1m) == 0
    expect report_has(found_b5) and report_has("abandoning b2")
    expect b.wait_for_exit(1m) is none and b.wait_for_exit(1m) == 0
  })
}

test "an abandoned test that outlasts SIGKILL is waited for, even after Ctrl-C" with scenarios {
  with_hunt(builds: b0_to_b3, () => {
    Lab.quirks["b1"] = Behavior { takes: 10m, exit_code: 0 }
    for _ in 0..3 { Exec.signal.answer_next(:done) }  // So none of them arrives.
    (a, _) = (join("a"), join("b"))
    wait(1m)
    a.signal(:int)
    expect a.wait_for_exit(25s) is none and report_has("abandoning b1")
  })
}

test "an interrupted bench stops its test, and leaves no mark on the hunt" with scenarios {
  with_hunt(() => {
    Lab.quirks["b4"] = Behavior { exit_code: 0, cleanup_takes: 8s }
    before = copy_of_hunt()
    signal = each(unix.SignalKind.int, unix.SignalKind.term, unix.SignalKind.hup)
    bench = join("a")
    bench.signal(signal)
    expect bench.wait_for_exit(7s) is none and report_has("testing b4")
    expect bench.wait_for_exit(2s) == Int(signal.exit_code())
    expect copy_of_hunt() == before
  })
}

test "an interrupted bench gives its test the whole grace period, and then kills it"
    with scenarios {
  with_hunt(() => {
    (options, grace) = each(("", 10s), ("--grace 5m", 5m))
    Lab.quirks["b4"] = Behavior { exit_code: 0, cleanup_takes: 1h }
    before = copy_of_hunt()
    bench = join("a", options)
    bench.signal(:int)
    expect bench.wait_for_exit(grace - 500ms) is none and report_has("testing b4")
    expect bench.wait_for_exit(1s) == 130 and copy_of_hunt() == before
  })
}

test "a test that's interrupted just as it starts can clean up like any other" with scenarios {
  with_hunt(() => {
    Lab.quirks["b4"] = Behavior { exit_code: 0, cleanup_takes: 3s }
    bench = start_command("work cam --name a -- camera-test")
    delay = each(0..100)
    wait(1ms * delay)
    if delay == 99 { expect tested_by("a") == "b4" }  // So the start was among the moments tried.

    bench.signal(:term)
    expect bench.wait_for_exit(1m) == 143 and Lab.running.is_empty()
    expect saved_hunt().builds.all(build => build.attempts.is_empty())
  })
}

test "a failure just before the bench's own signal isn't believed" with scenarios {
  with_hunt(() => {
    Lab.quirks["b4"] = Behavior { takes: 1s, exit_code: 1 }
    before = copy_of_hunt()
    bench = join("a")
    wait(1s)
    bench.signal(:term)
    expect bench.wait_for_exit(1s) == 143 and copy_of_hunt() == before
  })
}

test "a signal that comes as a result is being saved neither loses it nor doubles it"
    with scenarios {
  with_hunt(() => {
    Lab.quirks["b4"] = Behavior { takes: 1s, exit_code: 1 }
    bench = join("a")
    wait(1s)
    while not bench.stderr().contains("b4: failed") { wait(1ms) }
    wait(1ms * each(0..30))
    bench.signal(:term)
    expect bench.wait_for_exit(1m) == 143 and bench.stderr().ends_with("hunt: interrupted\n")
    expect saved_attempts() == [("b4", Attempt { bench: "a", outcome: :failed })]
  })
}

test "a test that hangs is stopped, and its build isn't blamed" with scenarios {
  with_hunt(() => {
    Lab.quirks["b4"] = Behavior { takes: 100h, exit_code: 0 }
    expect join("a", "--timeout 1m").wait_for_exit(1h) == 3
    expect report_has("one of the 2 from b4 to b5")
    expect report_has("b4     untestable  timed out on a, timed out on a, timed out on a\n")
  })
}

test "a test has just the time that --timeout gives it, and no limit without one" with scenarios {
  with_hunt(() => {
    (options, takes, outcome) =
      each(("--timeout 1m", 59s, "passed"), ("--timeout 1m", 61s, "timed out"), ("", 2h, "passed"))
    Lab.quirks["b4"] = Behavior { takes, exit_code: 0 }
    bench = join("a", options)
    wait(takes + 1s)
    expect bench.stderr().contains("b4: {outcome} (")
  })
}

test "a test that outlasts SIGKILL keeps its build until it has gone" with scenarios {
  with_hunt(() => {
    Lab.quirks["b4"] = Behavior { takes: 10m, exit_code: 1 }
    for _ in 0..3 { Exec.signal.answer_next(:done) }  // So none of them arrives.
    bench = join("a", "--timeout 1m")
    Lab.quirks.clear()
    wait(9m)
    expect tested_by("a") == "b4" and report_has("testing b4")
    expect bench.wait_for_exit(5m) == 0 and report_has("timed out on a, passed on a")
  })
}

test "a test that's paused for using the terminal is stopped at once, as a crash" with scenarios {
  with_hunt(() => {
    Exec.wait.answer_next(:stopped(each(unix.SignalKind.ttin, unix.SignalKind.ttou).number))
    bench = join("a")
    wait(1s)
    expect bench.stderr()
      .contains("b4: test crashed (stopped because it tried to use the terminal)")
    expect bench.wait_for_exit(5m) == 0 and bench.stdout() == found_b5
  })
}

test "a test that's paused by hand is waited for" with scenarios {
  with_hunt(() => {
    Exec.wait.answer_next(:stopped(each(unix.SignalKind.stop, unix.SignalKind.tstp).number))
    expect join("a").wait_for_exit(5m) == 0
    expect report_has("b4     good      passed on a\n")
  })
}

test "a test command that can't start leaves no mark on the hunt" with scenarios {
  with_hunt(() => {
    before = copy_of_hunt()
    Exec.only_scripts = true
    result = run_command("work cam camera-test")
    expect result.exit_code == 1 and result.stderr.contains("hunt: can't run the test command: ")
    expect copy_of_hunt() == before
  })
}
