// How a hunt ends: with a build, a range or a contradiction, and after a wait for late results.
import tasks
import server/scenarios {
  CommandResult, check_all_or_nothing, run_command, wait, wait_for, write_file,
}
import ../evidence { Outcome }
import ../main {
  b0_to_b3, copy_of_hunt, join, numbered, report_has, saved_hunt, with_hunt, with_machine,
}
import ./lab { Behavior, Culprit, FakeLab, Lab }
import ./messages { found_b5, refusal, struck_as_blind }

with Lab = FakeLab {}

type Outcomes = List<Outcome> where it.size <= 5

test "one bench finds the first bad build" with scenarios {
  with_hunt(() => {
    expect run_command("work cam --name a -- camera-test --quick") == CommandResult {
      stdout: found_b5,
      stderr: """
        a is testing b4, with its output in cam/logs/4-a.log
        b4: passed (exit code 0)
        a is testing b6, with its output in cam/logs/6-a.log
        b6: failed (exit code 1)
        a is testing b5, with its output in cam/logs/5-a.log
        b5: failed (exit code 1)

        """,
    }

    expect Exec.calls[0] == ["camera-test", "--quick", "b4"]
    expect run_command("report cam").exit_code == 0 and report_has(found_b5)
  })
}

test "benches that start at the same moment share the work, and agree" with scenarios {
  with_hunt(() => {
    results = simulate(
      only: [],
      () => tasks.map_index(3, n => run_command("work cam --name n{n} camera-test")),
    )
    expect results.all(result => result.exit_code == 0 and result.stdout == found_b5)

    tested = Lab.started.map(line => copy line.last_bytes(2))
    expect Set.of(tested).size == tested.size
  })
}

test "a bench that has finished is no longer in the saved hunt" with scenarios {
  with_hunt(() => {
    expect join("a").wait_for_exit(5m) == 0
    saved = saved_hunt()
    expect saved.benches.is_empty() and saved.claims.is_empty()
  })
}

test "an untestable build just before the failure leaves a range" with scenarios {
  with_hunt(() => {
    Lab.quirks["b4"] = Behavior { exit_code: 125 }
    expect join("a").wait_for_exit(5m) == 3
    expect report_has("The first bad build is one of the 2 from b4 to b5.")
    expect run_command("report cam").exit_code == 3
  })
}

test "a timeout and a 125 leave a range, which a retry narrows to one build" with scenarios {
  with_machine(() => {
    expect run_command("start cam -", input: "1\n\n 2 \n2\n3\n")
      == refusal("line 4: this build is already in the list")
    expect run_command("start cam -", input: "1\n\n 2 \n3\r\n4\n5")
      == CommandResult { stdout: "Hunting through 5 builds. 1 works, and 5 doesn't.\n" }
    refused = run_command("work cam --name left")
    expect refused.exit_code == 2 and refused.stdout == "" and refused.stderr.contains("PROGRAM")

    Lab.first_bad = "4"
    Lab.script = [Behavior { takes: 8s, exit_code: 0 }]  // This is the first test of 3.
    for (build, code) in [("2", 0), ("3", 125), ("4", 1)] {
      Lab.quirks[build] = Behavior { takes: 0s, exit_code: u8(code) }
    }

    range = "The first bad build is one of the 2 from 3 to 4. "
      + "2 passes and 4 fails, and no build between them could be tested.\n"
    left = run_command("work cam --name left --timeout 1s -- camera-test")
    expect left.exit_code == 3 and left.stdout == range
    expect run_command("report cam") == CommandResult {
      exit_code: 3,
      stdout: """
        {range}
        BUILD  STANDING    ATTEMPTS
        1      good        known from the start
        2      good        passed on left
        3      untestable  timed out on left, untestable on left
        4      bad         failed on left
        5      bad         known from the start

        """,
    }

    Lab.quirks.clear()
    expect run_command("retry cam") == CommandResult { stdout: "1 build can be tried again.\n" }
    mended = run_command("work --name left cam camera-test 4 -gt")
    expect mended.exit_code == 0
    expect mended.stdout == "The first bad build is 4. The last good one is 3.\n"
  })
}

test "a build that crashes three tests is set aside, until it's retried" with scenarios {
  with_hunt(() => {
    Lab.quirks["b5"] = Behavior { exit_code: 139 }
    expect join("a").wait_for_exit(5m) == 3
    expect report_has(
      "b5     untestable  test crashed on a, test crashed on a, test crashed on a\n"
    )

    Lab.quirks.clear()
    expect run_command("retry cam") == CommandResult { stdout: "1 build can be tried again.\n" }
    expect run_command("work cam --name a camera-test").stdout == found_b5
    expect run_command("retry elsewhere") == refusal("there's no hunt in elsewhere")
  })
}

test "whatever fails, a retry is made whole or not at all" with scenarios {
  with_hunt(() => {
    Lab.quirks["a"] = Behavior { exit_code: 125 }
    Lab.quirks["a b0"] = Behavior { exit_code: 0 }
    expect join("a").wait_for_exit(5m) == 3
    check_all_or_nothing("retry cam", reads: ["report cam"])
  })
}

test "a faulty bench's result is contradicted, retested and outvoted" with scenarios {
  with_hunt(() => {
    Lab.quirks["b b2"] = Behavior { exit_code: 1 }
    benches = [join("a"), join("b")]
    wait(15s)
    expect benches[1].stderr().contains("Contradiction: b2 failed, but the later b4 passed.")
    expect report_has("Contradiction: b2 failed, but the later b4 passed.")
    expect Lab.started.has("a b2")

    Lab.quirks.clear()
    for bench in benches { expect bench.wait_for_exit(5m) == 0 }
    expect report_has(found_b5) and report_has("Set aside: b2 failed on b")
  })
}

test "a contradiction that retests confirm blames no build" with scenarios {
  with_hunt(() => {
    Lab.quirks["b2"] = Behavior { exit_code: 1 }
    for bench in [join("a"), join("b")] { expect bench.wait_for_exit(5m) == 4 }
    expect report_has("No build is blamed") and run_command("report cam").exit_code == 4
  })
}

test "a saved hunt whose contradiction stands is reported with no build blamed" with scenarios {
  saved = `{"builds":[{"name":"1","attempts":[]},`
    + `{"name":"2","attempts":[{"bench":"a","outcome":"failed"},{"bench":"b","outcome":"failed"}]},`
    + `{"name":"3","attempts":[{"bench":"b","outcome":"passed"},{"bench":"a","outcome":"passed"}]},`
    + `{"name":"4","attempts":[]}]}`
  with_hunt(() => {
    write_file("cam/hunt.json", saved)
    expect run_command("report cam") == CommandResult {
      exit_code: 4,
      stdout: """
        No build is blamed, because the results contradict each other even after retests. The earliest failure is 2, and the last pass before it is 1.

        Contradiction: 2 failed, but the later 3 passed.

        BUILD  STANDING  ATTEMPTS
        1      good      known from the start
        2      bad       failed on a, failed on b
        3      good      passed on b, passed on a
        4      bad       known from the start

        """,
    }
  })
}

test "with --confirm, one wrong result doesn't blame the wrong build" with scenarios {
  with_hunt(confirms: true, () => {
    Lab.quirks["b4"] = Behavior { exit_code: 1 }
    bench = join("a")
    Lab.quirks.clear()
    expect bench.wait_for_exit(10m) == 0
    expect report_has(found_b5) and report_has("Set aside: b4 failed on a")
    expect report_has("b5     bad       failed on a, failed on a\n")
  })
}

test "the report shows which frozen bench is holding up a retest" with scenarios {
  with_hunt(builds: numbered(1, 3), confirms: true, () => {
    Lab.first_bad = "2"
    (left, right) = (join("left"), join("right"))
    right.signal(:stop)
    wait(1m)
    expect report_has("left   waiting\nright  waiting, with 2 left to it\n")

    right.signal(:cont)
    expect left.wait_for_exit(1m) == 0 and Lab.started == ["left 2", "right 2"]
  })
}

test "work's answer comes with the failure that was set aside for it" with scenarios {
  with_hunt(builds: numbered(1, 5), confirms: true, () => {
    Lab.first_bad = "5"
    Lab.script = [Behavior { exit_code: 1 }]  // This is the first test of 3.
    Lab.quirks["3"] = Behavior { exit_code: 125 }
    bench = run_command("work cam --name one camera-test")
    expect bench.exit_code == 0
    expect bench.stdout == """
      The first bad build is 5. The last good one is 4.

      Set aside: 3 failed on one, but that wasn't confirmed.

      """
  })
}

test "whatever the results, work gives its answer with just the doubts that report does" (
  outcomes: [Outcomes; 6],
  confirms: Bool,
  culprit: Culprit,
) with scenarios {
  saved_builds = List.filled_by(outcomes.size, build => {
    attempts = outcomes[build].map(outcome => "\{\"bench\":\"b\",\"outcome\":\"{outcome.name}\"}")
    "\{\"name\":\"b{build}\",\"attempts\":[{attempts.join(",")}]}"
  })

  with_hunt(() => {
    write_file("cam/hunt.json", "\{\"builds\":[{saved_builds.join(",")}],\"confirms\":{confirms}}")
    Lab.first_bad = "b{culprit}"
    bench = run_command("work cam --name a camera-test")
    report = run_command("report cam")
    if culprit > 5 and Lab.started.has("a b5") {
      expect bench.exit_code == 1 and bench.stdout == "" and bench.stderr.ends_with(struck_as_blind)
      return
    }

    lines = report.stdout.lines().map(line => "{line}\n")
    doubts =
      lines.filter(line => line.starts_with("Contradiction:") or line.starts_with("Set aside:"))
    expect bench.exit_code == report.exit_code
    expect bench.stdout
      == if doubts.is_empty() { lines[0] } else { lines[0] + "\n" + doubts.join("") }
  })
}

test "a bench waits at the end for a result that reopens the hunt" with scenarios {
  with_hunt(builds: b0_to_b3, () => {
    Lab.first_bad = "b3"
    Lab.quirks["a b1"] = Behavior { exit_code: 1 }
    Lab.quirks["b b2"] = Behavior { takes: 10.5s, exit_code: 0 }
    (a, b) = (join("a"), join("b"))
    Lab.quirks.clear()
    wait(10.3s)
    expect report_has("The first bad build is b1.")

    for bench in [a, b] {
      expect bench.wait_for_exit(5m) == 0
      expect bench.stdout() == """
        The first bad build is b3. The last good one is b2.

        Set aside: b1 failed on a, but that wasn't confirmed.

        """
    }

    expect Lab.started.has("a b2") and report_has("Set aside: b1 failed on a")
  })
}

test "the wait at the end is three seconds, and only while another bench is testing"
    with scenarios {
  with_hunt(builds: b0_to_b3, () => {
    Lab.first_bad = "b1"
    Lab.quirks["b2"] = Behavior { takes: 1h, exit_code: 1, cleanup_takes: 1h }
    (a, _) = (join("a"), join("b", "--grace 1m"))
    wait_for(1m, () => a.stderr().contains("b1: failed"))
    expect a.wait_for_exit(2.5s) is none and a.wait_for_exit(1s) == 0

    wait(2m)
    expect join("c").exit_code() == 0
  })
}

test "the wait at the end begins again if the hunt reopens" with scenarios {
  with_hunt(builds: b0_to_b3, () => {
    Lab.first_bad = "b1"
    Lab.quirks["b2"] = Behavior { takes: 1h, exit_code: 1, cleanup_takes: 1h }
    (a, _) = (join("a"), join("b", "--grace 1m"))
    wait_for(1m, () => a.stderr().contains("b1: failed"))
    wait(2.5s)

    ended = copy_of_hunt()
    write_file("cam/hunt.json", ended.replace("failed", "untestable"))
    wait(2s)
    write_file("cam/hunt.json", ended)
    expect a.wait_for_exit(3s) is none and a.wait_for_exit(1s) == 0
  })
}
