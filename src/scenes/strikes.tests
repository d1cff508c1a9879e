// The command `strike`, and what becomes of a struck run.
import sim
import server/scenarios {
  CommandResult, check_all_or_nothing, check_concurrent, run_command, wait, write_file,
}
import ../main { copy_of_hunt, join, numbered, older_hunt, report_has, saved_attempts, with_hunt }
import ./lab { Behavior, Culprit, FakeLab, Lab, Member, Seconds, Turn, tested_by }
import ./messages { found_b5, refusal, struck }

with Lab = FakeLab {}

const was_struck = "hunt: this bench was struck from the hunt\n"

type Mishap = join | kill | freeze | retry | strike
type Mishaps = List<(Member, Mishap, Seconds)> where it.size <= 8

test "a strike reopens the hunt, and the mended bench is vetted when it comes back" with scenarios {
  with_hunt(builds: numbered(1, 9), () => {
    Lab.first_bad = "1"
    expect run_command("work cam --name dead camera-test").stdout
      == "The first bad build is 2. The last good one is 1.\n"
    expect run_command("strike cam dead") == struck("3 attempts by dead")
    expect run_command("report cam").exit_code == 5

    Lab.first_bad = "6"
    mended = run_command("work cam --name dead camera-test")
    expect mended.exit_code == 0
    expect mended.stdout == "The first bad build is 6. The last good one is 5.\n"
    expect run_command("report cam") == CommandResult {
      stdout: """
        The first bad build is 6. The last good one is 5.

        BUILD  STANDING  ATTEMPTS
        1      good      known from the start, passed on dead
        2      untested  failed on dead (struck)
        3      untested  failed on dead (struck)
        5      good      failed on dead (struck), passed on dead
        6      bad       failed on dead
        7      bad       failed on dead
        9      bad       known from the start, failed on dead

        """,
    }

    expect run_command("strike cam dead") == struck("5 attempts by dead")
    expect run_command("strike cam dead") == struck("0 attempts by dead")
  })
}

test "a strike of a name that the hunt doesn't know changes nothing" with scenarios {
  with_hunt(() => {
    join("a").signal(:kill)
    before = copy_of_hunt()
    name = each("dead", "lab-3.example", "7_b")
    expect run_command("strike cam {name}") == refusal("no bench named {name}")
    expect run_command("strike cam ../a").exit_code == 2
    expect copy_of_hunt() == before
  })
}

test "an older hunt allows a strike, which takes in a crash that nobody had noticed"
    with scenarios {
  with_hunt(() => {
    write_file("cam/hunt.json", older_hunt)
    expect run_command("strike cam b") == struck("1 attempt by b")
    expect run_command("strike cam a") == struck("2 attempts by a")
    expect report_has("b1     untested  failed on a (struck), bench crashed on a (struck)\n")
  })
}

test "whatever fails, a strike is made whole or not at all" with scenarios {
  with_hunt(() => {
    expect join("a").wait_for_exit(5m) == 0
    check_all_or_nothing("strike cam a", reads: ["report cam"])
  })
}

test "two strikes at once take turns" with scenarios {
  with_hunt(() => {
    for bench in [join("a"), join("b")] { expect bench.wait_for_exit(5m) == 0 }
    check_concurrent("strike cam a", each("strike cam a", "strike cam b"), reads: ["report cam"])
  })
}

test "a struck bench stops its test with the usual grace, and keeps its build until then"
    with scenarios {
  with_hunt(() => {
    Lab.quirks["dead b4"] = Behavior { takes: 1h, exit_code: 1, cleanup_takes: 1h }
    (dead, a) = (join("dead", "--grace 2m"), join("a"))
    expect run_command("strike cam dead") == struck("0 attempts by dead")
    expect dead.wait_for_exit(119s) is none and report_has("dead   struck\na      waiting\n")
    expect not Lab.started.has("a b4")

    expect dead.wait_for_exit(3s) == 1
      and dead.stdout() == ""
      and dead.stderr().ends_with(was_struck)
    expect a.wait_for_exit(1m) == 0 and a.stdout() == found_b5 and not report_has("dead")
  })
}

test "whatever a struck run still records is struck, even as it's vetted" with scenarios {
  (vets, build) = each((false, "b4"), (true, "b0"))
  with_hunt(vets: vets, () => {
    turn = each(Turn.all)
    Lab.quirks["dead"] = Behavior { ..turn.behavior(), takes: turn.takes + 500ms }
    dead = join("dead", "--timeout 700ms")
    expect run_command("strike cam dead") == struck("0 attempts by dead")
    expect dead.wait_for_exit(5s) == 1 and dead.stderr().ends_with(was_struck)
    expect tested_by("dead") == build and report_has("{turn.outcome.words} on dead (struck)\n")
  })
}

test "a struck run's crash is struck, whether a colleague or a namesake finds it" with scenarios {
  with_hunt(() => {
    dead = join("dead")
    expect run_command("strike cam dead") == struck("0 attempts by dead")
    dead.signal(:kill)
    next = each("a", "dead")
    expect join(next).wait_for_exit(5m) == 0
    expect report_has("b4     good      bench crashed on dead (struck), passed on {next}\n")
  })
}

test "a struck bench that's frozen keeps its build" with scenarios {
  with_hunt(() => {
    Lab.quirks["dead"] = Behavior { takes: 1h, exit_code: 1 }
    dead = join("dead")
    dead.signal(:stop)
    expect run_command("strike cam dead").exit_code == 0
    a = join("a")
    expect a.wait_for_exit(5m) is none and report_has("dead   struck\n")

    dead.signal(:cont)
    expect dead.wait_for_exit(2s) == 1 and a.wait_for_exit(1m) == 0 and Lab.overlaps == []
  })
}

test "no retest is left to a struck bench, which leaves as struck even once the hunt is over"
    with scenarios {
  with_hunt(builds: numbered(1, 3), confirms: true, () => {
    Lab.first_bad = "2"
    (left, right) = (join("left"), join("right"))
    right.signal(:stop)
    wait(1m)
    expect run_command("strike cam right") == struck("0 attempts by right")
    expect left.wait_for_exit(1m) == 0 and Lab.started == ["left 2", "left 2"]
    expect report_has("right  struck\n")

    right.signal(:cont)
    expect right.wait_for_exit(2s) == 1 and right.stdout() == ""
    expect right.stderr().ends_with(was_struck)
  })
}

test "a bench that's struck just as it finishes gives an answer just if it had left"
    with scenarios {
  with_hunt(builds: numbered(1, 3), () => {
    Lab.quirks["dead"] = Behavior { takes: 0s, exit_code: 1 }
    dead = join("dead")
    simulate(only: [], () => {
      wait(20ms * Sim.below(20))
      expect run_command("strike cam dead").exit_code == 0
      expect dead.wait_for_exit(1m) is not none
    })

    was_at_work = scenarios.count_writes_containing("struck_runs") > 0
    expect dead.exit_code() == if was_at_work { 1 } else { 0 }
    expect dead.stdout().is_empty() == was_at_work
    expect run_command("report cam").exit_code == 5
  })
}

test "whatever fails while a bench is struck, none of its attempts counts afterward"
    with scenarios {
  with_hunt(() => {
    Lab.quirks["dead"] = Behavior { takes: 1s, exit_code: 1 }
    dead = join("dead")
    wait(2s)
    strike = simulate(() => {
      result = run_command("strike cam dead")
      _ = dead.wait_for_exit(1m)
      result
    })

    if strike.exit_code != 0 { expect run_command("strike cam dead").exit_code == 0 }
    expect run_command("work cam --name a camera-test").stdout == found_b5
    expect saved_attempts().all(((_, attempt)) => attempt.is_struck == (attempt.bench == "dead"))
    expect report_has("failed on dead (struck), passed on a\n")
  })
}

// Bench a gives any results between the first build and the last, so vetting doesn't catch it.
test "however benches come, go and are struck, the answer is right once the bad one is struck" (
  culprit: Culprit,
  vets: Bool,
  wrong: [Turn; 7],
  events: Mishaps,
) with scenarios {
  with_hunt(vets: vets, () => {
    for build in 0..=8 {
      truth = Behavior {
        takes: 2s,
        exit_code: if build < culprit { 0 } else { 1 },
        cleanup_takes: 3s,
      }

      Lab.quirks["b{build}"] = truth
      if 1 <= build <= 7 {
        Lab.quirks["a b{build}"] = Behavior { ..truth, exit_code: wrong[build - 1].exit_code }
      }
    }

    var benches = Member.all.map(member => join(member.name))
    var is_struck = [false; 3], struck_attempts = saved_attempts()
    for (member, mishap, seconds) in events {
      edit bench = benches[Int(member)]
      match mishap {
        :join => if bench.exit_code() is not none {
          bench = join(member.name)
          is_struck[Int(member)] = false
        }
        :kill => {
          bench.signal(:kill)
          Lab.running.retain((_, test_run) => test_run.bench != member.name)
        }
        :freeze => bench.signal(:stop)
        :retry => expect run_command("retry cam").exit_code == 0
        :strike => if run_command("strike cam {member.name}").exit_code == 0 {
          is_struck[Int(member)] = true
        }
      }

      wait(1s * seconds)
      if mishap is :freeze { bench.signal(:cont) }

      // Nothing counts under a struck name until it comes back, and no struck attempt is lost.
      latest = saved_attempts()
      for other in Member.all.filter(other => is_struck[Int(other)]) {
        expect latest.all(((_, attempt)) => attempt.bench != other.name or attempt.is_struck)
      }

      expect struck_attempts.all(kept => latest.has(kept))
      struck_attempts = latest.filter(((_, attempt)) => attempt.is_struck)
    }

    _ = run_command("strike cam a")  // It's unknown if it left with no attempt.
    for bench in benches { expect bench.wait_for_exit(10m) is not none }
    expect run_command("retry cam").exit_code == 0
    expect run_command("work cam --name last camera-test").stdout
      == "The first bad build is b{culprit}. The last good one is b{culprit - 1}.\n"
    expect Lab.overlaps.all(build => build is "b0" | "b8") and Lab.running.is_empty()
  })
}
