// Benches that crash or freeze, and the locks that show which are alive.
import tasks
import server/scenarios { main_host, move_clock, remove_file, run_command, wait, write_file }
import ../evidence { Outcome }
import ../main { copy_of_hunt, join, report_has, saved_hunt, with_hunt }
import ./lab { Behavior, Culprit, FakeLab, Kind, Lab, Member, Seconds, set_builds }
import ./messages { found_b5, refusal }

with Lab = FakeLab {}

type Action = join | kill | interrupt | freeze | retry
type Events = List<(Member, Action, Seconds)> where it.size <= 10

// Every pass and failure that's saved, in the order of the builds.
fn saved_results() -> List<(Text, Outcome)> {
  saved_hunt().builds[1..].flat_map(build => {
    build.attempts
      .filter(attempt => attempt.outcome is :passed | :failed)
      .map(attempt => (copy build.name[..], attempt.outcome))
  })
}

test "two benches can't have one name" with scenarios {
  with_hunt(() => {
    first = join("a")
    expect run_command("work cam --name a camera-test") == refusal(
      "a bench named a is still at work here, or its test is. Choose another with --name"
    )
    expect first.wait_for_exit(5m) == 0
  })
}

test "a bench waits a moment for its name, if that's about to be free" with scenarios {
  with_hunt(() => {
    Lab.quirks["b4"] = Behavior { exit_code: 0, cleanup_takes: 1.5s }
    join("a").signal(:term)
    expect run_command("work cam --name a camera-test").stdout == found_b5
  })
}

test "a killed bench's build goes to another, and doesn't fail" with scenarios {
  with_hunt(() => {
    join("a").signal(:kill)
    wait(1s)
    expect report_has("b4     untested  bench crashed on a") and report_has("No bench is at work.")
    expect join("b").wait_for_exit(5m) == 0
    expect report_has(found_b5) and report_has("bench crashed on a, passed on b")
  })
}

test "a bench that comes back after a crash doesn't keep its old claim" with scenarios {
  with_hunt(() => {
    join("a").signal(:kill)
    expect join("a").wait_for_exit(5m) == 0
    expect report_has(found_b5) and report_has("bench crashed on a, passed on a")
  })
}

test "a slow bench keeps its build, whatever the clock says" with scenarios {
  with_hunt(() => {
    Lab.quirks["a b4"] = Behavior { takes: 10m, exit_code: 0 }
    benches = [join("a"), join("b")]
    move_clock(1000h)
    for bench in benches { expect bench.wait_for_exit(15m) == 0 }
    expect Lab.started.has("a b4") and not Lab.started.has("b b4")
  })
}

test "a bench whose lock is gone stops, and records nothing" with scenarios {
  with_hunt(() => {
    Lab.first_bad = "b1"
    bench = join("a")
    remove_file("cam/benches/a")
    expect bench.wait_for_exit(1m) == 1 and bench.stderr().contains("no longer in the hunt")
    expect report_has("b4     untested  bench crashed on a\n")
  })
}

test "a bench that was taken for crashed stops, even if it has its lock back" with scenarios {
  with_hunt(() => {
    Lab.first_bad = "b1"
    without_bench = copy_of_hunt()
    bench = join("a")
    write_file("cam/hunt.json", without_bench)
    expect bench.wait_for_exit(2s) == 1 and bench.stderr().contains("no longer in the hunt")
    expect copy_of_hunt() == without_bench
  })
}

test "a bench whose lock a colleague may not open isn't taken for crashed" with scenarios {
  with_hunt(() => {
    _ = join("a")
    before = copy_of_hunt()
    main_host().edit_disk(disk => disk.denied = ["cam/benches/a"])
    expect run_command(each("work cam --name b camera-test", "retry cam", "report cam"))
      == refusal("\"cam/benches/a\": access is denied")
    expect copy_of_hunt() == before
  })
}

test "a bench whose lock can't be tried is taken for neither alive nor crashed" with scenarios {
  with_hunt(() => {
    join("a").signal(:kill)
    wait(1s)
    FileControl.flock.answer_next(:done)  // This is the folder's lock.
    FileControl.flock.answer_next(:failed(:unsupported))
    report = run_command("report cam")
    expect report.exit_code == 1 and report.stderr.starts_with("hunt: \"cam/benches/a\": ")
  })
}

test "whatever fails, saved results are kept and the right build is named" with scenarios {
  with_hunt(() => {
    Lab.quirks["b4"] = Behavior { takes: 1s, exit_code: 0 }
    first = join("first")
    wait(2s)
    first.signal(:kill)

    _ = simulate(() => tasks.map_index(2, n => run_command("work cam --name n{n} camera-test")))

    // The faults may have crashed three tests of one build, which sets it aside.
    expect run_command("retry cam").exit_code == 0
    expect run_command("work cam --name last camera-test").stdout == found_b5
    expect Lab.started.filter(line => line.ends_with("b4")) == ["first b4"]
  })
}

test "however benches come, go and freeze, they never overlap, lose a result or blame wrongly" (
  culprit: Culprit,
  kinds: [Kind; 7],
  events: Events,
) with scenarios {
  with_hunt(() => {
    set_builds(culprit, kinds)
    var benches = Member.all.map(member => join(member.name)), results = saved_results()
    for (member, action, seconds) in events {
      edit bench = benches[Int(member)]
      match action {
        :join => if bench.exit_code() is not none { bench = join(member.name) }
        :kill => {
          // On the simulated machine a test doesn't share its bench's lock, so one whose bench was
          // killed can't keep its build while it cleans up. test/crash.sh checks that a real one
          // does.
          bench.signal(:kill)
          Lab.running.retain((_, test_run) => test_run.bench != member.name)
        }
        :interrupt => bench.signal(:term)
        :freeze => bench.signal(:stop)
        :retry => expect run_command("retry cam").exit_code == 0
      }

      wait(1s * seconds)
      if action is :freeze { bench.signal(:cont) }
      latest = saved_results()
      expect results.all(result => latest.has(result))
      results = latest
    }

    for bench in benches { expect bench.wait_for_exit(10m) is not none }
    expect join("last").wait_for_exit(10m) is some(0 | 3)
    expect Lab.overlaps == [] and Lab.running.is_empty()

    // Every result is true, and none was needed twice.
    results = saved_results()
    expect results.all(((build, outcome)) => (outcome is :failed) == (build >= Lab.first_bad))
    expect Set.of(results.map(((build, _)) => build)).size == results.size
    match saved_hunt().conclusion() {
      some(:first_bad(named)) => expect named == culprit
      some(:range(first, last)) => expect first <= culprit <= last
      some(:contradictory) | none => panic("the hunt has an answer")
    }
  })
}
