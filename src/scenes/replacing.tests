// A hunt that's removed, replaced or put back from a copy while a bench is at work.
import server/scenarios { remove_file, run_command, wait, wait_for, write_file }
import ../main {
  copy_of_hunt, join, numbered, plant_tie, report_has, saved_attempts, saved_hunt, with_hunt,
}
import ./lab { Behavior, Culprit, FakeLab, Kind, Lab, set_builds, tested_by }
import ./messages { cannot_see, found_b5 }

with Lab = FakeLab {}

const was_replaced =
  "hunt: this bench is no longer in the hunt. Its lock was lost, or the hunt was replaced\n"

type Tenths = Int where 0 <= it <= 50

test "a bench stops its test when the hunt is removed" with scenarios {
  with_hunt(() => {
    bench = join("a")
    remove_file("cam/hunt.json")
    expect bench.wait_for_exit(3s) == 1
    expect bench.stderr().ends_with("hunt: there's no hunt in cam\n")
  })
}

test "a bench from a hunt that was replaced can't pass for its namesake in the new one"
    with scenarios {
  with_hunt(() => {
    Lab.quirks["b4"] = Behavior { takes: each(500ms, 1m), exit_code: 1 }
    stale = join("a")
    Lab.quirks.clear()
    for file in ["hunt.json", "lock", "benches/a"] { remove_file("cam/{file}") }
    expect run_command("start cam builds").exit_code == 0

    fresh = join("a")
    expect stale.wait_for_exit(2s) == 1 and stale.stderr().contains("no longer in the hunt")
    expect fresh.wait_for_exit(5m) == 0 and fresh.stdout() == found_b5
  })
}

test "a bench records nothing if a copy of the hunt gives it another build" with scenarios {
  with_hunt(builds: numbered(1, 9), () => {
    Lab.first_bad = "6"
    Lab.quirks["7"] = Behavior { takes: each(500ms, 1m), exit_code: 1 }
    left = join("left")
    backup = copy_of_hunt()
    wait_for(1m, () => Lab.started.has("left 7"))
    write_file("cam/hunt.json", backup)
    expect left.wait_for_exit(2s) == 1 and left.stdout() == ""
    expect left.stderr().ends_with(was_replaced)
    expect saved_attempts() == [] and saved_hunt().claims.is_empty()
  })
}

test "a bench that has lost its build stops its test with the usual grace, and leaves"
    with scenarios {
  with_hunt(() => {
    Lab.quirks["b4"] = Behavior { takes: 1h, exit_code: 0, cleanup_takes: 1h }
    bench = join("a", "--grace 1m")
    saved = copy_of_hunt()
    other_build = saved.replace(`"build":4`, `"build":2`)
    other_list = saved.replace("b4", "c4")
    no_build = "{saved.cut_text(`,"claims"`).0}}"
    write_file("cam/hunt.json", each(other_build, other_list, no_build))
    expect bench.wait_for_exit(1m) is none

    if each(true, false) { write_file("cam/hunt.json", saved) }
    expect bench.wait_for_exit(2s) == 1 and bench.stderr().ends_with(was_replaced)
    expect tested_by("a") == "b4" and saved_attempts() == [] and not report_has("crashed")
  })
}

test "a bench keeps its result if a copy of the hunt gives it the same build" with scenarios {
  with_hunt(builds: numbered(1, 3), confirms: true, () => {
    bench = join("a")
    backup = copy_of_hunt()
    wait(15s)
    write_file("cam/hunt.json", backup)
    expect bench.wait_for_exit(1m) == 0 and tested_by("a") == "2 2 2"
  })
}

test "a waiting bench doesn't take a build just because a copy of the hunt gives it that"
    with scenarios {
  with_hunt(builds: numbered(1, 3), confirms: true, () => {
    (_, right) = (join("left"), join("right"))
    right.signal(:stop)
    backup = copy_of_hunt()
    wait(15s)

    // The copy has left's result, so the retest is still left to right.
    claims = backup.cut_text(`,"claims"`).1 else panic("left held a build")
    write_file("cam/hunt.json", "{copy_of_hunt().trim_suffix("}")},\"claims\"{claims}")
    wait(15s)
    expect Lab.started == ["left 2"] and saved_hunt().claims.is_empty()
  })
}

test "a bench that passes the last build leaves unstruck, if a longer list has replaced the hunt"
    with scenarios {
  with_hunt(() => {
    plant_tie("b4", "a", "b")
    Lab.quirks["a"] = Behavior { exit_code: 0 }
    bench = join("a")
    wait_for(1m, () => Lab.started.has("a b8"))
    longer = copy_of_hunt().replace(`],"benches"`, `,{"name":"b9"}],"benches"`)
    write_file("cam/hunt.json", longer.replace(`,"is_vetting":true`, ""))
    expect bench.wait_for_exit(1m) == 1 and bench.stderr().ends_with(cannot_see)
    expect saved_hunt().struck_names == []
  })
}

test "whenever a copy of the hunt is made and put back, each result is for the build tested" (
  culprit: Culprit,
  has_colleague: Bool,
  until_copy: Tenths,
  until_put_back: Tenths,
) with scenarios {
  with_hunt(() => {
    set_builds(culprit, [Kind.quick; 7])
    benches = ["a", "b"][..if has_colleague { 2 } else { 1 }].map(name => join(name))
    wait(100ms * until_copy)
    backup = copy_of_hunt()
    wait(100ms * until_put_back)
    write_file("cam/hunt.json", backup)
    for bench in benches {
      code = bench.wait_for_exit(5m)
      expect code == if bench.stderr().ends_with(was_replaced) { 1 } else { 0 }
    }

    for (build, attempt) in saved_attempts().filter(((_, attempt)) => not attempt.outcome.is_lost) {
      expect Lab.started.has("{attempt.bench} {build}")
      expect (attempt.outcome is :failed) == (build >= Lab.first_bad)
    }
  })
}
