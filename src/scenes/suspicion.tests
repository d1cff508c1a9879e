// A run that's given `--suspect`.
import tasks
import server/scenarios {
  CommandResult, HostProcess, read_file, remove_file, run_command, wait, wait_for, write_file,
}
import ../main { copy_of_hunt, join, numbered, older_hunt, report_has, start_hunt, with_hunt }
import ./lab { Behavior, Culprit, FakeLab, Kind, Lab, Turn, set_builds, tested_by }
import ./messages { found_b5, refusal }

with Lab = FakeLab {}

type Position = Int where 0 <= it <= 8

test "a right suspicion names the build in two ordinary tests" with scenarios {
  with_hunt(builds: numbered(1, 9), () => {
    Lab.first_bad = "7"
    left = join("left", "--suspect 7")
    expect report_has("left   testing 7  2")
    expect left.wait_for_exit(1m) == 0
    expect left.stdout() == "The first bad build is 7. The last good one is 6.\n"
    expect left.stderr() == """
      left is testing 7, with its output in cam/logs/6-left.log
      7: failed (exit code 1)
      left is testing 6, with its output in cam/logs/5-left.log
      6: passed (exit code 0)

      """
    expect run_command("report cam") == CommandResult {
      stdout: """
        The first bad build is 7. The last good one is 6.

        BUILD  STANDING  ATTEMPTS
        1      good      known from the start
        6      good      passed on left
        7      bad       failed on left
        9      bad       known from the start

        """,
    }
  })
}

test "after a wrong suspicion, a bench splits stretches as usual" with scenarios {
  with_hunt(builds: numbered(1, 9), () => {
    (suspect, culprit, tested) = each(
      (8, 3, "8 7 4 2 3"),
      (3, 6, "3 6 4 5"),
      (1, 6, "5 7 6"),    // The first build is known to work,
      (9, 6, "8 4 6 5"),  // and the last to fail.
    )
    Lab.first_bad = "{culprit}"
    left = run_command("work cam --name left --suspect {suspect} -- camera-test")
    expect left.exit_code == 0
    expect left.stdout == "The first bad build is {culprit}. The last good one is {culprit - 1}.\n"
    expect tested_by("left") == tested
  })
}

test "a suspect that isn't in the list changes nothing, even if the hunt is over" with scenarios {
  with_hunt(builds: numbered(1, 9), () => {
    earlier = join("a")
    if each(true, false) { expect earlier.wait_for_exit(5m) == 0 } else { earlier.signal(:kill) }
    before = copy_of_hunt()
    name = each("12", "07", "/srv/fw/cam 7.bin", "nächtlich-3")
    expect run_command("work cam --name left --suspect '{name}' -- camera-test")
      == refusal("no build named {name}")
    expect copy_of_hunt() == before and read_file("cam/benches/left") is none
  })
}

test "a suspect whose name no build could have is a wrong command line" with scenarios {
  with_hunt(() => {
    name = each("", "-b4", "b\u{1b}4", " ", " b4", "b4\u{a0}")
    refused = run_command("work cam --name a '--suspect={name}' -- camera-test")
    expect refused.exit_code == 2 and refused.stderr.contains("--suspect")
  })
}

test "a suspect is refused if the hunt is replaced while its bench waits for its name"
    with scenarios {
  with_hunt(() => {
    Lab.quirks["b4"] = Behavior { exit_code: 0, cleanup_takes: 1.5s }
    join("a").signal(:term)
    bench = join("a", "--suspect b7")
    remove_file("cam/hunt.json")
    start_hunt("cam", numbered(1, 3))
    before = copy_of_hunt()
    expect bench.wait_for_exit(1m) == 1 and bench.stderr() == "hunt: no build named b7\n"
    expect copy_of_hunt() == before
  })
}

test "the build before the suspect is next only after a failure, and there's no third test"
    with scenarios {
  with_hunt(builds: numbered(100, 500), () => {
    (first, second) = (each(Turn.all), each(Turn.all))
    Lab.script = [first, second].map(turn => turn.behavior())
    bench = join("a", "--suspect 317 --timeout 20s")
    wait_for(1m, () => Lab.started.size >= 3 or bench.exit_code() is not none)
    expect Lab.started[0] == "a 317"
    expect Lab.started[1] == match first {
      :passing => "a 408"
      :failing => "a 316"
      :skipping | :crashing | :hanging => "a 208"
    }

    expect Lab.started[2..].all(line => line is not "a 315" | "a 316" | "a 317")
  })
}

test "a suspicion is over once either of its tests is abandoned" with scenarios {
  with_hunt(() => {
    (delay, tested) = each((2s, "b7 b4 b6 b5"), (12s, "b7 b6 b3 b5 b4"))
    bench = join("a", "--suspect b7")
    wait(delay)
    FileControl.flock.answer_next(:failed(:unsupported))
    expect bench.wait_for_exit(5m) == 0 and tested_by("a") == tested
  })
}

test "neither another bench nor a later run takes up a suspicion" with scenarios {
  with_hunt(() => {
    first = join("a", "--suspect b7")
    (delay, middle) = each((2s, "b4"), (12s, "b3"))
    wait(delay)
    first.signal(:term)
    expect first.wait_for_exit(1m) == 143
    name = each("a", "b")
    _ = join(name)
    expect Lab.started.last() == "{name} {middle}"
  })
}

test "a suspect that has already failed isn't tested again, but the build before it is"
    with scenarios {
  with_hunt(() => {
    Lab.first_bad = "b1"
    first = join("a")
    wait(12s)
    first.signal(:term)
    expect join("b", "--suspect b4").wait_for_exit(5m) == 0
    expect Lab.started == ["a b4", "a b2", "b b3", "b b1"]
  })
}

test "a bench whose suspect is held by another splits stretches, and doesn't come back to it"
    with scenarios {
  with_hunt(() => {
    (a, b) = (join("a", "--suspect b7"), join("b", "--suspect b7"))
    a.signal(:term)
    expect b.wait_for_exit(5m) == 0 and Lab.started == ["a b7", "b b3", "b b5", "b b4"]
  })
}

test "benches that start at once with the same suspect don't test any build twice" with scenarios {
  with_hunt(() => {
    results = simulate(
      only: [],
      () => tasks.map_index(3, n => run_command("work cam --name n{n} --suspect b7 camera-test")),
    )
    expect results.all(result => result.exit_code == 0 and result.stdout == found_b5)

    tested = Lab.started.map(line => copy line.last_bytes(2))
    expect tested.has("b7") and Set.of(tested).size == tested.size
  })
}

test "vetting comes before a suspicion, and confirming after it" with scenarios {
  with_hunt(confirms: true, vets: true, () => {
    (suspect, tested) = each(("b5", "b0 b8 b5 b4 b4 b5"), ("b8", "b0 b8 b7 b3 b5 b4 b4 b5"))
    expect join("a", "--suspect {suspect}").wait_for_exit(5m) == 0
    expect tested_by("a") == tested
  })
}

test "a suspicion outlasts the retests that come first, in an older hunt too" with scenarios {
  with_hunt(() => {
    more = `{"name":"b3"},{"name":"b4"},{"name":"b5"},{"name":"b6"}`
    write_file("cam/hunt.json", older_hunt.replace(`{"name":"b3","attempts":[]}`, more))
    expect join("c", "--suspect b5").wait_for_exit(5m) == 0
    expect tested_by("c") == "b1 b0 b6 b1 b5 b4 b4 b5"
  })
}

test "whatever the benches suspect, right results give the same answer as with no suspicion" (
  culprit: Culprit,
  kinds: [Kind; 7],
  suspects: [Position?; 3],
  confirms: Bool,
) with scenarios {
  with_hunt(confirms: confirms, () => {
    set_builds(culprit, kinds)
    start_hunt("plain", confirms: confirms)
    plain = run_command("work plain --name a camera-test")
    var benches = List<HostProcess>()
    for number, suspect in suspects {
      if suspect is some(build) { benches.push(join("n{number}", "--suspect b{build}")) }
    }

    for bench in benches {
      expect bench.wait_for_exit(10m) == plain.exit_code and bench.stdout() == plain.stdout
    }

    expect Lab.overlaps == []
  })
}
