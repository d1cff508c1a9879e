// Vetting, as a run joins and then for a disagreement.
import tasks
import unix
import server/scenarios { CommandResult, run_command, start_command, wait, wait_for }
import ../hunt { Hunt }
import ../main {
  builds_with_125, copy_of_hunt, join, numbered, plant_tie, report_has, saved_attempts, saved_hunt,
  with_hunt, with_machine,
}
import ./lab { Behavior, Culprit, FakeLab, Lab, Member, Seconds, Turn, tested_by }
import ./messages {
  cannot_see, found_b5, refusal, seems_broken, struck, struck_as_blind, struck_as_broken,
}

with Lab = FakeLab {}

// A bench that's `unreliable` is right about the first build and the last, so vetting can't tell.
type Health = sound | dead | blind | unreliable(is_wrong: [Bool; 7])

fn set_health(bench: Str, health: Health, takes: Duration, culprit: Culprit) {
  for build in 0..=8 {
    is_failure = match health {
      :dead => true
      :blind => false
      :unreliable(is_wrong) if 1 <= build <= 7 and is_wrong[build - 1] => build < culprit
      :sound | :unreliable(_) => build >= culprit
    }

    Lab.quirks["{bench} b{build}"] = Behavior { takes, exit_code: if is_failure { 1 } else { 0 } }
  }
}

// Each build that the bench disagrees on, with each bench that it disagrees with there.
fn quarrels(hunt: Hunt, bench: Str) -> List<(Int, Text)> {
  var found = List<(Int, Text)>()
  for build in 1..8 {
    attempts = hunt.builds[build].counted()
    for pass in attempts.filter(attempt => attempt.outcome is :passed) {
      for failure in attempts.filter(attempt => attempt.outcome is :failed) {
        if pass.bench == bench and failure.bench != bench { found.push((build, failure.bench)) }
        if failure.bench == bench and pass.bench != bench { found.push((build, pass.bench)) }
      }
    }
  }

  found
}

test "with --vet, a bench that always passes is sent away, and its pass is set aside"
    with scenarios {
  with_machine(() => {
    expect run_command("start cam - --vet", input: "1\n2\n3\n4\n5\n6\n7\n8\n9\n")
      == CommandResult { stdout: "Hunting through 9 builds. 1 works, and 9 doesn't.\n" }
    Lab.first_bad = "6"
    Lab.quirks["blind"] = Behavior { exit_code: 0 }
    expect run_command("work cam --name blind camera-test") == CommandResult {
      exit_code: 1,
      stderr: """
        blind is vetting itself on 1, with its output in cam/logs/0-blind.log
        1: passed (exit code 0)
        blind is vetting itself on 9, with its output in cam/logs/8-blind.log
        9: passed (exit code 0)
        {cannot_see}
        """,
    }

    left = run_command("work cam --name left camera-test")
    expect left.exit_code == 0
    expect left.stdout == """
      The first bad build is 6. The last good one is 5.

      Set aside: 9 passed on blind, but that wasn't confirmed.

      """
  })
}

test "a bench gets no other build unless it passes the first and fails the last" with scenarios {
  with_hunt(vets: true, () => {
    (first, last) = (each(Turn.all), each(Turn.all))
    Lab.script = [first, last].map(turn => turn.behavior())
    bench = run_command("work cam --name a --timeout 20s camera-test")
    expect report_has("known from the start, {first.outcome.words} on a\n")
    if first is not :passing {
      expect bench.exit_code == 1 and bench.stderr.ends_with(seems_broken)
      expect tested_by("a") == "b0"
    } else if last is not :failing {
      expect bench.exit_code == 1 and bench.stderr.ends_with(cannot_see)
      expect tested_by("a") == "b0 b8"
      expect report_has("b8     bad       known from the start, {last.outcome.words} on a\n")
    } else {
      expect bench.exit_code == 0 and bench.stdout == found_b5
      expect tested_by("a") == "b0 b8 b4 b6 b5"
    }
  })
}

test "benches are vetted at the same time, and the bad ones don't spoil the hunt" with scenarios {
  with_hunt(vets: true, () => {
    Lab.quirks["n0"] = Behavior { takes: 0s, exit_code: 1 }
    Lab.quirks["n1"] = Behavior { takes: 0s, exit_code: 0 }

    // These have to overlap, though the simulation's delays can put the two over ten seconds apart.
    for name in ["n2", "n3"] {
      Lab.quirks["{name} b8"] = Behavior { takes: 20s, exit_code: 1 }
    }

    results = simulate(
      only: [],
      () => tasks.map_index(4, n => run_command("work cam --name n{n} camera-test")),
    )
    expect results.map(result => result.exit_code) == [1, 1, 0, 0]
    for result in results[2..] {
      expect result.stdout == found_b5 + """

        Set aside: b0 failed on n0, but that wasn't confirmed.
        Set aside: b8 passed on n1, but that wasn't confirmed.

        """
    }

    expect Set.of(Lab.overlaps) == Set.of(["b0", "b8"])
  })
}

test "a bench that comes back is vetted from the beginning" with scenarios {
  with_hunt(vets: true, () => {
    first = join("a")
    wait(each(15s, 25s))
    first.signal(each(unix.SignalKind.term, unix.SignalKind.kill))
    wait(1s)
    Lab.started.clear()
    expect join("a").wait_for_exit(5m) == 0 and Lab.started[..2] == ["a b0", "a b8"]
  })
}

test "vetting is abandoned when the hunt ends, and nobody is vetted after that" with scenarios {
  with_hunt(vets: true, () => {
    build = each("b0", "b8")
    Lab.quirks["slow {build}"] = Behavior { takes: 1h, exit_code: 125 }
    slow = join("slow")
    wait(15s)
    expect report_has("slow   vetting itself on {build}  2")

    expect join("a").wait_for_exit(5m) == 0
    expect slow.wait_for_exit(1s) == 0 and slow.stdout() == found_b5
    expect slow.stderr().ends_with("Abandoning {build}, which no longer matters.\n")
    expect run_command("work cam --name late camera-test") == CommandResult { stdout: found_b5 }
  })
}

test "a vetting test that's abandoned while the hunt goes on is made again" with scenarios {
  with_hunt(vets: true, () => {
    (delay, abandoned) = each((2s, "a b0"), (12s, "a b8"))
    bench = join("a")
    wait(delay)
    FileControl.flock.answer_next(:failed(:unsupported))
    expect bench.wait_for_exit(5m) == 0 and Lab.started[..3] == ["a b0", abandoned, "a b8"]
  })
}

test "with --confirm too, a retest is left to a bench that's still being vetted" with scenarios {
  with_hunt(builds: numbered(1, 3), confirms: true, vets: true, () => {
    Lab.first_bad = "2"
    Lab.quirks["slow 3"] = Behavior { takes: 10m, exit_code: 1 }
    (quick, _) = (join("quick"), join("slow"))
    wait(5m)
    expect report_has("quick  waiting\nslow   vetting itself on 3")
    expect quick.wait_for_exit(10m) == 0
      and report_has("2      bad       failed on quick, failed on slow\n")
  })
}

test "every later run under a struck name is vetted, and no other is" with scenarios {
  with_hunt(() => {
    expect join("a").wait_for_exit(5m) == 0
    expect run_command("strike cam a").exit_code == 0
    Lab.started.clear()
    for name in ["a", "a", "b"] {
      bench = join(name)
      wait(25s)
      bench.signal(:term)
      expect bench.wait_for_exit(1m) == 143
    }

    expect Lab.started == ["a b0", "a b8", "a b4", "a b0", "a b8", "a b4", "b b4", "b b6", "b b5"]
  })
}

test "a bench that was struck before its first attempt is vetted when it comes back"
    with scenarios {
  with_hunt(() => {
    dead = join("dead")
    expect run_command("strike cam dead") == struck("0 attempts by dead")
    expect dead.wait_for_exit(2s) == 1
    expect run_command("strike cam dead") == refusal("no bench named dead")
    expect join("dead").wait_for_exit(5m) == 0
    expect Lab.started[..4] == ["dead b4", "dead b0", "dead b8", "dead b4"]
  })
}

test "with --confirm, a dead bench doesn't make a sound one walk through the builds"
    with scenarios {
  with_hunt(builds: numbered(100, 500), confirms: true, () => {
    Lab.first_bad = "200"
    Lab.quirks["dead"] = Behavior { takes: 0s, exit_code: 1 }
    (dead, good) = (join("dead"), join("good"))
    expect good.wait_for_exit(1h) is not none

    // The first two are abandoned, as the dead bench races past them.
    expect tested_by("good") == "200 103 101 100 500 300 200 150 175 187 193 196 198 199 199 200"
    expect good.stdout() == "The first bad build is 200. The last good one is 199.\n"
    expect dead.exit_code() == 1 and dead.stderr().contains("was struck")
  })
}

test "a hunt outlasts a mistyped command, a camera that breaks and a dead bench" with scenarios {
  with_hunt(builds: numbered(1, 9), confirms: true, () => {
    Lab.quirks["left"] = Behavior { exit_code: 127 }
    expect run_command("work cam --name left --suspect 6 -- camera-test").stderr
      .ends_with(seems_broken)
    Lab.quirks["left 5"] = Behavior { exit_code: 0 }
    expect run_command("work cam --name left -- camera-test").stderr.ends_with(seems_broken)

    Lab.quirks["dead"] = Behavior { exit_code: 1 }
    dead = run_command("work cam --name dead -- camera-test")
    expect dead.exit_code == 1 and dead.stdout == "" and dead.stderr.ends_with(struck_as_broken)
    expect run_command("report cam") == CommandResult {
      exit_code: 5,
      stdout: """
        Still searching. So far 5 passes and 9 fails, with 3 builds between.

        No bench is at work.

        BUILD  STANDING  ATTEMPTS
        1      good      known from the start, test crashed on left, test crashed on left, failed on dead (struck)
        5      good      passed on left, failed on dead (struck)
        6      untested  test crashed on left, failed on dead (struck)
        7      untested  test crashed on left, failed on dead (struck)
        8      untested  test crashed on left
        9      bad       known from the start

        """,
    }

    Lab.first_bad = "7"
    expect run_command("work cam --name right camera-test --name cam2").stdout
      == "The first bad build is 7. The last good one is 6.\n"
  })
}

test "a run that joins in disagreement is vetted once, and is struck just for a wrong result"
    with scenarios {
  with_hunt(vets: each(false, true), () => {
    plant_tie("b4", "a", "b")
    plant_tie("b5", "c", "a")
    (first, last) = (each(Turn.all), each(Turn.all))
    Lab.script = [first, last].map(turn => turn.behavior())
    bench = run_command("work cam --name a --timeout 20s camera-test")
    (tested, last_words) = match (first, last) {
      (:passing, :failing) => ("b0 b8 b4 b5", "b5: failed (exit code 1)\n")
      (:passing, :passing) => ("b0 b8", struck_as_blind[..])
      (:passing, _) => ("b0 b8", cannot_see)
      (:failing, _) => ("b0", struck_as_broken[..])
      else => ("b0", seems_broken)
    }

    expect tested_by("a") == tested and bench.stderr.ends_with(last_words)
    expect bench.exit_code == if last_words.starts_with("hunt:") { 1 } else { 0 }
    expect saved_attempts().size == 4 + Lab.started.size
    for (_, attempt) in saved_attempts() {
      expect attempt.is_struck == (attempt.bench == "a" and last_words.contains("struck"))
    }
  })
}

test "nobody is vetted for a tie with itself, between others, at an end or with a struck bench"
    with scenarios {
  with_hunt(() => {
    plant_tie("b0", "a", "b")
    plant_tie("b8", "b", "a")
    plant_tie("b3", "a", "dead")
    plant_tie("b4", "a", "a")
    plant_tie("b5", "b", "c")
    expect run_command("strike cam dead").exit_code == 0
    expect join("a").wait_for_exit(5m) == 0 and tested_by("a") == "b4 b5"
  })
}

test "nobody is vetted for a disagreement once the hunt is over" with scenarios {
  with_hunt(() => {
    plant_tie("b4", "a", "b")
    expect join("c").wait_for_exit(5m) == 0
    expect join("b").wait_for_exit(1s) == 0 and tested_by("b") == ""
  })
}

test "a disagreement that comes during a vetting, or after it, calls for another" with scenarios {
  with_hunt(vets: true, () => {
    if each(true, false) { plant_tie("b4", "a", "b") }
    (delay, tested) = each((5s, "b0 b8 b0 b8 "), (15s, "b0 b8 b0 b8 "), (25s, "b0 b8 b4 b0 b8 b5"))
    bench = join("a")
    wait(delay)
    plant_tie("b5", "b", "a")
    expect bench.wait_for_exit(5m) == 0 and tested_by("a").starts_with(tested)
  })
}

test "a vetting that began before the disagreement strikes nobody" with scenarios {
  with_hunt(vets: true, () => {
    Lab.quirks["a"] = Behavior { exit_code: each(0, 1) }
    bench = join("a")
    plant_tie("b4", "a", "b")
    expect bench.wait_for_exit(5m) == 1 and saved_hunt().struck_names == []
  })
}

test "a failed vetting removes 125s only if a check was due, and the bench isn't struck"
    with scenarios {
  with_hunt(() => {
    (marks, code) = (each(2, 3), each(1, 2))
    Lab.quirks["a"] = Behavior { exit_code: 125 }
    Lab.quirks["a b0"] = Behavior { exit_code: u8(code) }
    bench = join("a")
    wait_for(1m, () => Lab.started.size == marks)
    plant_tie("b1", "a", "b")
    expect bench.wait_for_exit(5m) == 1 and Lab.started[marks..] == ["a b0"]
    expect builds_with_125().size == if marks == 3 and code == 2 { 0 } else { marks }
  })
}

test "a vetting covers a third bench's result, unless a strike leaves that one in a tie"
    with scenarios {
  with_hunt(() => {
    plant_tie("b4", "b", "a")
    Lab.first_bad = "b4"
    Lab.quirks["c"] = Behavior { takes: 1h, exit_code: 1 }
    Lab.quirks["c b4"] = Behavior { takes: 15s, exit_code: 0 }
    (c, a) = (join("c"), join("a"))
    wait(17s)
    c.signal(:term)

    is_tied = each(true, false)
    if is_tied { expect run_command("strike cam b").exit_code == 0 }
    expect a.wait_for_exit(5m) == 0
    expect tested_by("a") == if is_tied { "b0 b8 b0 b8 b4 b2 b3" } else { "b0 b8 b6 b5" }
  })
}

test "whatever fails, a wrong result in vetting and its strike are saved together" with scenarios {
  with_hunt(() => {
    plant_tie("b4", "a", "dead")
    Lab.quirks["dead"] = Behavior { takes: 0s, exit_code: 1 }
    _ = simulate(() => run_command("work cam --name dead camera-test"))

    has_failed = saved_hunt().builds[0].attempts.any(attempt => attempt.outcome is :failed)
    for (_, attempt) in saved_attempts() {
      expect attempt.is_struck == (has_failed and attempt.bench == "dead")
    }
  })
}

test "whatever is wrong with the benches, one that disagrees is vetted before it goes on" (
  culprit: Culprit,
  confirms: Bool,
  members: [(Health, Seconds); 3],
) with scenarios {
  with_hunt(confirms: confirms, () => {
    for member in Member.all {
      (health, slowness) = members[Int(member)]
      set_health(member.name, health, 200ms * slowness, culprit)
    }

    // Each bench's quarrels when it last held the first build, and those that it was then vetted
    // for.
    var at_first = List.filled(3, List<(Int, Text)>())
    var vetted = copy at_first, held_first = [false; 3], earlier = saved_hunt()
    benches = Member.all.map(member => start_command("work cam --name {member.name} camera-test"))
    while benches.any(bench => bench.exit_code() is none) {
      seen = copy_of_hunt()
      wait(8ms)  // A change takes longer than this, so each is seen by itself.
      if copy_of_hunt() == seen { continue }
      hunt = saved_hunt()
      for at, member in Member.all {
        held = hunt.claims.get(member.name) else continue
        open = quarrels(hunt, member.name)
        if earlier.claims.get(member.name) == held { continue }
        if held.build == 0 {
          // A vetting that's abandoned is made again, even if its quarrel has gone.
          expect held_first[at] or open.any(quarrel => not vetted[at].has(quarrel))
          at_first[at] = open
        } else if held.build == 8 {
          vetted[at].extend(at_first[at])
        } else {
          for quarrel in open {
            if quarrel.0 == held.build { expect vetted[at].has(quarrel) }
            if quarrels(earlier, member.name).has(quarrel) {
              expect vetted[at].any(((build, _)) => build == quarrel.0)
            }
          }
        }

        held_first[at] = held.build == 0
      }

      earlier = hunt
    }

    for at, member in Member.all {
      is_found_out = members[at].0 is :dead | :blind
        and saved_attempts().any(
          ((build, attempt)) => attempt.bench == member.name
            and (build, attempt.outcome) is ("b0", :failed) | ("b8", :passed)
        )
      expect saved_hunt().struck_names.has(member.name) == is_found_out
      expect (benches[at].exit_code() == 1) == is_found_out
    }
  })
}
