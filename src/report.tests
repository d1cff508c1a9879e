import json
import ./moves { Move, after_moves, hunt_to, next, turn }

// Plays these turns among the builds b0 to b4. In each, a bench takes the next build and reports.
fn after(turns: [(BenchName, Outcome)]) -> Hunt {
  var hunt = hunt_to(4, [])
  for (bench, outcome) in turns { turn(edit hunt, bench, outcome) }
  hunt
}

// Here b1 fails while b2 passes.
fn contradicted() -> Hunt {
  var hunt = after([])
  _ = next(edit hunt, "a")
  turn(edit hunt, "b", :failed)
  hunt.finish("a", :passed)
  hunt
}

test "a finished hunt names the build, and gives the evidence" {
  expect full(after([("a", :bench_crashed), ("b", :passed), ("b", :failed)])) == """
    The first bad build is b3. The last good one is b2.

    BUILD  STANDING  ATTEMPTS
    b0     good      known from the start
    b2     good      bench crashed on a, passed on b
    b3     bad       failed on b
    b4     bad       known from the start

    """
}

test "untestable builds leave a range" {
  expect headline(after([("a", :untestable), ("a", :passed), ("a", :failed)]))
    == "The first bad build is one of the 2 from b2 to b3. b1 passes and b3 fails, and no build between them could be tested."
}

test "a hunt in progress shows its contradiction, and what each bench is doing" {
  var hunt = contradicted()
  hunt.join("a")
  hunt.join("b")
  _ = next(edit hunt, "a")
  expect full(hunt) == """
    Still searching. So far b0 passes and b1 fails, with 0 builds between.

    Contradiction: b1 failed, but the later b2 passed.

    BENCH  DOING                        SINCE
    a      retesting b1                 1970-01-01T00:00:00Z
    b      waiting, with b2 left to it

    BUILD  STANDING  ATTEMPTS
    b0     good      known from the start
    b1     bad       failed on b
    b2     good      passed on a
    b4     bad       known from the start

    """
}

test "a range of several builds is given whole" {
  expect headline(after([("a", :untestable), ("a", :untestable), ("a", :untestable)]))
    == "The first bad build is one of the 4 from b1 to b4. b0 passes and b4 fails, and no build between them could be tested."
}

test "a build that passed and failed is shown as disputed" {
  var hunt = contradicted()
  turn(edit hunt, "c", :passed)
  expect doubts(hunt) == "Contradiction: b1 failed, but the later b2 passed.\n"
  expect results(hunt).contains("b1     disputed  failed on b, passed on c\n")

  var alone = hunt_to(2, [], confirms: true)
  turn(edit alone, "a", :passed)
  turn(edit alone, "b", :failed)
  expect doubts(alone) == "Contradiction: b1 both passed and failed.\n"
}

test "every result that was outvoted, or couldn't be confirmed, is shown" {
  (first, opposite) = each((Outcome.passed, Outcome.failed), (Outcome.failed, Outcome.passed))
  var hunt = hunt_to(2, [], confirms: true)
  turn(edit hunt, "a", first)
  for outcome in each([opposite, opposite][..], [Outcome.untestable][..]) {
    turn(edit hunt, "b", outcome)
  }

  expect doubts(hunt) == "Set aside: b1 {first.name} on a, but that wasn't confirmed.\n"
}

test "a contradiction that was settled is still shown" {
  var hunt = contradicted()
  for bench in ["c", "d"] { turn(edit hunt, bench, :passed) }
  expect doubts(hunt) == "Set aside: b1 failed on b, but that wasn't confirmed.\n"
}

test "a contradiction that stands blames no build" {
  var hunt = contradicted()
  turn(edit hunt, "c", :failed)
  turn(edit hunt, "c", :passed)
  expect headline(hunt)
    == "No build is blamed, because the results contradict each other even after retests. "
      + "The earliest failure is b1, and the last pass before it is b0."
  expect doubts(hunt) == "Contradiction: b1 failed, but the later b2 passed.\n"
}

fn expected_idle_row(hunt: Hunt, bench: BenchName) -> Text {
  if hunt.struck_runs.has(bench) { return "{bench}      struck" }
  for position, build in hunt.builds {
    tried_by = build.attempts.filter(attempt => not attempt.is_struck).map(attempt => attempt.bench)
    if hunt.needs()[position] is :test | :retest
        and hunt.claims.all((_, held) => held.build != position)
        and not tried_by.has(bench)
        and tried_by.any(other => hunt.benches.has(other)) {
      return "{bench}      waiting, with {build.name} left to it"
    }
  }

  "{bench}      waiting"
}

test "after any moves, an idle bench's row names the earliest build that's left to it" (
  moves: List<Move>,
  confirms: Bool,
) {
  for done in 0..=moves.size {
    hunt = after_moves(4, moves[..done], confirms)
    rows = full(hunt).lines().map(line => copy line)
    for bench in hunt.benches.filter(name => not hunt.claims.has(name)) {
      expect rows.has(expected_idle_row(hunt, bench))

      // If a bench has to wait though nobody is testing, the report says which it's waiting for.
      var trial = copy hunt
      is_held_up = hunt.conclusion() is none and next(edit trial, bench) is none
      if is_held_up and hunt.claims.is_empty() and not hunt.is_struck(bench) {
        expect rows.any(row => row.ends_with("left to it") and not row.starts_with(bench))
      }
    }
  }
}

test "a struck result is no contradiction, and isn't set aside" {
  var hunt = contradicted()
  if each(true, false) {
    for bench in ["c", "d"] { turn(edit hunt, bench, :passed) }
  }

  expect doubts(hunt) != ""
  expect hunt.strike("b") == 1
  expect doubts(hunt) == "" and results(hunt).contains("  failed on b (struck)")
}

// The hunt as it would be if no struck attempt had been made, and every struck bench had gone.
fn without_struck(hunt: Hunt) -> Hunt {
  builds = hunt.builds.map(build => {
    attempts = build.attempts.filter(attempt => not attempt.is_struck)
    "\{\"name\":\"{build.name}\",\"attempts\":{json.encode(attempts)}}"
  })

  members = hunt.benches.filter(bench => not hunt.struck_runs.has(bench))
  json.decode_saved<Hunt>(
    "\{\"builds\":[{builds.join(",")}],\"confirms\":{hunt.confirms},"
      + "\"benches\":{json.encode(members)},\"claims\":{json.encode(hunt.claims)}}"
  )
}

test "after any moves, the answer and each bench's next build are as if nothing struck had happened" (
  moves: List<Move>,
  confirms: Bool,
) {
  for done in 0..=moves.size {
    var hunt = after_moves(4, moves[..done], confirms)
    var plain = without_struck(hunt)
    expect answer(hunt) == answer(plain)
    for bench in plain.benches.filter(name => not plain.claims.has(name)) {
      expect next(edit hunt, bench) == next(edit plain, bench)
    }

    expect hunt.retry_untestable() == plain.retry_untestable()
  }
}
