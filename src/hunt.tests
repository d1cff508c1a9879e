import sim
import ./moves { Member, Move, after_moves, hunt_to, next, play }

test "each bench splits the largest stretch that the others have left" {
  var hunt = hunt_to(100, ["a", "b", "c", "d"])
  expect next(edit hunt, "a") == 50
  expect next(edit hunt, "b") == 25
  expect next(edit hunt, "c") == 75
  hunt.finish("a", :passed)
  expect next(edit hunt, "a") == 62
  expect next(edit hunt, "d") == 87
}

test "a bench waits while the only build is another's, and gets it if that one leaves" {
  var hunt = hunt_to(2, ["a", "b"])
  expect next(edit hunt, "a") == 1
  expect next(edit hunt, "b") is none
  hunt.leave("a")
  expect next(edit hunt, "b") == 1
}

test "the choice after an untestable build is far from it" {
  var hunt = hunt_to(100, ["a"])
  expect next(edit hunt, "a") == 50
  hunt.finish("a", :untestable)
  expect next(edit hunt, "a") == 25
}

test "a contradiction is retested first, each side by the other bench" {
  var hunt = hunt_to(100, ["a", "b"])
  expect next(edit hunt, "a") == 50 and next(edit hunt, "b") == 25
  hunt.finish("b", :failed)
  hunt.finish("a", :passed)
  expect next(edit hunt, "a") == 25 and next(edit hunt, "b") == 50

  // The two benches disagree about 25, and either may break the tie.
  hunt.finish("a", :passed)
  hunt.finish("b", :passed)
  expect next(edit hunt, "a") == 25 and next(edit hunt, "b") == 75
}

test "a bench goes back to a build that it lost only when no other can try" {
  var hunt = hunt_to(2, ["a", "b"])
  expect next(edit hunt, "a") == 1
  hunt.finish("a", :timed_out)
  expect next(edit hunt, "a") is none
  hunt.leave("b")
  expect next(edit hunt, "a") == 1
}

test "one bench takes no more tests than a plain bisection" {
  culprit = each(1..=256)
  var hunt = hunt_to(256, ["a"]), tests = 0
  while next(edit hunt, "a") is some(build) {
    hunt.finish("a", if build < culprit { :passed } else { :failed })
    tests += 1
  }

  expect hunt.conclusion() == :first_bad(culprit)
  expect tests == 8
}

test "after any moves and any results, the benches can bring the hunt to an end" (
  moves: List<Move>,
  confirms: Bool,
) {
  var hunt = after_moves(8, moves, confirms)
  for member in Member.all {
    if hunt.is_struck(member.name) { play(edit hunt, :rejoin(member)) }
  }

  // No build takes more than five attempts that count, and each round makes at least one.
  for _ in 0..7 * 5 {
    for member in Member.all {
      play(edit hunt, :test_build(member, sim.one_of(Outcome.all)))
    }
  }

  expect hunt.conclusion() is not none
  expect hunt.builds.all(build => build.attempts.count(attempt => not attempt.is_struck) <= 5)
}

test "a retry keeps every pass and failure" {
  var hunt = hunt_to(3, ["a", "b"])
  expect next(edit hunt, "a") == 1 and next(edit hunt, "b") == 2
  hunt.finish("a", :failed)
  hunt.finish("b", :passed)
  expect next(edit hunt, "b") == 1
  hunt.finish("b", :untestable)

  expect hunt.retry_untestable() == 1
  expect hunt.standings() == [:good, :failed, :passed, :bad]

  // Now it's the pass that can't be confirmed.
  expect next(edit hunt, "a") == 2
  hunt.finish("a", :untestable)
  expect hunt.retry_untestable() == 1
  expect hunt.builds[2].attempts == [Attempt { bench: "b", outcome: :passed }]
}

test "benches take turns to check themselves, and can't change the first build's standing" {
  var hunt = hunt_to(4, ["a", "b"])
  for bench in ["a", "b"] { hunt.claim_for_check(bench, Moment.epoch()) }
  expect hunt.is_waiting_for("a") and not hunt.claims.has("b")
  hunt.finish("a", :failed)
  expect hunt.standings()[0] == :good and next(edit hunt, "b") == 2
}

test "any number of benches are vetted on one build, even while another checks itself" {
  var hunt = hunt_to(4, ["a", "b", "c", "d", "e"])
  hunt.claim_for_vetting("a", :first, Moment.epoch())
  hunt.claim_for_check("b", Moment.epoch())
  hunt.claim_for_vetting("c", :first, Moment.epoch())
  hunt.claim_for_check("d", Moment.epoch())
  expect hunt.claims.keys() == ["a", "b", "c"]

  for bench in ["d", "e"] { hunt.claim_for_vetting(bench, :last, Moment.epoch()) }
  expect hunt.claims.values().map(held => held.build) == [0, 0, 0, 4, 4]
  expect hunt.benches.all(bench => hunt.is_waiting_for(bench))
}

test "a struck attempt of any kind counts for nothing, and its bench hasn't tried the build" {
  var hunt = hunt_to(2, ["a", "b"], confirms: true)
  expect next(edit hunt, "a") == 1
  hunt.finish("a", each(Outcome.all))
  hunt.leave("a")
  expect hunt.strike("a") == 1
  hunt.join("a")
  expect hunt.standings()[1] == :untested and hunt.first_left_to("b") is none
  expect next(edit hunt, "a") == 1
  hunt.finish("a", :failed)
  expect hunt.standings()[1] == :failed
}

test "a struck crash isn't one of a build's three, and a retry leaves it" {
  var hunt = hunt_to(2, [])
  for bench in ["a", "b", "c", "d"] {
    if bench == "d" { expect hunt.strike("b") == 1 and hunt.conclusion() is none }
    hunt.join(bench)
    expect next(edit hunt, bench) == 1
    hunt.remove_crashed(bench)
  }

  expect hunt.retry_untestable() == 1
  expect hunt.builds[1].attempts
    == [Attempt { bench: "b", outcome: :bench_crashed, is_struck: true }]
}

test "a bench gets its suspect, unless another holds it or it can't narrow the search" {
  var hunt = hunt_to(100, ["a", "b"])
  expect next(edit hunt, "a", suspect: 20) == 20
  expect next(edit hunt, "b", suspect: 20) == 60
  hunt.finish("a", :passed)
  hunt.finish("b", :failed)
  expect next(edit hunt, "a", suspect: 30) == 30
  hunt.finish("a", :untestable)
  expect next(edit hunt, "b", suspect: each(0, 10, 20, 30, 60, 70, 100)) == 45
}

test "a retest comes before a suspect" {
  var hunt = hunt_to(100, ["a", "b"])
  expect next(edit hunt, "a") == 50 and next(edit hunt, "b") == 25
  hunt.finish("b", :failed)
  hunt.finish("a", :passed)
  expect next(edit hunt, "a", suspect: 7) == 25
}

test "a bench goes back to a suspect that it lost only when no other can try" {
  var hunt = hunt_to(100, ["a", "b"])
  expect next(edit hunt, "a", suspect: 20) == 20
  hunt.join("a")  // This records its crash.
  expect next(edit hunt, "a", suspect: 20) == 60
  hunt.release("a")
  hunt.leave("b")
  expect next(edit hunt, "a", suspect: 20) == 20
}
