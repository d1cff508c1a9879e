// Plays a hunt with no folder and no processes, for hunt.tests and report.tests.
import ./evidence { Outcome }
import ./hunt { Hunt }
import ./names { BenchName, BuildName }

// A hunt whose builds are named for their positions, from b0 on.
pub fn hunt_to(last: Int, benches: [BenchName], confirms: Bool = false) -> Hunt {
  var hunt = Hunt.new(List.filled_by(last + 1, build => BuildName("b{build}")), confirms)
  for bench in benches { hunt.join(bench) }
  hunt
}

// Claims the bench's next build.
pub fn next(edit hunt: Hunt, bench: BenchName, suspect: Size? = none) -> Size? {
  hunt.claim_next(bench, Moment.epoch(), suspect)
}

// The bench takes its next build, and reports on it.
pub fn turn(edit hunt: Hunt, bench: BenchName, outcome: Outcome) {
  expect next(edit hunt, bench) is not none
  hunt.finish(bench, outcome)
}

pub type Member = a | b | c

pub type Move =
  | take_build(Member)
  | test_build(Member, Outcome)  // It reports on the build that it holds, or else on its next.
  | leave(Member)
  | rejoin(Member)
  | strike(Member)

pub fn play(edit hunt: Hunt, move: Move) {
  match move {
    :take_build(member) => take_build(edit hunt, member.name)
    :test_build(member, outcome) => {
      take_build(edit hunt, member.name)
      hunt.finish(member.name, outcome)
    }
    :leave(member) => hunt.leave(member.name)
    :rejoin(member) => {
      hunt.leave(member.name)
      hunt.join(member.name)
    }
    :strike(member) => _ = hunt.strike(member.name) catch _ { 0 }  // It may be unknown.
  }
}

fn take_build(edit hunt: Hunt, bench: BenchName) {
  if not hunt.benches.has(bench) { hunt.join(bench) }
  if not hunt.claims.has(bench) and not hunt.is_struck(bench) { _ = next(edit hunt, bench) }
}

// Every member has joined before the first move.
pub fn after_moves(last: Int, moves: [Move], confirms: Bool) -> Hunt {
  var hunt = hunt_to(last, ["a", "b", "c"], confirms)
  for move in moves { play(edit hunt, move) }
  hunt
}
