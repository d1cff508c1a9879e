// What the builds' standings say when they're taken together. A build is known by its position.
import ./evidence { Standing }

// Oldest first. The testers know that the first build works and that the last one doesn't.
pub type Standings = List<Standing>
  where it.size >= 2 and it[0] is :good and it[it.size - 1] is :bad

// `bad` is the earliest failing build, and `good` is the latest passing one before it.
pub data Bounds { good: Size, bad: Size }

// The first failing build is `failing`, and the last passing one, which is later, is `passing`.
pub data Contradiction { failing: Size, passing: Size }

pub type Need = nothing | test | retest

pub type Conclusion =
  | first_bad(Size)
  | range(first: Size, last: Size)  // Any of these may be the first bad build.
  | contradictory

pub fn bounds(standings: Standings) -> Bounds {
  claim result.good < result.bad < standings.size
  claim standings[result.good].is_passing and standings[result.bad].is_failing
  claim every build in 0..result.bad { not standings[build].is_failing }
  claim every build in result.good + 1..result.bad { not standings[build].is_passing }

  bad = standings.find_where(standing => standing.is_failing) else panic("the last build is bad")
  good = standings[..bad].find_last_where(standing => standing.is_passing)
    else panic("the first build is good")
  Bounds { good, bad }
}

// A split build counts on both sides, so it contradicts itself.
fn has_failure(standing: Standing) -> Bool { standing is :failed | :bad | :split }
fn has_pass(standing: Standing) -> Bool { standing is :passed | :good | :split }

// Returns the widest contradiction, which has every other one inside it.
pub fn contradiction(standings: Standings) -> Contradiction? {
  claim if result is some(pair) {
    pair.failing <= pair.passing < standings.size
      and standings[pair.failing] is :failed | :bad | :split
      and standings[pair.passing] is :passed | :good | :split
  }

  claim if result is some(pair) {
    every build in 0..standings.size {
      (if standings[build] is :failed | :bad | :split { pair.failing <= build })
        and (if standings[build] is :passed | :good | :split { build <= pair.passing })
    }
  }

  claim if result is none {
    every early in 0..standings.size {
      standings[early] is not :split and every late in early..standings.size {
        not (standings[early].is_failing and standings[late].is_passing)
      }
    }
  }

  failing = standings.find_where(has_failure) else panic("the last build is bad")
  passing = standings.find_last_where(has_pass) else panic("the first build is good")
  if failing <= passing { Contradiction { failing, passing } } else { none }
}

// There's a failure at or before the build, and a pass at or after it.
spec fn is_disputed(standings: Standings, build: Size) -> Bool {
  (any early in 0..=build { standings[early] is :failed | :bad | :split })
    and any late in build..standings.size { standings[late] is :passed | :good | :split }
}

spec fn is_beside_the_answer(standings: Standings, build: Size) -> Bool {
  Bounds { good, bad } = bounds(standings)
  (build == good or build == bad)
    and every between in good..bad { standings[between] is not :untested }
}

// Returns what the hunt still needs of each build. With `confirms`, the two results that the answer
// rests on are retested too.
pub fn needs(standings: Standings, confirms: Bool) -> List<Need> {
  claim result.size == standings.size

  // A first test is needed just where it could narrow the search.
  claim every build in 0..standings.size {
    (result[build] is :test)
      == (standings[build] is :untested and bounds(standings).good < build < bounds(standings).bad)
  }

  // A build is tested again just to confirm a result that's in a contradiction, or on request
  // beside the answer once that's been found.
  claim every build in 0..standings.size {
    (result[build] is :retest)
      == (standings[build] is :passed | :failed | :split
        and (is_disputed(standings, build)
          or (confirms and is_beside_the_answer(standings, build))))
  }

  // Both sides of every contradiction are retested, until they're confirmed.
  claim every early in 0..standings.size {
    every late in early..standings.size {
      if standings[early].is_failing and standings[late].is_passing {
        (standings[early] is :bad or result[early] is :retest)
          and (standings[late] is :good or result[late] is :retest)
      }
    }
  }

  open = bounds(standings)
  disputed = contradiction(standings)
  is_confirming = confirms and not standings[open.good..open.bad].has(:untested)
  List.filled_by(standings.size, build => match standings[build] {
    :untested if open.good < build < open.bad => Need.test
    :split => Need.retest
    :passed | :failed if disputed is some(pair) and pair.failing <= build <= pair.passing =>
      Need.retest
    :passed | :failed if is_confirming and (build == open.good or build == open.bad) => Need.retest
    :untested | :passed | :failed | :good | :bad | :untestable => Need.nothing
  })
}

// Returns none while there's a test left that could change the answer.
pub fn conclusion(standings: Standings, confirms: Bool) -> Conclusion? {
  claim (result is none) == needs(standings, confirms).any(need => need is not :nothing)

  // A build is named only if it fails and the one before it passes, and nothing says otherwise.
  claim if result is some(:first_bad(named)) {
    0 < named < standings.size
      and standings[named].is_failing
      and standings[named - 1].is_passing
      and (every build in 0..named { not standings[build].is_failing })
      and (every build in named..standings.size { not standings[build].is_passing })
  }

  claim if confirms and result is some(:first_bad(named)) {
    standings[named] is :bad and standings[named - 1] is :good
  }

  // A range runs from a pass to a failure, and is only given if nothing between can be tested.
  claim if result is some(:range(first, last)) {
    0 < first < last < standings.size
      and standings[first - 1].is_passing
      and standings[last].is_failing
      and (every build in first..last { standings[build] is :untestable })
  }

  // Neither is given while a pass comes after a failure, or a build has as many of each.
  claim if result is some(:first_bad(_) | :range(_, _)) {
    every build in 0..standings.size { not is_disputed(standings, build) }
  }

  claim if confirms and result is some(:range(first, last)) {
    standings[last] is :bad and standings[first - 1] is :good
  }

  claim if result is some(:contradictory) {
    any early in 0..standings.size {
      any late in early..standings.size { standings[early] is :bad and standings[late] is :good }
    }
  }

  if needs(standings, confirms).any(need => need is not :nothing) { return none }
  if contradiction(standings) is not none { return :contradictory }

  Bounds { good, bad } = bounds(standings)
  if good + 1 == bad { :first_bad(bad) } else { :range(good + 1, bad) }
}
