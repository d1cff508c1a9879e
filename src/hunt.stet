// The state that the benches share, and how they join, record an attempt and leave. Only this
// module and its parts can change it.

part hunt/choice, hunt/proofs, hunt/strikes, hunt/taking_back

import json { Json }
import system
import ./evidence { Attempt, Outcome, failures_in, is_given_up, passes_in, standing_of }
import ./names { BenchName, BuildName }
import ./search { Conclusion, Need, Standings }
import ./stretch

// The two builds whose results are known: the first works, and the last fails. A bench checks
// itself on the first, and is vetted on both.
pub type End = first | last

pub data Build { name: BuildName, attempts: List<Attempt> = [] }

// Every decision goes by these attempts alone.
pub fn Build.counted(self) -> List<Attempt> {
  claim every attempt: Attempt {
    result.has(attempt) == (@attempts.has(attempt) and not attempt.is_struck)
  }

  @attempts.filter(attempt => not attempt.is_struck)
}

// Its passes and failures, including any that are struck.
pub fn Build.results(self) -> List<Attempt> {
  @attempts.filter(attempt => attempt.outcome is :passed | :failed)
}

// The time is only for people to read. Nothing depends on the benches' clocks.
pub data Claim { build: Size, since: Moment, is_vetting: Bool = false }

pub Claim is Json { omits_defaults = true }

pub type Hunt {
  pub readonly builds: List<Build>,            // oldest first
  pub readonly confirms: Bool = false,         // whether the answer has to be retested
  pub readonly vets: Bool = false,             // whether every run of a bench has to be vetted
  pub readonly benches: List<BenchName> = [],  // those that have joined and not left
  pub readonly claims: Map<BenchName, Claim> = Map(),
  pub readonly struck_names: List<BenchName> = [],  // every later run under these is vetted
  pub readonly struck_runs: List<BenchName> = [],   // the benches that were struck and haven't left
}
  claim @builds.size >= 2
  claim every _, held in @claims { held.build < @builds.size }

  // A bench is vetted only on the first build or the last.
  claim every _, held in @claims {
    not held.is_vetting or held.build == 0 or held.build == @builds.size - 1
  }

  // Two benches never hold the same build, unless one is being vetted on it.
  // allow(slow-guard): there is only one claim for each bench.
  claim every one, first in @claims {
    every other, second in @claims {
      one == other or first.build != second.build or first.is_vetting or second.is_vetting
    }
  }

  // Nothing counts under the name of a struck run.
  // allow(slow-guard): a struck run leaves within seconds, so there's usually none.
  claim every name in @struck_runs {
    every build in @builds {
      every attempt in build.attempts { attempt.bench != name or attempt.is_struck }
    }
  }

  claim every method { keeps_results(old self, self) }

  // A run stays struck for as long as it has a result to record.
  claim every method {
    every name in old @struck_runs { @struck_runs.has(name) or not @claims.has(name) }
  }

// Defaults are left out, so that benches with an older program can share a hunt that doesn't use
// the newer fields.
pub Hunt is Json {
  is_saved = true
  omits_defaults = true
}

// The hunt is still for the same builds, and each has all the passes and failures that it had. No
// strike is taken back, and no struck attempt is lost.
pub spec fn keeps_results(was: Hunt, now: Hunt) -> Bool {
  now.confirms == was.confirms
    and now.vets == was.vets
    and (every name in was.struck_names { now.struck_names.has(name) })
    and now.builds.size == was.builds.size
    and every build in 0..was.builds.size {
      now.builds[build].name == was.builds[build].name
        and passes_in(now.builds[build].attempts) >= passes_in(was.builds[build].attempts)
        and failures_in(now.builds[build].attempts) >= failures_in(was.builds[build].attempts)
        and keeps_struck(was.builds[build].attempts, now.builds[build].attempts)
    }
}

spec fn keeps_struck(was: [Attempt], now: [Attempt]) -> Bool {
  every struck: Attempt {
    if struck.is_struck {
      now.count(attempt => attempt == struck) >= was.count(attempt => attempt == struck)
    }
  }
}

// Every other bench keeps its claim, and gains none. Without this, a build could be taken from a
// bench that's still testing it, and handed to another.
spec fn spares_other_claims(was: Hunt, now: Hunt, bench: BenchName) -> Bool {
  every other: BenchName {
    other == bench or now.claims.get(other) == was.claims.get(other)
  }
}

spec fn spares_other_benches(was: Hunt, now: Hunt, bench: BenchName) -> Bool {
  every other: BenchName {
    other == bench
      or (now.benches.has(other) == was.benches.has(other)
        and now.struck_runs.has(other) == was.struck_runs.has(other))
  }
}

pub fn Hunt.new(builds: [BuildName], confirms: Bool = false, vets: Bool = false) -> Hunt {
  require builds.size >= 2
  claim result.confirms == confirms and result.vets == vets
  claim result.benches.is_empty() and result.claims.is_empty()
  claim result.builds.size == builds.size
  claim every build in 0..builds.size {
    result.builds[build].name == builds[build] and result.builds[build].attempts.is_empty()
  }

  Hunt { builds: builds.map(name => Build { name }), confirms, vets }
}

pub data UnknownBuild { name: BuildName }

pub UnknownBuild is Shown {
  fn text(self) -> LogLine { "no build named {system.unquoted_line(@name)}" }
}

pub fn Hunt.position_of(self, name: BuildName) -> Size {
  claim fails == every build in @builds { build.name != name }
  claim if succeeds { result < @builds.size and @builds[result].name == name }

  @builds.find_where(build => build.name == name) else fail UnknownBuild { name }
}

// Code finds the ends by these two alone. Claims write the positions out, so that they don't share
// a slip here.
pub fn Hunt.position_of_end(self, end: End) -> Size {
  match end {
    :first => 0
    :last => @builds.size - 1
  }
}

pub fn Hunt.end_at(self, build: Size) -> End? {
  if build == @position_of_end(:first) { return :first }
  if build == @position_of_end(:last) { :last } else { none }
}

pub fn Hunt.standings(self) -> Standings {
  claim result.size == @builds.size
  claim every build in 1..@builds.size - 1 {
    result[build] == standing_of(@builds[build].counted())
  }

  var standings = @builds.map(build => standing_of(build.counted()))
  standings[@position_of_end(:first)] = :good
  standings[@position_of_end(:last)] = :bad
  standings
}

pub fn Hunt.needs(self) -> List<Need> { search.needs(@standings(), @confirms) }

pub fn Hunt.conclusion(self) -> Conclusion? { search.conclusion(@standings(), @confirms) }

// A bench that's already here under this name is an earlier run, which never left.
pub fn Hunt.join(edit self, bench: BenchName) {
  claim @benches.has(bench) and not @claims.has(bench) and not @struck_runs.has(bench)
  claim spares_other_claims(old self, self, bench) and spares_other_benches(old self, self, bench)
  claim if not (old @claims).has(bench) { @builds == old @builds }

  @remove_crashed(bench)
  @benches.push(bench)
}

pub fn Hunt.remove_crashed(edit self, bench: BenchName) {
  claim not @benches.has(bench) and not @claims.has(bench)
  claim spares_other_claims(old self, self, bench) and spares_other_benches(old self, self, bench)

  claim before Hunt.finish(_, _, outcome) { outcome is :bench_crashed }

  // No build starts to fail or to pass because a bench crashed.
  claim @builds.size == old @builds.size
  claim every build in 0..@builds.size {
    (if standing_of(@builds[build].counted()).is_failing {
      standing_of((old @builds)[build].counted()).is_failing
    })
      and (if standing_of(@builds[build].counted()).is_passing {
        standing_of((old @builds)[build].counted()).is_passing
      })
  }

  @finish(bench, :bench_crashed)
  @leave(bench)
}

pub fn Hunt.must_vet(self, bench: BenchName) -> Bool { @vets or @struck_names.has(bench) }

pub fn Hunt.is_struck(self, bench: BenchName) -> Bool { @struck_runs.has(bench) }

// The name is compared too, since the hunt may have been replaced by one with another list.
pub fn Hunt.gives(self, bench: BenchName, build: Size, name: Str) -> Bool {
  @claims.get(bench) is some(held) and held.build == build and @builds[build].name == name
}

// Whether the bench has a claim, and the hunt still needs its result.
pub fn Hunt.is_waiting_for(self, bench: BenchName) -> Bool {
  claim if result { @claims.has(bench) and @conclusion() is none }

  // A bench's check of itself, or its vetting, matters for as long as the hunt goes on.
  claim if @claims.get(bench) is some(held) {
    result
      == if held.build == 0 or held.is_vetting {
        @conclusion() is none
      } else {
        @needs()[held.build] is :test | :retest
      }
  }

  held = @claims.get(bench) else return false
  if @end_at(held.build) is some(:first) or held.is_vetting {
    @conclusion() is none
  } else {
    @needs()[held.build] is not :nothing
  }
}

// Gives up the bench's claim, with no mark against the build.
pub fn Hunt.release(edit self, bench: BenchName) {
  claim @builds == old @builds and @benches == old @benches
  claim not @claims.has(bench) and spares_other_claims(old self, self, bench)

  @claims.swap_remove(bench)
}

pub fn Hunt.leave(edit self, bench: BenchName) {
  claim @builds == old @builds
  claim not @benches.has(bench) and not @claims.has(bench)
  claim spares_other_claims(old self, self, bench) and spares_other_benches(old self, self, bench)

  @release(bench)
  @benches.retain(name => name != bench)
  @struck_runs.retain(name => name != bench)
}

// Records how the bench's test ended, and gives up its claim. The result is kept even if the search
// has moved on, since it may contradict another. If the bench is struck, so is the attempt.
pub fn Hunt.finish(edit self, bench: BenchName, outcome: Outcome) {
  claim not @claims.has(bench) and spares_other_claims(old self, self, bench)
  claim @builds.size == old @builds.size and @benches == old @benches
  claim every build in 0..@builds.size {
    if (old @claims).get(bench) is some(held) and held.build == build {
      @builds[build].attempts
        == (old @builds)[build].attempts
          + [Attempt { bench, outcome, is_struck: (old @struck_runs).has(bench) }]
    } else {
      @builds[build] == (old @builds)[build]
    }
  }

  held = @claims.swap_remove(bench) else return
  @builds[held.build].attempts.push(Attempt { bench, outcome, is_struck: @is_struck(bench) })
}
