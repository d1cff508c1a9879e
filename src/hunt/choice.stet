// Which build a bench is given next.
part of hunt

// Returns the build that the bench is to test, or none if it has nothing useful to do for now.
// `suspect` is a build that it would rather test than the middle of a stretch.
pub fn Hunt.claim_next(edit self, bench: BenchName, now: Moment, suspect: Size? = none) -> Size? {
  claim result == (old self).choose(bench, suspect)
  claim @builds == old @builds and @benches == old @benches
  claim if result is some(build) { @claims.get(bench) == Claim { build, since: now } }
  claim if result is not none { @is_waiting_for(bench) }
  claim if result is none { identical(@claims, old @claims) }
  claim spares_other_claims(old self, self, bench)

  build = try @choose(bench, suspect)
  @claims[bench] = Claim { build, since: now }
  build
}

// Does nothing if the hunt is over, or while another bench is checking itself.
pub fn Hunt.claim_for_check(edit self, bench: BenchName, now: Moment) {
  claim every name, held in @claims {
    (old @claims).get(name) == held or (name == bench and held.build == 0)
  }

  claim @builds == old @builds and @benches == old @benches
  claim spares_other_claims(old self, self, bench)
  claim if @conclusion() is none
      and (every _, held in old @claims { held.build != 0 or held.is_vetting }) {
    @claims.get(bench) == Claim { build: 0, since: now }
  }

  build = @position_of_end(:first)
  if @conclusion() is none and not @is_claimed(build) {
    @claims[bench] = Claim { build, since: now }
  }
}

// Does nothing if the hunt is over. It doesn't matter who else holds that build.
pub fn Hunt.claim_for_vetting(edit self, bench: BenchName, end: End, now: Moment) {
  claim @builds == old @builds and @benches == old @benches
  claim spares_other_claims(old self, self, bench)
  claim if @conclusion() is none {
    @claims.get(bench) is some(held)
      and held.is_vetting
      and held.build == if end is :first { 0 } else { @builds.size - 1 }
  } else {
    identical(@claims, old @claims)
  }

  if @conclusion() is none {
    @claims[bench] = Claim { build: @position_of_end(end), since: now, is_vetting: true }
  }
}

// Nobody holds the build, and if this bench has tried it, so has every other that isn't struck.
spec fn is_open_to(hunt: Hunt, bench: BenchName, build: Size) -> Bool {
  attempts = hunt.builds[build].counted()
  (every _, held in hunt.claims { held.build != build })
    and if (any attempt in attempts { attempt.bench == bench }) {
      every other in hunt.benches {
        hunt.struck_runs.has(other) or any attempt in attempts { attempt.bench == other }
      }
    }
}

fn Hunt.choose(self, bench: BenchName, suspect: Size? = none) -> Size? {
  require if suspect is some(build) { build < @builds.size }
  claim if result is some(build) {
    build < @builds.size and not @is_claimed(build) and @needs()[build] is not :nothing
  }

  // A build isn't handed out while it has a 125.
  claim if result is some(build) {
    every attempt in @builds[build].counted() { attempt.outcome is not :untestable }
  }

  // A suspect is taken if it could narrow the search and is open to this bench. Otherwise it's the
  // middle of the largest stretch. Only a retest comes before either.
  claim if suspect is some(wanted)
      and @needs()[wanted] is :test
      and is_open_to(self, bench, wanted) {
    result is some(build) and (build == wanted or @needs()[build] is :retest)
  } else if stretch.largest(@free_builds(bench)) is some(largest) {
    result is some(build) and (build == largest.middle() or @needs()[build] is :retest)
  }

  // A bench waits only if nothing that's needed is open to it, and it takes a retest if it can.
  claim if result is some(build) { is_open_to(self, bench, build) }
  claim every build in 0..@builds.size {
    if @needs()[build] is not :nothing and is_open_to(self, bench, build) {
      result is some(chosen) and if @needs()[build] is :retest { @needs()[chosen] is :retest }
    }
  }

  if @first_to_repeat(bench, :retest) is some(build) { return build }
  if suspect is some(build) and @needs()[build] is :test and @may_take(bench, build) {
    return build
  }

  if stretch.largest(@free_builds(bench)) is some(largest) { return largest.middle() }

  // All that's left is what this bench has already lost an attempt on.
  @first_to_repeat(bench, :test)
}

// An untestable build ends a stretch as a claimed one does. Broken builds come in runs, so the next
// choice should be far from it. So should the next choice of a bench that a build may have crashed.
fn Hunt.free_builds(self, bench: BenchName) -> List<Bool> {
  claim result.size == @builds.size
  claim every build in 0..@builds.size {
    result[build]
      == (@needs()[build] is :test and not @is_claimed(build) and not @has_tried(bench, build))
  }

  needs = @needs()
  List.filled_by(
    needs.size,
    build => needs[build] is :test and not @is_claimed(build) and not @has_tried(bench, build),
  )
}

fn Hunt.first_to_repeat(self, bench: BenchName, wanted: Need) -> Size? {
  for build, need in @needs() {
    if need == wanted and @may_take(bench, build) { return build }
  }

  none
}

// A bench that's faulty would only agree with itself, so it leaves a build that it has tried to any
// bench that hasn't, unless that one is struck.
fn Hunt.may_take(self, bench: BenchName, build: Size) -> Bool {
  require build < @builds.size
  claim if 0 < build < @builds.size - 1 { result == is_open_to(self, bench, build) }

  if @is_claimed(build) { return false }
  not @has_tried(bench, build)
    or @benches.all(other => @is_struck(other) or @has_tried(other, build))
}

spec fn is_left_to(hunt: Hunt, bench: BenchName, build: Size) -> Bool {
  attempts = hunt.builds[build].counted()
  hunt.needs()[build] is :test | :retest
    and (every _, held in hunt.claims { held.build != build })
    and (every attempt in attempts { attempt.bench != bench })
    and any attempt in attempts { hunt.benches.has(attempt.bench) }
}

// The earliest build that another bench is leaving to this one.
pub fn Hunt.first_left_to(self, bench: BenchName) -> Size? {
  claim if result is some(build) { build < @builds.size and is_left_to(self, bench, build) }
  claim every build in 0..@builds.size {
    if is_left_to(self, bench, build) { result is some(first) and first <= build }
  }

  for build, need in @needs() {
    if need is :nothing or @is_claimed(build) or @has_tried(bench, build) { continue }
    if @builds[build].counted().any(attempt => @benches.has(attempt.bench)) { return build }
  }

  none
}

// A bench that's being vetted keeps nobody else from its build.
fn Hunt.is_claimed(self, build: Size) -> Bool {
  claim result == any _, held in @claims { held.build == build and not held.is_vetting }

  @claims.any((_, held) => held.build == build and not held.is_vetting)
}

fn Hunt.has_tried(self, bench: BenchName, build: Size) -> Bool {
  require build < @builds.size
  claim result == any attempt in @builds[build].counted() { attempt.bench == bench }

  @builds[build].counted().any(attempt => attempt.bench == bench)
}
