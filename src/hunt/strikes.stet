// Striking a bench, so that none of its attempts counts.
part of hunt

pub data UnknownBench { name: BenchName }

pub UnknownBench is Shown {
  fn text(self) -> LogLine { "no bench named {@name}" }
}

// Every attempt stays in its place, and just this bench's are marked.
spec fn strikes_just(bench: BenchName, was: Build, now: Build) -> Bool {
  now.name == was.name
    and now.attempts.size == was.attempts.size
    and every at in 0..was.attempts.size {
      attempt = was.attempts[at]
      now.attempts[at]
        == Attempt { ..attempt, is_struck: attempt.is_struck or attempt.bench == bench }
    }
}

fn Build.strike(edit self, bench: BenchName) {
  claim strikes_just(bench, old self, self)

  for edit attempt in @attempts {
    if attempt.bench == bench { attempt.is_struck = true }
  }
}

// Strikes every attempt under this name, and returns how many weren't struck already. A bench
// that's at work keeps its claim, since its test may still be running.
pub fn Hunt.strike(edit self, bench: BenchName) -> Size {
  claim fails
    == (not (old @benches).has(bench) and every build in old @builds {
      every attempt in build.attempts { attempt.bench != bench }
    })

  claim if fails { identical(self, old self) }
  claim identical(@claims, old @claims) and @benches == old @benches
  claim spares_other_benches(old self, self, bench)
  claim if succeeds {
    @struck_names.has(bench) and if @benches.has(bench) { @struck_runs.has(bench) }
  }

  claim @builds.size == old @builds.size
  claim every build in 0..@builds.size { strikes_just(bench, (old @builds)[build], @builds[build]) }

  has_attempt = @builds.any(build => build.attempts.any(attempt => attempt.bench == bench))
  if not has_attempt and not @benches.has(bench) { fail UnknownBench { name: bench } }

  newly_struck = @builds.sum(build => build.counted().count(attempt => attempt.bench == bench))
  for edit build in @builds { build.strike(bench) }
  @struck_names.push_unique(bench)
  if @benches.has(bench) { @struck_runs.push_unique(bench) }
  newly_struck
}
