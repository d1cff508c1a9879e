// The two ways in which an attempt is taken back: a failed check, and `retry`.
part of hunt

// An attempt with no result, as its run remembers it. A saved attempt doesn't say which run made
// it, so `earlier` is how many just like it the build already had.
pub data Mark { build: Size, outcome: Outcome, earlier: Size }
  where outcome is not :passed | :failed

pub fn Build.count_of(self, wanted: Attempt) -> Size {
  @attempts.count(attempt => attempt == wanted)
}

spec fn must_stay(build: Build, bench: BenchName) -> [Attempt] {
  build.attempts.filter(
    attempt => attempt.is_struck or attempt.bench != bench or attempt.outcome is :passed | :failed
  )
}

// Takes back those of the marks that are still there, which they may not be after a `retry`.
pub fn Hunt.remove_marks(edit self, bench: BenchName, marks: [Mark]) {
  claim @builds.size == old @builds.size
  claim identical(@claims, old @claims) and @benches == old @benches

  // Every pass, failure, struck attempt and other bench's attempt stays, in its order.
  claim every build in 0..@builds.size {
    must_stay(@builds[build], bench) == must_stay((old @builds)[build], bench)
  }

  // A build loses only attempts that are like one of its marks, and keeps those from before that.
  claim every build in 0..@builds.size {
    every attempt: Attempt {
      had = (old @builds)[build].count_of(attempt)
      has = @builds[build].count_of(attempt)
      has == had
        or (has < had and any mark in marks {
          mark.build == build and mark.outcome == attempt.outcome and mark.earlier == has
        })
    }
  }

  // No mark is left.
  claim every mark in marks {
    if mark.build < @builds.size {
      @builds[mark.build].count_of(Attempt { bench, outcome: mark.outcome }) <= mark.earlier
    }
  }

  for mark in marks {
    // The hunt may have been replaced by a shorter one.
    if mark.build < @builds.size { @builds[mark.build].remove_mark(bench, mark) }
  }
}

fn Build.remove_mark(edit self, bench: BenchName, mark: Mark) {
  claim must_stay(self, bench) == must_stay(old self, bench)
  claim passes_in(@attempts) == passes_in(old @attempts)
  claim failures_in(@attempts) == failures_in(old @attempts)
  claim every attempt: Attempt {
    had = (old self).count_of(attempt)
    is_like_mark = attempt == Attempt { bench, outcome: mark.outcome }
    @count_of(attempt) == if is_like_mark { min(had, mark.earlier) } else { had }
  }

  made = Attempt { bench, outcome: mark.outcome }
  while @count_of(made) > mark.earlier {
    invariant min((old self).count_of(made), mark.earlier)
      <= @count_of(made)
      <= (old self).count_of(made)
    invariant every other: Attempt {
      other == made or @count_of(other) == (old self).count_of(other)
    }

    latest = @attempts.find_last_where(attempt => attempt == made) else panic("it was counted")
    _ = @attempts.remove(latest)
  }
}

// Gives each untestable build a fresh start, and returns how many there were.
pub fn Hunt.retry_untestable(edit self) -> Size {
  claim @builds.size == old @builds.size
  claim identical(@claims, old @claims) and @benches == old @benches
  claim result == (old self).standings().count(standing => standing is :untestable)

  // An untestable build keeps just its passes, failures and struck attempts, and no other build
  // changes.
  claim every build in 0..@builds.size {
    before = (old @builds)[build].attempts
    @builds[build].attempts
      == if (old self).standings()[build] is :untestable {
        before.filter(attempt => attempt.is_struck or attempt.outcome is :passed | :failed)
      } else {
        before
      }
  }

  var reopened: Size = 0
  standings = @standings()
  for build, standing in standings {
    if standing is :untestable {
      @builds[build].attempts.retain(
        attempt => attempt.is_struck or attempt.outcome is :passed | :failed
      )
      reopened += 1
    }
  }

  reopened
}
