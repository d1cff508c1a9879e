// Finds the most useful build to test, given which ones are free to take.

// The builds from `start` up to but not including `end`.
pub data Stretch { start: Size, end: Size } where start < end

pub fn Stretch.size(self) -> Size { @end - @start }

// Of two middles, this is the earlier.
pub fn Stretch.middle(self) -> Size {
  claim @start <= result < @end
  claim 0 <= (@end - 1 - result) - (result - @start) <= 1

  @start + (@size() - 1) / 2
}

// Returns the longest run of free builds, or the earliest of those that are equally long.
pub fn largest(is_free: [Bool]) -> Stretch? {
  claim (result is none) == every is_this_free in is_free { not is_this_free }
  claim if result is some(found) {
    found.end <= is_free.size and every build in found.start..found.end { is_free[build] }
  }

  claim if result is some(found) {
    has_no_run_over(is_free, is_free.size, found.end - found.start)
  }

  // No run that ends earlier is as long.
  claim if result is some(found) {
    has_no_run_over(is_free, found.end - 1, found.end - found.start - 1)
  }

  var best_start: Size = 0, best_end: Size = 0, start: Size = 0
  for build, is_this_free in is_free {
    // The current run can't be extended backward.
    invariant start == 0 or not is_free[start - 1]

    // No run so far is longer than the best.
    invariant has_no_run_over(is_free, build, best_end - best_start)

    if not is_this_free {
      start = build + 1
    } else if build + 1 - start > best_end - best_start {
      (best_start, best_end) = (start, build + 1)
    }
  }

  if best_start < best_end { Stretch { start: best_start, end: best_end } } else { none }
}

// Among the builds before `limit`, any run of more than `size` has one that isn't free.
spec fn has_no_run_over(is_free: [Bool], limit: Int, size: Int) -> Bool {
  every end in 0..=min(limit, is_free.size) {
    every start in 0..end {
      if end - start > size {
        any build in start..end { not is_free[build] }
      }
    }
  }
}
