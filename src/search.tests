// Reads the builds between the first and the last, with a letter for each.
fn between(letters: Str) -> Standings {
  var standings: List<Standing> = [:good]
  for letter in letters.bytes {
    standings.push(match letter {
      '.' => :untested
      'p' => :passed
      'f' => :failed
      's' => :split
      'G' => :good
      'B' => :bad
      'u' => :untestable
      else => panic("an unknown letter")
    })
  }

  standings.push(:bad)
  standings
}

// Shows the needs in the same way: t for a test, and r for a retest.
fn needed(letters: Str) -> Text {
  all = needs(between(letters))
  all[1..all.size - 1]
    .map(need => match need {
      :nothing => "-"
      :test => "t"
      :retest => "r"
    })
    .join("")
}

test "results narrow the builds that need a test" {
  expect needed(".....") == "ttttt"
  expect needed(".p...") == "--ttt"
  expect needed(".p.u.f.") == "--t-t--"
  expect conclusion(between(".p.f.")) is none
}

test "the first bad build is the failure that comes just after a pass" {
  expect conclusion(between("")) == :first_bad(1)
  expect conclusion(between(".pf.")) == :first_bad(3)
  expect conclusion(between("upfu")) == :first_bad(3)
  expect conclusion(between("..p")) == :first_bad(4)
}

test "untestable builds just before the failure leave a range" {
  expect conclusion(between("puf")) == :range(2, 3)
  expect conclusion(between("uuu")) == :range(1, 4)
}

test "a pass later than a failure has both retested, and names no build" {
  expect needed("pf.p.f") == "-r-r--"
  expect contradiction(between("pf.p.f")) == Contradiction { failing: 2, passing: 4 }
  expect conclusion(between("pf.p.f")) is none
}

test "a build that passed and failed is retested, with the results that depend on it" {
  expect needed("ps.pf") == "-r-r-"
  expect needed("pf.sf") == "-r-r-"
  expect needed("psf") == "-r-"
}

test "a contradiction that's confirmed ends the hunt, once the earliest failure is found" {
  expect needed("p.BG.") == "-t---"
  expect conclusion(between("ppBG.")) == :contradictory
}
