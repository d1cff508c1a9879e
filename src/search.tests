// Reads the builds between the first and the last, with a letter for each.
fn between(letters: Str) -> Standings {
  var standings: List<Standing> = [:good]
  for letter in letters.bytes {
    standings.push(match letter {
      '.' => :untested
      'p' => :passed
      'f' => :failed
      's' => :split
      'G' => :good
      'B' => :bad
      'u' => :untestable
      else => panic("an unknown letter")
    })
  }

  standings.push(:bad)
  standings
}

// Shows the needs in the same way: t for a test, and r for a retest.
fn needed(letters: Str, confirms: Bool = false) -> Text {
  all = needs(between(letters), confirms)
  all[1..all.size - 1]
    .map(need => match need {
      :nothing => "-"
      :test => "t"
      :retest => "r"
    })
    .join("")
}

fn concluded(letters: Str) -> Conclusion? { conclusion(between(letters), false) }

test "results narrow the builds that need a test" {
  expect needed(".....") == "ttttt"
  expect needed(".p...") == "--ttt"
  expect needed(".p.u.f.") == "--t-t--"
  expect concluded(".p.f.") is none
}

test "the first bad build is the failure that comes just after a pass" {
  expect concluded("") == :first_bad(1)
  expect concluded(".pf.") == :first_bad(3)
  expect concluded("upfu") == :first_bad(3)
  expect concluded("..p") == :first_bad(4)
}

test "untestable builds just before the failure leave a range" {
  expect concluded("puf") == :range(2, 3)
  expect concluded("uuu") == :range(1, 4)
}

test "a pass later than a failure has both retested, and names no build" {
  expect needed("pf.p.f") == "-r-r--"
  expect contradiction(between("pf.p.f")) == Contradiction { failing: 2, passing: 4 }
  expect concluded("pf.p.f") is none
}

test "a build that passed and failed is retested, with the results that depend on it" {
  expect needed("ps.pf") == "-r-r-"
  expect needed("pf.sf") == "-r-r-"
  expect needed("psf") == "-r-"
}

test "a contradiction that's confirmed ends the hunt, once the earliest failure is found" {
  expect needed("p.BG.") == "-t---"
  expect concluded("ppBG.") == :contradictory
}

test "on request, the builds on each side of the answer are confirmed at the end" {
  expect needed("pp.ff", confirms: true) == "--t--"
  expect needed("ppuff", confirms: true) == "-r-r-"
  expect conclusion(between("pGff"), true) is none
  expect conclusion(between("pGBf"), true) == :first_bad(3)
}
