// Puts a hunt into words.
import time
import unicode
import ./evidence { Attempt, Outcome, Standing }
import ./hunt { Hunt }
import ./names { BenchName }
import ./search

pub fn full(hunt: Hunt) -> Text { join_sections([answer(hunt), benches(hunt), results(hunt)]) }

// The headline is private, so that no command can give it without the doubts.
pub fn answer(hunt: Hunt) -> Text { join_sections([headline(hunt) + "\n", doubts(hunt)]) }

fn join_sections(sections: [Text]) -> Text {
  sections.filter(section => not section.is_empty()).join("\n")
}

fn headline(hunt: Hunt) -> Text {
  bounds = search.bounds(hunt.standings())
  good = hunt.builds[bounds.good].name
  bad = hunt.builds[bounds.bad].name
  conclusion = hunt.conclusion() else {
    between = bounds.bad - bounds.good - 1
    return "Still searching. So far {good} passes and {bad} fails, with {between.with_noun("build", "builds")} between."
  }

  match conclusion {
    :first_bad(build) =>
      "The first bad build is {hunt.builds[build].name}. The last good one is {good}."
    :range(first, last) => "The first bad build is one of the {last - first + 1} from {hunt.builds[first].name} to {bad}. "
      + "{good} passes and {bad} fails, and no build between them could be tested."
    :contradictory =>
      "No build is blamed, because the results contradict each other even after retests. "
        + "The earliest failure is {bad}, and the last pass before it is {good}."
  }
}

pub fn contradiction(hunt: Hunt) -> Text? {
  pair = try search.contradiction(hunt.standings())
  failing = hunt.builds[pair.failing].name
  if pair.failing == pair.passing { return "Contradiction: {failing} both passed and failed." }
  "Contradiction: {failing} failed, but the later {hunt.builds[pair.passing].name} passed."
}

// A contradiction that retests have settled is still worth knowing about, since it points to a
// faulty bench or a fault that comes and goes.
fn doubts(hunt: Hunt) -> Text {
  var text = if contradiction(hunt) is some(line) { line + "\n" } else { "" }
  for position, standing in hunt.standings() {
    build = hunt.builds[position]
    for attempt in build.counted() {
      if is_set_aside(attempt.outcome, standing) {
        text.add(
          "Set aside: {build.name} {attempt.outcome.words} on {attempt.bench}, but that wasn't confirmed.\n"
        )
      }
    }
  }

  text
}

table is_set_aside(outcome: Outcome, standing: Standing) -> Bool {
  :passed | :bad or :untestable  => true
  :failed | :good or :untestable => true
  _       | _                    => false
}

fn benches(hunt: Hunt) -> Text {
  if hunt.benches.is_empty() {
    return if hunt.conclusion() is none { "No bench is at work.\n" } else { "" }
  }

  var rows: List<List<Text>> = [["BENCH", "DOING", "SINCE"]]
  for bench in hunt.benches {
    rows.push(
      if hunt.is_struck(bench) {
        [bench, "struck"]
      } else if hunt.claims.get(bench) is some(held) {
        [bench, activity(hunt, bench, held.build), time.Timestamp.of(held.since).format_fixed(0)]
      } else if hunt.first_left_to(bench) is some(build) {
        [bench, "waiting, with {hunt.builds[build].name} left to it"]
      } else {
        [bench, "waiting"]
      }
    )
  }

  unicode.format_table(rows, [])
}

// What the bench is doing with the build that it has claimed.
pub fn activity(hunt: Hunt, bench: BenchName, build: Size) -> Text {
  name = hunt.builds[build].name
  if not hunt.is_waiting_for(bench) { return "abandoning {name}" }
  if hunt.claims.get(bench) is some(held) and held.is_vetting { return "vetting itself on {name}" }
  if hunt.end_at(build) is some(:first) { return "checking itself on {name}" }
  if hunt.needs()[build] is :retest { "retesting {name}" } else { "testing {name}" }
}

fn results(hunt: Hunt) -> Text {
  var rows: List<List<Text>> = [["BUILD", "STANDING", "ATTEMPTS"]]
  for position, standing in hunt.standings() {
    build = hunt.builds[position]
    var notes = build.attempts.map(attempt_note)
    if hunt.end_at(position) is not none { notes.insert(0, "known from the start") }
    if not notes.is_empty() {
      rows.push([build.name, describe(standing), notes.join(", ")])
    }
  }

  unicode.format_table(rows, [])
}

fn attempt_note(attempt: Attempt) -> Text {
  note = "{attempt.outcome.words} on {attempt.bench}"
  if attempt.is_struck { "{note} (struck)" } else { note }
}

table describe(standing: Standing) -> Str {
  :untested        => "untested"
  :passed or :good => "good"
  :failed or :bad  => "bad"
  :split           => "disputed"
  :untestable      => "untestable"
}
