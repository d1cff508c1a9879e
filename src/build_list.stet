// Reads the list of builds that a hunt starts from.
import unicode
import ./names { BuildName }

// A list that's joined from several files may have one of these on any line.
const byte_order_mark = "\u{feff}"

pub type BadList = bad_name(line: Size) | repeated(line: Size) | too_short

pub BadList is Shown {
  fn text(self) -> LogLine {
    match self {
      :bad_name(line) =>
        "line {line}: a build's name can't begin with a dash, or have control characters"
      :repeated(line) => "line {line}: this build is already in the list"
      :too_short => "the list needs a good build first and a bad one last"
    }
  }
}

// The list has a name on each line, oldest first.
pub fn parse(text: Str) -> List<BuildName> {
  claim if succeeds { result.size >= 2 }

  var builds = Set<BuildName>()
  for index, line in text.lines() {
    trimmed = unicode.trim(line.trim_prefix(byte_order_mark))
    if trimmed.is_empty() { continue }
    name = BuildName.of(trimmed) else fail BadList.bad_name(index + 1)

    // Under two positions, one build could be tested by two benches at once.
    if builds.has(name) { fail BadList.repeated(index + 1) }
    builds.add(name)
  }

  if builds.size < 2 { fail BadList.too_short }
  builds.keys()
}

test "the names keep their order, without blank lines or the space around them" {
  expect parse("9\r\n\n  10 \n2") == ["9", "10", "2"]
}

test "a name has nothing invisible around it, as when it's pasted or two files are joined" {
  expect parse("1\n2\u{a0}\n\u{3000}3") == ["1", "2", "3"]
  expect parse("1\r\n\u{feff}2\r\n\u{feff}\r\n3") == ["1", "2", "3"]
  expect parse("1\n2\n2\u{a0}") fails BadList.repeated(3)
}

test "a list that can't be searched is refused" {
  expect parse(each("", "a\n")) fails BadList.too_short
  expect parse("a\n\nb\na\n") fails BadList.repeated(4)
  expect parse("a\n-b\n") fails BadList.bad_name(2)
}
