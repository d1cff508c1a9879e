// A dot is a free build.
fn choice(picture: Str) -> Size? {
  largest(picture.bytes.map(mark => mark == '.')).map(found => found.middle())
}

test "the choice is the middle of the longest run" {
  expect choice(".......") == 3
  expect choice("..x.....x...") == 5
  expect choice("x.x") == 1
}

test "ties go to the earlier build" {
  expect choice("...x...") == 1
  expect choice("....") == 1
}

test "there's no choice when nothing is free" { expect choice(each("", "x", "xxx")) is none }
