// The names of builds and benches. They're checked whenever they're read, even from the shared
// folder, because they reach terminals, file names and the test command.

// The test command would take a leading dash for an option.
pub type BuildName = Text
  where is_build_name(it), "can't begin with a dash, or have control characters"

// A bench's name is part of the names of its lock and its logs.
pub type BenchName = Text
  where is_bench_name(it),
    "has to begin with a letter or a digit, and have only those, dots, dashes and underscores"

fn is_build_name(text: Str) -> Bool {
  not text.is_empty()
    and not text.starts_with("-")
    and text.chars.all(c => not c.is_unsafe_to_print())
}

fn is_bench_name(text: Str) -> Bool {
  text.get(0) is some(first)
    and (first.is_letter() or first.is_digit())
    and text.bytes.all(c => c.is_letter() or c.is_digit() or c is '.' | '-' | '_')
}

test "a build's name may be a path or a phrase, but not an option or an escape" {
  expect is_build_name(each("4.2.1", "/srv/fw/cam 7.bin", "nächtlich-3"))
  expect not is_build_name(each("", "--force", "a\tb", "a\u{1b}[2J"))
}

test "a bench's name is one plain file name" {
  expect is_bench_name(each("a", "lab-3.example", "7_b"))
  expect not is_bench_name(each("", "..", "-a", "a/b", "a b"))
}
