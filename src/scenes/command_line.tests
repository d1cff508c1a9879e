// The command line: whose options are whose, and the help.
import server/scenarios { CommandResult, run_command }
import ../main { with_hunt, with_machine }
import ./lab { FakeLab, Lab, tested_by }
import ./messages { found_b5 }

with Lab = FakeLab {}

table Word  | text: Str {
  name      | "--name"
  joined    | "--name=cam2"
  timeout   | "--timeout"
  suspect   | "--suspect"
  help      | "--help"
  letter    | "-h"
  unknown   | "--quick"
  separator | "--"
  dash      | "-"
  time      | "1s"
  empty     | ""
  phrase    | "two words"
}

type Words = List<Word> where it.size <= 5

test "an option after the test's program is the test's" with scenarios {
  with_hunt(() => {
    expect run_command("work cam --name a camera-test --name cam2").stdout == found_b5
    expect Exec.calls[0] == ["camera-test", "--name", "cam2", "b4"] and Lab.started[0] == "a b4"
  })
}

test "wherever the bench's options are, they're its own, and all after the program is the test's" (
  is_before_folder: [Bool; 3],
  has_separator: Bool,
  words: Words,
) with scenarios {
  var before = "", after = ""
  for at, option in ["--name a", "--suspect=b5", "--timeout 1m"] {
    if is_before_folder[at] { before.add("{option} ") } else { after.add("{option} ") }
  }

  if has_separator { after.add("--") }
  arguments = words.map(word => "{word.text}")
  quoted = arguments.map(argument => "'{argument}'").join(" ")
  with_hunt(() => {
    expect run_command("work {before} cam {after} camera-test {quoted}").stdout == found_b5
    expect Exec.calls[0] == ["camera-test"] + arguments + ["b5"]
    expect tested_by("a") == "b5 b4"
  })
}

test "a mistake in the bench's options isn't blamed on the test's" with scenarios {
  with_hunt(() => {
    option = each("--nmae", "--timeout")
    refused = run_command("work cam {option} a camera-test --help")
    expect refused.exit_code == 2 and refused.stderr.contains(option)
  })
}

test "work needs a program, as its help says" with scenarios {
  usage = "FOLDER PROGRAM [ARGUMENT...]"
  with_hunt(() => {
    for line in ["--help", "help work", "work -h", "work cam --name a --help camera-test"] {
      help = run_command(line)
      expect help.exit_code == 0 and help.stdout.contains(usage)
    }

    for line in ["work", "work --name a", "work cam", "work cam --name a", "work cam --"] {
      expect run_command(line) == CommandResult {
        exit_code: 2,
        stderr: "hunt: too few arguments for {usage}: expected at least 2 (see --help)\n",
      }
    }
  })
}

test "the help gives --suspect" with scenarios {
  with_machine(() => {
    expect run_command("work --help").stdout.contains("--suspect BUILD")
  })
}
