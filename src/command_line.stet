// Reads the command line. The comments on the types that are `cli.Cli` are its help.
import cli
import unicode
import ./folder { Folder }
import ./names { BenchName, BuildName }

// What the command line asks for. A `list` of none is standard input.
pub type Command =
  | start(Folder, list: Path?, Start)
  | work(Folder, Work, TestCommand)
  | report(Folder)
  | retry(Folder)
  | strike(Folder, BenchName)

pub data TestCommand { program: Setting, arguments: List<Text> }

// Lets test benches share a search for the first bad firmware build.
type Line =
  // begin a hunt from a list of builds, good first and bad last
  | start(folder: cli.File, builds: cli.FileOrDash, Start)
  // join as a bench, and run PROGRAM on each build that it claims
  | work(Work, folder: cli.File, program_argument: cli.Rest)
  // name the first bad build, or show how far the hunt has come
  | report(folder: cli.File)
  // let the benches try the untestable builds again
  | retry(folder: cli.File)
  // stop counting a bad bench's attempts, and send it away
  | strike(folder: cli.File, bench: BenchName)

pub data Start {
  confirm: Bool,  // test the last good build and the first bad one twice before naming them
  vet: Bool,      // have each bench pass the first build and fail the last before it gets another
}

pub data Work {
  name: BenchName?,    // what to call this bench, if not the host's name
  timeout: Timeout?,   // stop a test that takes longer, which then counts as neither good nor bad
  grace: Grace = 10s,  // how long a test that's being stopped has to clean up
  suspect: Suspect?,   // test this build first, and if it fails, the one just before it
}

type Timeout = Duration where it > 0s
type Grace = Duration where it >= 0s

// A list's names are trimmed as they're read, so no build has one with space around it.
type Suspect = BuildName where unicode.trim(it) == it, "can't begin or end with a space"

Line is cli.Cli
Start is cli.Cli

Work is cli.Cli {
  name as "--name NAME", timeout as "--timeout TIME"
  grace as "--grace TIME", suspect as "--suspect BUILD"
}

// `work`'s line is read twice, since its options have to stop at PROGRAM, and `cli` can stop them
// only at the first operand, which is FOLDER.
//
// The runtime finds the limits' $1 by Line, so that has to accept any words for the test, which
// takes a Rest. This first reading is good only for FOLDER, and `read_work` finds all else. A Rest
// is optional and PROGRAM isn't, so `read_work` also words a missing operand, and `report_usage`
// puts the help right.
pub fn read() -> Command {
  line = cli.read<Line>("hunt", prints_help: false) catch e {
    if e.command == "work" and e.reason is :too_few { _ = read_work() }  // This fails in its place.
    fail e
  }

  match line {
    :start(top, builds, options) => :start(Folder { top: top.path() }, builds.path(), options)
    :work(_, top, _) => {
      (options, test_command) = read_work()
      :work(Folder { top: top.path() }, options, test_command)
    }
    :report(top) => :report(Folder { top: top.path() })
    :retry(top) => :retry(Folder { top: top.path() })
    :strike(top, bench) => :strike(Folder { top: top.path() }, bench)
  }
}

type WorkLine = work(Work, folder: Text, program: Text, argument: List<Text>)

WorkLine is cli.Cli

// The second reading goes as far as PROGRAM, which ends the shortest complete line.
fn read_work() -> (Work, TestCommand) {
  words = Env.args()
  var last: Size = 0
  loop {
    line = words[..last + 1].map(word => word[..])
    :work(options, _, _, _) = cli.parse<WorkLine>("hunt", line) catch e {
      if last == words.size - 1 or e.reason is not :too_few | :missing_value { fail e }
      last += 1
      continue
    }

    arguments = words[last + 1..].map(word => "{word}")
    return (options, TestCommand { program: words[last], arguments })
  }
}

// Prints the help or the mistake that `read` failed with, and returns the exit code.
pub fn report_usage(stop: cli.Error) -> u8 {
  if stop.reason is not :help { return cli.report(stop) }
  for line in stop.help {
    Console.print("{line}".replace("[PROGRAM-ARGUMENT...]", "PROGRAM [ARGUMENT...]"))
  }

  0
}
