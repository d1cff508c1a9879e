// The command line, and the exit codes.
import cli
import error
import exec
import io
import sockets
import tasks
import unicode
import unix
import ./bench
import ./build_list
import ./folder { Folder }
import ./hunt { Hunt, keeps_results }
import ./names { BenchName, BuildName }
import ./report
import ./search { Conclusion }
import ./tester { Tester }

// Results come only from a bench's own test, and all else that's recorded is a crash.
claim never uses Hunt.finish except [bench.Bench.record, Hunt.remove_crashed]
claim never uses bench.Bench.record except [bench.Bench.take_turn]

// A bench is taken for crashed only by its lock, or when a namesake has taken that.
claim never uses Hunt.remove_crashed except [Folder.without_crashed, Hunt.join]

// Only a failed check or `retry` takes back an attempt.
claim never uses Hunt.remove_marks except [bench.Bench.record]
claim never uses Hunt.retry_untestable except [retry]

// Nobody is struck but by the operator, or by its own result.
claim never uses Hunt.strike except [strike, bench.Bench.record]

// Whatever the command, what's saved has every result that had just been read.
claim before Folder.save(_, now) { last Folder.load returned was and keeps_results(was, now) }

// Nothing else replaces or removes a file. The rest are for locks, logs and a new hunt.
claim never uses files except [
  files.read,
  io.open_to_write,
  io.File.lock,
  io.sync_parent,
  io.make_folders,
  io.save_new,
  exec.start,
  Folder.save,
]

// Lets test benches share a search for the first bad firmware build.
type Command =
  // begin a hunt from a list of builds, good first and bad last
  | start(folder: cli.File, builds: cli.FileOrDash, Start)
  // join as a bench, and run PROGRAM on each build that it claims
  | work(Work, folder: cli.File, program_argument: cli.Rest)
  // name the first bad build, or show how far the hunt has come
  | report(folder: cli.File)
  // let the benches try the untestable builds again
  | retry(folder: cli.File)
  // stop counting a bad bench's attempts, and send it away
  | strike(folder: cli.File, bench: BenchName)

data Start {
  confirm: Bool,  // test the last good build and the first bad one twice before naming them
  vet: Bool,      // have each bench pass the first build and fail the last before it gets another
}

data Work {
  name: BenchName?,    // what to call this bench, if not the host's name
  timeout: Timeout?,   // stop a test that takes longer, which then counts as neither good nor bad
  grace: Grace = 10s,  // how long a test that's being stopped has to clean up
  suspect: Suspect?,   // test this build first, and if it fails, the one just before it
}

// Command has to accept any words for the test, since the runtime finds the limits' $1 by it. But
// its Rest stops the options at FOLDER, so `work`'s line is read again as far as PROGRAM.
type WorkLine = work(Work, folder: Text, program: Text, argument: List<Text>)

type Timeout = Duration where it > 0s
type Grace = Duration where it >= 0s

// A list's names are trimmed as they're read, so no build has one with space around it.
type Suspect = BuildName where unicode.trim(it) == it, "can't begin or end with a space"

Command is cli.Cli
Start is cli.Cli
WorkLine is cli.Cli

Work is cli.Cli {
  name as "--name NAME", timeout as "--timeout TIME"
  grace as "--grace TIME", suspect as "--suspect BUILD"
}

const trouble: u8 = 1

table exit_code(conclusion: Conclusion?) -> u8 {
  some(:first_bad(_))  => 0
  some(:range(_, _))   => 3
  some(:contradictory) => 4
  none                 => 5
}

fn start(folder: Folder, list: Path?, options: Start) -> u8 {
  var input = io.reader_or_stdin(list)
  text = input.read_all().into_text() else return io.report(trouble, "hunt: the list isn't UTF-8")
  builds = build_list.parse(text)
  folder.create(Hunt.new(builds, options.confirm, options.vet))
  Console.print(
    "Hunting through {builds.size} builds. {builds[0]} works, and {builds[builds.size - 1]} doesn't."
  )
  0
}

fn host_name() -> BenchName {
  if Process.host_name() is :ok(text) and BenchName.of(text) is some(name) { return name }
  fail error.other("this host's name can't name a bench. Choose one with --name")
}

// Returns the bench's options and the position of PROGRAM, which ends the shortest complete line.
fn read_up_to_program(words: [Setting]) -> (Work, Size) {
  var last: Size = 0
  loop {
    line = words[..last + 1].map(word => word[..])
    :work(options, _, _, _) = cli.parse<WorkLine>("hunt", line) catch e {
      if last == words.size - 1 or e.reason is not :too_few | :missing_value { fail e }
      last += 1
      continue
    }

    return (options, last)
  }
}

fn work(folder: Folder) -> u8 {
  words = Env.args()
  (options, program_at) = read_up_to_program(words) catch e { return cli.report(e) }
  name = options.name else host_name()
  tester = Tester {
    program: words[program_at],
    arguments: words[program_at + 1..].map(word => "{word}"),
    timeout: options.timeout else forever,
    grace: options.grace,
  }

  time_to_stop = options.grace + bench.time_to_leave * 2
  (code, received) = sockets.until_signal([:int, :term, :hup], time_to_stop, () => {
    hunt = bench.work(name, folder, tester, options.suspect) catch e {
      if tasks.is_canceled() { return io.report(trouble, "hunt: interrupted") }
      fail e
    }

    Console.print(report.answer(hunt).trim_suffix("\n"))
    exit_code(hunt.conclusion())
  })

  if received is some(signal) { Signals.exit_with_signal(signal) }
  code
}

fn print_report(folder: Folder) -> u8 {
  hunt = folder.look()
  io.write_stdout(report.full(hunt))
  exit_code(hunt.conclusion())
}

fn retry(folder: Folder) -> u8 {
  var reopened = 0
  _ = folder.change((edit hunt) => reopened = hunt.retry_untestable())
  Console.print("{reopened.with_noun("build", "builds")} can be tried again.")
  0
}

fn strike(folder: Folder, name: BenchName) -> u8 {
  var struck = 0
  _ = folder.change((edit hunt) => struck = hunt.strike(name))
  Console.print("Struck {struck.with_noun("attempt", "attempts")} by {name}.")
  0
}

fn run(command: Command) -> u8 {
  match command {
    :start(folder, builds, options) => start(Folder { top: folder.path() }, builds.path(), options)
    :work(_, folder, _) => work(Folder { top: folder.path() })
    :retry(folder) => retry(Folder { top: folder.path() })
    :strike(folder, name) => strike(Folder { top: folder.path() }, name)
    :report(folder) => print_report(Folder { top: folder.path() })
  }
}

// `cli` takes a Rest for optional, so what it says of `work`'s operands has to be put right.
fn report_usage(stop: cli.Error) -> u8 {
  if stop.command == "work" and stop.reason is :too_few {
    _ = read_up_to_program(Env.args()) catch e { return cli.report(e) }
  }

  if stop.reason is not :help { return cli.report(stop) }
  for line in stop.help {
    Console.print("{line}".replace("[PROGRAM-ARGUMENT...]", "PROGRAM [ARGUMENT...]"))
  }

  0
}

fn main() -> u8 {
  command = cli.read<Command>("hunt", prints_help: false) catch e { return report_usage(e) }
  run(command) catch e { io.report(trouble, "hunt: {e}") }
}
