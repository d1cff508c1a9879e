// The commands, and their exit codes.
import error
import exec
import io
import sockets
import tasks
import unix
import ./bench
import ./build_list
import ./command_line { Command, Start, TestCommand, Work }
import ./folder { Folder }
import ./hunt { Hunt, keeps_results }
import ./names { BenchName }
import ./report
import ./search { Conclusion }
import ./tester { Tester }

// Results come only from a bench's own test, and all else that's recorded is a crash.
claim never uses Hunt.finish except [bench.Bench.record, Hunt.remove_crashed]
claim never uses bench.Bench.record except [bench.Bench.take_turn]

// A bench is taken for crashed only by its lock, or when a namesake has taken that.
claim never uses Hunt.remove_crashed except [Folder.without_crashed, Hunt.join]

// Only a failed check or `retry` takes back an attempt.
claim never uses Hunt.remove_marks except [bench.Bench.record]
claim never uses Hunt.retry_untestable except [retry]

// Nobody is struck but by the operator, or by its own result.
claim never uses Hunt.strike except [strike, bench.Bench.record]

// Whatever the command, what's saved has every result that had just been read.
claim before Folder.save(_, now) { last Folder.load returned was and keeps_results(was, now) }

// Nothing else replaces or removes a file. The rest are for locks, logs and a new hunt.
claim never uses files except [
  files.read,
  io.open_to_write,
  io.File.lock,
  io.sync_parent,
  io.make_folders,
  io.save_new,
  exec.start,
  Folder.save,
]

const trouble: u8 = 1

table exit_code(conclusion: Conclusion?) -> u8 {
  some(:first_bad(_))  => 0
  some(:range(_, _))   => 3
  some(:contradictory) => 4
  none                 => 5
}

fn start(folder: Folder, list: Path?, options: Start) -> u8 {
  var input = io.reader_or_stdin(list)
  text = input.read_all().into_text() else return io.report(trouble, "hunt: the list isn't UTF-8")
  builds = build_list.parse(text)
  folder.create(Hunt.new(builds, options.confirm, options.vet))
  Console.print(
    "Hunting through {builds.size} builds. {builds[0]} works, and {builds[builds.size - 1]} doesn't."
  )
  0
}

fn host_name() -> BenchName {
  if Process.host_name() is :ok(text) and BenchName.of(text) is some(name) { return name }
  fail error.other("this host's name can't name a bench. Choose one with --name")
}

fn work(folder: Folder, options: Work, test_command: TestCommand) -> u8 {
  name = options.name else host_name()
  tester = Tester {
    program: test_command.program,
    arguments: test_command.arguments,
    timeout: options.timeout else forever,
    grace: options.grace,
  }

  time_to_stop = options.grace + bench.time_to_leave * 2
  (code, received) = sockets.until_signal([:int, :term, :hup], time_to_stop, () => {
    hunt = bench.work(name, folder, tester, options.suspect) catch e {
      if tasks.is_canceled() { return io.report(trouble, "hunt: interrupted") }
      fail e
    }

    Console.print(report.answer(hunt).trim_suffix("\n"))
    exit_code(hunt.conclusion())
  })

  if received is some(signal) { Signals.exit_with_signal(signal) }
  code
}

fn print_report(folder: Folder) -> u8 {
  hunt = folder.look()
  io.write_stdout(report.full(hunt))
  exit_code(hunt.conclusion())
}

fn retry(folder: Folder) -> u8 {
  var reopened = 0
  _ = folder.change((edit hunt) => reopened = hunt.retry_untestable())
  Console.print("{reopened.with_noun("build", "builds")} can be tried again.")
  0
}

fn strike(folder: Folder, name: BenchName) -> u8 {
  var struck = 0
  _ = folder.change((edit hunt) => struck = hunt.strike(name))
  Console.print("Struck {struck.with_noun("attempt", "attempts")} by {name}.")
  0
}

fn run(command: Command) -> u8 {
  match command {
    :start(folder, list, options) => start(folder, list, options)
    :work(folder, options, test_command) => work(folder, options, test_command)
    :report(folder) => print_report(folder)
    :retry(folder) => retry(folder)
    :strike(folder, name) => strike(folder, name)
  }
}

fn main() -> u8 {
  command = command_line.read() catch e { return command_line.report_usage(e) }
  run(command) catch e { io.report(trouble, "hunt: {e}") }
}
