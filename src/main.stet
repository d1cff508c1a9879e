// The command line, and the exit codes.
import cli
import io
import ./build_list
import ./folder { Folder }
import ./hunt { Hunt }
import ./report
import ./search { Conclusion }

// Lets test benches share a search for the first bad firmware build.
type Command =
  // begin a hunt from a list of builds, good to bad
  | start(folder: cli.File, builds: cli.FileOrDash)
  | report(folder: cli.File)  // name the first bad build, or show how far the hunt has come

Command is cli.Cli

const trouble: u8 = 1

table exit_code(conclusion: Conclusion?) -> u8 {
  some(:first_bad(_))  => 0
  some(:range(_, _))   => 3
  some(:contradictory) => 4
  none                 => 5
}

fn start(folder: Folder, list: Path?) -> u8 {
  var input = io.reader_or_stdin(list)
  text = input.read_all().into_text() else return io.report(trouble, "hunt: the list isn't UTF-8")
  builds = build_list.parse(text)
  folder.create(Hunt.new(builds))
  Console.print(
    "Hunting through {builds.size} builds. {builds[0]} works, and {builds[builds.size - 1]} doesn't."
  )
  0
}

fn print_report(folder: Folder) -> u8 {
  hunt = folder.look()
  io.write_stdout(report.full(hunt))
  exit_code(hunt.conclusion())
}

fn run(command: Command) -> u8 {
  match command {
    :start(folder, builds) => start(Folder { top: folder.path() }, builds.path())
    :report(folder) => print_report(Folder { top: folder.path() })
  }
}

fn main() -> u8 {
  command = cli.read<Command>("hunt") catch e { return cli.report(e) }
  run(command) catch e { io.report(trouble, "hunt: {e}") }
}
