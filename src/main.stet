// The command line, and the exit codes.
import cli
import io
import ./build_list
import ./folder { Folder }
import ./hunt { Hunt }

// Lets test benches share a search for the first bad firmware build.
type Command =
  // begin a hunt from a list of builds, good to bad
  | start(folder: cli.File, builds: cli.FileOrDash)

Command is cli.Cli

const trouble: u8 = 1

fn start(folder: Folder, list: Path?) -> u8 {
  var input = io.reader_or_stdin(list)
  text = input.read_all().into_text() else return io.report(trouble, "hunt: the list isn't UTF-8")
  builds = build_list.parse(text)
  folder.create(Hunt.new(builds))
  Console.print(
    "Hunting through {builds.size} builds. {builds[0]} works, and {builds[builds.size - 1]} doesn't."
  )
  0
}

fn run(command: Command) -> u8 {
  match command {
    :start(folder, builds) => start(Folder { top: folder.path() }, builds.path())
  }
}

fn main() -> u8 {
  command = cli.read<Command>("hunt") catch e { return cli.report(e) }
  run(command) catch e { io.report(trouble, "hunt: {e}") }
}
