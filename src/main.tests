// These tests run the real main on a simulated machine.
import server/scenarios { CommandResult, check_concurrent, run_command }

const builds = "b0\nb1\nb2\nb3\nb4\nb5\nb6\nb7\nb8\n"

fn with_machine(scene: fn()) {
  scenarios.run(main, autostart: false, files: [("builds", builds)], scene)
}

fn refusal(message: Str) -> CommandResult {
  CommandResult { exit_code: 1, stderr: "hunt: {message}\n" }
}

test "a hunt starts from a file or from standard input, and only once" with scenarios {
  with_machine(() => {
    started = CommandResult { stdout: "Hunting through 9 builds. b0 works, and b8 doesn't.\n" }
    expect run_command("start one builds") == started
    expect run_command("start two -", input: builds) == started
    expect run_command("start one builds") == refusal("there's already a hunt in one")
  })
}

test "a list that can't be used starts nothing" with scenarios {
  with_machine(() => {
    expect run_command("start cam -", input: "a\na")
      == refusal("line 2: this build is already in the list")
    expect run_command("start cam -", input: [0xff]) == refusal("the list isn't UTF-8")
    expect run_command("start cam missing") == refusal("\"missing\": no such file or folder")
    expect run_command("start cam builds").exit_code == 0
  })
}

test "of two starts at once, only one wins" with scenarios {
  with_machine(() => check_concurrent("start cam builds", "start cam -", second_input: "x\ny\n"))
}
