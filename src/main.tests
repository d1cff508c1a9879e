// These tests run the real main on a simulated machine.
import server/scenarios {
  CommandResult, check_all_or_nothing, check_concurrent, run_command, write_file,
}

const builds = "b0\nb1\nb2\nb3\nb4\nb5\nb6\nb7\nb8\n"

fn with_machine(scene: fn()) {
  scenarios.run(main, autostart: false, files: [("builds", builds)], scene)
}

fn refusal(message: Str) -> CommandResult {
  CommandResult { exit_code: 1, stderr: "hunt: {message}\n" }
}

test "a hunt starts from a file or from standard input, and only once" with scenarios {
  with_machine(() => {
    started = CommandResult { stdout: "Hunting through 9 builds. b0 works, and b8 doesn't.\n" }
    expect run_command("start one builds") == started
    expect run_command("start two -", input: builds) == started
    expect run_command("start one builds") == refusal("there's already a hunt in one")
  })
}

test "a list that can't be used starts nothing" with scenarios {
  with_machine(() => {
    expect run_command("start cam -", input: "a\na")
      == refusal("line 2: this build is already in the list")
    expect run_command("start cam -", input: [0xff]) == refusal("the list isn't UTF-8")
    expect run_command("start cam missing") == refusal("\"missing\": no such file or folder")
    expect run_command("start cam builds").exit_code == 0
  })
}

test "of two starts at once, only one wins" with scenarios {
  with_machine(() => check_concurrent("start cam builds", "start cam -", second_input: "x\ny\n"))
}

test "whatever fails, a hunt is started whole or not at all" with scenarios {
  with_machine(() => check_all_or_nothing("start cam builds", reads: ["report cam"]))
}

test "a new hunt is reported as still searching" with scenarios {
  with_machine(() => {
    expect run_command("report cam") == refusal("there's no hunt in cam")
    _ = run_command("start cam builds")
    report = run_command("report cam")
    expect report.exit_code == 5
    expect report.stdout.starts_with(
      "Still searching. So far b0 passes and b8 fails, with 7 builds between.\n\nNo bench is at work.\n"
    )
  })
}

test "a damaged hunt is refused" with scenarios {
  two = `"builds":[{"name":"a"},{"name":"b"}]`
  held = `{"build":1,"since":"2027-01-01T00:00:00Z"}`
  damaged = each(
    "",
    `{"builds":[]}`,
    `{"builds":[{"name":"a"},{"name":"--erase"}]}`,
    "\{{two},\"benches\":[\"../x\"]}",
    "\{{two},\"claims\":\{\"x\":{held.replace(":1", ":2")}}}",
    "\{{two},\"claims\":\{\"x\":{held},\"y\":{held}}}",
  )
  with_machine(() => {
    _ = run_command("start cam builds")
    write_file("cam/hunt.json", damaged)
    report = run_command("report cam")
    expect report.exit_code == 1 and report.stderr.starts_with("hunt: hunt.json is damaged: ")
  })
}
