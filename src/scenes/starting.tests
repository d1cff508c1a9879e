// Starting a hunt, and opening one that's old, damaged or missing.
import server/scenarios {
  CommandResult, check_all_or_nothing, check_concurrent, read_file, remove_file, run_command,
  write_file,
}
import ../main { b0_to_b8, copy_of_hunt, join, older_hunt, start_hunt, with_hunt, with_machine }
import ./lab { FakeLab, Lab, tested_by }
import ./messages { refusal }

with Lab = FakeLab {}

test "a hunt starts from a file or from standard input, and only once" with scenarios {
  with_machine(() => {
    started = CommandResult { stdout: "Hunting through 9 builds. b0 works, and b8 doesn't.\n" }
    expect run_command("start one builds") == started
    expect run_command("start two -", input: b0_to_b8) == started
    expect run_command("start one builds") == refusal("there's already a hunt in one")
  })
}

test "a list that can't be used starts nothing" with scenarios {
  with_machine(() => {
    expect run_command("start cam -", input: "a\na")
      == refusal("line 2: this build is already in the list")
    expect run_command("start cam -", input: [0xff]) == refusal("the list isn't UTF-8")
    expect run_command("start cam missing") == refusal("\"missing\": no such file or folder")
    expect run_command("start cam builds").exit_code == 0
  })
}

test "of two starts at once, only one wins" with scenarios {
  with_machine(() => check_concurrent("start cam builds", "start cam -", second_input: "x\ny\n"))
}

test "whatever fails, a hunt is started whole or not at all" with scenarios {
  with_machine(() => check_all_or_nothing("start cam builds", reads: ["report cam"]))
}

test "a new hunt is reported as still searching" with scenarios {
  with_machine(() => {
    expect run_command("report cam") == refusal("there's no hunt in cam")
    start_hunt("cam")
    report = run_command("report cam")
    expect report.exit_code == 5
    expect report.stdout.starts_with(
      "Still searching. So far b0 passes and b8 fails, with 7 builds between.\n\nNo bench is at work.\n"
    )
  })
}

test "an older hunt opens, vets nobody, and gains no field that an older program would refuse"
    with scenarios {
  with_hunt(() => {
    write_file("cam/hunt.json", older_hunt)
    Lab.first_bad = "b1"
    bench = join("c")
    saved = copy_of_hunt()
    expect saved.contains(`"c":{"build":1,`)
      and not saved.contains("vet")
      and not saved.contains("struck")
    expect bench.wait_for_exit(1m) == 0 and tested_by("c") == "b1"
  })
}

test "a damaged hunt is refused" with scenarios {
  two = `"builds":[{"name":"a"},{"name":"b"}]`
  held = `{"build":1,"since":"2027-01-01T00:00:00Z"}`
  damaged = each(
    "",
    `{"builds":[]}`,
    `{"builds":[{"name":"a"},{"name":"--erase"}]}`,
    "\{{two},\"benches\":[\"../x\"]}",
    "\{{two},\"claims\":\{\"x\":{held.replace(":1", ":2")}}}",
    "\{{two},\"claims\":\{\"x\":{held},\"y\":{held}}}",
    `{"builds":[{"name":"a"},{"name":"b"},{"name":"c"}],"claims":{"x":`
      + `{"build":1,"since":"2027-01-01T00:00:00Z","is_vetting":true}}}`,
  )
  with_hunt(() => {
    write_file("cam/hunt.json", damaged)
    report = run_command("report cam")
    expect report.exit_code == 1 and report.stderr.starts_with("hunt: hunt.json is damaged: ")
  })
}

test "a hunt whose lock file was removed isn't said to be gone" with scenarios {
  with_hunt(() => {
    remove_file("cam/lock")
    expect run_command("report cam") == refusal("\"cam/lock\": no such file or folder")
  })
}

test "whichever files are missing, a command says that there's no hunt just if that's so"
    with scenarios {
  with_hunt(() => {
    expect join("a").wait_for_exit(5m) == 0
    for file in ["hunt.json", "lock", "benches/a", "logs/4-a.log"] {
      if each(true, false) { remove_file("cam/{file}") }
    }

    result =
      run_command(each("report cam", "retry cam", "strike cam a", "work cam --name a camera-test"))
    expect (result == refusal("there's no hunt in cam")) == (read_file("cam/hunt.json") is none)
  })
}

test "a bench can't join a hunt that isn't there" with scenarios {
  with_machine(() => {
    expect run_command("work cam --name a camera-test") == refusal("there's no hunt in cam")
  })
}
