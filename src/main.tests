// The helpers with which the tests in scenes/ run the real main on a simulated machine, and read or
// change its saved hunt.
import json
import server/scenarios { HostProcess, read_file, run_command, start_command, wait, write_file }
import ./evidence { Attempt }
import ./scenes/lab { camera_test }

pub const b0_to_b8 = "b0\nb1\nb2\nb3\nb4\nb5\nb6\nb7\nb8\n"

// The first bench takes b1 and the second b2, so a failure of b1 ends the hunt while b2 is tested.
pub const b0_to_b3 = "b0\nb1\nb2\nb3\n"

// A list of builds that are named by these numbers.
pub fn numbered(first: Int, last: Int) -> Text {
  List.filled_by(last - first + 1, index => "{first + index}\n").join("")
}

pub fn with_machine(scene: fn()) {
  scenarios.run(
    main,
    autostart: false,
    files: [("builds", b0_to_b8)],
    other_programs: _ => camera_test(),
    scene,
  )
}

pub fn start_hunt(top: Str, builds: Str = b0_to_b8, confirms: Bool = false, vets: Bool = false) {
  var line = "start {top} -"
  if confirms { line.add(" --confirm") }
  if vets { line.add(" --vet") }
  expect run_command(line, input: builds).exit_code == 0
}

// Plays the scene on a machine that has a new hunt in the folder cam.
pub fn with_hunt(builds: Str = b0_to_b8, confirms: Bool = false, vets: Bool = false, scene: fn()) {
  with_machine(() => {
    start_hunt("cam", builds, confirms, vets)
    scene()
  })
}

// Starts a bench, and gives it time to claim a build.
pub fn join(name: Str, options: Str = "") -> HostProcess {
  bench = start_command("work cam --name {name} {options} -- camera-test")
  wait(100ms)
  bench
}

pub fn report_has(text: Str) -> Bool { run_command("report cam").stdout.contains(text) }

pub fn copy_of_hunt() -> Text {
  read_file("cam/hunt.json") else panic("the hunt has started")
}

pub fn saved_hunt() -> Hunt { json.decode_saved<Hunt>(copy_of_hunt()) }

// Every attempt that's saved, with its build.
pub fn saved_attempts() -> List<(Text, Attempt)> {
  saved_hunt().builds
    .flat_map(build => build.attempts.map(attempt => (copy build.name[..], attempt)))
}

pub fn builds_with_125() -> List<Text> {
  saved_hunt().builds
    .filter(build => build.attempts.any(attempt => attempt.outcome is :untestable))
    .map(build => copy build.name[..])
}

// Gives a build that has no attempts a pass by one bench and a failure by another.
pub fn plant_tie(build: Str, passed_on: Str, failed_on: Str) {
  row = "\"name\":\"{build}\",\"attempts\":"
  attempts = json.encode([
    Attempt { bench: passed_on, outcome: :passed },
    Attempt { bench: failed_on, outcome: :failed },
  ])
  write_file("cam/hunt.json", copy_of_hunt().replace("{row}[]", "{row}{attempts}"))
}

// The program wrote this before it had vetting or strikes.
pub const older_hunt = `{"builds":[{"name":"b0","attempts":[]},`
  + `{"name":"b1","attempts":[{"bench":"a","outcome":"failed"}]},{"name":"b2","attempts":[]},`
  + `{"name":"b3","attempts":[]}],"confirms":true,"benches":["a","b"],"claims":{`
  + `"a":{"build":1,"since":"2027-01-01T00:00:00Z"},"b":{"build":0,"since":"2027-01-01T00:00:00Z"}}}`
