// What several scenes expect the program to print.
import server/scenarios { CommandResult }

pub const found_b5 = "The first bad build is b5. The last good one is b4.\n"

pub fn refusal(message: Str) -> CommandResult {
  CommandResult { exit_code: 1, stderr: "hunt: {message}\n" }
}

pub fn struck(what: Str) -> CommandResult { CommandResult { stdout: "Struck {what}.\n" } }

pub const seems_broken =
  "hunt: this bench seems broken, since it can't pass the build that's known to work\n"

pub const cannot_see =
  "hunt: this bench can't see the fault, since it doesn't fail the build that's known to be bad\n"

const struck_for_disagreeing =
  "hunt: this bench was struck from the hunt. It disagreed with another"

pub const struck_as_broken =
  "{struck_for_disagreeing}, and seems broken, since it fails the build that's known to work\n"

pub const struck_as_blind = "{struck_for_disagreeing}, and can't see the fault, since it passes the build that's known to be bad\n"
