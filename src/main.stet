// hunt: lets test benches share a search for the first bad firmware build.
import cli

// Lets test benches share a search for the first bad firmware build.
data Options {}

Options is cli.Cli

fn main() -> u8 {
  _ = cli.read<Options>("hunt") catch e { return cli.report(e) }
  0
}
