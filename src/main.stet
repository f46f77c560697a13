// The `boiler` command.
import cli

// Lights and supervises a simulated boiler.
data Options {}

Options is cli.Cli

fn main() -> u8 {
  _ = cli.read<Options>("boiler") catch e { return cli.report(e) }
  0
}
