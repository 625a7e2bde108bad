// The rota command. This is the only module that touches files or the terminal.
import cli
import io
import ./invent

// Packs years of duty rosters into rotations, offsets and exceptions.
data Options { command: Command }

type Command =
  | invent(Invent)  // print a made-up roster, to try the other commands on

data Invent {
  officers: Size = 200,          // how many rows it has
  days: invent.DayCount = 1826,  // how many days it covers
  seed: Int = 1,                 // another seed gives another roster
}

Options is cli.Cli { command as "COMMAND" }
Invent is cli.Cli

fn run(command: Command) {
  match command {
    :invent(options) => {
      made = invent.force(options.officers, options.days, options.seed)
      io.with_stdout(add => made.write_csv(add))
    }
  }
}

fn main() -> u8 {
  options = cli.read<Options>("rota") catch e { return cli.report(e) }
  run(options.command) catch e { return io.report(2, "rota: {e}") }
  0
}
