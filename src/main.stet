// The rota command. This is the only module that touches files or the terminal.
import cli
import io
import system
import ./invent
import ./packed
import ./packer
import ./roster

// Packs years of duty rosters into rotations, offsets and exceptions.
data Options { command: Command }

type Command =
  | pack(roster: cli.FileOrDash, packed: cli.File)  // pack a CSV roster
  | unpack(packed: cli.FileOrDash, Unpack)          // restore the CSV roster
  | invent(Invent)                                  // print a made-up roster to try

data Unpack {
  out: cli.File?,  // save it here instead of printing it
}

data Invent {
  officers: Size = 200,          // how many rows it has
  days: invent.DayCount = 1826,  // how many days it covers
  seed: Int = 1,                 // another seed gives another roster
}

Options is cli.Cli { command as "COMMAND" }
Unpack is cli.Cli { out as "-o --out" }
Invent is cli.Cli

// The command won't go on with what it was given.
type Refusal = bad_input(Text) | output_is_input

fn run(command: Command) {
  match command {
    :pack(input, output) => {
      refuse_same_file(input.path(), output.path())
      file = packer.pack(read_roster(input))
      io.save_or_print(output.path(), add => add(file))
    }
    :unpack(input, options) => {
      refuse_same_file(input.path(), options.out?.path())
      restored = decode(input, read(input)).plan.restore()
      io.save_or_print(options.out?.path(), add => restored.write_csv(add))
    }
    :invent(options) => {
      made = invent.force(options.officers, options.days, options.seed)
      io.with_stdout(add => made.write_csv(add))
    }
  }
}

fn read(input: cli.FileOrDash) -> List<u8> { io.reader_or_stdin(input.path()).read_all() }

fn read_roster(input: cli.FileOrDash) -> roster.Roster {
  text = read(input)
  roster.from_csv(text) catch e { fail Refusal.bad_input("{input.text()}: {e}") }
}

fn decode(input: cli.FileOrDash, file: [u8]) -> packed.Contents {
  packed.decode(file) catch e { fail Refusal.bad_input("{input.text()}: {e}") }
}

fn refuse_same_file(input: Path?, output: Path?) {
  if input is some(from) and output is some(to) and io.is_same_file(from, to) {
    fail Refusal.output_is_input
  }
}

fn main() -> u8 {
  options = cli.read<Options>("rota") catch e { return cli.report(e) }
  run(options.command) catch e {
    return match e {
      Refusal(:bad_input(message)) => io.report(1, "rota: {system.unquoted_line(message)}")
      Refusal(:output_is_input) => io.report(2, "rota: the output would replace the input")
      io.Error(reason) => io.report(2, "rota: {reason}")
    }
  }

  0
}
