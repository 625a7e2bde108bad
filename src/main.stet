// The rota command. This is the only module that touches files or the terminal.
import cli
import io
import system
import ./account
import ./invent
import ./naming { Named }
import ./packed
import ./packer
import ./report
import ./roster
import ./rules
import ./spellings

// The only packed file that's saved is one that the packer returned, and so has passed the audit.
claim before io.save(_, bytes, _) {
  any packer.pack(_, _, _) returned file { file == bytes }
}

// And it restores the roster that was read, and keeps the rules for that roster once it's unified.
claim before io.save(_, bytes, _) {
  any roster.from_csv(_) returned given {
    packed.decode(bytes) returns read
      and read.restore() == given
      and rules.are_kept(read.plan.restore(), read.plan, read.widths)
  }
}

// That roster is read from all of the input.
claim before roster.from_csv(text) {
  any read_unless_output(_, _) returned bytes { bytes == text }
}

// A file is only written by a call that saves it whole, and only after the check that it isn't the
// input's own file.
claim never uses files except [files.read, io.save, io.save_or_print]
claim before io.save(path, _, _) { read_unless_output(output: some(path)) returned _ }
claim before io.save_or_print(path, _) { read_unless_output(output: path) returned _ }

// It never takes the place of a file that has something in it, unless that began as a packed file
// does when it was last looked at.
claim before io.save(path, _, _) {
  last start_of_replaced(path) returned start
    and (start.is_empty() or (start.size >= 5 and start.starts_with("ROTA") and 1 <= start[4] <= 3))
}

// Packs years of duty rosters into rotations, offsets and exceptions.
data Options { command: Command }

type Command =
  | pack(roster: cli.FileOrDash, packed: cli.File, Pack)  // pack a CSV roster, and sum it up
  | unpack(packed: cli.FileOrDash, Unpack)  // restore the CSV roster
  | explain(packed: cli.FileOrDash, Explain)  // list every rotation, and who follows it when
  | absences(packed: cli.FileOrDash, Absences)  // report leave and sickness as CSV
  | invent(Invent)  // print a made-up roster to try

type CycleLength = Int where it >= 1

data Pack {
  max_cycle: CycleLength = packer.default_max_cycle,  // the longest rotation to look for, in days
  absence: List<Text>,  // a code for leave or sickness
  rest: List<Text>,  // a code for rest days, which an absence may span
  alias: List<cli.AnyText>,  // another spelling of an absence code
}
  where pairs_in(alias).size == alias.size, "--alias needs SPELLING=CODE",
    pairs_in(alias).all(((_, code)) => absence.has(code)),
    "the code of an --alias must be named by --absence",
    not pairs_in(alias).any(((spelling, _)) => absence.has(spelling) or rest.has(spelling)),
    "the spelling of an --alias can't be named by --absence or --rest",
    Set.of(pairs_in(alias)).size == Map.of_pairs(pairs_in(alias)).size,
    "--alias can't give one spelling for two codes",
    rest.is_empty() or not absence.is_empty(), "--rest needs --absence",
    not rest.any(code => absence.has(code)), "a code can't be both --absence and --rest"

// Returns the spelling and the code of each alias that has an `=`.
fn pairs_in(aliases: [cli.AnyText]) -> List<(Text, Text)> {
  aliases.filter_map(alias => {
    text = alias.text()
    (spelling, code) = text.cut_last('=')
    (copy spelling, copy (try code))
  })
}

data Explain {
  officer: Text?,  // list just this officer's spells, swaps and exceptions
}

data Absences {
  totals: Bool,    // add up each officer's absences and days for each code
  officer: Text?,  // keep just the officers of this name
  from: Text?,     // the heading of the period's first day
  to: Text?,       // the heading of its last day
}

data Unpack {
  out: cli.File?,  // save it here instead of printing it
}

data Invent {
  officers: Size = 200,          // how many rows it has
  days: invent.DayCount = 1826,  // how many days it covers
  seed: Int = 1,                 // another seed gives another roster
}

Options is cli.Cli { command as "COMMAND" }

Pack is cli.Cli {
  max_cycle as "--max-cycle DAYS",
  absence as "--absence CODE",
  rest as "--rest CODE",
  alias as "--alias SPELLING=CODE"
}

Explain is cli.Cli { officer as "--officer NAME" }

Absences is cli.Cli {
  officer as "--officer NAME", from as "--from DAY", to as "--to DAY"
}

Unpack is cli.Cli { out as "-o --out" }
Invent is cli.Cli

// The command won't go on with what it was given.
type Refusal = bad_input(Text) | output_is_input | output_is_not_packed(Text)

// A long tail of personal rotations would scroll the common ones off the screen.
const rotations_in_summary = 10

fn run(command: Command) {
  match command {
    :pack(input, output, options) => pack(input, output.path(), options)
    :unpack(input, options) => unpack(input, options.out?.path())
    :explain(input, options) => explain(input, options)
    :absences(input, options) => report_absences(input, options)
    :invent(options) => {
      made = invent.force(options.officers, options.days, options.seed)
      io.with_stdout(add => made.write_csv(add))
    }
  }
}

fn pack(input: cli.FileOrDash, output: Path, options: Pack) {
  // It succeeds only by saving its output, and only by the call that the claims above cover.
  claim if succeeds { io.save(output, _, _) returned _ }
  claim io.save_or_print never called

  // The saved plan, which is all that `explain` and `absences` look at, is of the roster that was
  // read with each spelling's code in its place.
  claim before io.save(_, bytes, _) {
    any roster.from_csv(_) returned typed {
      rules.is_unified(
        typed,
        Map.of_pairs(pairs_in(options.alias)),
        packed.decode(bytes).plan.restore(),
      )
    }
  }

  var given = read_roster(input, output)
  check_replaceable(output)
  aliases = Map.of_pairs(pairs_in(options.alias))
  unused = aliases.keys().filter(spelling => not given.labels.codes.has(spelling))
  spec typed = given
  spelled = spellings.unify(edit given, aliases)
  proof if spelled is some(found) { spellings.restore_what_they_describe(found, given, typed) }
  named = Named.of(options.absence, options.rest, given.labels.codes)
  missing = (named.absence + named.rest).filter(code => not given.labels.codes.has(code))
  for code in missing + unused {
    io.print_error("rota: warning: the roster has no code \"{code}\"")
  }

  file = packer.pack(given, options.max_cycle, named, spelled)
  contents = packed.decode(file) catch _ { panic("the audit has read this file") }
  check_replaceable(output)  // Again, since packing may have taken minutes.
  io.save(output, file)

  // The output may be /dev/stdout, so the summary has to go elsewhere.
  io.print_error(account.summary(contents.plan, file.size, rotations_in_summary).trim_end())
}

fn unpack(input: cli.FileOrDash, output: Path?) {
  claim never panics

  // The only roster that's written out is the one that the input restores, spellings and all.
  claim before roster.Roster.write_csv(written, _) {
    any read_unless_output(_, _) returned file { packed.decode(file).restore() == written }
  }

  restored = decode(input, read_unless_output(input, output)).restore()
  io.save_or_print(output, add => restored.write_csv(add))
}

fn explain(input: cli.FileOrDash, options: Explain) {
  claim never panics

  file = read_unless_output(input)
  contents = decode(input, file)
  text = if options.officer is some(name) {
    account.diary(contents, name) else fail Refusal.bad_input("no officer is named \"{name}\"")
  } else {
    stored = contents.plan
    account.summary(stored, file.size, stored.rotations.size) + account.officers(contents)
  }

  io.with_stdout(add => add(text))
}

fn report_absences(input: cli.FileOrDash, options: Absences) {
  claim never panics

  // Either report is of the roster that the input's plan restores, by the codes that it names.
  claim before report.write(given, named, _, _, _) {
    any read_unless_output(_, _) returned file {
      packed.decode(file).plan.restore() == given and packed.decode(file).plan.named == named
    }
  }

  stored = decode(input, read_unless_output(input)).plan
  if stored.named.is_empty() {
    fail Refusal.bad_input("{input.text()}: it was packed without --absence")
  }

  scope = report.Scope.of(stored.labels, options.officer, options.from, options.to) catch e {
    fail Refusal.bad_input("{e}")
  }

  restored = stored.restore()
  form: report.Form = if options.totals { :totals } else { :each_absence }
  io.with_stdout(add => report.write(restored, stored.named, scope, form, add))
}

// Reads all of the input, unless it's the file that the output goes to, which is standard output if
// there's no path.
fn read_unless_output(input: cli.FileOrDash, output: Path? = none) -> List<u8> {
  // A terminal or a socket can be both streams without harm, so only a plain file counts.
  source = if input.path() is some(path) { io.stat(path) } else { plain_file("/dev/stdin") }
  target = if output is some(path) { io.stat(path) } else { plain_file("/dev/stdout") }
  if source is some(from) and target is some(to) and to.is_same_file(from) {
    fail Refusal.output_is_input
  }

  io.reader_or_stdin(input.path()).read_all()
}

fn check_replaceable(output: Path) {
  start = start_of_replaced(output)
  if not start.is_empty() and not packed.has_known_header(start) {
    fail Refusal.output_is_not_packed(output.display())
  }
}

// These are written to as streams, even if the shell has redirected them to a file.
const output_streams: List<Text> = ["/dev/stdout", "/dev/fd/1", "/dev/stderr", "/dev/fd/2"]

// Returns the first bytes of the file that saving to this path would replace. There are none unless
// it leads to a plain file.
fn start_of_replaced(output: Path) -> List<u8> {
  if output_streams.has(output.display()) or plain_file(output) is none { return [] }
  var reader = io.reader(output)
  _ = reader.fill(packed.header_size)
  copy reader.buffered().first_items(packed.header_size)
}

fn plain_file(path: Path) -> io.Stat? {
  found = try io.stat(path)
  if found.kind is :file { found } else { none }
}

fn read_roster(input: cli.FileOrDash, output: Path) -> roster.Roster {
  text = read_unless_output(input, output)
  roster.from_csv(text) catch e { fail Refusal.bad_input("{input.text()}: {e}") }
}

fn decode(input: cli.FileOrDash, file: [u8]) -> packed.Contents {
  packed.decode(file) catch e { fail Refusal.bad_input("{input.text()}: {e}") }
}

fn main() -> u8 {
  options = cli.read<Options>("rota", reject_repeats: true) catch e { return cli.report(e) }
  run(options.command) catch e {
    return match e {
      Refusal(:bad_input(message)) => io.report(1, "rota: {system.unquoted_line(message)}")
      Refusal(:output_is_input) => io.report(2, "rota: the output would replace the input")
      Refusal(:output_is_not_packed(name)) => {
        shown = system.unquoted_line(name)
        io.report(2, "rota: {shown}: it isn't a packed roster, so it won't be replaced")
      }
      io.Error(reason) => io.report(2, "rota: {reason}")
    }
  }

  0
}
