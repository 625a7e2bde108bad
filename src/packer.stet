// Turns a roster into a packed file.
import parallel
import ./exceptions
import ./library { Library }
import ./packed { Contents }
import ./plan { Plan, Row }
import ./prices { Widths }
import ./roster { Code, Roster }
import ./rotations
import ./spells

// 53 weeks, so that a yearly pattern is found.
pub const default_max_cycle = 371

pub fn pack(given: Roster, max_cycle: Size = default_max_cycle) -> List<u8> {
  contents = analyze(given, max_cycle)
  packed.encode(contents.plan, contents.widths)
}

// The rows are divided twice. The first draft, at typical prices, shows who should vote on each
// rotation and how wide the file's fields should be. The second is at the file's real prices.
fn analyze(given: Roster, max_cycle: Size) -> Contents {
  typical = Widths { block: 5, code: prices.code_width(given.labels.codes.size), source: 7 }
  proposed = rotations.discover(given.rows, max_cycle, typical)
  draft = divide_rows(given.rows, proposed, typical)

  voted = rotations.revote(given.rows, draft, proposed.rotations)
  events = draft.sum(row => row.exceptions.size + max(row.spells.size - 1, 0))
  widths = Widths {
    block: prices.block_width(events, draft.size, given.labels.days.size),
    code: typical.code,
    source: prices.source_width(voted),
  }

  var rows = divide_rows(given.rows, Library.of(voted), widths)
  followed = rotations.keep_followed(edit rows, voted)
  Contents { plan: Plan { labels: given.labels, rotations: followed, rows }, widths }
}

fn divide_rows(held: [List<Code>], known: Library, widths: Widths) -> List<Row> {
  parallel.map(held, codes => {
    division = spells.divide(codes, known.rotations, known.shortlist(codes), widths)
    var row = Row.of_spells(division.spells, codes)
    row.exceptions = exceptions.list(codes, row.expected(known.rotations), widths)
    row
  })
}
