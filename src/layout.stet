// Settles which rotations a force has, and divides each row into spells on them.
//
// Each depends on the other: rows are divided among the rotations at the file's prices, but whether
// a rotation pays, and what the prices are, depends on how the rows are divided. So a draft comes
// first, and then the rows are divided again until the rotations stop changing.
import parallel
import ./cycles { Stretch }
import ./departures
import ./exchanges
import ./library { Library }
import ./naming { Named }
import ./plan { Cycle, Row }
import ./prices { Widths }
import ./roster { Roster }
import ./rotations
import ./spells
import ./teams { Team }

// The rows have spells and nothing else yet. The rotations are those that they follow, the most
// followed first.
pub data Layout { rotations: List<Cycle>, rows: List<Row>, widths: Widths }

// The rotations that the rows may choose among, and the widths that set the prices.
type Choices { rotations: List<Cycle>, widths: Widths }

// What stays the same throughout. `stretches` has the cycles that were found in each row.
type Force { given: read Roster, named: read Named, stretches: [List<Stretch>] }

pub spec fn are_divided(rows: [Row], given: Roster) -> Bool {
  rows.size == given.rows.size and every row in rows { row.is_divided(given.labels.days.size) }
}

// `typical` sets the prices for the draft.
pub fn settle(
  given: Roster,
  take stretches: List<List<Stretch>>,
  max_cycle: Int,
  named: Named,
  typical: Widths,
) -> Layout {
  proved require given.is_rectangular()

  claim are_divided(result.rows, given)

  // The rows propose their cycles, and each team waits to see if its own would pay.
  proposed = rotations.discover(given.rows, stretches, typical, named)
  var waiting = teams.find(given, max_cycle, named)
  for team in waiting { team.add_stretches(edit stretches) }

  force = Force { given, named, stretches }
  var choices = force.draft(proposed, typical)
  loop {
    spec before = (waiting.size, choices.rotations.size)
    layout = force.lay_out(choices)
    Layout { rotations: followed, rows, widths } = layout
    missed = teams.take_paying(edit waiting, given.rows, rows, followed, named, widths)
    if not missed.is_empty() {
      // A team's cycle pays though the search missed it, so it's added.
      choices = force.seat(missed, layout)
    } else {
      // A rotation that paid when it was proposed may not now, and then the rows do without it.
      paying = rotations.paying(given.rows, rows, followed, named, widths)
      if paying.size == followed.size { return layout }
      choices.rotations = paying
    }

    // The loop ends, since fewer teams are now waiting, or else as many with fewer rotations.
    prove (waiting.size, choices.rotations.size) < before
  }
}

// Divides the rows at typical prices, to learn who should vote on each rotation and how wide the
// file's fields should be.
fn Force.draft(self, proposed: Library, typical: Widths) -> Choices {
  rows = @divide(proposed, typical)
  voted = rotations.revote(@given.rows, rows, proposed.rotations, @named)
  block = @best_block_width(rows, proposed.rotations, typical)
  widths = Widths { ..typical, block, source: prices.source_width(voted) }
  Choices { rotations: voted, widths }
}

// Divides the rows at the file's real prices, and keeps each exchange of lines together.
fn Force.lay_out(self, choices: Choices) -> Layout {
  proved require @given.is_rectangular()

  claim are_divided(result.rows, @given) and result.rotations.size <= choices.rotations.size

  Choices { rotations: offered, widths } = choices
  var rows = @divide(Library.of(offered, @named), widths)
  exchanges.rejoin(@given.rows, offered, @given.labels.days.size, widths, edit rows, @named)
  followed = rotations.keep_followed(edit rows, offered)
  Layout { rotations: followed, rows, widths }
}

// Puts each team on its own cycle, and then fits the rotations and the widths to the new rows.
fn Force.seat(self, missed: [Team], take layout: Layout) -> Choices {
  for team in missed { team.seat(edit layout.rows, edit layout.rotations) }
  followed = rotations.keep_followed(edit layout.rows, layout.rotations)
  block = @best_block_width(layout.rows, followed, layout.widths)
  widths = Widths { ..layout.widths, block, source: prices.source_width(followed) }
  Choices { rotations: followed, widths }
}

fn Force.divide(self, known: Library, widths: Widths) -> List<Row> {
  claim result.size == @given.rows.size
    and every officer, row in result { row.is_divided(@given.rows[officer].size) }

  parallel.filled_by(@given.rows.size, officer => {
    held = @given.rows[officer]
    tracks = known.shortlist(held, @stretches[officer])
    Row.of_spells(spells.divide(held, known.rotations, tracks, widths, @named).spells, held)
  })
}

fn Force.best_block_width(self, rows: [Row], cycles: [Cycle], widths: Widths) -> prices.BlockWidth {
  counts = parallel.filled_by(rows.size, officer => {
    var row = copy rows[officer]
    departures.record(@given.rows[officer], row.expected(cycles), @named, widths, edit row)
    max(row.spells.size - 1, 0) + row.absences.size + row.exceptions.size
  })

  prices.block_width(counts.sum(), rows.size, @given.labels.days.size)
}
