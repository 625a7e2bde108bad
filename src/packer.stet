// Turns a roster into a packed file.
part proofs/packer

import parallel
import ./audit
import ./cycles { Stretch }
import ./departures
import ./evidence
import ./exchanges
import ./library { Library }
import ./naming { Named }
import ./packed { Contents }
import ./plan { Cycle, Plan, Row }
import ./prices { Widths }
import ./roster { Code, Roster }
import ./rotations
import ./rules
import ./spellings { Spellings }
import ./spells
import ./swaps
import ./teams

// 53 weeks, so that a yearly pattern is found.
pub const default_max_cycle = 371

// If there are spellings, `given` is the roster that they were taken out of.
pub fn pack(
  given: Roster,
  max_cycle: Int = default_max_cycle,
  named: Named = Named {},
  spelled: Spellings? = none,
) -> List<u8> {
  proved require given.is_rectangular()

  // No file leaves here without passing the audit.
  claim audit.find_breach(given, result, named, spelled) is none

  // So it reads back as a plan that keeps all the rules, and unpacks to the same roster.
  claim packed.decode(result) returns read and rules.are_kept(given, read.plan, read.widths)
  claim packed.decode(result).plan.restore() == given
  claim packed.decode(result).plan.named == named and packed.decode(result).spelled == spelled

  contents = analyze(given, max_cycle, named)
  file = packed.encode(contents.plan, contents.widths, spelled)
  if audit.find_breach(given, file, named, spelled) is some(breach) {
    panic("the packed file failed its audit: {breach}")
  }

  file
}

spec fn is_faithful(given: Roster, stored: Plan) -> Bool {
  stored.is_in_order()
    and stored.describes(given)
    and rules.has_only_real_swaps(given.rows, stored)
    and rules.has_no_swap_in_a_posting(given.rows, stored)
    and rules.has_every_swap(given.rows, stored)
    and plan.swaps_are_apart(stored.rows)
}

fn analyze(given: Roster, max_cycle: Int, named: Named) -> Contents {
  proved require given.is_rectangular()

  claim is_faithful(given, result.plan)

  typical = Widths {
    block: 5,
    code: prices.code_width(given.labels.codes.size),
    source: 7,
    flag: Int(named.roles.has(:rest)),
  }

  clear = parallel.map(given.rows, row => cycles.find(row, max_cycle, typical, named, :close_fit))
  clear_officers = clear.count(stretches => cycles.days_repeating(stretches) > 0)
  with_clear = arrange(given, clear, max_cycle, named, typical)
  officers = given.rows.size
  if not evidence.may_hide_rotations(officers, given.labels.days.size) { return with_clear }

  unclear = parallel.map(given.rows, row => cycles.find(row, max_cycle, typical, named, :any_fit))
  with_unclear = arrange(given, unclear, max_cycle, named, typical)
  clear_size = packed.encode(with_clear.plan, with_clear.widths).size
  unclear_size = packed.encode(with_unclear.plan, with_unclear.widths).size
  if evidence.believes_unclear_cycles(clear_size, unclear_size, clear_officers, officers) {
    with_unclear
  } else {
    with_clear
  }
}

// The rows are divided at least twice. The first draft, at typical prices, shows who should vote on
// each rotation and how wide the file's fields should be. The second is at the file's real prices.
fn arrange(
  given: Roster,
  take stretches: List<List<Stretch>>,
  max_cycle: Int,
  named: Named,
  typical: Widths,
) -> Contents {
  proved require given.is_rectangular()

  // Whatever the search finds, its spells, swaps, absences and exceptions give back every code.
  claim is_faithful(given, result.plan)

  proposed = rotations.discover(given.rows, stretches, typical, named)
  var waiting = teams.find(given, max_cycle, named)
  for team in waiting { team.add_stretches(edit stretches) }
  draft = divide_rows(given.rows, stretches, proposed, named, typical)

  voted = rotations.revote(given.rows, draft, proposed.rotations, named)
  var widths = Widths {
    ..typical,
    block: best_block_width(given, draft, proposed.rotations, named, typical),
    source: prices.source_width(voted),
  }

  // A team's cycle may pay though the search missed it, and then it's added. One that paid when it
  // was proposed may not in the end, and then the rows do without it.
  var allowed = voted
  loop {
    var rows = divide_rows(given.rows, stretches, Library.of(allowed, named), named, widths)
    exchanges.rejoin(given.rows, allowed, given.labels.days.size, widths, edit rows, named)
    var followed = rotations.keep_followed(edit rows, allowed)
    missed = teams.take_paying(edit waiting, given.rows, rows, followed, named, widths)
    if not missed.is_empty() {
      for team in missed { team.seat(edit rows, edit followed) }
      allowed = rotations.keep_followed(edit rows, followed)
      widths.block = best_block_width(given, rows, allowed, named, widths)
      widths.source = prices.source_width(allowed)
      continue
    }

    allowed = rotations.paying(given.rows, rows, followed, named, widths)
    if allowed.size == followed.size {
      add_departures(given, followed, named, widths, edit rows)
      stored = Plan { labels: given.labels, rotations: followed, rows, named }
      return Contents { plan: stored, widths }
    }
  }
}

fn divide_rows(
  held: [List<Code>],
  stretches: [List<Stretch>],
  known: Library,
  named: Named,
  widths: Widths,
) -> List<Row> {
  claim result.size == held.size
    and every officer, row in result { row.is_divided(held[officer].size) }

  parallel.filled_by(held.size, officer => {
    codes = held[officer]
    tracks = known.shortlist(codes, stretches[officer])
    Row.of_spells(spells.divide(codes, known.rotations, tracks, widths, named).spells, codes)
  })
}

// Records the days that the spells don't account for, as swaps where it can.
fn add_departures(given: Roster, cycles: [Cycle], named: Named, widths: Widths, edit rows: [Row]) {
  proved require given.is_rectangular() and rows.size == given.rows.size
  proved require every row in rows { row.is_divided(given.labels.days.size) }

  claim is_faithful(given, Plan {
    labels: given.labels,
    rotations: copy cycles,
    rows: copy rows,
    named,
  })

  var expected = parallel.map(rows, row => row.expected(cycles))
  spec by_spells = expected
  swaps.record(given.rows, expected, given.labels.days.size, edit rows)
  plan.apply_swaps(rows, edit expected)
  spec swapped = rows
  rows.parallel_each((officer, edit row) => {
    departures.record(given.rows[officer], expected[officer], named, widths, edit row)
  })

  // A rule at a time, which keeps the search short.
  spec stored = Plan { labels: given.labels, rotations: copy cycles, rows: copy rows, named }
  prove is_laid_over(given, stored, swapped, by_spells)
  prove rules.has_only_real_swaps(given.rows, stored)
  prove rules.has_no_swap_in_a_posting(given.rows, stored) by {
    has_the_same_postings(given, stored, swapped, by_spells)
  }

  proof misses_no_swap(given, stored, swapped, by_spells)
  proof gives_every_code(given, stored, swapped, by_spells, expected)
}

fn best_block_width(
  given: Roster,
  rows: [Row],
  cycles: [Cycle],
  named: Named,
  widths: Widths,
) -> prices.BlockWidth {
  counts = parallel.filled_by(rows.size, officer => {
    var row = copy rows[officer]
    departures.record(given.rows[officer], row.expected(cycles), named, widths, edit row)
    max(row.spells.size - 1, 0) + row.absences.size + row.exceptions.size
  })

  prices.block_width(counts.sum(), rows.size, given.labels.days.size)
}
