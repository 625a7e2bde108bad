// Turns a roster into a packed file.
//
// It finds the cycles in each row (cycles.stet), settles on the force's rotations and divides the
// rows among them (layout.stet), and records the days that they don't account for.
part proofs/packer

import parallel
import ./audit
import ./cycles { Stretch }
import ./departures
import ./evidence
import ./layout
import ./naming { Named }
import ./packed { Contents }
import ./plan { Cycle, Plan, Row }
import ./prices { Widths }
import ./roster { Code, Roster }
import ./rules
import ./spellings { Spellings }
import ./swaps

// 53 weeks, so that a yearly pattern is found.
pub const default_max_cycle = 371

// If there are spellings, `given` is the roster that they were taken out of.
pub fn pack(
  given: Roster,
  max_cycle: Int = default_max_cycle,
  named: Named = Named {},
  spelled: Spellings? = none,
) -> List<u8> {
  proved require given.is_rectangular()

  // No file leaves here without passing the audit.
  claim audit.find_breach(given, result, named, spelled) is none

  // So it reads back as a plan that keeps all the rules, and unpacks to the same roster.
  claim packed.decode(result) returns read and rules.are_kept(given, read.plan, read.widths)
  claim packed.decode(result).plan.restore() == given
  claim packed.decode(result).plan.named == named and packed.decode(result).spelled == spelled

  contents = analyze(given, max_cycle, named)
  file = packed.encode(contents.plan, contents.widths, spelled)
  if audit.find_breach(given, file, named, spelled) is some(breach) {
    panic("the packed file failed its audit: {breach}")
  }

  file
}

spec fn is_faithful(given: Roster, stored: Plan) -> Bool {
  stored.is_in_order()
    and stored.describes(given)
    and rules.has_only_real_swaps(given.rows, stored)
    and rules.has_no_swap_in_a_posting(given.rows, stored)
    and rules.has_every_swap(given.rows, stored)
    and plan.swaps_are_apart(stored.rows)
}

// Plans with the clear cycles, or with the unclear ones too if evidence.stet believes them.
fn analyze(given: Roster, max_cycle: Int, named: Named) -> Contents {
  proved require given.is_rectangular()

  claim is_faithful(given, result.plan)

  typical = Widths {
    block: 5,
    code: prices.code_width(given.labels.codes.size),
    source: 7,
    flag: Int(named.roles.has(:rest)),
  }

  clear = parallel.map(given.rows, row => cycles.find(row, max_cycle, typical, named, :close_fit))
  clear_officers = clear.count(stretches => cycles.days_repeating(stretches) > 0)
  with_clear = arrange(given, clear, max_cycle, named, typical)
  officers = given.rows.size
  if not evidence.may_hide_rotations(officers, given.labels.days.size) { return with_clear }

  unclear = parallel.map(given.rows, row => cycles.find(row, max_cycle, typical, named, :any_fit))
  with_unclear = arrange(given, unclear, max_cycle, named, typical)
  clear_size = packed.encode(with_clear.plan, with_clear.widths).size
  unclear_size = packed.encode(with_unclear.plan, with_unclear.widths).size
  if evidence.believes_unclear_cycles(clear_size, unclear_size, clear_officers, officers) {
    with_unclear
  } else {
    with_clear
  }
}

// Makes a plan from the cycles that were found in each row.
fn arrange(
  given: Roster,
  take stretches: List<List<Stretch>>,
  max_cycle: Int,
  named: Named,
  typical: Widths,
) -> Contents {
  proved require given.is_rectangular()

  // Whatever the search finds, its spells, swaps, absences and exceptions give back every code.
  claim is_faithful(given, result.plan)

  var settled = layout.settle(given, stretches, max_cycle, named, typical)
  add_departures(given, settled.rotations, named, settled.widths, edit settled.rows)
  stored = Plan { labels: given.labels, rotations: settled.rotations, rows: settled.rows, named }
  Contents { plan: stored, widths: settled.widths }
}

// Records the days that the spells don't account for, as swaps where it can.
fn add_departures(given: Roster, cycles: [Cycle], named: Named, widths: Widths, edit rows: [Row]) {
  proved require given.is_rectangular() and layout.are_divided(rows, given)

  claim is_faithful(given, Plan {
    labels: given.labels,
    rotations: copy cycles,
    rows: copy rows,
    named,
  })

  var expected = parallel.map(rows, row => row.expected(cycles))
  spec by_spells = expected
  swaps.record(given.rows, expected, given.labels.days.size, edit rows)
  plan.apply_swaps(rows, edit expected)
  spec swapped = rows
  rows.parallel_each((officer, edit row) => {
    departures.record(given.rows[officer], expected[officer], named, widths, edit row)
  })

  // A rule at a time, which keeps the search short.
  spec stored = Plan { labels: given.labels, rotations: copy cycles, rows: copy rows, named }
  prove is_laid_over(given, stored, swapped, by_spells)
  prove rules.has_only_real_swaps(given.rows, stored)
  prove rules.has_no_swap_in_a_posting(given.rows, stored) by {
    has_the_same_postings(given, stored, swapped, by_spells)
  }

  proof misses_no_swap(given, stored, swapped, by_spells)
  proof gives_every_code(given, stored, swapped, by_spells, expected)
}
