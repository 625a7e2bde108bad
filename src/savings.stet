// Works out what each change of rotation saves, for the audit and the account.
//
// It counts from the format in packed.stet. It deliberately uses neither the packer's prices nor
// its exception lister, so that a slip in those can't also change what they're checked against.
import ./absences
import ./naming { Named }
import ./plan { Cycle, Row, Source, Spell }
import ./prices { Widths }
import ./roster { Code }
import ./rules { bits_from, is_between_streaks }

// Returns the bits that each change saves, over staying on the earlier spell's source and listing
// absences and exceptions.
pub fn of_changes(
  held: [Code],
  row: Row,
  rotations: [Cycle],
  widths: Widths,
  named: Named = Named {},
) -> List<Int> {
  claim result.size == max(row.spells.size - 1, 0)
  claim if plan.spells_cover(row.spells, held.size) {
    every before, saving in result {
      saving == rules.saving(held, row, before + 1, rotations, named, widths)
    }
  }

  expected = row.expected(rotations)
  margins = find_margins(held, expected, named, widths)
  var codes = copy expected, saved = List<Int>()
  prove if plan.spells_cover(row.spells, held.size) {
    expected == rules.expected_codes(row, rotations, held.size)
  }

  for index in 1..row.spells.size {
    invariant codes == expected and saved.size == index - 1
    invariant if plan.spells_cover(row.spells, held.size) {
      every before, saving in saved {
        saving == rules.saving(held, row, before + 1, rotations, named, widths)
      }
    }

    saved.push(of_change(held, row, index, rotations, named, widths, expected, margins, edit codes))
  }

  saved
}

// Where the row goes back to the earlier source after this spell, its saving pays for that too.
pub fn changes_paid_for(spells: [Spell], index: Size) -> Int {
  if spells.get(index + 1)?.source == spells[index - 1].source { 2 } else { 1 }
}

// `codes` has the expected codes too. They're changed to try staying, and then put back.
fn of_change(
  held: [Code],
  row: Row,
  index: Size,
  rotations: [Cycle],
  named: Named,
  widths: Widths,
  expected: [Code],
  margins: [Margin],
  edit codes: [Code],
) -> Int {
  require 1 <= index < row.spells.size, row.spells[index].end <= held.size, codes.size == held.size

  claim codes == old codes
  claim if old codes == rules.expected_codes(row, rotations, held.size) {
    result == rules.saving(held, row, index, rotations, named, widths)
  }

  Spell { start, end, source } = row.spells[index]
  earlier = row.spells[index - 1].source

  // A run may cross the spell's edges, so whole streaks are priced.
  var from = start, to = end
  while from > 0 and held[from - 1] == held[from] { from -= 1 }
  while to < held.size and held[to] == held[to - 1] { to += 1 }

  moving = exception_bits(held, codes, from, to, widths)
    + listed_bits(source, end - start, widths)
    + changes_paid_for(row.spells, index) * (widths.block + 3 + widths.flag + widths.source)
  match earlier {
    :rotation(track) => track.fill(rotations, start, edit codes[start..end])
    :listed => codes[start..end].copy_from(held[start..end])
  }

  spec stayed = codes
  prove if old codes == rules.expected_codes(row, rotations, held.size) {
    stayed == rules.codes_if_stayed(held, row, index, rotations)
  }

  // The two versions cost the same outside those streaks.
  proof rules.same_codes_cost_the_same(0, from, held, old codes, stayed, widths)
  proof rules.same_codes_cost_the_same(to, held.size, held, old codes, stayed, widths)
  staying = exception_bits(held, codes, from, to, widths)
    + listed_bits(earlier, end - start, widths)
    + lost_gains(held, expected, codes, from, to, margins, named, widths)
  codes[start..end].copy_from(expected[start..end])
  staying - moving
}

// Storing the absence from `start` up to `end` once is cheaper by `bits`, which may be negative.
type Margin { start: Size, end: Size, bits: Int }

fn find_margins(held: [Code], expected: [Code], named: Named, widths: Widths) -> List<Margin> {
  absences.find(held, named).map(absence => {
    absences.Absence { start, end, .. } = absence
    price = widths.block + 3 + widths.flag + widths.code + length_bits(max(end - start, 2))
    Margin { start, end, bits: spared_bits(held, expected, start, end, named, widths) - price }
  })
}

// Returns how much less the absences gain against `stayed` than against `expected`, which only
// differ from `from` up to `to`. Just those days are counted again, since one long absence may have
// any number of changes in it.
fn lost_gains(
  held: [Code],
  expected: [Code],
  stayed: [Code],
  from: Size,
  to: Size,
  margins: [Margin],
  named: Named,
  widths: Widths,
) -> Int {
  var lost = 0, next = margins.partition_point(margin => margin.end <= from)
  while next < margins.size and margins[next].start < to {
    margin = margins[next]
    (start, end) = (max(margin.start, from), min(margin.end, to))
    if_stayed = margin.bits
      - spared_bits(held, expected, start, end, named, widths)
      + spared_bits(held, stayed, start, end, named, widths)
    lost += max(margin.bits, 0) - max(if_stayed, 0)
    next += 1
  }

  lost
}

// Returns the bits of exceptions that these streaks are spared if their absence is stored once.
fn spared_bits(
  held: [Code],
  expected: [Code],
  from: Size,
  to: Size,
  named: Named,
  widths: Widths,
) -> Int {
  require from <= to <= held.size, expected.size == held.size

  var bits = 0, start = from
  while start < to {
    var end = start, misses = 0, left = 0
    while end < to and held[end] == held[start] {
      is_miss = expected[end] != held[end]
      misses += Int(is_miss)
      left += Int(is_miss and (not named.is_absence(held[end]) or named.is_rest(expected[end])))
      end += 1
    }

    bits += streak_bits(end - start, misses, widths) - streak_bits(end - start, left, widths)
    start = end
  }

  bits
}

fn listed_bits(source: Source, days: Size, widths: Widths) -> Int {
  if source is :listed { days * widths.code } else { 0 }
}

fn exception_bits(held: [Code], expected: [Code], from: Size, to: Size, widths: Widths) -> Int {
  require from <= to <= held.size, expected.size == held.size
  proved require is_between_streaks(held, to)

  claim never panics
  claim 0 <= result <= 45 * (to - from)
  claim result == bits_from(from, held, expected, widths) - bits_from(to, held, expected, widths)

  var bits = 0, start = from
  while start < to {
    invariant from <= start <= to and 0 <= bits <= 45 * (start - from)
    invariant bits
      == bits_from(from, held, expected, widths) - bits_from(start, held, expected, widths)

    var end = start, misses = 0
    while end < to and held[end] == held[start] {
      invariant start <= end <= to and 0 <= misses <= end - start
      invariant misses == rules.misses(held, expected, start, end)

      misses += Int(expected[end] != held[end])
      end += 1
    }

    proof rules.streak_ends_by(held, start, end)
    bits += streak_bits(end - start, misses, widths)
    start = end
  }

  bits
}

// A streak of one code takes a run, or an exception for each unexpected day if that's less.
fn streak_bits(days: Size, misses: Size, widths: Widths) -> Int {
  proved require misses <= days

  claim never panics
  claim 0 <= result <= 45 * misses and result == rules.streak_bits(days, misses, widths)

  single = widths.block + 3 + widths.code
  prove misses * single <= 45 * misses
  if misses < 2 { misses * single } else { min(misses * single, single + length_bits(days)) }
}

fn length_bits(days: Size) -> Int {
  proved require days >= 2

  claim 0 <= result <= 128 and result == rules.length_bits(days)

  proof rules.counts_digits(days + 2)
  2 * (days + 2).bit_width() - 3
}
