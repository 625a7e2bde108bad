// Works out what each change of rotation saves, for the audit and the account.
//
// It counts from the format in packed.stet. It deliberately uses neither the packer's prices nor
// its exception lister, so that a slip in those can't also change what they're checked against.
part proofs/savings

import ./absences { Absence }
import ./naming { Named }
import ./plan { Cycle, Row, Source, Spell }
import ./prices { Widths }
import ./roster { Code, max_duties }
import ./rules { bits_from, is_between_streaks }

// These bounds are only there to prove that no count overflows, whatever widths a file has.
//
// No day costs more than an exception of its own: the widest block, 3 bits for the event's marker
// and kind, and the widest code.
const max_day_bits = 10 + 3 + 32

// A run's length is an Int, and takes under two bits for each of its 64.
const max_length_bits = 2 * 64

// A stored absence costs what one exception does, and a flag and a length.
const max_absence_bits = max_day_bits + 1 + max_length_bits

// What an absence would gain if the row stayed is its margin, less one count of spared bits and
// plus another. Each of the three can add a day's bits.
const max_gain_bits = 3 * max_day_bits

// Returns the bits that each change saves, over staying on the earlier spell's source and listing
// absences and exceptions.
pub fn of_changes(
  held: [Code],
  row: Row,
  rotations: [Cycle],
  widths: Widths,
  named: Named = Named {},
) -> List<Int> {
  claim result.size == max(row.spells.size - 1, 0)
  claim if plan.spells_cover(row.spells, held.size) {
    every before, saving in result {
      saving == rules.saving(held, row, before + 1, rotations, named, widths)
    }
  }

  expected = row.expected(rotations)
  margins = find_margins(held, expected, named, widths)
  var codes = copy expected, saved = List<Int>()
  prove if plan.spells_cover(row.spells, held.size) {
    expected == rules.expected_codes(row, rotations, held.size)
  }

  for index in 1..row.spells.size {
    invariant codes == expected and saved.size == index - 1
    invariant if plan.spells_cover(row.spells, held.size) {
      every before, saving in saved {
        saving == rules.saving(held, row, before + 1, rotations, named, widths)
      }
    }

    saved.push(of_change(held, row, index, rotations, named, widths, expected, margins, edit codes))
  }

  saved
}

// Where the row goes back to the earlier source after this spell, its saving pays for that too.
pub fn changes_paid_for(spells: [Spell], index: Size) -> Int {
  if spells.get(index + 1)?.source == spells[index - 1].source { 2 } else { 1 }
}

// `codes` has the expected codes too. They're changed to try staying, and then put back.
fn of_change(
  held: [Code],
  row: Row,
  index: Size,
  rotations: [Cycle],
  named: Named,
  widths: Widths,
  expected: [Code],
  margins: [Margin],
  edit codes: [Code],
) -> Int {
  require 1 <= index < row.spells.size, row.spells[index].end <= held.size, codes.size == held.size
  proved require codes == expected and are_margins(margins, held, expected, named, widths)

  claim codes == expected
  claim if expected == rules.expected_codes(row, rotations, held.size) {
    result == rules.saving(held, row, index, rotations, named, widths)
  }

  Spell { start, end, source } = row.spells[index]
  earlier = row.spells[index - 1].source

  // A run may cross the spell's edges, so whole streaks are priced.
  var from = start, to = end
  while from > 0 and held[from - 1] == held[from] { from -= 1 }
  while to < held.size and held[to] == held[to - 1] { to += 1 }

  moving = exception_bits(held, codes, from, to, widths)
    + listed_bits(source, end - start, widths)
    + changes_paid_for(row.spells, index) * (widths.block + 3 + widths.flag + widths.source)
  match earlier {
    :rotation(track) => track.fill(rotations, start, edit codes[start..end])
    :listed => codes[start..end].copy_from(held[start..end])
  }

  spec stayed = codes
  prove if expected == rules.expected_codes(row, rotations, held.size) {
    stayed == rules.codes_if_stayed(held, row, index, rotations)
  }

  // The two versions cost the same outside those streaks.
  proof rules.same_codes_cost_the_same(0, from, held, expected, stayed, widths)
  proof rules.same_codes_cost_the_same(to, held.size, held, expected, stayed, widths)
  staying = exception_bits(held, codes, from, to, widths)
    + listed_bits(earlier, end - start, widths)
    + lost_gains(held, expected, codes, from, to, margins, named, widths)
  codes[start..end].copy_from(expected[start..end])
  staying - moving
}

// Storing the absence from `start` up to `end` once is cheaper by `bits`, which may be negative.
type Margin { start: Size, end: Size, bits: Int }

fn find_margins(held: [Code], expected: [Code], named: Named, widths: Widths) -> List<Margin> {
  claim if expected.size == held.size { are_margins(result, held, expected, named, widths) }

  absences.find(held, named).map(absence => margin_of(absence, held, expected, named, widths))
}

fn margin_of(
  absence: Absence,
  held: [Code],
  expected: [Code],
  named: Named,
  widths: Widths,
) -> Margin {
  require expected.size == held.size
  proved require rules.is_absence(absence.start, absence.end, held, named)

  claim never panics
  claim result.start == absence.start and result.end == absence.end
  claim result.is_right(held, expected, named, widths)

  Absence { start, end, .. } = absence
  price = widths.block + 3 + widths.flag + widths.code + length_bits(max(end - start, 2))
  Margin { start, end, bits: spared_bits(held, expected, start, end, named, widths) - price }
}

// Returns how much less the absences gain against `stayed` than against `expected`, which only
// differ from `from` up to `to`. Just those days are counted again, since one long absence may have
// any number of changes in it.
fn lost_gains(
  held: [Code],
  expected: [Code],
  stayed: [Code],
  from: Size,
  to: Size,
  margins: [Margin],
  named: Named,
  widths: Widths,
) -> Int {
  require from < to <= held.size, expected.size == held.size, stayed.size == held.size
  proved require are_margins(margins, held, expected, named, widths)
  proved require is_between_streaks(held, from) and is_between_streaks(held, to)
  proved require every day in 0..held.size { from <= day < to or stayed[day] == expected[day] }

  claim never panics
  claim -max_gain_bits * held.size <= result <= max_day_bits * held.size
  claim result == lost_before(held.size, held, expected, stayed, named, widths)

  var lost = 0, next = margins.partition_point(margin => margin.end <= from)
  spec var counted = margins.get(next - 1)?.end else 0
  proof loses_nothing(0, counted, from, to, margins, held, expected, stayed, named, widths)
  while next < margins.size and margins[next].start < to {
    invariant 0 <= next <= margins.size and counted == (margins.get(next - 1)?.end else 0)
    invariant -max_gain_bits * counted <= lost <= max_day_bits * counted and counted <= held.size
    invariant lost == lost_before(counted, held, expected, stayed, named, widths)

    margin = margins[next]
    proof loses_nothing(
      counted, margin.start, from, to, margins, held, expected, stayed, named, widths,
    )
    lost += lost_gain(held, expected, stayed, from, to, margin, named, widths)
    next += 1
    spec counted = margin.end
  }

  proof loses_nothing(counted, held.size, from, to, margins, held, expected, stayed, named, widths)
  lost
}

// The same for one absence, which has some of those days.
fn lost_gain(
  held: [Code],
  expected: [Code],
  stayed: [Code],
  from: Size,
  to: Size,
  margin: Margin,
  named: Named,
  widths: Widths,
) -> Int {
  require from < to <= held.size, expected.size == held.size, stayed.size == held.size
  proved require margin.is_right(held, expected, named, widths)
    and from < margin.end
    and margin.start < to
  proved require is_between_streaks(held, from) and is_between_streaks(held, to)
  proved require every day in 0..held.size { from <= day < to or stayed[day] == expected[day] }

  claim never panics
  claim -max_gain_bits * (margin.end - margin.start)
    <= result
    <= max_day_bits * (margin.end - margin.start)
  claim result
    == lost_before(margin.end, held, expected, stayed, named, widths)
      - lost_before(margin.start, held, expected, stayed, named, widths)

  (start, end) = (max(margin.start, from), min(margin.end, to))
  proof rules.same_codes_spare_the_same(margin.start, start, held, expected, stayed, named, widths)
  proof rules.same_codes_spare_the_same(end, margin.end, held, expected, stayed, named, widths)
  proof rules.absence_has_its_gain(margin.start, margin.end, held, expected, named, widths)
  proof rules.absence_has_its_gain(margin.start, margin.end, held, stayed, named, widths)
  if_stayed = margin.bits
    - spared_bits(held, expected, start, end, named, widths)
    + spared_bits(held, stayed, start, end, named, widths)
  max(margin.bits, 0) - max(if_stayed, 0)
}

// Returns the bits of exceptions that these streaks are spared if their absence is stored once.
fn spared_bits(
  held: [Code],
  expected: [Code],
  from: Size,
  to: Size,
  named: Named,
  widths: Widths,
) -> Int {
  require from <= to <= held.size, expected.size == held.size
  proved require is_between_streaks(held, to)

  claim never panics
  claim -max_day_bits * (to - from) <= result <= max_day_bits * (to - from)
  claim result == rules.spared_bits(from, to, held, expected, named, widths)

  spec excused = rules.excused_codes(held, expected, named)
  var bits = 0, start = from
  while start < to {
    invariant from <= start <= to
      and -max_day_bits * (start - from) <= bits <= max_day_bits * (start - from)
    invariant bits == rules.spared_bits(from, start, held, expected, named, widths)

    var end = start, misses = 0, left = 0
    while end < to and held[end] == held[start] {
      invariant misses == rules.misses(held, expected, start, end)
      invariant left == rules.misses(held, excused, start, end)

      is_miss = expected[end] != held[end]
      misses += Int(is_miss)
      left += Int(is_miss and (not named.is_absence(held[end]) or named.is_rest(expected[end])))
      end += 1
    }

    proof rules.streak_ends_by(held, start, end)
    bits += streak_bits(end - start, misses, widths) - streak_bits(end - start, left, widths)
    start = end
  }

  bits
}

fn listed_bits(source: Source, days: Size, widths: Widths) -> Int {
  if source is :listed { days * widths.code } else { 0 }
}

fn exception_bits(held: [Code], expected: [Code], from: Size, to: Size, widths: Widths) -> Int {
  require from <= to <= held.size, expected.size == held.size
  proved require is_between_streaks(held, to)

  claim never panics
  claim 0 <= result <= max_day_bits * (to - from)
  claim result == bits_from(from, held, expected, widths) - bits_from(to, held, expected, widths)

  var bits = 0, start = from
  while start < to {
    invariant from <= start <= to and 0 <= bits <= max_day_bits * (start - from)
    invariant bits
      == bits_from(from, held, expected, widths) - bits_from(start, held, expected, widths)

    var end = start, misses = 0
    while end < to and held[end] == held[start] {
      invariant misses == rules.misses(held, expected, start, end)

      misses += Int(expected[end] != held[end])
      end += 1
    }

    proof rules.streak_ends_by(held, start, end)
    bits += streak_bits(end - start, misses, widths)
    start = end
  }

  bits
}

// A streak of one code takes a run, or an exception for each unexpected day if that's less.
fn streak_bits(days: Size, misses: Size, widths: Widths) -> Int {
  proved require misses <= days <= max_duties

  claim never panics
  claim 0 <= result <= max_day_bits * misses and result == rules.streak_bits(days, misses, widths)

  single = widths.block + 3 + widths.code
  if misses < 2 { misses * single } else { min(misses * single, single + length_bits(days)) }
}

fn length_bits(days: Size) -> Int {
  proved require 2 <= days <= max_duties

  claim 0 <= result <= max_length_bits and result == rules.length_bits(days)

  proof rules.counts_digits(days + 2)
  2 * (days + 2).bit_width() - 3
}
