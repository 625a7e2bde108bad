// The rules of a packed roster, as claims state them. None of this is built, and it shares no
// code with the packer or the audit, apart from looking up a code's role.
import ./naming { Named }
import ./plan { Cycle, Span, Plan, Row, Source }
import ./prices { Widths }
import ./roster { Code, Labels, Roster }
import ./spellings { Aliases }

pub spec fn are_kept(given: Roster, stored: Plan, widths: Widths) -> Bool {
  stored.is_whole()
    and stored.describes(given)
    and has_only_real_swaps(given.rows, stored)
    and has_no_swap_in_a_posting(given.rows, stored)
    and plan.swaps_are_apart(stored.rows)
    and has_only_worthwhile_changes(given.rows, stored, widths)
    and has_no_absence_in_a_rotation(stored)
    and has_no_absence_in_a_swap(given.rows, stored)
}

// `unified` is the typed roster with each spelling's code in its place, and nothing else changed.
pub spec fn is_unified(typed: Roster, aliases: Aliases, unified: Roster) -> Bool {
  unified.labels == Labels { ..typed.labels, codes: unified.labels.codes }
    and typed.is_whole()
    and unified.is_whole()
    and every officer, row in typed.rows {
      every day, code in row {
        text = typed.labels.codes[code]
        unified.labels.codes[unified.rows[officer][day]] == (aliases.get(text) else text)
      }
    }
}

// These go by the codes' text, and not by the roles that the packer looks up.
pub spec fn has_no_absence_in_a_rotation(stored: Plan) -> Bool {
  every cycle in stored.rotations {
    every code in cycle { not is_named_absence(code, stored) }
  }
}

pub spec fn has_no_absence_in_a_swap(held: [List<Code>], stored: Plan) -> Bool {
  every officer, row in stored.rows {
    every swap in row.swaps {
      not holds_absence_code(officer, swap.day, held, stored)
        and not holds_absence_code(swap.partner, swap.day, held, stored)
    }
  }
}

pub spec fn holds_absence_code(officer: Int, day: Int, held: [List<Code>], stored: Plan) -> Bool {
  0 <= officer < held.size
    and 0 <= day < held[officer].size
    and is_named_absence(held[officer][day], stored)
}

pub spec fn is_named_absence(code: Code, stored: Plan) -> Bool {
  code < stored.labels.codes.size and stored.named.absence.has(stored.labels.codes[code])
}

// The two officers of each swap hold each other's expected shifts that day, and those differ.
pub spec fn has_only_real_swaps(held: [List<Code>], stored: Plan) -> Bool {
  every officer, row in stored.rows {
    every swap in row.swaps { is_real_swap(officer, swap.partner, swap.day, held, stored) }
  }
}

pub spec fn is_real_swap(
  first: Int,
  second: Int,
  day: Int,
  held: [List<Code>],
  stored: Plan,
) -> Bool {
  0 <= first < second < min(held.size, stored.rows.size)
    and 0 <= day < min(held[first].size, held[second].size)
    and held[first][day] == stored.rows[second].expected_on(stored.rotations, day)
    and held[second][day] == stored.rows[first].expected_on(stored.rotations, day)
    and held[first][day] != held[second][day]
}

// A posting is a streak with more than 14 days that differ from what the spells expect.
pub spec fn is_in_posting(held: [Code], expected: [Code], day: Int) -> Bool {
  misses(held, expected, start_of_streak(held, day), end_of_streak(held, day)) > 14
}

pub spec fn is_posted(officer: Int, day: Int, held: [List<Code>], stored: Plan) -> Bool {
  if not 0 <= officer < min(held.size, stored.rows.size) { return false }
  expected = expected_codes(stored.rows[officer], stored.rotations, held[officer].size)
  is_in_posting(held[officer], expected, day)
}

pub spec fn has_no_swap_in_a_posting(held: [List<Code>], stored: Plan) -> Bool {
  every officer, row in stored.rows {
    every swap in row.swaps {
      not is_posted(officer, swap.day, held, stored)
        and not is_posted(swap.partner, swap.day, held, stored)
    }
  }
}

// Of any two officers who could be paired on a day, with neither on a posting, at least one is in a
// swap. The audit doesn't ask for this, since a file with a swap missed would still keep the rules.
pub spec fn has_every_swap(held: [List<Code>], stored: Plan) -> Bool {
  every day in 0..stored.labels.days.size {
    every first in 0..held.size {
      every second in 0..held.size {
        if is_real_swap(first, second, day, held, stored)
            and not is_posted(first, day, held, stored)
            and not is_posted(second, day, held, stored) {
          plan.is_in_a_swap(stored.rows, first, day) or plan.is_in_a_swap(stored.rows, second, day)
        }
      }
    }
  }
}

// The days begin and end with the same absence code, and hold only that code and rest codes.
pub spec fn is_absent(start: Int, end: Int, held: [Code], named: Named) -> Bool {
  0 <= start < end <= held.size
    and named.is_absence(held[start])
    and held[end - 1] == held[start]
    and every day in start..end { held[day] == held[start] or named.is_rest(held[day]) }
}

// An absence is such a stretch that can't be made longer.
pub spec fn is_absence(start: Int, end: Int, held: [Code], named: Named) -> Bool {
  is_absent(start, end, held, named) and every from in 0..start + 1 {
    every to in end..held.size + 1 {
      if is_absent(from, to, held, named) { from == start and to == end }
    }
  }
}

pub spec fn has_only_worthwhile_changes(held: [List<Code>], stored: Plan, widths: Widths) -> Bool {
  held.size == stored.rows.size and every officer, row in stored.rows {
    every index in 1..row.spells.size {
      saving(held[officer], row, index, stored.rotations, stored.named, widths) > 0
    }
  }
}

// The bits that the row saves by the change to this spell. It's compared with the same row staying
// on the earlier spell's source, with both of them listing their absences and exceptions.
pub spec fn saving(
  held: [Code],
  row: Row,
  index: Int,
  rotations: [Cycle],
  named: Named,
  widths: Widths,
) -> Int {
  if not 1 <= index < row.spells.size { return 0 }
  spell = row.spells[index]
  earlier = row.spells[index - 1].source
  goes_back = index + 1 < row.spells.size and row.spells[index + 1].source == earlier
  change_bits = event_bits(widths) + widths.flag + widths.source
  staying = departure_bits(held, codes_if_stayed(held, row, index, rotations), named, widths)
    + listed_bits(earlier, spell.end - spell.start, widths)
  moving = departure_bits(held, expected_codes(row, rotations, held.size), named, widths)
    + listed_bits(spell.source, spell.end - spell.start, widths)
    + if goes_back { 2 * change_bits } else { change_bits }
  staying - moving
}

pub spec fn expected_codes(row: Row, rotations: [Cycle], days: Int) -> [Code] {
  range_list(0, days).map(day => row.expected_on(rotations, day))
}

pub spec fn codes_if_stayed(held: [Code], row: Row, index: Int, rotations: [Cycle]) -> [Code] {
  if not 1 <= index < row.spells.size { return [] }
  range_list(0, held.size).map(day => {
    if not row.spells[index].start <= day < row.spells[index].end {
      row.expected_on(rotations, day)
    } else if row.spells[index - 1].source is :rotation(track) {
      track.code_on(rotations, day)
    } else {
      held.get(day) else 0
    }
  })
}

pub spec fn listed_bits(source: Source, days: Int, widths: Widths) -> Int {
  if source is :listed { days * widths.code } else { 0 }
}

// The bits of a row's exceptions, less what it gains by each absence that's cheaper stored once.
pub spec fn departure_bits(held: [Code], expected: [Code], named: Named, widths: Widths) -> Int {
  bits_from(0, held, expected, widths) - gains_before(held.size, held, expected, named, widths)
}

pub spec fn gains_before(
  day: Int,
  held: [Code],
  expected: [Code],
  named: Named,
  widths: Widths,
) -> Int {
  range_list(0, day).sum(start => gain_on(start, held, expected, named, widths))
}

// The gain of the absence that starts on this day, if one does.
pub spec fn gain_on(
  start: Int,
  held: [Code],
  expected: [Code],
  named: Named,
  widths: Widths,
) -> Int {
  end = range_list(0, held.size + 1).find_where(end => is_absence(start, end, held, named))
    else return 0
  max(spared_bits(start, end, held, expected, named, widths) - absence_bits(end - start, widths), 0)
}

// The bits of exceptions that these days are spared if their absence is stored once.
pub spec fn spared_bits(
  start: Int,
  end: Int,
  held: [Code],
  expected: [Code],
  named: Named,
  widths: Widths,
) -> Int {
  excused = excused_codes(held, expected, named)
  bits_from(start, held, expected, widths)
    - bits_from(end, held, expected, widths)
    - (bits_from(start, held, excused, widths) - bits_from(end, held, excused, widths))
}

// A stored absence accounts for each day of its code, unless that was expected to be a rest day.
pub spec fn excused_codes(held: [Code], expected: [Code], named: Named) -> [Code] {
  range_list(0, held.size).map(day => {
    (code, under) = (held.get(day) else 0, expected.get(day) else 0)
    if named.is_absence(code) and not named.is_rest(under) { code } else { under }
  })
}

// It's written as a run is, after a flag.
pub spec fn absence_bits(days: Int, widths: Widths) -> Int {
  event_bits(widths) + widths.flag + widths.code + length_bits(max(days, 2))
}

// The bits of the exceptions from `start` to the end of the row, a streak at a time.
pub spec fn bits_from(start: Int, held: [Code], expected: [Code], widths: Widths) -> Int {
  decreases held.size - start

  if not 0 <= start < held.size { return 0 }
  end = end_of_streak(held, start)
  streak_bits(end - start, misses(held, expected, start, end), widths)
    + bits_from(end, held, expected, widths)
}

pub spec fn start_of_streak(held: [Code], day: Int) -> Int {
  decreases day
  claim result <= day and if day >= 0 { result >= 0 }

  if is_between_streaks(held, day) { day } else { start_of_streak(held, day - 1) }
}

pub spec fn end_of_streak(held: [Code], day: Int) -> Int {
  decreases held.size - day
  claim day < result and if 0 <= day < held.size { result <= held.size }

  if is_between_streaks(held, day + 1) { day + 1 } else { end_of_streak(held, day + 1) }
}

pub spec fn is_between_streaks(held: [Code], day: Int) -> Bool {
  day <= 0 or day >= held.size or held[day - 1] != held[day]
}

pub spec fn misses(held: [Code], expected: [Code], start: Int, end: Int) -> Int {
  range_list(start, end).count(day => held.get(day) != expected.get(day))
}

// A streak is stored as an exception for each day that's missed, or as one run if that's cheaper.
pub spec fn streak_bits(days: Int, missed: Int, widths: Widths) -> Int {
  single = event_bits(widths) + widths.code
  if days < 2 { missed * single } else { min(missed * single, single + length_bits(days)) }
}

pub spec fn exception_bits(exception: Span, widths: Widths) -> Int {
  days = exception.end - exception.start
  event_bits(widths) + widths.code + if days < 2 { 0 } else { length_bits(days) }
}

// A 1 bit, the day within its block, and 2 bits for the kind.
pub spec fn event_bits(widths: Widths) -> Int { 1 + widths.block + 2 }

// A run's length, less 2, is a number(2): a zero for each bit of h after its first, then h, and
// then 2 low bits.
pub spec fn length_bits(days: Int) -> Int {
  h = (days - 2) / 4 + 1
  (binary_digits(h) - 1) + binary_digits(h) + 2
}

pub spec fn binary_digits(number: Int) -> Int {
  claim result >= 0

  if number <= 0 { 0 } else { 1 + binary_digits(number / 2) }
}

pub proof fn counts_digits(number: Size) {
  claim number.bit_width() == binary_digits(number)

  if number > 0 { counts_digits(number / 2) }
}

// Two versions of a row cost the same over whole streaks on which they expect the same codes.
pub proof fn same_codes_cost_the_same(
  from: Int,
  to: Int,
  held: [Code],
  one: [Code],
  other: [Code],
  widths: Widths,
) {
  require 0 <= from <= to <= held.size, is_between_streaks(held, to)
  require every day in from..to { one.get(day) == other.get(day) }
  decreases to - from

  claim bits_from(from, held, one, widths) - bits_from(to, held, one, widths)
    == bits_from(from, held, other, widths) - bits_from(to, held, other, widths)

  if from < to {
    end = end_of_streak(held, from)
    same_codes_cost_the_same(end, to, held, one, other, widths)
  }
}

pub proof fn streak_ends_by(held: [Code], start: Int, end: Int) {
  require 0 <= start < end <= held.size, is_between_streaks(held, end)
  decreases end - start

  claim end_of_streak(held, start) <= end
  claim if every day in start..end { held[day] == held[start] } {
    end_of_streak(held, start) == end
  }

  if start + 1 < end { streak_ends_by(held, start + 1, end) }
}

pub proof fn expected_days_are_free(
  from: Int,
  to: Int,
  held: [Code],
  expected: [Code],
  widths: Widths,
) {
  require 0 <= from <= to <= held.size, is_between_streaks(held, to)
  require every day in from..to { held.get(day) == expected.get(day) }
  decreases to - from

  claim bits_from(from, held, expected, widths) == bits_from(to, held, expected, widths)

  if from < to {
    expected_days_are_free(end_of_streak(held, from), to, held, expected, widths)
  }
}

// An absence is whole streaks, and no other starts in it or on the same day.
pub proof fn absence_stands_alone(start: Int, end: Int, held: [Code], named: Named) {
  require is_absence(start, end, held, named)

  claim is_between_streaks(held, start) and is_between_streaks(held, end)
  claim every from in start..end {
    every to in 0..held.size + 1 {
      if is_absence(from, to, held, named) { from == start and to == end }
    }
  }
}

pub proof fn absence_has_its_gain(
  start: Int,
  end: Int,
  held: [Code],
  expected: [Code],
  named: Named,
  widths: Widths,
) {
  require is_absence(start, end, held, named)

  claim gains_before(end, held, expected, named, widths)
      - gains_before(start, held, expected, named, widths)
    == max(
      spared_bits(start, end, held, expected, named, widths) - absence_bits(end - start, widths),
      0,
    )

  absence_stands_alone(start, end, held, named)
  prove range_list(0, held.size + 1)[end] == end
  prove range_list(start + 1, end).sum(day => gain_on(day, held, expected, named, widths)) == 0
}

pub proof fn same_codes_spare_the_same(
  from: Int,
  to: Int,
  held: [Code],
  one: [Code],
  other: [Code],
  named: Named,
  widths: Widths,
) {
  require 0 <= from <= to <= held.size, from == to or is_between_streaks(held, to)
  require every day in from..to { one.get(day) == other.get(day) }

  claim spared_bits(from, to, held, one, named, widths)
    == spared_bits(from, to, held, other, named, widths)

  if from < to {
    same_codes_cost_the_same(from, to, held, one, other, widths)
    same_codes_cost_the_same(
      from,
      to,
      held,
      excused_codes(held, one, named),
      excused_codes(held, other, named),
      widths,
    )
  }
}

// Two versions of a row gain the same by the absences that start on these days, if they expect the
// same codes throughout each.
pub proof fn same_codes_gain_the_same(
  from: Int,
  to: Int,
  held: [Code],
  one: [Code],
  other: [Code],
  named: Named,
  widths: Widths,
) {
  require 0 <= from <= to
  require every start in from..to {
    every end in 0..held.size + 1 {
      if is_absence(start, end, held, named) {
        every day in start..end { one.get(day) == other.get(day) }
      }
    }
  }

  decreases to - from

  claim gains_before(to, held, one, named, widths) - gains_before(from, held, one, named, widths)
    == gains_before(to, held, other, named, widths) - gains_before(from, held, other, named, widths)

  if from < to {
    start = to - 1
    same_codes_gain_the_same(from, start, held, one, other, named, widths)
    if range_list(0, held.size + 1).find_where(end => is_absence(start, end, held, named))
        is some(end) {
      same_codes_spare_the_same(start, end, held, one, other, named, widths)
    }
  }
}
