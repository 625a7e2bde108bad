// Lemmas about streaks, absences and their prices, for the proofs of the code that counts bits.
part of rules

pub proof fn counts_digits(number: Size) {
  claim number.bit_width() == binary_digits(number)

  if number > 0 { counts_digits(number / 2) }
}

// Two versions of a row cost the same over whole streaks on which they expect the same codes.
pub proof fn same_codes_cost_the_same(
  from: Int,
  to: Int,
  held: [Code],
  one: [Code],
  other: [Code],
  widths: Widths,
) {
  require 0 <= from <= to <= held.size, is_between_streaks(held, to)
  require every day in from..to { one.get(day) == other.get(day) }
  decreases to - from

  claim bits_from(from, held, one, widths) - bits_from(to, held, one, widths)
    == bits_from(from, held, other, widths) - bits_from(to, held, other, widths)

  if from < to {
    end = end_of_streak(held, from)
    same_codes_cost_the_same(end, to, held, one, other, widths)
  }
}

pub proof fn streak_ends_by(held: [Code], start: Int, end: Int) {
  require 0 <= start < end <= held.size, is_between_streaks(held, end)
  decreases end - start

  claim end_of_streak(held, start) <= end
  claim if every day in start..end { held[day] == held[start] } {
    end_of_streak(held, start) == end
  }

  if start + 1 < end { streak_ends_by(held, start + 1, end) }
}

pub proof fn expected_days_are_free(
  from: Int,
  to: Int,
  held: [Code],
  expected: [Code],
  widths: Widths,
) {
  require 0 <= from <= to <= held.size, is_between_streaks(held, to)
  require every day in from..to { held.get(day) == expected.get(day) }
  decreases to - from

  claim bits_from(from, held, expected, widths) == bits_from(to, held, expected, widths)

  if from < to {
    expected_days_are_free(end_of_streak(held, from), to, held, expected, widths)
  }
}

// An absence is whole streaks, and no other starts in it or on the same day.
pub proof fn absence_stands_alone(start: Int, end: Int, held: [Code], named: Named) {
  require is_absence(start, end, held, named)

  claim is_between_streaks(held, start) and is_between_streaks(held, end)
  claim every from in start..end {
    every to in 0..held.size + 1 {
      if is_absence(from, to, held, named) { from == start and to == end }
    }
  }
}

pub proof fn absence_has_its_gain(
  start: Int,
  end: Int,
  held: [Code],
  expected: [Code],
  named: Named,
  widths: Widths,
) {
  require is_absence(start, end, held, named)

  claim gains_before(end, held, expected, named, widths)
      - gains_before(start, held, expected, named, widths)
    == max(
      spared_bits(start, end, held, expected, named, widths) - absence_bits(end - start, widths),
      0,
    )

  absence_stands_alone(start, end, held, named)
  prove range_list(0, held.size + 1)[end] == end
  prove range_list(start + 1, end).sum(day => gain_on(day, held, expected, named, widths)) == 0
}

pub proof fn same_codes_spare_the_same(
  from: Int,
  to: Int,
  held: [Code],
  one: [Code],
  other: [Code],
  named: Named,
  widths: Widths,
) {
  require 0 <= from <= to <= held.size, from == to or is_between_streaks(held, to)
  require every day in from..to { one.get(day) == other.get(day) }

  claim spared_bits(from, to, held, one, named, widths)
    == spared_bits(from, to, held, other, named, widths)

  if from < to {
    same_codes_cost_the_same(from, to, held, one, other, widths)
    same_codes_cost_the_same(
      from,
      to,
      held,
      excused_codes(held, one, named),
      excused_codes(held, other, named),
      widths,
    )
  }
}

// Two versions of a row gain the same by the absences that start on these days, if they expect the
// same codes throughout each.
pub proof fn same_codes_gain_the_same(
  from: Int,
  to: Int,
  held: [Code],
  one: [Code],
  other: [Code],
  named: Named,
  widths: Widths,
) {
  require 0 <= from <= to
  require every start in from..to {
    every end in 0..held.size + 1 {
      if is_absence(start, end, held, named) {
        every day in start..end { one.get(day) == other.get(day) }
      }
    }
  }

  decreases to - from

  claim gains_before(to, held, one, named, widths) - gains_before(from, held, one, named, widths)
    == gains_before(to, held, other, named, widths) - gains_before(from, held, other, named, widths)

  if from < to {
    start = to - 1
    same_codes_gain_the_same(from, start, held, one, other, named, widths)
    if range_list(0, held.size + 1).find_where(end => is_absence(start, end, held, named))
        is some(end) {
      same_codes_spare_the_same(start, end, held, one, other, named, widths)
    }
  }
}
