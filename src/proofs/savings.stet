// Why a change's saving only needs the absences that it touches to be counted again.
part of savings

// There's a right margin for each absence, in order of day.
spec fn are_margins(
  margins: [Margin],
  held: [Code],
  expected: [Code],
  named: Named,
  widths: Widths,
) -> Bool {
  opaque

  (every margin in margins { margin.is_right(held, expected, named, widths) })
    and (every later, margin in margins {
      every earlier in 0..later { margins[earlier].end <= margin.start }
    })
    and every day, code in held {
      if named.is_absence(code) {
        any margin in margins { margin.start <= day < margin.end }
      }
    }
}

// A margin is what the absence's days are spared, less its price, and so it's bounded by those.
spec fn Margin.is_right(
  self,
  held: [Code],
  expected: [Code],
  named: Named,
  widths: Widths,
) -> Bool {
  rules.is_absence(@start, @end, held, named)
    and @bits
      == rules.spared_bits(@start, @end, held, expected, named, widths)
        - rules.absence_bits(@end - @start, widths)
    and -(max_day_bits + max_absence_bits) * (@end - @start) <= @bits
    and @bits <= max_day_bits * (@end - @start)
}

spec fn lost_before(
  day: Int,
  held: [Code],
  expected: [Code],
  stayed: [Code],
  named: Named,
  widths: Widths,
) -> Int {
  rules.gains_before(day, held, expected, named, widths)
    - rules.gains_before(day, held, stayed, named, widths)
}

// Nothing is lost from `start` up to `end`, if no absence that starts there reaches the days that
// differ.
proof fn loses_nothing(
  start: Int,
  end: Int,
  from: Int,
  to: Int,
  margins: [Margin],
  held: [Code],
  expected: [Code],
  stayed: [Code],
  named: Named,
  widths: Widths,
) {
  require 0 <= start <= end, expected.size == held.size, stayed.size == held.size
  require are_margins(margins, held, expected, named, widths)
  require every day in 0..held.size { from <= day < to or stayed[day] == expected[day] }
  require every margin in margins {
    if start <= margin.start < end { margin.end <= from or to <= margin.start }
  }

  claim lost_before(end, held, expected, stayed, named, widths)
    == lost_before(start, held, expected, stayed, named, widths)

  rules.same_codes_gain_the_same(start, end, held, expected, stayed, named, widths)
}
