// What a row's listed days, absences and exceptions cost in bits, as the rule on changes counts
// them. It follows the format in packed.stet.
part of rules

pub spec fn listed_bits(source: Source, days: Int, widths: Widths) -> Int {
  if source is :listed { days * widths.code } else { 0 }
}

// The bits of a row's exceptions, less what it gains by each absence that's cheaper stored once.
pub spec fn departure_bits(held: [Code], expected: [Code], named: Named, widths: Widths) -> Int {
  bits_from(0, held, expected, widths) - gains_before(held.size, held, expected, named, widths)
}

pub spec fn gains_before(
  day: Int,
  held: [Code],
  expected: [Code],
  named: Named,
  widths: Widths,
) -> Int {
  range_list(0, day).sum(start => gain_on(start, held, expected, named, widths))
}

// The gain of the absence that starts on this day, if one does.
pub spec fn gain_on(
  start: Int,
  held: [Code],
  expected: [Code],
  named: Named,
  widths: Widths,
) -> Int {
  end = range_list(0, held.size + 1).find_where(end => is_absence(start, end, held, named))
    else return 0
  max(spared_bits(start, end, held, expected, named, widths) - absence_bits(end - start, widths), 0)
}

// The bits of exceptions that these days are spared if their absence is stored once.
pub spec fn spared_bits(
  start: Int,
  end: Int,
  held: [Code],
  expected: [Code],
  named: Named,
  widths: Widths,
) -> Int {
  excused = excused_codes(held, expected, named)
  bits_from(start, held, expected, widths)
    - bits_from(end, held, expected, widths)
    - (bits_from(start, held, excused, widths) - bits_from(end, held, excused, widths))
}

// A stored absence accounts for each day of its code, unless that was expected to be a rest day.
pub spec fn excused_codes(held: [Code], expected: [Code], named: Named) -> [Code] {
  range_list(0, held.size).map(day => {
    (code, under) = (held.get(day) else 0, expected.get(day) else 0)
    if named.is_absence(code) and not named.is_rest(under) { code } else { under }
  })
}

// It's written as a run is, after a flag.
pub spec fn absence_bits(days: Int, widths: Widths) -> Int {
  event_bits(widths) + widths.flag + widths.code + length_bits(max(days, 2))
}

// The bits of the exceptions from `start` to the end of the row, a streak at a time.
pub spec fn bits_from(start: Int, held: [Code], expected: [Code], widths: Widths) -> Int {
  decreases held.size - start

  if not 0 <= start < held.size { return 0 }
  end = end_of_streak(held, start)
  streak_bits(end - start, misses(held, expected, start, end), widths)
    + bits_from(end, held, expected, widths)
}

// A streak is stored as an exception for each day that's missed, or as one run if that's cheaper.
pub spec fn streak_bits(days: Int, missed: Int, widths: Widths) -> Int {
  single = event_bits(widths) + widths.code
  if days < 2 { missed * single } else { min(missed * single, single + length_bits(days)) }
}

pub spec fn exception_bits(exception: Span, widths: Widths) -> Int {
  days = exception.end - exception.start
  event_bits(widths) + widths.code + if days < 2 { 0 } else { length_bits(days) }
}

// A 1 bit, the day within its block, and 2 bits for the kind.
pub spec fn event_bits(widths: Widths) -> Int { 1 + widths.block + 2 }

// A run's length, less 2, is a number(2): a zero for each bit of h after its first, then h, and
// then 2 low bits.
pub spec fn length_bits(days: Int) -> Int {
  h = (days - 2) / 4 + 1
  (binary_digits(h) - 1) + binary_digits(h) + 2
}

pub spec fn binary_digits(number: Int) -> Int {
  claim result >= 0

  if number <= 0 { 0 } else { 1 + binary_digits(number / 2) }
}
