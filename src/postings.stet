// Tells a posting from days that may have been swapped.
//
// Someone who holds one code for weeks against their rotation has been posted. Whoever is posted
// the other way holds their expected shift all that time, but the two haven't swapped anything.
import ./roster { Code }
import ./rules { misses }

// A streak is a posting if more of its days than this differ from the expected codes.
const most_differing_days = 14

// Whether `day` is in a posting. It looks no further from the day than it has to, so asking about
// each of a row's differing days takes time in proportion to the row, however long its streaks are.
pub fn include(held: [Code], expected: [Code], day: Size) -> Bool {
  require day < held.size, expected.size == held.size

  claim result == rules.is_in_posting(held, expected, day)

  code = held[day]
  var start = day, end = day, differing = 0
  while differing <= most_differing_days and start > 0 and held[start - 1] == code {
    invariant start <= day and held[start] == code
    invariant rules.start_of_streak(held, start) == rules.start_of_streak(held, day)
    invariant differing == misses(held, expected, start, day)

    start -= 1
    differing += Int(expected[start] != code)
  }

  while differing <= most_differing_days and end < held.size and held[end] == code {
    invariant day <= end <= held.size and every other in day..end { held[other] == code }
    invariant end == day or rules.end_of_streak(held, end - 1) == rules.end_of_streak(held, day)
    invariant differing == misses(held, expected, start, end)

    differing += Int(expected[end] != code)
    end += 1
  }

  differing > most_differing_days
}
