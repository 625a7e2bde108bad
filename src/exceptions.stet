// Lists the days on which an officer doesn't hold the expected code.
//
// A *streak* is as many days in a row as hold the same code. Each streak is settled by itself, as
// one run over all of it or as single days, whichever is cheaper. So leave becomes runs.
import ./plan { Exception }
import ./prices { Widths, shortest_run }
import ./roster { Code }

// Returns the first day of the streak that `day` is in.
pub fn streak_start(held: [Code], day: Size) -> Size {
  require day < held.size

  var start = day
  while start > 0 and held[start - 1] == held[day] { start -= 1 }
  start
}

// Returns the day after the streak that `day` is in.
pub fn streak_end(held: [Code], day: Size) -> Size {
  require day < held.size

  var end = day + 1
  while end < held.size and held[end] == held[day] { end += 1 }
  end
}

pub fn list(held: [Code], expected: [Code], widths: Widths) -> List<Exception> {
  require held.size == expected.size

  var found = List<Exception>(), day: Size = 0
  while day < held.size {
    code = held[day]
    if code == expected[day] {
      day += 1
      continue
    }

    start = streak_start(held, day)
    end = streak_end(held, day)
    as_singles = expected[day..end].count(other => other != code) * widths.single_bits()
    if end - start >= shortest_run and widths.run_bits(end - start) <= as_singles {
      found.push(Exception { start, end, code })
    } else {
      for single in day..end {
        if expected[single] != code {
          found.push(Exception { start: single, end: single + 1, code })
        }
      }
    }

    day = end
  }

  found
}
