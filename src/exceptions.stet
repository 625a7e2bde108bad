// Lists the days on which an officer doesn't hold the expected code.
//
// Each streak of one code is settled by itself, as one run over all of it or as single days,
// whichever is cheaper. So leave becomes runs.
import ./plan { Span, is_in_a_span }
import ./prices { Widths, shortest_run }
import ./roster { Code }
import ./rules { bits_from }
import ./streaks

pub fn list(held: [Code], expected: [Code], widths: Widths) -> List<Span> {
  require held.size == expected.size

  // No exception gives a day the wrong code, and no unexpected day is left out.
  claim every exception in result { exception.is_true_of(held) }
  claim every day in 0..held.size { held[day] == expected[day] or is_in_a_span(result, day) }

  // They're in order and never overlap, as the file's writer and reader need.
  claim plan.spans_are_in_order(result, held.size)

  // They cost just what a change of rotation is compared with.
  claim result.sum(exception => rules.exception_bits(exception, widths))
    == bits_from(0, held, expected, widths)

  var found = List<Span>(), day: Size = 0
  spec var settled = 0
  while day < held.size {
    invariant every exception in found { exception.is_true_of(held) }

    // A streak that has an exception is settled whole, so the next run can't reach back into it.
    invariant settled <= day and plan.spans_are_in_order(found, settled)
    invariant settled == 0 or settled == held.size or held[settled - 1] != held[settled]
    invariant every done in settled..day { held[done] == expected[done] }
    invariant found.sum(exception => rules.exception_bits(exception, widths))
      == bits_from(0, held, expected, widths) - bits_from(settled, held, expected, widths)

    // Every day before `day` is settled.
    invariant every done in 0..day { held[done] == expected[done] or is_in_a_span(found, done) }

    code = held[day]
    if code == expected[day] {
      day += 1
      continue
    }

    start = streaks.start_of(held, day)
    end = streaks.end_of(held, day)
    as_singles = expected[day..end].count(other => other != code) * widths.single_bits()
    proof rules.expected_days_are_free(settled, start, held, expected, widths)
    proof rules.streak_ends_by(held, start, end)
    prove rules.misses(held, expected, start, day) == 0
    prove rules.misses(held, expected, day, end) == expected[day..end].count(other => other != code)
    prove rules.misses(held, expected, start, end) == rules.misses(held, expected, day, end)
    spec before = found.sum(exception => rules.exception_bits(exception, widths))
    if end - start >= shortest_run and widths.run_bits(end - start) <= as_singles {
      found.push(Span { start, end, code })
    } else {
      for single in day..end {
        invariant every done in 0..single {
          held[done] == expected[done] or is_in_a_span(found, done)
        }

        invariant plan.spans_are_in_order(found, single)
        invariant found.sum(exception => rules.exception_bits(exception, widths))
          == before + rules.misses(held, expected, day, single) * widths.single_bits()

        if expected[single] != code { found.push(Span { start: single, end: single + 1, code }) }
      }
    }

    day = end
    spec settled = end
  }

  proof rules.expected_days_are_free(settled, held.size, held, expected, widths)
  found
}
