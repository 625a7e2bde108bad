// Settles the days on which an officer doesn't hold the expected code, as absences and exceptions.
//
// Each absence is settled by itself. It's stored once, with exceptions wherever it departs from the
// expected rest days, if that's cheaper than leaving all of it to the exceptions.
import ./absences { Absence }
import ./exceptions
import ./naming { Named }
import ./plan { Row, Span }
import ./prices { Widths }
import ./roster { Code }

// The row's absences and exceptions turn the expected codes into the held ones.
pub spec fn are_settled(held: [Code], expected: [Code], named: Named, row: Row) -> Bool {
  held.size == expected.size
    and plan.spans_are_in_order(row.absences, held.size)
    and plan.spans_are_in_order(row.exceptions, held.size)
    and (every exception in row.exceptions { exception.is_true_of(held) })
    and every day, code in held {
      plan.is_in_a_span(row.exceptions, day)
        or plan.is_laid(row.absences, named, day, expected[day], code)
    }
}

pub fn record(held: [Code], expected: [Code], named: Named, widths: Widths, edit row: Row) {
  require held.size == expected.size

  claim are_settled(held, expected, named, row)
  claim row == Row { ..old row, absences: row.absences, exceptions: row.exceptions }

  row.absences = absences.find(held, named)
    .filter(absence => is_worth_storing(absence, held, expected, named, widths))
    .map(absence => Span { start: absence.start, end: absence.end, code: absence.code })
  var laid = copy expected
  plan.apply_absences(row.absences, named, edit laid)
  row.exceptions = exceptions.list(held, laid, widths)
}

fn is_worth_storing(
  absence: Absence,
  held: [Code],
  expected: [Code],
  named: Named,
  widths: Widths,
) -> Bool {
  if absence.rest_days() == 0 { return false }
  Absence { start, end, code, .. } = absence
  laid = expected[start..end].map(under => if named.is_rest(under) { under } else { code })
  as_one = widths.absence_bits(end - start)
    + widths.exception_bits(exceptions.list(held[start..end], laid, widths))
  as_one < widths.exception_bits(exceptions.list(held[start..end], expected[start..end], widths))
}
