// Checks a packed file against the roster's rules, using nothing that the search worked out.
import parallel
import ./naming { Named }
import ./packed
import ./plan { Plan, Row, Swap }
import ./postings
import ./roster { Code, Roster }
import ./rules
import ./savings
import ./spellings { Spellings }

pub type Breach =
  | unreadable
  | not_restored
  | false_swap  // it isn't real, or it's in either officer's posting
  | double_swap
  | wasteful_change
  | absence_as_shift

pub fn find_breach(
  given: Roster,
  file: [u8],
  named: Named = Named {},
  spelled: Spellings? = none,
) -> Breach? {
  // A file passes if it can be read, has the named codes and the spellings, and keeps every rule,
  // and not otherwise.
  claim (result is none)
    == (packed.decode(file) returns read
      and read.plan.named == named
      and read.spelled == spelled
      and rules.are_kept(given, read.plan, read.widths))
  claim if result is none { packed.decode(file).plan.restore() == given }

  contents = packed.decode(file) catch _ { return :unreadable }
  stored = contents.plan
  proof if rules.are_kept(given, stored, contents.widths) {
    plan.restores_what_it_describes(stored, given)
  }

  if stored.restore() != given or stored.named != named or contents.spelled != spelled {
    return :not_restored
  }

  if has_false_swap(given.rows, stored) { return :false_swap }
  if has_double_swap(stored) { return :double_swap }
  if has_absence_as_shift(given.rows, stored) { return :absence_as_shift }
  are_worthwhile = parallel.filled_by(stored.rows.size, officer => {
    savings.of_changes(
      given.rows[officer],
      stored.rows[officer],
      stored.rotations,
      contents.widths,
      stored.named,
    ).all(saving => saving > 0)
  })

  if are_worthwhile.has(false) { :wasteful_change } else { none }
}

// Whether a swap isn't real, or is in either officer's posting.
fn has_false_swap(held: [List<Code>], stored: Plan) -> Bool {
  proved require stored.is_whole() and held.size == stored.rows.size
  proved require every row in held { row.size == stored.labels.days.size }

  claim result
    == not (rules.has_only_real_swaps(held, stored)
      and rules.has_no_swap_in_a_posting(held, stored))

  expected = parallel.map(stored.rows, row => row.expected(stored.rotations))
  prove every officer, row in stored.rows {
    expected[officer] == rules.expected_codes(row, stored.rotations, held[officer].size)
  }

  for officer, row in stored.rows {
    for Swap { day, partner } in row.swaps {
      is_real = held[officer][day] == expected[partner][day]
        and held[partner][day] == expected[officer][day]
        and held[officer][day] != held[partner][day]
      is_posted = postings.include(held[officer], expected[officer], day)
        or postings.include(held[partner], expected[partner], day)
      if not is_real or is_posted { return true }
    }
  }

  false
}

// Whether a rotation contains an absence code, or a swap gives or takes one.
fn has_absence_as_shift(held: [List<Code>], stored: Plan) -> Bool {
  proved require stored.is_whole() and held.size == stored.rows.size
  proved require every row in held { row.size == stored.labels.days.size }

  claim result
    == not (rules.has_no_absence_in_a_rotation(stored)
      and rules.has_no_absence_in_a_swap(held, stored))

  is_absence = stored.labels.codes.map(text => stored.named.absence.has(text))
  for officer, row in stored.rows {
    for Swap { day, partner } in row.swaps {
      if is_absence[held[officer][day]] or is_absence[held[partner][day]] { return true }
    }
  }

  stored.rotations.any(cycle => cycle.any(code => is_absence[code]))
}

fn has_double_swap(stored: Plan) -> Bool {
  proved require stored.is_in_order()

  claim result == not plan.swaps_are_apart(stored.rows)

  rows = stored.rows
  var swapped = Set<(Size, Size)>()  // an officer and a day
  for officer, row in rows {
    invariant plan.swaps_are_apart(rows[..officer])
    invariant every who: Size {
      every on: Size {
        swapped.has((who, on)) == plan.is_in_a_swap(rows[..officer], who, on)
      }
    }

    for done, Swap { day, partner } in row.swaps {
      invariant every swap in row.swaps[..done] {
        not plan.is_in_a_swap(rows[..officer], officer, swap.day)
          and not plan.is_in_a_swap(rows[..officer], swap.partner, swap.day)
      }

      invariant every who: Size {
        every on: Size {
          swapped.has((who, on))
            == (plan.is_in_a_swap(rows[..officer], who, on) or any swap in row.swaps[..done] {
              swap.day == on and (who == officer or who == swap.partner)
            })
        }
      }

      if swapped.has((officer, day)) or swapped.has((partner, day)) { return true }
      swapped.add((officer, day))
      swapped.add((partner, day))
    }
  }

  false
}
