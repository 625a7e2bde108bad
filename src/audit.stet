// Checks a packed file against the roster's three rules, using nothing that the search worked out.
import parallel
import ./packed
import ./plan { Plan, Row, Swap }
import ./roster { Code, Roster }
import ./savings

pub type Breach = unreadable | not_restored | false_swap | double_swap | wasteful_change

pub fn find_breach(given: Roster, file: [u8]) -> Breach? {
  contents = packed.decode(file) catch _ { return :unreadable }
  stored = contents.plan
  if stored.restore() != given { return :not_restored }
  if not has_only_real_swaps(given.rows, stored) { return :false_swap }
  if has_double_swap(stored.rows) { return :double_swap }
  are_worthwhile = parallel.filled_by(stored.rows.size, officer => {
    savings.of_changes(given.rows[officer], stored.rows[officer], stored.rotations, contents.widths)
      .all(saving => saving > 0)
  })

  if are_worthwhile.has(false) { :wasteful_change } else { none }
}

fn has_only_real_swaps(held: [List<Code>], stored: Plan) -> Bool {
  expected = parallel.map(stored.rows, row => row.expected(stored.rotations))
  for officer, row in stored.rows {
    for Swap { day, partner } in row.swaps {
      is_real = held[officer][day] == expected[partner][day]
        and held[partner][day] == expected[officer][day]
        and held[officer][day] != held[partner][day]
      if not is_real { return false }
    }
  }

  true
}

fn has_double_swap(rows: [Row]) -> Bool {
  var swapped = Set<(Size, Size)>()  // an officer and a day
  for officer, row in rows {
    for Swap { day, partner } in row.swaps {
      if swapped.has((officer, day)) or swapped.has((partner, day)) { return true }
      swapped.add((officer, day))
      swapped.add((partner, day))
    }
  }

  false
}
