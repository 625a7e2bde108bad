// Pairs up officers who hold each other's expected shifts.
import parallel
import ./plan { Row, Swap }
import ./roster { Code }

// Two officers' rows, the earlier one first.
data Pair { first: Size, second: Size }

// The two officers hold each other's expected shifts on this day, and those aren't the same shift.
spec fn is_real(
  first: Int,
  second: Int,
  day: Int,
  held: [List<Code>],
  expected: [List<Code>],
) -> Bool {
  has_day(first, day, held, expected)
    and has_day(second, day, held, expected)
    and first < second
    and held[first][day] == expected[second][day]
    and held[second][day] == expected[first][day]
    and held[first][day] != held[second][day]
}

spec fn has_day(officer: Int, day: Int, held: [List<Code>], expected: [List<Code>]) -> Bool {
  0 <= officer < min(held.size, expected.size)
    and 0 <= day < min(held[officer].size, expected[officer].size)
}

// Gives `rows` their swaps. `held` and `expected` have a row of codes for each officer.
pub fn record(held: [List<Code>], expected: [List<Code>], days: Size, edit rows: [Row]) {
  claim if old rows.all(row => row.swaps.is_empty()) {
    every officer, row in rows {
      every swap in row.swaps { is_real(officer, swap.partner, swap.day, held, expected) }
    }
  }

  for day, pairs in parallel.filled_by(days, day => pairs_on(day, held, expected)) {
    for Pair { first, second } in pairs { rows[first].swaps.push(Swap { day, partner: second }) }
  }
}

// An officer who doesn't hold the expected code on some day.
data Misfit { officer: Size, held: Code, expected: Code }

spec fn Misfit.is_true(self, day: Int, held: [List<Code>], expected: [List<Code>]) -> Bool {
  has_day(@officer, day, held, expected)
    and @held == held[@officer][day]
    and @expected == expected[@officer][day]
    and @held != @expected
}

fn Misfit.mirrors(self, other: Misfit) -> Bool {
  @held == other.expected and @expected == other.held
}

// A roster doesn't say who swapped with whom if several could have. Near rows are paired first,
// since they're likelier to be colleagues, and a near partner takes fewer bits.
fn pairs_on(day: Size, held: [List<Code>], expected: [List<Code>]) -> List<Pair> {
  claim every pair in result { is_real(pair.first, pair.second, day, held, expected) }

  var unpaired = misfits_on(day, held, expected), pairs = List<Pair>(), reach = 1
  while reach < 2 * held.size {
    invariant every misfit in unpaired { misfit.is_true(day, held, expected) }
    invariant every pair in pairs { is_real(pair.first, pair.second, day, held, expected) }

    var waiting = List<Misfit>()
    for misfit in unpaired {
      if waiting.last() is some(before)
          and before.mirrors(misfit)
          and 0 < misfit.officer - before.officer <= reach {
        pairs.push(Pair { first: before.officer, second: misfit.officer })
        _ = waiting.pop()
      } else {
        waiting.push(misfit)
      }
    }

    unpaired = waiting
    reach *= 2
  }

  pairs
}

// Returns the misfits who might be paired. Those between the same two codes are next to each other,
// in the order of their rows.
fn misfits_on(day: Size, held: [List<Code>], expected: [List<Code>]) -> List<Misfit> {
  claim every misfit in result { misfit.is_true(day, held, expected) }

  var misfits = List<Misfit>(), vacated = Set<Code>()
  for officer, row in held {
    misfit = Misfit { officer, held: row[day], expected: expected[officer][day] }
    if misfit.held != misfit.expected {
      misfits.push(misfit)
      vacated.add(misfit.expected)
    }
  }

  // Most misfits are on leave, which nobody was expected to be.
  misfits.retain(misfit => vacated.has(misfit.held))
  misfits.sort_by(misfit => (min(misfit.held, misfit.expected), max(misfit.held, misfit.expected)))
  misfits
}
