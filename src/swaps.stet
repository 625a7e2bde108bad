// Pairs up officers who hold each other's expected shifts.
import parallel
import ./plan { Row, Swap }
import ./roster { Code }

// Two officers' rows, the earlier one first.
data Pair { first: Size, second: Size }

// Gives `rows` their swaps. `held` and `expected` have a row of codes for each officer.
pub fn record(held: [List<Code>], expected: [List<Code>], days: Size, edit rows: [Row]) {
  for day, pairs in parallel.filled_by(days, day => pairs_on(day, held, expected)) {
    for Pair { first, second } in pairs { rows[first].swaps.push(Swap { day, partner: second }) }
  }
}

// An officer who doesn't hold the expected code on some day.
data Misfit { officer: Size, held: Code, expected: Code }

fn Misfit.mirrors(self, other: Misfit) -> Bool {
  @held == other.expected and @expected == other.held
}

// A roster doesn't say who swapped with whom if several could have. Near rows are paired first,
// since they're likelier to be colleagues, and a near partner takes fewer bits.
fn pairs_on(day: Size, held: [List<Code>], expected: [List<Code>]) -> List<Pair> {
  var unpaired = misfits_on(day, held, expected), pairs = List<Pair>(), reach = 1
  while reach < 2 * held.size {
    var waiting = List<Misfit>()
    for misfit in unpaired {
      if waiting.last() is some(before)
          and before.mirrors(misfit)
          and 0 < misfit.officer - before.officer <= reach {
        pairs.push(Pair { first: before.officer, second: misfit.officer })
        _ = waiting.pop()
      } else {
        waiting.push(misfit)
      }
    }

    unpaired = waiting
    reach *= 2
  }

  pairs
}

// Returns the misfits who might be paired. Those between the same two codes are next to each other,
// in the order of their rows.
fn misfits_on(day: Size, held: [List<Code>], expected: [List<Code>]) -> List<Misfit> {
  var misfits = List<Misfit>(), vacated = Set<Code>()
  for officer, row in held {
    misfit = Misfit { officer, held: row[day], expected: expected[officer][day] }
    if misfit.held != misfit.expected {
      misfits.push(misfit)
      vacated.add(misfit.expected)
    }
  }

  // Most misfits are on leave, which nobody was expected to be.
  misfits.retain(misfit => vacated.has(misfit.held))
  misfits.sort_by(misfit => (min(misfit.held, misfit.expected), max(misfit.held, misfit.expected)))
  misfits
}
