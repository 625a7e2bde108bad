// Pairs up officers who hold each other's expected shifts, unless either is on a posting.
import parallel
import ./plan { Row, Swap }
import ./postings
import ./roster { Code }
import ./rules { is_in_posting }

// Two officers' rows, the earlier one first.
data Pair { first: Size, second: Size }

spec fn Pair.has(self, officer: Int) -> Bool { @first == officer or @second == officer }

spec fn is_paired(pairs: [Pair], officer: Int) -> Bool {
  any pair in pairs { pair.has(officer) }
}

spec fn are_apart(pairs: [Pair]) -> Bool {
  every later, pair in pairs {
    every earlier in 0..later {
      not pairs[earlier].has(pair.first) and not pairs[earlier].has(pair.second)
    }
  }
}

// The two officers hold each other's expected shifts on this day, and those aren't the same shift.
// Neither is on a posting.
pub spec fn can_be_paired(
  first: Int,
  second: Int,
  day: Int,
  held: [List<Code>],
  expected: [List<Code>],
) -> Bool {
  has_day(first, day, held, expected)
    and has_day(second, day, held, expected)
    and first < second
    and held[first][day] == expected[second][day]
    and held[second][day] == expected[first][day]
    and held[first][day] != held[second][day]
    and not is_in_posting(held[first], expected[first], day)
    and not is_in_posting(held[second], expected[second], day)
}

spec fn has_day(officer: Int, day: Int, held: [List<Code>], expected: [List<Code>]) -> Bool {
  0 <= officer < min(held.size, expected.size)
    and 0 <= day < min(held[officer].size, expected[officer].size)
}

pub spec fn has_every_swap(
  rows: [Row],
  day: Int,
  held: [List<Code>],
  expected: [List<Code>],
) -> Bool {
  every first in 0..held.size {
    every second in 0..held.size {
      if can_be_paired(first, second, day, held, expected) {
        plan.is_in_a_swap(rows, first, day) or plan.is_in_a_swap(rows, second, day)
      }
    }
  }
}

// Gives `rows` their swaps. `held` and `expected` have a row of codes for each officer.
pub fn record(held: [List<Code>], expected: [List<Code>], days: Size, edit rows: [Row]) {
  require rows.size == held.size, rows.all(row => row.swaps.is_empty())

  claim every officer, row in rows {
    every swap in row.swaps {
      can_be_paired(officer, swap.partner, swap.day, held, expected)
    }
  }

  // Nobody is in two swaps on one day.
  claim every officer, row in rows { plan.swaps_are_in_order(row.swaps, officer, rows.size, days) }
  claim plan.swaps_are_apart(rows)

  // No swap is missed. Of two officers who could be paired, at least one is in a swap that day.
  claim every day in 0..days { has_every_swap(rows, day, held, expected) }

  claim every officer, row in rows { row == Row { ..(old rows)[officer], swaps: row.swaps } }

  for day, pairs in parallel.filled_by(days, day => pairs_on(day, held, expected)) {
    invariant every officer, row in rows {
      plan.swaps_are_in_order(row.swaps, officer, rows.size, day)
    }

    // Nobody is in two swaps on any day so far.
    invariant plan.swaps_are_apart(rows)

    for done, Pair { first, second } in pairs {
      invariant every earlier in 0..day { has_every_swap(rows, earlier, held, expected) }
      invariant every pair in pairs[..done] {
        plan.is_in_a_swap(rows, pair.first, day) and plan.is_in_a_swap(rows, pair.second, day)
      }

      invariant every officer, row in rows {
        every swap in row.swaps {
          if swap.day == day {
            every pair in pairs[done..] { not pair.has(officer) and not pair.has(swap.partner) }
          }
        }
      }

      rows[first].swaps.push(Swap { day, partner: second })
    }
  }
}

// An officer who doesn't hold the expected code on some day.
data Misfit { officer: Size, held: Code, expected: Code }

spec fn Misfit.is_true(self, day: Int, held: [List<Code>], expected: [List<Code>]) -> Bool {
  has_day(@officer, day, held, expected)
    and @held == held[@officer][day]
    and @expected == expected[@officer][day]
    and @held != @expected
}

spec fn Misfit.is_candidate(self, day: Int, held: [List<Code>], expected: [List<Code>]) -> Bool {
  @is_true(day, held, expected) and not is_in_posting(held[@officer], expected[@officer], day)
}

fn Misfit.mirrors(self, other: Misfit) -> Bool {
  @held == other.expected and @expected == other.held
}

// Misfits are sorted by the two codes that they're between, and then by their rows.
spec fn Misfit.precedes(self, other: Misfit) -> Bool {
  (min(@held, @expected), max(@held, @expected), @officer)
    < (min(other.held, other.expected), max(other.held, other.expected), other.officer)
}

spec fn are_sorted(misfits: [Misfit]) -> Bool {
  every later, misfit in misfits {
    every earlier in 0..later { misfits[earlier].precedes(misfit) }
  }
}

spec fn is_among(misfits: [Misfit], officer: Int) -> Bool {
  any misfit in misfits { misfit.officer == officer }
}

spec fn has_no_mirrors(misfits: [Misfit]) -> Bool {
  every later, misfit in misfits {
    every earlier in 0..later { not misfits[earlier].mirrors(misfit) }
  }
}

// A roster doesn't say who swapped with whom if several could have. Near rows are paired first,
// since they're likelier to be colleagues, and a near partner takes fewer bits.
fn pairs_on(day: Size, held: [List<Code>], expected: [List<Code>]) -> List<Pair> {
  claim every pair in result { can_be_paired(pair.first, pair.second, day, held, expected) }
  claim are_apart(result)
  claim every first in 0..held.size {
    every second in 0..held.size {
      if can_be_paired(first, second, day, held, expected) {
        is_paired(result, first) or is_paired(result, second)
      }
    }
  }

  var unpaired = misfits_on(day, held, expected), pairs = List<Pair>(), reach = 1
  spec all = unpaired
  while reach < 2 * held.size {
    invariant every misfit in unpaired { misfit.is_candidate(day, held, expected) }

    // Only real swaps are paired, however far the search reaches.
    invariant every pair in pairs { can_be_paired(pair.first, pair.second, day, held, expected) }
    invariant are_sorted(unpaired) and are_apart(pairs)
    invariant every misfit in unpaired { not is_paired(pairs, misfit.officer) }

    // No misfit is dropped, except by being paired.
    invariant every misfit in all { is_paired(pairs, misfit.officer) or unpaired.has(misfit) }

    // The last pass reaches every row, and so leaves no two who could be paired.
    invariant reach >= 1 and if reach >= 2 * held.size { has_no_mirrors(unpaired) }

    var waiting = List<Misfit>()
    for done, misfit in unpaired {
      invariant every other in waiting { other.is_candidate(day, held, expected) }
      invariant are_sorted(waiting) and are_apart(pairs)
      invariant every other in waiting {
        every next in done..unpaired.size { other.precedes(unpaired[next]) }
      }

      invariant every next in done..unpaired.size { not is_paired(pairs, unpaired[next].officer) }

      // Each misfit is paired, waiting, or still to come in this pass.
      invariant every other in all {
        is_paired(pairs, other.officer) or waiting.has(other) or unpaired[done..].has(other)
      }

      invariant if reach >= held.size { has_no_mirrors(waiting) }

      if waiting.last() is some(before)
          and before.mirrors(misfit)
          and 0 < misfit.officer - before.officer <= reach {
        pairs.push(Pair { first: before.officer, second: misfit.officer })
        _ = waiting.pop()
      } else {
        waiting.push(misfit)
      }
    }

    unpaired = waiting
    reach *= 2
  }

  pairs
}

// Returns the misfits who might be paired. Those between the same two codes are next to each other,
// in the order of their rows.
fn misfits_on(day: Size, held: [List<Code>], expected: [List<Code>]) -> List<Misfit> {
  claim every misfit in result { misfit.is_candidate(day, held, expected) }
  claim are_sorted(result)
  claim every first in 0..held.size {
    every second in 0..held.size {
      if can_be_paired(first, second, day, held, expected) {
        is_among(result, first) and is_among(result, second)
      }
    }
  }

  var misfits = List<Misfit>(), vacated = Set<Code>()
  for officer, row in held {
    invariant every misfit in misfits {
      misfit.officer < officer and misfit.is_true(day, held, expected)
    }

    invariant every earlier in 0..officer {
      if held[earlier][day] != expected[earlier][day] {
        is_among(misfits, earlier) and vacated.has(expected[earlier][day])
      }
    }

    invariant every later, misfit in misfits {
      every earlier in 0..later { misfits[earlier].officer < misfit.officer }
    }

    misfit = Misfit { officer, held: row[day], expected: expected[officer][day] }
    if misfit.held != misfit.expected {
      misfits.push(misfit)
      vacated.add(misfit.expected)
    }
  }

  // Most misfits are on leave, which nobody was expected to be.
  misfits.retain(misfit => {
    vacated.has(misfit.held)
      and not postings.include(held[misfit.officer], expected[misfit.officer], day)
  })

  misfits.sort_by(misfit => (min(misfit.held, misfit.expected), max(misfit.held, misfit.expected)))
  misfits
}
