// Why swaps and then absences and exceptions, laid over the spells, make a faithful plan.
part of packer

// `by_spells` has the codes that the plan's spells give, and `swapped` has the plan's swaps.
spec fn is_laid_over(given: Roster, stored: Plan, swapped: [Row], by_spells: [List<Code>]) -> Bool {
  given.is_rectangular()
    and stored.labels == given.labels
    and stored.rows.size == given.rows.size
    and swapped.size == given.rows.size
    and by_spells.size == given.rows.size
    and every officer, row in stored.rows {
      row.swaps == swapped[officer].swaps
        and by_spells[officer].size == given.labels.days.size
        and every day, code in by_spells[officer] { code == row.expected_on(stored.rotations, day) }
    }
}

// Pairing saw the same postings that the rules find in the plan.
proof fn has_the_same_postings(
  given: Roster,
  stored: Plan,
  swapped: [Row],
  by_spells: [List<Code>],
) {
  require is_laid_over(given, stored, swapped, by_spells)

  claim every officer, held in given.rows {
    every day in 0..held.size {
      rules.is_posted(officer, day, given.rows, stored)
        == rules.is_in_posting(held, by_spells[officer], day)
    }
  }

  prove every officer, row in stored.rows {
    by_spells[officer] == rules.expected_codes(row, stored.rotations, given.rows[officer].size)
  }
}

proof fn misses_no_swap(given: Roster, stored: Plan, swapped: [Row], by_spells: [List<Code>]) {
  require is_laid_over(given, stored, swapped, by_spells)
  require every day in 0..given.labels.days.size {
    swaps.has_every_swap(swapped, day, given.rows, by_spells)
  }

  claim rules.has_every_swap(given.rows, stored)

  has_the_same_postings(given, stored, swapped, by_spells)
}

// `after_swaps` has the codes that the absences and exceptions were listed against.
proof fn gives_every_code(
  given: Roster,
  stored: Plan,
  swapped: [Row],
  by_spells: [List<Code>],
  after_swaps: [List<Code>],
) {
  require is_laid_over(given, stored, swapped, by_spells), stored.is_in_order()
  require after_swaps.size == given.rows.size,
    every row in after_swaps { row.size == given.labels.days.size }
  require plan.are_swapped(swapped, swapped.size, 0, by_spells, after_swaps)
  require every officer, row in stored.rows {
    departures.are_settled(given.rows[officer], after_swaps[officer], stored.named, row)
  }

  claim stored.describes(given)
}
