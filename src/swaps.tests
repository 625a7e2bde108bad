import ./forces { unpacked }
import ./helpers { FewCodes, exchange_lines, roster_of, row_of }
import ./packer { pack }

// Each letter is one officer's code on the only day.
fn pairs(held: Str, expected: Str) -> List<(Int, Int)> {
  found = pairs_on(0, row_of(held).map(code => [code]), row_of(expected).map(code => [code]))
  found.map(pair => (pair.first, pair.second))
}

test "only a two-way exchange is a swap" {
  expect pairs("BCA", "ACB") == [(0, 2)]
  expect pairs("BF", "AB") == []    // The first covers for the second, who is on leave.
  expect pairs("BCA", "ABC") == []  // Three officers pass their shifts round.
  expect pairs("AA", "AA") == []
}

test "the nearest partner is taken" {
  expect pairs("BCCCBA", "ACCCAB") == [(4, 5)]
  expect pairs("BBAA", "AABB") == [(1, 2), (0, 3)]
}

test "pairs are real, nobody is in two, and none is missed" (column: List<(FewCodes, FewCodes)>) {
  held: List<List<Code>> = column.map(cell => [u32(cell.0)])
  expected: List<List<Code>> = column.map(cell => [u32(cell.1)])
  var paired = Set<Int>()
  for Pair { first, second } in pairs_on(0, held, expected) {
    expect first < second and held[first] != held[second]
    expect held[first] == expected[second] and held[second] == expected[first]
    expect not paired.has(first) and not paired.has(second)
    paired.extend([first, second])
  }

  for a in 0..held.size {
    for b in 0..a {
      if held[a] != held[b] and held[a] == expected[b] and held[b] == expected[a] {
        expect paired.has(a) or paired.has(b)
      }
    }
  }
}

test "shifts that are swapped for a few days running are swaps, and leave is a run" {
  days = "AABBCCDDDD".repeat(30)
  var given = roster_of([copy days[0..280], copy days[4..284], copy days[2..282]])
  length = each(1..=4)
  exchange_lines(edit given.rows, 0, 2, 50, 50 + length)
  given.rows[1][70..84].fill(5)
  found = unpacked(pack(given))
  expect found.rows.all(row => row.spells.size == 1)
  expect found.rows[0].swaps == List.filled_by(length, i => plan.Swap { day: 50 + i, partner: 2 })
  expect found.rows.map(row => row.exceptions)
    == [[], [plan.Span { start: 70, end: 84, code: 5 }], []]
}
