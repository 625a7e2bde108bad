import random
import ./forces { unpacked }
import ./helpers { FewCodes, cycles_of, labels_for, named_as, on_rotation, roster_of, row_of }
import ./packer { pack }
import ./roster { Roster }

const widths = Widths { block: 5, code: 3, source: 6 }

test "matches are counted as a plain loop would, across batches too" {
  var rng = random.new(1)
  days = each(1, 31, 32, 33, 100, 2 * days_per_batch + 5)
  is_regular = each(true, false)  // A regular row fills every lane's counter.
  held = List.filled_by(days, day => u32(if is_regular { day % 2 } else { rng.below(3) }))
  turns = Turns.of(held)
  for index, count in count_matches(turns.ahead, turns.behind, min(days, 4)) {
    shift = index + 1
    var plain = 0
    for day in 1..days - shift {
      turn = held[day - 1..day + 1]
      if turn[0] != turn[1] and turn == held[day + shift - 1..day + shift + 1] { plain += 1 }
    }

    expect count == plain
  }
}

test "shifted and repeated cycles have one standard form" (head: FewCodes, rest: List<FewCodes>) {
  cycle = [u32(head)] + rest.map(code => u32(code))
  (standard, offset) = standard_form(cycle)
  expect cycle == List.filled_by(cycle.size, day => standard[(day + offset) % standard.size])
  expect standard_form(cycle[1..] + cycle + cycle[..1]).0 == standard
}

test "a cycle is found through leave and odd days" {
  letters = each("AABBCCDDDD", "AAAAADD", "AAAAADDAAAADDD", "AAABBDDDCCCCDDDAAAABBDDDBBBCCCDDDDD")
  var held = row_of(letters.repeat(60)[3..403])
  for start in [0, 90, 200, 310] { held[start..start + 14].fill(5) }
  for day in [30, 77, 151, 260] { held[day] = 4 }
  (cycle, first) = standard_form(row_of(letters))
  expect find(held, 371, widths)
    == [Stretch { start: 0, end: 400, cycle, offset: (first + 3) % cycle.size }]
}

test "both cycles are found when someone moves" {
  held = row_of("AABBCCDDDD".repeat(30) + "AAAAADD".repeat(60))
  found = find(held, 371, widths).map(stretch => stretch.cycle)
  expect found.first() == row_of("AABBCCDDDD") and found.last() == row_of("AAAAADD")
}

test "no cycle is longer than was asked for, and a short row has one too" {
  expect find(row_of("AABBCCDDDD".repeat(30)), 9, widths).all(stretch => stretch.cycle.size <= 9)
  expect find(row_of("B"), 371, widths) == [Stretch { start: 0, end: 1, cycle: [1], offset: 0 }]
  expect find([], 371, widths) == []
}

test "a cycle is found through an absence that takes most of the row" {
  held = row_of("AABBCCDDDD".repeat(3) + "FFFFFFDDDD".repeat(37))
  expect find(held, 371, widths, named_as("F", "D"))
    == [Stretch { start: 0, end: 400, cycle: row_of("AABBCCDDDD"), offset: 0 }]
}

test "a day that's always an absence gets a shift, if the roster has any" {
  cycles_in = [("BBBBFDD", "F"), ("FFFFFDD", "F"), ("FFFFFDD", "ABCDEF")].map(((week, absence)) => {
    find(row_of(week.repeat(20)), 371, widths, named_as(absence, "D")).map(stretch => stretch.cycle)
  })

  expect cycles_in == [[row_of("BBBBBDD")], [row_of("AAAAADD")], []]
}

test "a day's leave doesn't become the rotation of someone who always has one code" {
  found = unpacked(pack(roster_of(["D".repeat(100) + "F" + "D".repeat(264)])))
  expect found.rotations == cycles_of(["D"])
  expect found.rows[0].exceptions == [plan.Span { start: 100, end: 101, code: 5 }]
}

// Three officers who keep to `cycle` for eight years. Each has an odd day now and then, which comes
// from `least_gap` to `most_gap` days after the last.
fn steady_team(cycle: Cycle, least_gap: Size, most_gap: Size, edit rng: random.Rng) -> Roster {
  rows = List.filled_by(3, _ => {
    var row = List.filled(2922, u32(0)), day = rng.below(least_gap)
    plan.repeat(cycle, rng.below(cycle.size), edit row)
    while day < row.size {
      row[day] = 5
      day += rng.between(least_gap, most_gap)
    }

    row
  })

  Roster { labels: labels_for(3, 2922), rows }
}

test "a steady team is stored on its rotation, with just its odd days as exceptions" (seed: Int) {
  var rng = random.new(seed)
  cycle: Cycle = List.filled_by(1 << rng.below(6), _ => u32(rng.below(4)))
    + List.filled_by(rng.below(4), _ => u32(rng.below(4)))
  (least_gap, most_gap) = each((20, 60), (4, 12))
  given = steady_team(cycle, least_gap, most_gap, edit rng)
  found = unpacked(pack(given))
  expect found.rotations == [standard_form(cycle).0]
  for officer, row in found.rows {
    expect row.spells.size == 1 and row.listed.is_empty()
    expect row.exceptions.size == given.rows[officer].count(code => code == 5)
  }
}

test "an officer who has an odd day in every week is still on their rotation" {
  var given = roster_of(["AAAAADD".repeat(260), "AABBCCDDDD".repeat(182)]), rng = random.new(1)
  for week in 0..260 { given.rows[0][7 * week + rng.below(7)] = 5 }
  found = unpacked(pack(given))
  expect found.rows[0].spells == [on_rotation(0, 1820, 0, 0)]
  expect found.rotations[0] == row_of("AAAAADD")
}

test "a rotation of long streaks isn't taken for one code with runs" {
  (length, rounds) = each((28, 10), (90, 40))
  days = ("A".repeat(length) + "D".repeat(length)).repeat(rounds + 1)
  given =
    roster_of(List.filled_by(10, officer => copy days[officer..officer + 2 * length * rounds]))
  expect unpacked(pack(given)).rotations == [row_of(days[..2 * length])]
}
