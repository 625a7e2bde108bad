import random
import ./helpers { FewCodes, named_as, own_blocks, row_of }

const widths = Widths { block: 5, code: 3, source: 6 }

test "matches are counted as a plain loop would, across batches too" {
  var rng = random.new(1)
  days = each(1, 31, 32, 33, 100, 2 * days_per_batch + 5)
  is_regular = each(true, false)  // A regular row fills every lane's counter.
  held = List.filled_by(days, day => u32(if is_regular { day % 2 } else { rng.below(3) }))
  turns = Turns.of(held)
  for index, count in count_matches(turns.ahead, turns.behind, min(days, 4)) {
    shift = index + 1
    var plain = 0
    for day in 1..days - shift {
      turn = held[day - 1..day + 1]
      if turn[0] != turn[1] and turn == held[day + shift - 1..day + shift + 1] { plain += 1 }
    }

    expect count == plain
  }
}

test "shifted and repeated cycles have one standard form" (head: FewCodes, rest: List<FewCodes>) {
  cycle = [u32(head)] + rest.map(code => u32(code))
  (standard, offset) = standard_form(cycle)
  expect cycle == List.filled_by(cycle.size, day => standard[(day + offset) % standard.size])
  expect standard_form(cycle[1..] + cycle + cycle[..1]).0 == standard
}

test "a cycle is found through leave and odd days" {
  letters = each("AABBCCDDDD", "AAAAADD", "AAAAADDAAAADDD", "AAABBDDDCCCCDDDAAAABBDDDBBBCCCDDDDD")
  var held = row_of(letters.repeat(60)[3..403])
  for start in [0, 90, 200, 310] { held[start..start + 14].fill(5) }
  for day in [30, 77, 151, 260] { held[day] = 4 }
  (cycle, first) = standard_form(row_of(letters))
  expect find(held, 371, widths)
    == [Stretch { start: 0, end: 400, cycle, offset: (first + 3) % cycle.size }]
}

test "both cycles are found when someone moves" {
  held = row_of("AABBCCDDDD".repeat(30) + "AAAAADD".repeat(60))
  found = find(held, 371, widths).map(stretch => stretch.cycle)
  expect found.first() == row_of("AABBCCDDDD") and found.last() == row_of("AAAAADD")
}

test "no cycle is longer than was asked for, and a short row has one too" {
  expect find(row_of("AABBCCDDDD".repeat(30)), 9, widths).all(stretch => stretch.cycle.size <= 9)
  expect find(row_of("B"), 371, widths) == [Stretch { start: 0, end: 1, cycle: [1], offset: 0 }]
  expect find([], 371, widths) == []
}

test "one code on every day is a cycle, even if its odd days seem to repeat" {
  held = row_of(("A".repeat(39) + "F").repeat(2) + "A".repeat(20))
  expect find(held, 371, widths) == [Stretch { start: 0, end: 100, cycle: [0], offset: 0 }]
}

test "a cycle is found through an absence that takes most of the row" {
  held = row_of("AABBCCDDDD".repeat(3) + "FFFFFFDDDD".repeat(37))
  expect find(held, 371, widths, named_as("F", "D"))
    == [Stretch { start: 0, end: 400, cycle: row_of("AABBCCDDDD"), offset: 0 }]
}

test "a day that's always an absence gets a shift, if the roster has any" {
  cycles_in = [("BBBBFDD", "F"), ("FFFFFDD", "F"), ("FFFFFDD", "ABCDEF")].map(((week, absence)) => {
    find(row_of(week.repeat(20)), 371, widths, named_as(absence, "D")).map(stretch => stretch.cycle)
  })

  expect cycles_in == [[row_of("BBBBBDD")], [row_of("AAAAADD")], []]
}

test "a short stretch that repeats is only believed if it's much of the row" {
  var rng = random.new(1)
  blocks = own_blocks("ABC", 448, edit rng)
  weekly = row_of("AAAAADD".repeat(8))
  expect days_repeating(find(weekly, 371, widths)) == 56
  expect days_repeating(find(weekly + blocks[56..], 371, widths)) == 0
  expect days_repeating(find(weekly + weekly + blocks[112..], 371, widths)) == 112
}
