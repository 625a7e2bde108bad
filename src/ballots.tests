import random
import ./forces { teams_on, unpacked }
import ./helpers { cycles_of, row_of }
import ./packer { pack }

// With several codes and few positions, there's seldom a majority.
type Vote = u8 where it < 5

test "no code wins a position against one with more votes" (votes: List<Vote>, first: u8) {
  spacing = each(u32(1), 8, 100_000)
  codes = votes.map(vote => u32(vote) * spacing)
  var ballot = Ballot.new(row_of("FF"))
  for day in 0..codes.size by 3 { ballot.cast(first + day, codes[day..].first_items(3)) }
  for position, winner in ballot.winner() {
    var cast = List<Code>()
    for day, code in codes {
      if (first + day) % 2 == position { cast.push(code) }
    }

    if cast.is_empty() { expect winner == 5 }
    for code in cast {
      expect cast.count(other => other == code) <= cast.count(other => other == winner)
    }
  }
}

test "a tie goes to the code that got there first" {
  var ballot = Ballot.new(row_of("A"))
  ballot.cast(0, row_of("ABCCBA"))
  expect ballot.winner() == row_of("C")
}

test "a relief week shows the shift that's handed out most" (seed: Int) {
  var rng = random.new(seed)
  var given = teams_on(cycles_of(["AAAAADDBBBBBDDCCCCCDDFFFFFDD"]), 40, 1826)
  handed_out = row_of("E".repeat(45) + "A".repeat(20) + "B".repeat(20) + "C".repeat(14) + "F")
  for edit row in given.rows {
    for edit code in row {
      if code == 5 { code = handed_out[rng.below(100)] }
    }
  }

  expect unpacked(pack(given)).rotations[0] == row_of("AAAAADDBBBBBDDCCCCCDDEEEEEDD")
}
