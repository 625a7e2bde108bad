import ./helpers { row_of }

// Has a P for each day that's in a posting.
fn marked(held: Str, expected: Str) -> Text {
  (codes, by_spells) = (row_of(held), row_of(expected))
  List.filled_by(held.size, day => if include(codes, by_spells, day) { "P" } else { "." }).join("")
}

test "15 differing days make a posting, wherever it is in the row" {
  (before, length, after) = (each(0, 3), each(14, 15), each(0, 3))
  held = "A".repeat(before) + "B".repeat(length) + "A".repeat(after)
  expect marked(held, "A".repeat(held.size))
    == held.replace("A", ".").replace("B", if length == 15 { "P" } else { "." })
}

test "a streak's expected days don't count toward a posting, or break it" {
  rounds = each(14, 15)
  expect marked("B".repeat(5 * rounds), "BBABB".repeat(rounds))
    == (if rounds == 15 { "P" } else { "." }).repeat(5 * rounds)
}

test "the differing days of two streaks aren't added up" {
  held = "B".repeat(14) + each("A".repeat(1) + "B".repeat(14), "C".repeat(15))
  expect marked(held, "A".repeat(28) + "C") == ".".repeat(29)
}
