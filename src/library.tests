import ./helpers { cycles_of, named_as, row_of }

// The last is there to make too many tracks to try them all.
fn sample() -> Library {
  Library.of(cycles_of(["AAAAADD", "AABBCCDDDD", "AAAAADDAAAAADDAAAADDD", "E".repeat(300) + "F"]))
}

test "a shortlist has the tracks that a row follows, even briefly" {
  held = row_of("AADDAAA".repeat(10) + "CCDDDDAABBCCDDDD" + "FFF" + "AAAAADD".repeat(10))
  expect sample().shortlist(held) == [
    Track { rotation: 0, offset: 2 },
    Track { rotation: 0, offset: 3 },
    Track { rotation: 1, offset: 4 },
  ]
}

test "a rotation is told apart from one that it mostly matches" {
  held = row_of("AAAAADDAAAAADDAAAADDD".repeat(9))
  expect sample().shortlist(held) == [Track { rotation: 2, offset: 0 }]
}

test "a long row that follows nothing has no tracks, and a short one has them all" {
  expect sample().shortlist(row_of("ACB".repeat(40))) == []
  expect sample().shortlist(row_of("ACB")).size == 7 + 10 + 21 + 301
}

test "an absence is matched by its rest days, or else given the first track" {
  known = Library.of(sample().rotations, named_as("F", "D"))
  expect known.shortlist(row_of("ACB" + "FFFFFFDDDD".repeat(9)))
    == [Track { rotation: 1, offset: 7 }]
  expect known.shortlist(row_of("F".repeat(90))) == [Track { rotation: 3, offset: 0 }]
  expect known.shortlist(row_of("FD".repeat(45))) == [Track { rotation: 0, offset: 0 }]
}
