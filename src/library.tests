import random
import ./helpers { cycles_of, named_as, row_of }

// The last is there to make too many tracks to try them all.
fn sample() -> Library {
  Library.of(cycles_of(["AAAAADD", "AABBCCDDDD", "AAAAADDAAAAADDAAAADDD", "E".repeat(300) + "F"]))
}

test "a shortlist has the tracks that a row follows, even briefly" {
  held = row_of("AADDAAA".repeat(10) + "CCDDDDAABBCCDDDD" + "FFF" + "AAAAADD".repeat(10))
  expect sample().shortlist(held) == [
    Track { rotation: 0, offset: 2 },
    Track { rotation: 0, offset: 3 },
    Track { rotation: 1, offset: 4 },
  ]
}

test "a rotation is told apart from one that it mostly matches" {
  held = row_of("AAAAADDAAAAADDAAAADDD".repeat(9))
  expect sample().shortlist(held) == [Track { rotation: 2, offset: 0 }]
}

test "a long row that follows nothing has no tracks, and a short one has them all" {
  expect sample().shortlist(row_of("ACB".repeat(40))) == []
  expect sample().shortlist(row_of("ACB")).size == 7 + 10 + 21 + 301
}

test "an absence is matched by its rest days, or else given the first track" {
  known = Library.of(sample().rotations, named_as("F", "D"))
  expect known.shortlist(row_of("ACB" + "FFFFFFDDDD".repeat(9)))
    == [Track { rotation: 1, offset: 7 }]
  expect known.shortlist(row_of("F".repeat(90))) == [Track { rotation: 3, offset: 0 }]
  expect known.shortlist(row_of("FD".repeat(45))) == [Track { rotation: 0, offset: 0 }]
}

test "a steady row is given the first track, but its own cycle needn't beat that" {
  (held, steady) = (row_of("C".repeat(90)), Stretch { start: 0, end: 90, cycle: [2], offset: 0 })
  expect sample().shortlist(held, [steady]) == [Track { rotation: 0, offset: 0 }]
  expect sample().rivals(held, steady) == []
  expect Library.of([]).shortlist(held, [steady]) == []
}

test "a track that's followed is on the shortlist, however many begin like it" (seed: Int) {
  var rng = random.new(seed)
  similar: List<Cycle> = List.filled_by(100, _ => {
    List.filled_by(26, _ => row_of(if rng.chance(0.5) { "AAAAADD" } else { "BBBBBDD" })).join([])
  })

  track = Track { rotation: rng.below(100), offset: rng.below(182) }
  var held = List.filled(364, u32(0))
  track.fill(similar, 0, edit held)
  expect Library.of(similar).shortlist(held).has(track)
}
