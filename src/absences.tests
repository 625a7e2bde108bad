import ./helpers { named_as, row_of }

// E and F are absence codes, and C and D are rest codes.
const named = named_as("EF", "CD")

fn spans(letters: Str) -> List<(Int, Int, Int)> {
  find(row_of(letters), named).map(absence => (absence.start, absence.end, absence.days))
}

test "an absence spans rest days, but doesn't begin or end with one" {
  expect spans("ADFFDCFDDA") == [(2, 7, 3)]
  expect spans("FDDF") == [(0, 4, 2)] and spans("F") == [(0, 1, 1)]
  expect spans("ADDB") == [] and spans("") == []
}

test "a shift or another absence code ends it" {
  expect spans("FDADF") == [(0, 1, 1), (4, 5, 1)]
  expect spans("FDEEFDF") == [(0, 1, 1), (2, 4, 2), (4, 7, 2)]
}

type Letter = u8 where it < 6

fn is_stretch(days: [Code]) -> Bool {
  days[0] >= 4 and days.last() == days[0] and days.all(code => code == days[0] or code is 2 | 3)
}

test "the absences are the stretches that can't be made longer" (letters: List<Letter>) {
  held = letters.first_items(40).map(letter => u32(letter))
  var stretches = List<Absence>()
  for start, code in held {
    for end in start + 1..=held.size {
      days = held[start..end].count(other => other == code)
      if is_stretch(held[start..end]) { stretches.push(Absence { start, end, code, days }) }
    }
  }

  expect find(held, named) == stretches.filter(inner => {
    stretches.count(outer => outer.start <= inner.start and inner.end <= outer.end) == 1
  })
}
