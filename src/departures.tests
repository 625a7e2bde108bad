import random
import ./forces { unpacked }
import ./helpers { cycles_of, dated_labels, named_as, roster_of, row_of }
import ./packer { pack }
import ./roster { Roster }

const widths = Widths { block: 5, code: 3, source: 4, flag: 1 }
const named = named_as("EF", "CD")

fn spans(stored: [Span]) -> List<(Int, Int)> { stored.map(days => (days.start, days.end)) }

// Returns the absences and the exceptions of someone who works five days and rests for two.
fn settled(held: Str) -> (List<(Int, Int)>, List<(Int, Int)>) {
  var row = Row { spells: [] }
  record(row_of(held), row_of("AAAAADD".repeat(9)[..held.size]), named, widths, edit row)
  (spans(row.absences), spans(row.exceptions))
}

test "an absence that follows the rest days is stored once" {
  expect settled("AAAFFDDFFFFFDDFFAAADD") == ([(3, 16)], [])
  expect settled("AAAAFDDFAAAAD") == ([(4, 8)], [])
}

test "a day that departs from the rest days is an exception inside it" {
  (first, last) = ("FFFFFDD".repeat(2), "FFFFFDD".repeat(2))
  expect settled(first + "FFDFFDD" + last) == ([(0, 33)], [(16, 17)])
  expect settled(first + "FFFFFFD" + last) == ([(0, 33)], [(19, 20)])
  expect settled(first + "FFFFFDC" + last) == ([(0, 33)], [(20, 21)])
}

test "leave that's written over the rest days is still runs" {
  expect settled("AAAFFFFFFFFFFFFFAAADD") == ([], [(3, 16)])
  expect settled("FFFFFFFFFFFFDDFFFFFFFFFFFFDD") == ([], [(0, 12), (14, 26)])
}

type Letter = u8 where it < 6

test "the absences and exceptions give back the held codes" (days: List<(Letter, Letter)>) {
  held = days.map(day => u32(day.0))
  var codes = days.map(day => u32(day.1)), row = Row { spells: [] }
  record(held, codes, named_as("EF", "ABCD"), widths, edit row)
  plan.apply_absences(row.absences, named_as("EF", "ABCD"), edit codes)
  plan.fill_spans(row.exceptions, edit codes)
  expect codes == held
}

test "a rest day inside an absence can be swapped, and the absence is still stored once" {
  days = "AABBCCDDDD".repeat(30)
  var given = roster_of([copy days[0..280], copy days[4..284], copy days[2..282]])
  for edit code in given.rows[0][50..76] {
    if code != 3 { code = 5 }
  }

  // The first officer gets a rest day from the second, who takes their C.
  (given.rows[0][64], given.rows[1][64]) = (3, 2)
  found = unpacked(pack(given, named: named_as("F", "D")))
  expect found.rows[0].swaps == [plan.Swap { day: 64, partner: 1 }]
  expect found.rows[0].absences == [plan.Span { start: 50, end: 76, code: 5 }]
  expect found.rows.all(row => row.spells.size == 1 and row.exceptions.is_empty())
}

test "an officer who is always absent follows a real rotation, with one absence" {
  (days, sick) = ("AABBCCDDDD".repeat(250), each("FFFFFFDDDD", "FFFFFFFFFF").repeat(240))
  given = roster_of([copy days[4..2400], copy days[2..2398], copy sick[..2396]])
  found = unpacked(pack(given, named: named_as("F", "D")))
  expect found.rotations == cycles_of(["AABBCCDDDD"]) and found.rows[2].spells.size == 1
  expect found.rows[2].absences + found.rows[2].exceptions
    == [plan.Span { start: 0, end: 2396, code: 5 }]
}

// Officers who keep to one rotation each for three years, and have leave and sickness.
fn with_leave(skips_rest_days: Bool) -> Roster {
  var rng = random.new(1)
  shared = cycles_of(["AABBCCDDDD", "AAAAADD", "AAABBDDDCCCCDDDAAAABBDDDBBBCCCDDDDD"])
  rows = List.filled_by(30, officer => {
    var row = List.filled(1096, u32(0))
    plan.repeat(shared[officer % 3], rng.below(70), edit row)
    for (code, longest) in List.filled(12, (u32(4), 16)) + [(u32(5), 5), (u32(5), 200)] {
      start = rng.below(row.size)
      for edit day in row[start..min(start + rng.between(3, longest), row.size)] {
        if day != 3 or not skips_rest_days { day = code }
      }
    }

    row
  })

  Roster { labels: dated_labels(30, 1096), rows }
}

test "naming the codes shrinks leave that skips rest days, and leaves other leave as it was" {
  (skipping, overwriting, names) = (with_leave(true), with_leave(false), named_as("EF", "D"))
  file = pack(skipping, named: names)
  expect 10 * file.size < 8 * pack(skipping).size
  expect unpacked(file).rotations.size == 3 and unpacked(file).rows.all(row => row.spells.size == 1)
  expect 100 * pack(overwriting, named: names).size < 102 * pack(overwriting).size
}
