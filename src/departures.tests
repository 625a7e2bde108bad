import ./helpers { named_as, row_of }

const widths = Widths { block: 5, code: 3, source: 4, flag: 1 }
const named = named_as("EF", "CD")

fn spans(stored: [Span]) -> List<(Int, Int)> { stored.map(days => (days.start, days.end)) }

// Returns the absences and the exceptions of someone who works five days and rests for two.
fn settled(held: Str) -> (List<(Int, Int)>, List<(Int, Int)>) {
  var row = Row { spells: [] }
  record(row_of(held), row_of("AAAAADD".repeat(9)[..held.size]), named, widths, edit row)
  (spans(row.absences), spans(row.exceptions))
}

test "an absence that follows the rest days is stored once" {
  expect settled("AAAFFDDFFFFFDDFFAAADD") == ([(3, 16)], [])
  expect settled("AAAAFDDFAAAAD") == ([(4, 8)], [])
}

test "a day that departs from the rest days is an exception inside it" {
  (first, last) = ("FFFFFDD".repeat(2), "FFFFFDD".repeat(2))
  expect settled(first + "FFDFFDD" + last) == ([(0, 33)], [(16, 17)])
  expect settled(first + "FFFFFFD" + last) == ([(0, 33)], [(19, 20)])
  expect settled(first + "FFFFFDC" + last) == ([(0, 33)], [(20, 21)])
}

test "leave that's written over the rest days is still runs" {
  expect settled("AAAFFFFFFFFFFFFFAAADD") == ([], [(3, 16)])
  expect settled("FFFFFFFFFFFFDDFFFFFFFFFFFFDD") == ([], [(0, 12), (14, 26)])
}

type Letter = u8 where it < 6

test "the absences and exceptions give back the held codes" (days: List<(Letter, Letter)>) {
  held = days.map(day => u32(day.0))
  var codes = days.map(day => u32(day.1)), row = Row { spells: [] }
  record(held, codes, named_as("EF", "ABCD"), widths, edit row)
  plan.apply_absences(row.absences, named_as("EF", "ABCD"), edit codes)
  plan.fill_spans(row.exceptions, edit codes)
  expect codes == held
}
