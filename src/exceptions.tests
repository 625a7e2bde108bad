import ./helpers { FewCodes, row_of }
import ./plan

const widths = Widths { block: 5, code: 3, source: 4 }

fn listed(held: Str, expected: Str) -> List<(Int, Int)> {
  list(row_of(held), row_of(expected), widths).map(found => (found.start, found.end))
}

test "leave is one run, and an odd day stands alone" {
  expect listed("ABFFFFABCB", "ABABABABAB") == [(2, 6), (8, 9)]
  expect listed("FF", "AB") == [(0, 2)]
  expect listed("ABAB", "ABAB") == [] and listed("", "") == []
}

test "a run bridges expected days, but isn't used for one odd day" {
  expect listed("AAAAAB", "ABABAB") == [(0, 5)]
  expect listed("AAAAAB", "AAABAB") == [(3, 4)]
}

test "the exceptions turn the expected codes into the held ones" (
  days: List<(FewCodes, FewCodes)>,
) {
  held = days.map(day => u32(day.0))
  var codes = days.map(day => u32(day.1))
  plan.fill_spans(list(held, codes, widths), edit codes)
  expect codes == held
}
