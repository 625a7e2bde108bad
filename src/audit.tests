import ./helpers { cycles_of, named_as, on_rotation, roster_of, row_of }
import ./plan { Row, Span, Spell }
import ./prices { Widths }

const widths = Widths { block: 5, code: 3, source: 3 }

fn breach_in(rows: [Row], held: [Text]) -> Breach? {
  given = roster_of(held)
  stored = Plan { labels: given.labels, rotations: cycles_of(["AB"]), rows }
  find_breach(given, packed.encode(stored, widths))
}

fn steady(offset: Size) -> Row { Row { spells: [on_rotation(0, 4, 0, offset)] } }

test "a file that restores another roster is caught" {
  expect breach_in([steady(0)], ["ABAB"]) is none
  expect breach_in([steady(0)], ["ABAA"]) == :not_restored
  expect find_breach(roster_of(["ABAB"]), "ROTA") == :unreadable
}

test "a file that forgets the named codes is caught" {
  given = roster_of(["ABAB"])
  stored = Plan { labels: given.labels, rotations: cycles_of(["AB"]), rows: [steady(0)] }
  expect find_breach(given, packed.encode(stored, widths), named_as("F", "B")) == :not_restored
}

test "a file that forgets the spellings, or has other ones, is caught" {
  (given, named) = (roster_of(["ABAB"]), named_as("F", ""))
  stored = Plan { labels: given.labels, rotations: cycles_of(["AB"]), rows: [steady(0)], named }
  spelled = Spellings {
    typed: ["A", "B", "C", "D", "E", "f"],
    usual: row_of("ABCDEF"),
    strays: [[]],
  }

  other = Spellings { ..spelled, strays: [[Span { start: 0, end: 1, code: 5 }]] }
  written: Spellings? = each(none, other, spelled)
  expect find_breach(given, packed.encode(stored, widths, written), named, spelled)
    == if written == spelled { none } else { :not_restored }
}

test "a rotation that contains an absence code is caught" {
  (given, named) = (roster_of(["ABAB"]), named_as(each("B", "F"), ""))
  stored = Plan { labels: given.labels, rotations: cycles_of(["AB"]), rows: [steady(0)], named }
  expect find_breach(given, packed.encode(stored, widths), named)
    == if named.absence == ["B"] { :absence_as_shift } else { none }
}

// The second officer's listed F is swapped for the first one's A.
test "a swap that gives or takes an absence code is caught" {
  (given, named) = (roster_of(["FBAB", "ABAB"]), named_as("F", ""))
  listed = Row { spells: [Spell { start: 0, end: 4, source: :listed }], listed: row_of("FBAB") }
  rows = [Row { ..steady(0), swaps: [Swap { day: 0, partner: 1 }] }, listed]
  stored = Plan { labels: given.labels, rotations: cycles_of(["AB"]), rows, named }
  expect find_breach(given, packed.encode(stored, widths), named) == :absence_as_shift
}

test "a swap that restores the roster, but didn't happen, is caught" {
  swapper = Row { ..steady(0), swaps: [Swap { day: 0, partner: 1 }] }
  expect breach_in([swapper, steady(1)], ["BBAB", "AABA"]) is none
  expect breach_in([swapper, steady(0)], ["ABAB", "ABAB"]) == :false_swap

  away = [Span { start: 0, end: 1, code: 5 }]
  expect breach_in([swapper, Row { ..steady(1), exceptions: away }], ["BBAB", "FABA"])
    == :false_swap
  expect breach_in([Row { ..swapper, exceptions: away }, steady(1)], ["FBAB", "AABA"])
    == :false_swap
}

// One officer holds B throughout, where A is expected on every other day. The other takes their
// first A.
test "a swap in either officer's posting is caught" {
  (differing, is_first) = (each(14, 15), each(true, false))
  days = 2 * differing
  posted = Row {
    spells: [on_rotation(0, days, 0, 0)],
    exceptions: [Span { start: 0, end: days, code: 1 }],
  }

  var rows = [posted, Row { spells: [on_rotation(0, days, 0, 1)] }]
  var held = ["B".repeat(days), "AA" + "BA".repeat(differing - 1)]
  if not is_first {
    rows.reverse()
    held.reverse()
  }

  rows[0].swaps.push(Swap { day: 0, partner: 1 })
  expect breach_in(rows, held) == if differing == 15 { :false_swap } else { none }
}

// Each swap is real by itself, and an exception mends the day that the two leave wrong.
test "an officer who is in two swaps on one day is caught" {
  with_second = Row { ..steady(0), swaps: [Swap { day: 0, partner: 1 }] }
  with_third = Row { ..steady(0), swaps: [Swap { day: 0, partner: 2 }] }
  mended = Row { ..with_third, exceptions: [Span { start: 0, end: 1, code: 1 }] }
  expect breach_in([with_third, mended, steady(1)], ["BBAB", "BBAB", "AABA"]) == :double_swap

  between = Row { ..with_third, spells: steady(1).spells }
  last = Row { ..steady(0), exceptions: mended.exceptions }
  held: List<Text> = ["BBAB", "AABA", "BBAB"]
  expect breach_in([with_second, between, last], held) == :double_swap

  next_day = Row { ..steady(0), swaps: [Swap { day: 1, partner: 2 }] }
  expect breach_in([with_third, next_day, steady(1)], ["BBAB", "AAAB", "ABBA"]) is none
}

// A change and a single day both cost 11 bits.
test "a change that only breaks even is caught" {
  late = Row { spells: [on_rotation(0, 3, 0, 0), on_rotation(3, 4, 0, 1)] }
  expect breach_in([late], ["ABAA"]) == :wasteful_change
  early = Row { spells: [on_rotation(0, 2, 0, 0), on_rotation(2, 4, 0, 1)] }
  expect breach_in([early], ["ABBA"]) is none
}
