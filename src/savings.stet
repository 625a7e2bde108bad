// Works out what each change of rotation saves, for the audit and the account.
//
// It counts from the format in packed.stet. It deliberately uses neither the packer's prices nor
// its exception lister, so that a slip in those can't also change what they're checked against.
import ./plan { Cycle, Row, Source, Spell }
import ./prices { Widths }
import ./roster { Code }
import ./rules { bits_from, is_between_streaks }

// Returns the bits that each change saves, over staying on the earlier spell's source and listing
// exceptions.
pub fn of_changes(held: [Code], row: Row, rotations: [Cycle], widths: Widths) -> List<Int> {
  claim result.size == max(row.spells.size - 1, 0)
  claim if plan.spells_cover(row.spells, held.size) {
    every before, saving in result {
      saving == rules.saving(held, row, before + 1, rotations, widths)
    }
  }

  var codes = row.expected(rotations), saved = List<Int>()
  spec expected = codes
  prove if plan.spells_cover(row.spells, held.size) {
    expected == rules.expected_codes(row, rotations, held.size)
  }

  for index in 1..row.spells.size {
    invariant codes == expected and saved.size == index - 1
    invariant if plan.spells_cover(row.spells, held.size) {
      every before, saving in saved {
        saving == rules.saving(held, row, before + 1, rotations, widths)
      }
    }

    saved.push(of_change(held, row, index, rotations, widths, edit codes))
  }

  saved
}

// Where the row goes back to the earlier source after this spell, its saving pays for that too.
pub fn changes_paid_for(spells: [Spell], index: Size) -> Int {
  if spells.get(index + 1)?.source == spells[index - 1].source { 2 } else { 1 }
}

// `codes` has the expected codes. They're changed to try staying, and then put back.
fn of_change(
  held: [Code],
  row: Row,
  index: Size,
  rotations: [Cycle],
  widths: Widths,
  edit codes: [Code],
) -> Int {
  require 1 <= index < row.spells.size, row.spells[index].end <= held.size, codes.size == held.size

  claim codes == old codes
  claim if old codes == rules.expected_codes(row, rotations, held.size) {
    result == rules.saving(held, row, index, rotations, widths)
  }

  Spell { start, end, source } = row.spells[index]
  earlier = row.spells[index - 1].source

  // A run may cross the spell's edges, so whole streaks are priced.
  var from = start, to = end
  while from > 0 and held[from - 1] == held[from] { from -= 1 }
  while to < held.size and held[to] == held[to - 1] { to += 1 }

  moving = exception_bits(held, codes, from, to, widths)
    + listed_bits(source, end - start, widths)
    + changes_paid_for(row.spells, index) * (widths.block + 3 + widths.flag + widths.source)
  expected = copy codes[start..end]
  match earlier {
    :rotation(track) => track.fill(rotations, start, edit codes[start..end])
    :listed => codes[start..end].copy_from(held[start..end])
  }

  spec stayed = codes
  prove if old codes == rules.expected_codes(row, rotations, held.size) {
    stayed == rules.codes_if_stayed(held, row, index, rotations)
  }

  // The two versions cost the same outside those streaks.
  proof rules.same_codes_cost_the_same(0, from, held, old codes, stayed, widths)
  proof rules.same_codes_cost_the_same(to, held.size, held, old codes, stayed, widths)
  staying =
    exception_bits(held, codes, from, to, widths) + listed_bits(earlier, end - start, widths)
  codes[start..end].copy_from(expected)
  staying - moving
}

fn listed_bits(source: Source, days: Size, widths: Widths) -> Int {
  if source is :listed { days * widths.code } else { 0 }
}

// Each streak of one code takes a run, or an exception for each unexpected day if that's less.
fn exception_bits(held: [Code], expected: [Code], from: Size, to: Size, widths: Widths) -> Int {
  require from <= to <= held.size, expected.size == held.size
  proved require is_between_streaks(held, to)

  claim never panics
  claim 0 <= result <= 45 * (to - from)
  claim result == bits_from(from, held, expected, widths) - bits_from(to, held, expected, widths)

  single = widths.block + 3 + widths.code
  var bits = 0, start = from
  while start < to {
    invariant from <= start <= to and 0 <= bits <= 45 * (start - from)
    invariant bits
      == bits_from(from, held, expected, widths) - bits_from(start, held, expected, widths)

    var end = start, misses = 0
    while end < to and held[end] == held[start] {
      invariant start <= end <= to and 0 <= misses <= end - start
      invariant misses == rules.misses(held, expected, start, end)

      misses += Int(expected[end] != held[end])
      end += 1
    }

    proof rules.streak_ends_by(held, start, end)
    proof rules.counts_digits(end - start + 2)
    prove if end - start >= 2 {
      rules.length_bits(end - start) == 2 * (end - start + 2).bit_width() - 3
    }

    prove misses * single <= 45 * misses
    if misses < 2 {
      bits += misses * single
    } else {
      bits += min(misses * single, single + 2 * (end - start + 2).bit_width() - 3)
    }

    start = end
  }

  bits
}
