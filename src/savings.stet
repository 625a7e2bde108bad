// Works out what each change of rotation saves, for the audit and the account.
//
// It counts from the format in packed.stet. It deliberately uses neither the packer's prices nor
// its exception lister, so that a slip in those can't also change what they're checked against.
import ./plan { Cycle, Row, Source, Spell }
import ./prices { Widths }
import ./roster { Code }

// Returns the bits that each change saves, over staying on the earlier spell's source and listing
// exceptions.
pub fn of_changes(held: [Code], row: Row, rotations: [Cycle], widths: Widths) -> List<Int> {
  var codes = row.expected(rotations), saved = List<Int>()
  for index in 1..row.spells.size {
    saved.push(of_change(held, row.spells, index, rotations, widths, edit codes))
  }

  saved
}

// Where the row goes back to the earlier source after this spell, its saving pays for that too.
pub fn changes_paid_for(spells: [Spell], index: Size) -> Int {
  if spells.get(index + 1)?.source == spells[index - 1].source { 2 } else { 1 }
}

// `codes` has the expected codes. They're changed to try staying, and then put back.
fn of_change(
  held: [Code],
  spells: [Spell],
  index: Size,
  rotations: [Cycle],
  widths: Widths,
  edit codes: [Code],
) -> Int {
  Spell { start, end, source } = spells[index]
  earlier = spells[index - 1].source

  // A run may cross the spell's edges, so whole streaks are priced.
  var from = start, to = end
  while from > 0 and held[from - 1] == held[from] { from -= 1 }
  while to < held.size and held[to] == held[to - 1] { to += 1 }

  moving = exception_bits(held, codes, from, to, widths)
    + listed_bits(source, end - start, widths)
    + changes_paid_for(spells, index) * (widths.block + 3 + widths.source)
  expected = copy codes[start..end]
  match earlier {
    :rotation(track) => track.fill(rotations, start, edit codes[start..end])
    :listed => codes[start..end].copy_from(held[start..end])
  }

  staying =
    exception_bits(held, codes, from, to, widths) + listed_bits(earlier, end - start, widths)
  codes[start..end].copy_from(expected)
  staying - moving
}

fn listed_bits(source: Source, days: Size, widths: Widths) -> Int {
  if source is :listed { days * widths.code } else { 0 }
}

// Each streak of one code takes a run, or an exception for each unexpected day if that's less.
fn exception_bits(held: [Code], expected: [Code], from: Size, to: Size, widths: Widths) -> Int {
  single = widths.block + 3 + widths.code
  var bits = 0, start = from
  while start < to {
    var end = start, misses = 0
    while end < to and held[end] == held[start] {
      misses += Int(expected[end] != held[end])
      end += 1
    }

    if misses < 2 {
      bits += misses * single
    } else {
      bits += min(misses * single, single + 2 * (end - start + 2).bit_width() - 3)
    }

    start = end
  }

  bits
}
