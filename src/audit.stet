// Checks a packed file against the roster's three rules, using nothing that the search worked out.
import parallel
import ./exceptions
import ./packed
import ./plan { Cycle, Plan, Row, Source, Swap }
import ./prices { Widths }
import ./roster { Code, Roster }

pub type Breach = unreadable | not_restored | false_swap | wasteful_change

pub fn find_breach(given: Roster, file: [u8]) -> Breach? {
  contents = packed.decode(file) catch _ { return :unreadable }
  stored = contents.plan
  if stored.restore() != given { return :not_restored }
  if not has_only_real_swaps(given.rows, stored) { return :false_swap }
  are_worthwhile = parallel.filled_by(stored.rows.size, officer => {
    savings(given.rows[officer], stored.rows[officer], stored.rotations, contents.widths)
      .all(saving => saving > 0)
  })

  if are_worthwhile.has(false) { :wasteful_change } else { none }
}

fn has_only_real_swaps(held: [List<Code>], stored: Plan) -> Bool {
  expected = parallel.map(stored.rows, row => row.expected(stored.rotations))
  for officer, row in stored.rows {
    for Swap { day, partner } in row.swaps {
      is_real = held[officer][day] == expected[partner][day]
        and held[partner][day] == expected[officer][day]
        and held[officer][day] != held[partner][day]
      if not is_real { return false }
    }
  }

  true
}

// Returns the bits that each change saves, over staying on the earlier spell's source and listing
// exceptions. Where the row later goes back to that source, the saving pays for the return as well.
pub fn savings(held: [Code], row: Row, rotations: [Cycle], widths: Widths) -> List<Int> {
  expected = row.expected(rotations)
  var saved = List<Int>()
  for index in 1..row.spells.size {
    spell = row.spells[index]
    earlier = row.spells[index - 1].source
    changes = if row.spells.get(index + 1)?.source == earlier { 2 } else { 1 }

    // A run may cross the spell's edges, so whole streaks are priced.
    from = exceptions.streak_start(held, spell.start)
    to = exceptions.streak_end(held, spell.end - 1)
    var if_stayed = copy expected[from..to]
    edit spell_days = if_stayed[spell.start - from..spell.end - from]
    match earlier {
      :rotation(track) => track.fill(rotations, spell.start, edit spell_days)
      :listed => spell_days.copy_from(held[spell.start..spell.end])
    }

    days = spell.end - spell.start
    staying = listed_bits(earlier, days, widths) + exception_bits(held[from..to], if_stayed, widths)
    moving = listed_bits(spell.source, days, widths)
      + exception_bits(held[from..to], expected[from..to], widths)
      + changes * widths.change_bits()
    saved.push(staying - moving)
  }

  saved
}

fn listed_bits(source: Source, days: Int, widths: Widths) -> Int {
  if source is :listed { days * widths.code } else { 0 }
}

fn exception_bits(held: [Code], expected: [Code], widths: Widths) -> Int {
  widths.exception_bits(exceptions.list(held, expected, widths))
}
