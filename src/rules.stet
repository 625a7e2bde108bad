// The rules of a packed roster, as claims state them. None of this is built, and it shares no
// code with the packer or the audit, apart from looking up a code's role.
part price_model, proofs/rules

import ./naming { Named }
import ./plan { Cycle, Plan, Row, Source, Span }
import ./prices { Widths }
import ./roster { Code, Labels, Roster }
import ./spellings { Aliases }

// What every saved file keeps. meaning.stet says what it is for a plan to describe a roster.
pub spec fn are_kept(given: Roster, stored: Plan, widths: Widths) -> Bool {
  stored.is_whole()
    and stored.describes(given)
    and has_only_real_swaps(given.rows, stored)
    and has_no_swap_in_a_posting(given.rows, stored)
    and plan.swaps_are_apart(stored.rows)
    and has_only_worthwhile_changes(given.rows, stored, widths)
    and has_no_absence_in_a_rotation(stored)
    and has_no_absence_in_a_swap(given.rows, stored)
}

// Swaps.

// The two officers of each swap hold each other's expected shifts that day, and those differ.
pub spec fn has_only_real_swaps(held: [List<Code>], stored: Plan) -> Bool {
  every officer, row in stored.rows {
    every swap in row.swaps { is_real_swap(officer, swap.partner, swap.day, held, stored) }
  }
}

pub spec fn is_real_swap(
  first: Int,
  second: Int,
  day: Int,
  held: [List<Code>],
  stored: Plan,
) -> Bool {
  0 <= first < second < min(held.size, stored.rows.size)
    and 0 <= day < min(held[first].size, held[second].size)
    and held[first][day] == stored.rows[second].expected_on(stored.rotations, day)
    and held[second][day] == stored.rows[first].expected_on(stored.rotations, day)
    and held[first][day] != held[second][day]
}

pub spec fn has_no_swap_in_a_posting(held: [List<Code>], stored: Plan) -> Bool {
  every officer, row in stored.rows {
    every swap in row.swaps {
      not is_posted(officer, swap.day, held, stored)
        and not is_posted(swap.partner, swap.day, held, stored)
    }
  }
}

// Of any two officers who could be paired on a day, with neither on a posting, at least one is in a
// swap. The audit doesn't ask for this, since a file with a swap missed would still keep the rules.
pub spec fn has_every_swap(held: [List<Code>], stored: Plan) -> Bool {
  every day in 0..stored.labels.days.size {
    every first in 0..held.size {
      every second in 0..held.size {
        if is_real_swap(first, second, day, held, stored)
            and not is_posted(first, day, held, stored)
            and not is_posted(second, day, held, stored) {
          plan.is_in_a_swap(stored.rows, first, day) or plan.is_in_a_swap(stored.rows, second, day)
        }
      }
    }
  }
}

// Postings.

// A posting is a streak with more than 14 days that differ from what the spells expect.
pub spec fn is_in_posting(held: [Code], expected: [Code], day: Int) -> Bool {
  misses(held, expected, start_of_streak(held, day), end_of_streak(held, day)) > 14
}

pub spec fn is_posted(officer: Int, day: Int, held: [List<Code>], stored: Plan) -> Bool {
  if not 0 <= officer < min(held.size, stored.rows.size) { return false }
  expected = expected_codes(stored.rows[officer], stored.rotations, held[officer].size)
  is_in_posting(held[officer], expected, day)
}

pub spec fn start_of_streak(held: [Code], day: Int) -> Int {
  decreases day
  claim result <= day and if day >= 0 { result >= 0 }

  if is_between_streaks(held, day) { day } else { start_of_streak(held, day - 1) }
}

pub spec fn end_of_streak(held: [Code], day: Int) -> Int {
  decreases held.size - day
  claim day < result and if 0 <= day < held.size { result <= held.size }

  if is_between_streaks(held, day + 1) { day + 1 } else { end_of_streak(held, day + 1) }
}

pub spec fn is_between_streaks(held: [Code], day: Int) -> Bool {
  day <= 0 or day >= held.size or held[day - 1] != held[day]
}

pub spec fn misses(held: [Code], expected: [Code], start: Int, end: Int) -> Int {
  range_list(start, end).count(day => held.get(day) != expected.get(day))
}

pub spec fn expected_codes(row: Row, rotations: [Cycle], days: Int) -> [Code] {
  range_list(0, days).map(day => row.expected_on(rotations, day))
}

// Changes of rotation.

// Every change saves bits. price_model.stet says what each part of a row costs.
pub spec fn has_only_worthwhile_changes(held: [List<Code>], stored: Plan, widths: Widths) -> Bool {
  held.size == stored.rows.size and every officer, row in stored.rows {
    every index in 1..row.spells.size {
      saving(held[officer], row, index, stored.rotations, stored.named, widths) > 0
    }
  }
}

// The bits that the row saves by the change to this spell. It's compared with the same row staying
// on the earlier spell's source, with both of them listing their absences and exceptions.
pub spec fn saving(
  held: [Code],
  row: Row,
  index: Int,
  rotations: [Cycle],
  named: Named,
  widths: Widths,
) -> Int {
  if not 1 <= index < row.spells.size { return 0 }
  spell = row.spells[index]
  earlier = row.spells[index - 1].source
  goes_back = index + 1 < row.spells.size and row.spells[index + 1].source == earlier
  change_bits = event_bits(widths) + widths.flag + widths.source
  staying = departure_bits(held, codes_if_stayed(held, row, index, rotations), named, widths)
    + listed_bits(earlier, spell.end - spell.start, widths)
  moving = departure_bits(held, expected_codes(row, rotations, held.size), named, widths)
    + listed_bits(spell.source, spell.end - spell.start, widths)
    + if goes_back { 2 * change_bits } else { change_bits }
  staying - moving
}

pub spec fn codes_if_stayed(held: [Code], row: Row, index: Int, rotations: [Cycle]) -> [Code] {
  if not 1 <= index < row.spells.size { return [] }
  range_list(0, held.size).map(day => {
    if not row.spells[index].start <= day < row.spells[index].end {
      row.expected_on(rotations, day)
    } else if row.spells[index - 1].source is :rotation(track) {
      track.code_on(rotations, day)
    } else {
      held.get(day) else 0
    }
  })
}

// Absences.

// The days begin and end with the same absence code, and hold only that code and rest codes.
pub spec fn is_absent(start: Int, end: Int, held: [Code], named: Named) -> Bool {
  0 <= start < end <= held.size
    and named.is_absence(held[start])
    and held[end - 1] == held[start]
    and every day in start..end { held[day] == held[start] or named.is_rest(held[day]) }
}

// An absence is such a stretch that can't be made longer.
pub spec fn is_absence(start: Int, end: Int, held: [Code], named: Named) -> Bool {
  is_absent(start, end, held, named) and every from in 0..start + 1 {
    every to in end..held.size + 1 {
      if is_absent(from, to, held, named) { from == start and to == end }
    }
  }
}

// These go by the codes' text, and not by the roles that the packer looks up.
pub spec fn has_no_absence_in_a_rotation(stored: Plan) -> Bool {
  every cycle in stored.rotations {
    every code in cycle { not is_named_absence(code, stored) }
  }
}

pub spec fn has_no_absence_in_a_swap(held: [List<Code>], stored: Plan) -> Bool {
  every officer, row in stored.rows {
    every swap in row.swaps {
      not holds_absence_code(officer, swap.day, held, stored)
        and not holds_absence_code(swap.partner, swap.day, held, stored)
    }
  }
}

pub spec fn holds_absence_code(officer: Int, day: Int, held: [List<Code>], stored: Plan) -> Bool {
  0 <= officer < held.size
    and 0 <= day < held[officer].size
    and is_named_absence(held[officer][day], stored)
}

pub spec fn is_named_absence(code: Code, stored: Plan) -> Bool {
  code < stored.labels.codes.size and stored.named.absence.has(stored.labels.codes[code])
}

// Spellings.

// `unified` is the typed roster with each spelling's code in its place, and nothing else changed.
pub spec fn is_unified(typed: Roster, aliases: Aliases, unified: Roster) -> Bool {
  unified.labels == Labels { ..typed.labels, codes: unified.labels.codes }
    and typed.is_whole()
    and unified.is_whole()
    and every officer, row in typed.rows {
      every day, code in row {
        text = typed.labels.codes[code]
        unified.labels.codes[unified.rows[officer][day]] == (aliases.get(text) else text)
      }
    }
}
