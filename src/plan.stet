// A roster as it's stored: rotations that officers follow, and the days on which they don't.
import ./roster { Code, Labels, Roster }

// The codes of a rotation, from its first day to its last.
pub type Cycle = List<Code> where it.size > 0

// One way to follow a rotation. On the roster's day 0, it's at position `offset` of the cycle.
pub data Track { rotation: Size, offset: Size }

// Where a spell's codes come from. They're listed for someone who follows no rotation.
pub type Source = rotation(Track) | listed

// The days from `start` up to, but not including, `end`.
pub data Spell { start: Size, end: Size, source: Source } where start < end

// One code that's held on each day from `start` up to `end`, whatever was expected.
pub data Exception { start: Size, end: Size, code: Code } where start < end

pub spec fn exceptions_are_in_order(exceptions: [Exception], days: Int) -> Bool {
  (every exception in exceptions { exception.end <= days })
    and every later, exception in exceptions {
      every earlier in 0..later { exceptions[earlier].end <= exception.start }
    }
}

// On `day`, this officer and a later one hold each other's expected shifts.
pub data Swap { day: Size, partner: Size }

// Each of this officer's swaps is on a later day than the one before, and with a later officer.
pub spec fn swaps_are_in_order(swaps: [Swap], officer: Int, officers: Int, days: Int) -> Bool {
  (every swap in swaps { swap.day < days and officer < swap.partner < officers })
    and every later, swap in swaps {
      every earlier in 0..later { swaps[earlier].day < swap.day }
    }
}

pub spec fn is_in_a_swap(rows: [Row], officer: Int, day: Int) -> Bool {
  any first, row in rows {
    any swap in row.swaps {
      swap.day == day and (first == officer or swap.partner == officer)
    }
  }
}

// Two rows' swaps on the same day have no officer in common. With `swaps_are_in_order`, which
// allows a row only one swap a day, nobody is in two.
pub spec fn swaps_are_apart(rows: [Row]) -> Bool {
  every later, row in rows {
    every earlier in 0..later {
      every swap in row.swaps {
        every other in rows[earlier].swaps {
          if other.day == swap.day { other.partner != later and other.partner != swap.partner }
        }
      }
    }
  }
}

// One officer's days. Each list is in order of day, and the spells cover every day once.
pub data Row {
  spells: List<Spell>,
  listed: List<Code> = [],  // the codes of all the listed spells
  swaps: List<Swap> = [],
  exceptions: List<Exception> = [],
}

pub data Plan { labels: Labels, rotations: List<Cycle>, rows: List<Row> }

// Fills `out` by going round the cycle, from its position `first`.
pub fn repeat(cycle: Cycle, first: Size, edit out: [Code]) {
  var position = first % cycle.size, done = 0
  while done < out.size {
    count = min(cycle.size - position, out.size - done)
    out[done..done + count].copy_from(cycle[position..position + count])
    done += count
    position = 0
  }
}

// Fills `out` with the track's codes for the days from `start` on.
pub fn Track.fill(self, rotations: [Cycle], start: Size, edit out: [Code]) {
  repeat(rotations[@rotation], start + @offset, edit out)
}

// Returns a row that has these spells, and no swaps or exceptions yet.
pub fn Row.of_spells(take spells: List<Spell>, held: [Code]) -> Row {
  var listed = List<Code>()
  for spell in spells {
    if spell.source is :listed { listed.extend(held[spell.start..spell.end]) }
  }

  Row { spells, listed }
}

// Returns the code that the spells give for each day, before any swap or exception.
pub fn Row.expected(self, rotations: [Cycle]) -> List<Code> {
  var codes = List<Code>(), used = 0
  for spell in @spells {
    length = spell.end - spell.start
    match spell.source {
      :rotation(track) => {
        codes.grow_by(length, 0)
        track.fill(rotations, spell.start, edit codes[spell.start..])
      }
      :listed => {
        codes.extend(@listed[used..used + length])
        used += length
      }
    }
  }

  codes
}

// Exchanges the codes of each pair of officers that `rows` records a swap for.
pub fn apply_swaps(rows: [Row], edit codes: [List<Code>]) {
  for officer, row in rows {
    for Swap { day, partner } in row.swaps {
      (codes[officer][day], codes[partner][day]) = (codes[partner][day], codes[officer][day])
    }
  }
}

pub fn apply_exceptions(exceptions: [Exception], edit codes: [Code]) {
  for exception in exceptions { codes[exception.start..exception.end].fill(exception.code) }
}

// Spells come first, then swaps, and exceptions have the last word.
pub fn Plan.restore(self) -> Roster {
  var codes = @rows.map(row => row.expected(@rotations))
  apply_swaps(@rows, edit codes)
  for officer, row in @rows { apply_exceptions(row.exceptions, edit codes[officer]) }
  Roster { labels: @labels, rows: codes }
}
