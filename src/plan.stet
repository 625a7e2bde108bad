// A roster as it's stored: rotations that officers follow, and the days on which they don't.
part meaning

import ./roster { Code, Labels, Roster }

// The codes of a rotation, from its first day to its last.
pub type Cycle = List<Code> where it.size > 0

// One way to follow a rotation. On the roster's day 0, it's at position `offset` of the cycle.
pub data Track { rotation: Size, offset: Size }

// Where a spell's codes come from. They're listed for someone who follows no rotation.
pub type Source = rotation(Track) | listed

// The days from `start` up to, but not including, `end`.
pub data Spell { start: Size, end: Size, source: Source } where start < end

// One code that's held on each day from `start` up to `end`, whatever was expected.
pub data Exception { start: Size, end: Size, code: Code } where start < end

// On `day`, this officer and a later one hold each other's expected shifts.
pub data Swap { day: Size, partner: Size }

// One officer's days. Each list is in order of day, and the spells cover every day once.
pub data Row {
  spells: List<Spell>,
  listed: List<Code> = [],  // the codes of all the listed spells
  swaps: List<Swap> = [],
  exceptions: List<Exception> = [],
}

pub data Plan { labels: Labels, rotations: List<Cycle>, rows: List<Row> }

// Fills `out` by going round the cycle, from its position `first`.
pub fn repeat(cycle: Cycle, first: Size, edit out: [Code]) {
  claim every at, code in out { code == cycle[(first + at) % cycle.size] }

  var position = first % cycle.size, done = 0
  while done < out.size {
    invariant done == out.size or position == (first + done) % cycle.size
    invariant every at in 0..done { out[at] == cycle[(first + at) % cycle.size] }

    count = min(cycle.size - position, out.size - done)
    out[done..done + count].copy_from(cycle[position..position + count])
    done += count
    position = 0
  }
}

// Fills `out` with the track's codes for the days from `start` on.
pub fn Track.fill(self, rotations: [Cycle], start: Size, edit out: [Code]) {
  claim every at, code in out { code == @code_on(rotations, start + at) }

  repeat(rotations[@rotation], start + @offset, edit out)
}

// Returns a row that has these spells, and no swaps or exceptions yet.
pub fn Row.of_spells(take spells: List<Spell>, held: [Code]) -> Row {
  var listed = List<Code>()
  for spell in spells {
    if spell.source is :listed { listed.extend(held[spell.start..spell.end]) }
  }

  Row { spells, listed }
}

// Returns the code that the spells give for each day, before any swap or exception.
pub fn Row.expected(self, rotations: [Cycle]) -> List<Code> {
  claim if spells_are_in_order(@spells) {
    result.size == days_in(@spells)
      and every day, code in result { code == @expected_on(rotations, day) }
  }

  proof if spells_are_in_order(@spells) { spells_are_apart(@spells) }
  var codes = List<Code>(), used = 0
  for index, spell in @spells {
    invariant used == listed_days(@spells[..index])
    invariant if spells_are_in_order(@spells) {
      codes.size == days_in(@spells[..index])
        and every day, code in codes { code == @expected_on(rotations, day) }
    }

    prove if spells_are_in_order(@spells) {
      every day in spell.start..spell.end {
        @expected_on(rotations, day) == @code_in_spell(index, rotations, day)
      }
    }

    length = spell.end - spell.start
    match spell.source {
      :rotation(track) => {
        codes.grow_by(length, 0)
        track.fill(rotations, spell.start, edit codes[spell.start..])
      }
      :listed => {
        codes.extend(@listed[used..used + length])
        used += length
      }
    }
  }

  codes
}

// Exchanges the codes of each pair of officers that `rows` records a swap for.
pub fn apply_swaps(rows: [Row], edit codes: [List<Code>]) {
  for officer, row in rows {
    for Swap { day, partner } in row.swaps {
      (codes[officer][day], codes[partner][day]) = (codes[partner][day], codes[officer][day])
    }
  }
}

pub fn apply_exceptions(exceptions: [Exception], edit codes: [Code]) {
  for exception in exceptions { codes[exception.start..exception.end].fill(exception.code) }
}

// Spells come first, then swaps, and exceptions have the last word.
pub fn Plan.restore(self) -> Roster {
  var codes = @rows.map(row => row.expected(@rotations))
  apply_swaps(@rows, edit codes)
  for officer, row in @rows { apply_exceptions(row.exceptions, edit codes[officer]) }
  Roster { labels: @labels, rows: codes }
}
