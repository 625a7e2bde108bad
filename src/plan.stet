// A roster as it's stored: rotations that officers follow, and the days on which they don't.
part meaning

import ./naming { Named }
import ./roster { Code, Labels, Roster }

// The codes of a rotation, from its first day to its last.
pub type Cycle = List<Code> where it.size > 0

// One way to follow a rotation. On the roster's day 0, it's at position `offset` of the cycle.
pub data Track { rotation: Size, offset: Size }

// Where a spell's codes come from. They're listed for someone who follows no rotation.
pub type Source = rotation(Track) | listed

// The days from `start` up to, but not including, `end`.
pub data Spell { start: Size, end: Size, source: Source } where start < end

// One code for the days from `start` up to `end`. The list that it's in says what that means.
pub data Span { start: Size, end: Size, code: Code } where start < end

// On `day`, this officer and a later one hold each other's expected shifts.
pub data Swap { day: Size, partner: Size }

// One officer's days. Each list is in order of day, and the spells cover every day once.
pub data Row {
  spells: List<Spell>,
  listed: List<Code> = [],  // the codes of all the listed spells
  swaps: List<Swap> = [],
  absences: List<Span> = [],    // those that are stored once: the code skips any expected rest days
  exceptions: List<Span> = [],  // the code is held on each day, whatever was expected
}

pub data Plan { labels: Labels, rotations: List<Cycle>, rows: List<Row>, named: Named = Named {} }

// Fills `out` by going round the cycle, from its position `first`.
pub fn repeat(cycle: Cycle, first: Size, edit out: [Code]) {
  claim never panics
  claim every at, code in out { code == cycle[(first + at) % cycle.size] }

  var position = first % cycle.size, done = 0
  while done < out.size {
    invariant done == out.size or position == (first + done) % cycle.size

    count = min(cycle.size - position, out.size - done)
    out[done..done + count].copy_from(cycle[position..position + count])
    done += count
    position = 0
  }
}

// Fills `out` with the track's codes for the days from `start` on.
pub fn Track.fill(self, rotations: [Cycle], start: Size, edit out: [Code]) {
  claim every at, code in out { code == @code_on(rotations, start + at) }

  repeat(rotations[@rotation], start + @offset, edit out)
}

// Returns the spells with a new source for each, and equal neighbors joined. `source_for` is asked
// about them in order.
pub fn with_sources(spells: [Spell], source_for: fn(Spell) -> Source) -> List<Spell> {
  claim if spells_are_in_order(spells) { spells_cover(result, days_in(spells)) }

  var joined = List<Spell>()
  for spell in spells {
    source = source_for(spell)
    if edit joined.last() is some(last) and last.source == source {
      last.end = spell.end
    } else {
      joined.push(Spell { ..spell, source })
    }
  }

  joined
}

// Returns a row that has these spells, and no swaps or exceptions yet.
pub fn Row.of_spells(take spells: List<Spell>, held: [Code]) -> Row {
  var listed = List<Code>()
  for spell in spells {
    if spell.source is :listed { listed.extend(held[spell.start..spell.end]) }
  }

  Row { spells, listed }
}

// Returns the code that the spells give for each day, before any swap or exception.
pub fn Row.expected(self, rotations: [Cycle]) -> List<Code> {
  claim if spells_are_in_order(@spells) {
    result.size == days_in(@spells)
      and every day, code in result { code == @expected_on(rotations, day) }
  }

  proof if spells_are_in_order(@spells) { spells_are_apart(@spells) }
  var codes = List<Code>(), used = 0
  for index, spell in @spells {
    invariant used == listed_days(@spells[..index])
    invariant if spells_are_in_order(@spells) {
      codes.size == days_in(@spells[..index])
        and every day, code in codes { code == @expected_on(rotations, day) }
    }

    prove if spells_are_in_order(@spells) {
      every day in spell.start..spell.end {
        @expected_on(rotations, day) == @code_in_spell(index, rotations, day)
      }
    }

    length = spell.end - spell.start
    match spell.source {
      :rotation(track) => {
        codes.grow_by(length, 0)
        track.fill(rotations, spell.start, edit codes[spell.start..])
      }
      :listed => {
        codes.extend(@listed[used..used + length])
        used += length
      }
    }
  }

  codes
}

spec fn has_room_for_swaps(rows: [Row], codes: [List<Code>]) -> Bool {
  rows.size == codes.size and every officer, row in rows {
    codes[officer].size == codes[0].size
      and swaps_are_in_order(row.swaps, officer, rows.size, codes[0].size)
  }
}

// The swaps of the rows before `next_row` have been made, and so have its first `done`.
pub spec fn are_swapped(
  rows: [Row],
  next_row: Int,
  done: Int,
  before: [List<Code>],
  after: [List<Code>],
) -> Bool {
  (every first, row in rows {
    every index, swap in row.swaps {
      if first < next_row or (first == next_row and index < done) {
        code_at(after, first, swap.day) == code_at(before, swap.partner, swap.day)
          and code_at(after, swap.partner, swap.day) == code_at(before, first, swap.day)
      } else {
        code_at(after, first, swap.day) == code_at(before, first, swap.day)
          and code_at(after, swap.partner, swap.day) == code_at(before, swap.partner, swap.day)
      }
    }
  })
    and every officer, codes in after {
      every day, code in codes {
        is_in_a_swap(rows, officer, day) or code == code_at(before, officer, day)
      }
    }
}

spec fn are_below(rows: [List<Code>], limit: Int) -> Bool {
  every row in rows {
    every code in row { code < limit }
  }
}

spec fn code_at(codes: [List<Code>], officer: Int, day: Int) -> Code {
  if 0 <= officer < codes.size and 0 <= day < codes[officer].size { codes[officer][day] } else { 0 }
}

// Exchanges the codes of each pair of officers that `rows` records a swap for.
pub fn apply_swaps(rows: [Row], edit codes: [List<Code>]) {
  proved require has_room_for_swaps(rows, codes)

  claim never panics
  claim every officer, row in codes { row.size == (old codes)[officer].size }
  claim every limit: Size {
    if are_below(old codes, limit) { are_below(codes, limit) }
  }

  claim if swaps_are_apart(rows) { are_swapped(rows, rows.size, 0, old codes, codes) }

  for officer, row in rows {
    invariant if swaps_are_apart(rows) { are_swapped(rows, officer, 0, old codes, codes) }

    for done, Swap { day, partner } in row.swaps {
      invariant if swaps_are_apart(rows) { are_swapped(rows, officer, done, old codes, codes) }

      (codes[officer][day], codes[partner][day]) = (codes[partner][day], codes[officer][day])
    }
  }
}

pub spec fn are_laid(absences: [Span], named: Named, before: [Code], after: [Code]) -> Bool {
  after.size == before.size
    and every day, code in after { is_laid(absences, named, day, before[day], code) }
}

// Puts each absence's code on those of its days that don't have a rest code.
pub fn apply_absences(absences: [Span], named: Named, edit codes: [Code]) {
  proved require spans_are_in_order(absences, codes.size)

  claim never panics
  claim are_laid(absences, named, old codes, codes)
  claim every limit: Size {
    if (every code in old codes { code < limit })
        and every absence in absences { absence.code < limit } {
      every code in codes { code < limit }
    }
  }

  for absence in absences {
    for day in absence.start..absence.end {
      if not named.is_rest(codes[day]) { codes[day] = absence.code }
    }
  }
}

pub spec fn are_filled(spans: [Span], before: [Code], after: [Code]) -> Bool {
  after.size == before.size
    and spans_are_in_order(spans, after.size)
    and (every day, code in after { is_in_a_span(spans, day) or code == before[day] })
    and every span in spans {
      every day in span.start..span.end { after[day] == span.code }
    }
}

// Puts each span's code on all of its days.
pub fn fill_spans(spans: [Span], edit codes: [Code]) {
  proved require spans_are_in_order(spans, codes.size)

  claim never panics
  claim are_filled(spans, old codes, codes)

  for span in spans { codes[span.start..span.end].fill(span.code) }
}

// Spells come first, then swaps, then absences, and exceptions have the last word.
pub fn Plan.restore(self) -> Roster {
  proved require @is_whole()

  claim never panics
  claim result.labels == @labels and result.is_whole()
  claim if swaps_are_apart(@rows) { @describes(result) }

  var codes = @rows.map(row => row.expected(@rotations))
  prove every row in codes { row.size == @labels.days.size }
  prove are_below(codes, @labels.codes.size)
  apply_swaps(@rows, edit codes)
  spec swapped = codes
  for officer, row in @rows {
    invariant are_below(codes, @labels.codes.size) and codes.size == swapped.size
    invariant every later in officer..codes.size { codes[later] == swapped[later] }
    invariant every done in 0..officer {
      are_laid(@rows[done].absences, @named, swapped[done], codes[done])
    }

    apply_absences(row.absences, @named, edit codes[officer])
  }

  spec laid = codes
  prove are_below(laid, @labels.codes.size)
  for officer, row in @rows {
    invariant every later in officer..codes.size { codes[later] == laid[later] }
    invariant every done in 0..officer {
      are_filled(@rows[done].exceptions, laid[done], codes[done])
    }

    fill_spans(row.exceptions, edit codes[officer])
  }

  prove are_below(codes, @labels.codes.size)
  Roster { labels: @labels, rows: codes }
}
