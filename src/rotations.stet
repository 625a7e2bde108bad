// Settles on the rotations that the whole roster shares.
import parallel
import ./ballots { Ballot }
import ./cycles { Stretch }
import ./departures
import ./library { Library }
import ./naming { Named }
import ./plan { Cycle, Row, Source, Spell, Track }
import ./prices { Widths }
import ./roster { Code }
import ./spells
import ./streaks

// Days of one officer's row that voted for a cycle, starting at its position `offset`.
type Supporter { officer: Size, start: Size, end: Size, offset: Size }

type Proposal { cycle: Cycle, supporters: List<Supporter> }

// Takes the cycles that the rows propose, best supported first, and keeps each one that saves more
// bits than it takes to store. That leaves out a cycle that's only a kept one with a bad vote.
pub fn discover(
  held: [List<Code>],
  stretches: [List<Stretch>],
  widths: Widths,
  named: Named = Named {},
) -> Library {
  var kept = Library.of([], named)
  var on_trial = List<Cycle>()  // the kept cycles, and then the one that's proposed
  for proposal in gather(stretches) {
    on_trial.push(proposal.cycle)
    var owed = widths.cycle_bits(proposal.cycle)
    for Supporter { officer, start, end, offset } in proposal.supporters {
      owed -= saving(held[officer][start..end], kept, on_trial, offset, named, widths)
      if owed < 0 { break }
    }

    if owed < 0 { kept.add(proposal.cycle) } else { on_trial.truncate(kept.rotations.size) }
  }

  kept
}

fn gather(stretches_by_officer: [List<Stretch>]) -> List<Proposal> {
  var by_cycle = Map<List<Code>, List<Supporter>>()
  for officer, stretches in stretches_by_officer {
    for Stretch { start, end, cycle, offset } in stretches {
      by_cycle.get_or_insert(cycle, []).push(Supporter { officer, start, end, offset })
    }
  }

  var proposals = by_cycle.map((cycle, supporters) => Proposal { cycle, supporters })
  proposals.sort_by_int(proposal => -proposal.supporters.sum(days => days.end - days.start))
  proposals
}

// Returns the bits that these days save if they may follow the proposed cycle too.
fn saving(
  days: [Code],
  kept: Library,
  on_trial: [Cycle],
  offset: Size,
  named: Named,
  widths: Widths,
) -> Int {
  proposed = Stretch { start: 0, end: days.size, cycle: on_trial[kept.rotations.size], offset }
  var tracks = kept.rivals(days, proposed)
  without = spells.divide(days, on_trial, tracks, widths, named)
  tracks.push(Track { rotation: kept.rotations.size, offset })
  saved = without.cost - spells.divide(days, on_trial, tracks, widths, named).cost
  if without.spells.all(spell => spell.source is :listed) { return saved }

  // Leaving a kept rotation is charged as a change. Otherwise, in a short roster of many officers,
  // those who happen to share a couple of exceptions would get a rotation of their own.
  max(saved - widths.change_bits(), 0)
}

// Has everyone who follows a rotation vote on it together, which outvotes the leave that one
// officer took in the same weeks of each cycle. Rotations that nobody follows are left out.
pub fn revote(
  held: [List<Code>],
  rows: [Row],
  rotations: [Cycle],
  named: Named = Named {},
) -> List<Cycle> {
  var ballots = rotations.map(cycle => Ballot.new(cycle))
  for officer, row in rows {
    for spell in row.spells {
      :rotation(track) = spell.source else continue
      days = held[officer][spell.start..spell.end]
      first = spell.start + track.offset
      cast_working_days(days, first, rotations[track.rotation], named, edit ballots[track.rotation])
    }
  }

  var winners = Set<List<Code>>()
  for rotation in followed(rows, rotations.size) {
    winners.add(cycles.standard_form(ballots[rotation].winner()).0)
  }

  winners.keys().map(cycle => cycle)
}

// A streak that outlasts the cycle, such as the years before someone joined, says nothing about it,
// unless its code is all that the cycle has. Nor does a streak of an absence code.
fn cast_working_days(days: [Code], first: Size, cycle: Cycle, named: Named, edit ballot: Ballot) {
  var cast_from: Size = 0, day: Size = 0
  while day < days.size {
    end = streaks.end_of(days, day)
    outlasts = end - day > cycle.size and cycle.any(code => code != days[day])
    if outlasts or named.is_absence(days[day]) {
      ballot.cast(first + cast_from, days[cast_from..day])
      cast_from = end
    }

    day = end
  }

  ballot.cast(first + cast_from, days[cast_from..])
}

// Returns the rotations that some spell follows, the most followed first.
fn followed(rows: [Row], rotation_count: Size) -> List<Size> {
  var days = List.filled(rotation_count, 0)
  for row in rows {
    for spell in row.spells {
      if spell.source is :rotation(track) { days[track.rotation] += spell.end - spell.start }
    }
  }

  var order = List<Size>()
  for rotation, count in days {
    if count > 0 { order.push(rotation) }
  }

  order.sorted_by(rotation => -days[rotation])
}

// Returns the rotations that are followed, the most followed first, and renumbers the rows to suit.
pub fn keep_followed(edit rows: [Row], rotations: [Cycle]) -> List<Cycle> {
  claim result.size <= rotations.size
  claim every officer, row in rows {
    every days: Size {
      if (old rows)[officer].is_divided(days) { row.is_divided(days) }
    }
  }

  order = followed(rows, rotations.size)
  var numbers = List<Size>.filled(rotations.size, 0)
  for number, rotation in order { numbers[rotation] = number }
  for edit row in rows {
    for edit spell in row.spells {
      if edit spell.source is :rotation(track) { track.rotation = numbers[track.rotation] }
    }
  }

  order.map(rotation => rotations[rotation])
}

// Returns the rotations that save these rows more bits than they take to store.
pub fn paying(
  held: [List<Code>],
  rows: [Row],
  rotations: [Cycle],
  named: Named,
  widths: Widths,
) -> List<Cycle> {
  claim result.size <= rotations.size

  savings_by_officer = parallel.filled_by(rows.size, officer => {
    savings_by_rotation(held[officer], rows[officer].spells, rotations, named, widths)
  })

  var saved = List.filled(rotations.size, 0), kept = List<Cycle>()
  for savings in savings_by_officer {
    for rotation, bits in savings { saved[rotation] += bits }
  }

  for rotation, cycle in rotations {
    if saved[rotation] > widths.cycle_bits(cycle) { kept.push(cycle) }
  }

  kept
}

// Returns the bits that a row saves by each rotation that it follows, over never moving to it.
fn savings_by_rotation(
  held: [Code],
  row: [Spell],
  rotations: [Cycle],
  named: Named,
  widths: Widths,
) -> Map<Size, Int> {
  bits = row_bits(held, row, rotations, named, widths)
  var saved = Map<Size, Int>()
  for spell in row {
    if spell.source is :rotation(Track { rotation, .. }) and not saved.has(rotation) {
      saved[rotation] = row_bits(held, avoiding(rotation, row), rotations, named, widths) - bits
    }
  }

  saved
}

// Each spell on the rotation stays on the source before it, or is listed if there's none.
fn avoiding(rotation: Size, row: [Spell]) -> List<Spell> {
  var source = Source.listed
  plan.with_sources(row, spell => {
    is_avoided = spell.source is :rotation(track) and track.rotation == rotation
    if not is_avoided { source = spell.source }
    source
  })
}

// The bits of a row that's divided like this, if none of its exceptions are paired.
pub fn row_bits(
  held: [Code],
  division: [Spell],
  rotations: [Cycle],
  named: Named,
  widths: Widths,
) -> Int {
  var row = Row.of_spells(division, held)
  departures.record(held, row.expected(rotations), named, widths, edit row)
  widths.row_bits(row)
}
