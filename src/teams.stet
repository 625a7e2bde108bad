// Puts officers who follow a rotation exactly on it, wherever the search has missed it.
//
// The search judges a cycle for one row at a time, and by estimates. So it may settle for a shorter
// or a similar one with a few exceptions, though the exact one would pay for its whole team.
import parallel
import ./cycles { Stretch }
import ./naming { Named }
import ./plan { Cycle, Row, Spell, Track }
import ./prices { Widths }
import ./roster { Code, Roster }
import ./rotations

// An officer who is at position `offset` of their team's cycle on the first day.
type Member { officer: Size, offset: Size }

// The officers who hold the codes of `cycle` on all of the days, and go round it at least twice.
pub type Team { cycle: Cycle, days: Size, members: List<Member> }

pub fn find(given: Roster, max_length: Int, named: Named) -> List<Team> {
  forms = parallel.map(given.rows, row => exact_cycle(row, max_length))
  var by_cycle = Map<List<Code>, List<Member>>()
  for officer, form in forms {
    (cycle, offset) = form else continue
    if cycle.any(code => named.is_absence(code)) { continue }
    by_cycle.get_or_insert(cycle, []).push(Member { officer, offset })
  }

  by_cycle.map((cycle, members) => Team { cycle, days: given.labels.days.size, members })
}

// Returns the standard form of the shortest cycle that the row goes round exactly, and its offset.
fn exact_cycle(held: [Code], max_length: Int) -> (Cycle, Size)? {
  for length in 1..=min(max_length, held.size / 2) {
    if held[length..] == held[..held.size - length] {
      return cycles.standard_form(copy held[..length])
    }
  }

  none
}

// Has each member tried on the team's cycle, whenever that's among the rotations.
pub fn Team.add_stretches(self, edit stretches: [List<Stretch>]) {
  for Member { officer, offset } in @members {
    stretches[officer].insert(0, Stretch { start: 0, end: @days, cycle: @cycle, offset })
  }
}

// Takes out and returns the teams whose cycle would save more bits than it takes to store.
pub fn take_paying(
  edit waiting: List<Team>,
  held: [List<Code>],
  rows: [Row],
  known: [Cycle],
  named: Named,
  widths: Widths,
) -> List<Team> {
  claim waiting.size + result.size == (old waiting).size

  spell_counts = count_spells(rows)
  savings = parallel.map(waiting, team => {
    var saved = -widths.cycle_bits(team.cycle)
    for Member { officer, .. } in team.members {
      saved += rotations.row_bits(held[officer], rows[officer].spells, known, named, widths)
    }

    // A rotation that nobody else follows would no longer be needed.
    for rotation, count in count_spells(team.members.map(member => copy rows[member.officer])) {
      if spell_counts.get(rotation) == count { saved += widths.cycle_bits(known[rotation]) }
    }

    saved
  })

  var paying = List<Team>()
  for index, team in take replace(edit waiting, []) {
    if savings[index] > 0 { paying.push(team) } else { waiting.push(team) }
  }

  paying
}

// Returns how many spells there are on each rotation.
fn count_spells(rows: [Row]) -> Map<Size, Int> {
  var counts = Map<Size, Int>()
  for row in rows {
    for spell in row.spells {
      if spell.source is :rotation(track) { counts.increment(track.rotation) }
    }
  }

  counts
}

// Adds the team's cycle to the rotations, and puts each member on it throughout.
pub fn Team.seat(self, edit rows: [Row], edit known: List<Cycle>) {
  for Member { officer, offset } in @members {
    track = Track { rotation: known.size, offset }
    rows[officer] = Row { spells: [Spell { start: 0, end: @days, source: :rotation(track) }] }
  }

  known.push(@cycle)
}
