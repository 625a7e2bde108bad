// Made-up forces, for the tests that pack a whole roster.
import random
import ./exceptions
import ./helpers { exchange_lines, labels_for }
import ./packed { Contents }
import ./plan { Cycle, Plan, Row, Spell }
import ./roster { Code, Roster }

pub fn unpacked(file: [u8]) -> Plan { packed.decode(file).plan }

// Rows hop between short cycles every few weeks, under heavy noise, so many changes are close
// calls.
pub fn restless(edit rng: random.Rng) -> Roster {
  shared: List<Cycle> =
    List.filled_by(3, _ => List.filled_by(rng.between(1, 9), _ => u32(rng.below(4))))
  days = rng.between(20, 250)
  var rows = List<List<Code>>()
  for _ in 0..5 {
    var row = List<Code>()
    while row.size < days {
      cycle = shared[rng.below(3)]
      for position in rng.below(9)..rng.between(9, 50) { row.push(cycle[position % cycle.size]) }
      for _ in 0..rng.below(4) { row.grow_by(rng.between(1, 4), u32(rng.below(6))) }
    }

    row.truncate(days)
    rows.push(row)
  }

  Roster { labels: labels_for(5, days), rows }
}

// Officers on a few short cycles, who hold one code or each other's lines for up to six weeks. So
// many streaks have close to 14 differing days, with expected ones among them.
pub fn seconded(edit rng: random.Rng) -> Roster {
  (officers, days) = (6, 200)
  shared: List<Cycle> =
    List.filled_by(3, _ => List.filled_by(rng.between(1, 4), _ => u32(rng.below(3))))
  var rows = List.filled(officers, List.filled(days, u32(0)))
  for edit row in rows { plan.repeat(shared[rng.below(3)], rng.below(4), edit row) }
  for _ in 0..rng.below(20) {
    (first, second) = (rng.below(officers), rng.below(officers))
    start = max(rng.between(-20, days - 1), 0)
    end = min(start + rng.between(1, 42), days)
    if rng.chance(0.5) {
      rows[first][start..end].fill(u32(rng.below(3)))
    } else {
      exchange_lines(edit rows, first, second, start, end)
    }
  }

  Roster { labels: labels_for(officers, days), rows }
}

// Each cycle has a team of `size`, whose lines are a week apart.
pub fn teams_on(shared: [Cycle], size: Size, days: Size) -> Roster {
  rows = List.filled_by(shared.size * size, officer => {
    var row = List.filled(days, u32(0))
    plan.repeat(shared[officer / size], 7 * (officer % size), edit row)
    row
  })

  Roster { labels: labels_for(rows.size, days), rows }
}

// The bits of a row that's divided like this, with every unexpected day left to its exceptions.
pub fn bits_with(spells: [Spell], held: [Code], contents: Contents) -> Int {
  var row = Row.of_spells(spells, held)
  row.exceptions = exceptions.list(held, row.expected(contents.plan.rotations), contents.widths)
  contents.widths.row_bits(row)
}
