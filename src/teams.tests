import random
import ./forces { bits_with, teams_on, unpacked }
import ./helpers { add_absences, named_as, row_of }
import ./packed
import ./packer { pack }

// A cycle of early weeks and late weeks, which are written as e and l.
fn weeks_of(weeks: Str) -> Cycle {
  row_of(weeks.replace("e", "AAAAADD").replace("l", "BBBBBDD"))
}

fn has_no_events(row: Row) -> Bool { row == Row { spells: [row.spells[0]] } }

fn check_teams_are_found(shared: [Cycle], size: Size, days: Size) {
  found = unpacked(pack(teams_on(shared, size, days)))
  expect Set.of(found.rotations) == Set.of(shared.map(cycle => cycles.standard_form(cycle).0))
  expect found.rows.all(row => has_no_events(row))
}

test "a team is on its own rotation, even if a shorter one nearly fits" {
  weeks = ["eelleelleellleee", "leeeelellllllele", "eelelllllllelele", "leelleelleleleel"]
  check_teams_are_found(weeks.map(letters => weeks_of(letters)), 4, 896)
}

fn any_weeks(edit rng: random.Rng, count: Size) -> Text {
  List.filled_by(count, _ => if rng.chance(0.5) { "e" } else { "l" }).join("")
}

test "a hundred teams on similar rotations are each on their own" {
  var rng = random.new(1)
  check_teams_are_found(List.filled_by(100, _ => weeks_of(any_weeks(edit rng, 12))), 2, 1826)
}

// Rotations that differ from each other, or from a shorter one, in just a few weeks or days.
fn similar_cycles(edit rng: random.Rng) -> List<Cycle> {
  weeks = rng.between(1, 26)
  List.filled_by(rng.between(1, 30), _ => {
    short = any_weeks(edit rng, if rng.chance(0.5) { weeks } else { rng.between(1, 4) })
    var cycle = weeks_of(short.repeat(weeks)[..weeks])
    for _ in 0..rng.below(3) {
      start = rng.below(cycle.size)
      cycle[start..min(start + rng.between(1, 5), cycle.size)].fill(u32(rng.below(4)))
    }

    cycle
  })
}

test "officers who follow a rotation exactly are on it, unless it wouldn't pay" (seed: Int) {
  var rng = random.new(seed)
  (shared, size) = (similar_cycles(edit rng), rng.between(1, 4))
  days = shared[0].size * rng.between(2, 6) + rng.below(7)
  var given = teams_on(shared, size, days)

  // Some officers have leave or odd days, and the rule is about the rest.
  var exact = Map<List<Code>, List<Size>>()
  for officer, edit row in given.rows {
    if rng.chance(0.2) {
      add_absences(edit rng, named_as("EF", "D"), edit row)
    } else {
      exact.get_or_insert(cycles.standard_form(shared[officer / size]).0, []).push(officer)
    }
  }

  contents = packed.decode(pack(given))
  found = contents.plan
  for cycle, officers in exact {
    if found.rotations.has(cycle) {
      expect officers.all(officer => has_no_events(found.rows[officer]))
    } else {
      spent = officers.sum(at => bits_with(found.rows[at].spells, given.rows[at], contents))
      expect spent <= contents.widths.cycle_bits(cycle)
    }
  }
}
