import random
import ./helpers { cycles_of, on_rotation, row_of }
import ./plan { Row }

// A single day costs 11 bits, and a change 12.
const widths = Widths { block: 5, code: 3, source: 4 }

const tracks = [
  Track { rotation: 0, offset: 0 },
  Track { rotation: 0, offset: 1 },
  Track { rotation: 1, offset: 0 },
]

fn spells_of(letters: Str) -> List<Spell> {
  divide(row_of(letters), cycles_of(["AB", "CCDD"]), tracks, widths).spells
}

test "a move to another rotation or offset starts a spell" {
  expect spells_of("ABABABABCCDDCCDD") == [on_rotation(0, 8, 0, 0), on_rotation(8, 16, 1, 0)]
  expect spells_of("ABABABABBABABABABA") == [on_rotation(0, 8, 0, 0), on_rotation(8, 18, 0, 1)]
  expect spells_of("") == []
}

test "leave and a few odd days don't" {
  expect spells_of("ABABABFFFFFFFFFFFFABABAB") == [on_rotation(0, 24, 0, 0)]
  expect spells_of("ABABABABABBABAABABABABAB") == [on_rotation(0, 24, 0, 0)]
}

test "days that follow nothing are listed" {
  expect spells_of("ABABABABABABFEDFECEFDE")
    == [on_rotation(0, 12, 0, 0), Spell { start: 12, end: 22, source: :listed }]
}

// What the row costs once it's really been built.
fn real_cost(held: [Code], spells: [Spell], rotations: [Cycle], prices: Widths) -> Int {
  var row = Row.of_spells(spells, held)
  row.exceptions = exceptions.list(held, row.expected(rotations), prices)
  prices.row_bits(row) + (spells.size - 1) * prices.change_bits()
}

// Tries every source on every day.
fn least_cost(held: [Code], rotations: [Cycle], sources: [Source], prices: Widths) -> Int {
  var least = Int.max_value()
  for choice in 0..sources.size.pow(held.size) {
    var spells = List<Spell>()
    for day in 0..held.size {
      source = sources[choice / sources.size.pow(day) % sources.size]
      if edit spells.last() is some(spell) and spell.source == source {
        spell.end = day + 1
      } else {
        spells.push(Spell { start: day, end: day + 1, source })
      }
    }

    least = min(least, real_cost(held, spells, rotations, prices))
  }

  least
}

// Changes are so cheap here that they pay within a few days.
test "no division is cheaper than the one that's found" {
  var rng = random.new(each(0..60))
  cheap = Widths { block: 0, code: rng.between(1, 12), source: rng.below(2) }
  rotations: List<Cycle> = List.filled_by(2, _ => List.filled_by(3, _ => u32(rng.below(3))))
  held = List.filled_by(7, _ => u32(rng.below(3)))
  found = divide(held, rotations, tracks[1..], cheap)
  sources: List<Source> = [:listed, :rotation(tracks[1]), :rotation(tracks[2])]
  expect found.cost == least_cost(held, rotations, sources, cheap)
  expect found.cost == real_cost(held, found.spells, rotations, cheap)
}
