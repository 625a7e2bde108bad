import random
import ./departures
import ./helpers { add_absences, cycles_of, named_as, on_rotation, row_of }
import ./plan { Row }
import ./streaks

// A single day costs 11 bits, and a change 12.
const widths = Widths { block: 5, code: 3, source: 4 }

const tracks = [
  Track { rotation: 0, offset: 0 },
  Track { rotation: 0, offset: 1 },
  Track { rotation: 1, offset: 0 },
]

fn spells_of(letters: Str) -> List<Spell> {
  divide(row_of(letters), cycles_of(["AB", "CCDD"]), tracks, widths).spells
}

test "a move to another rotation or offset starts a spell" {
  expect spells_of("ABABABABCCDDCCDD") == [on_rotation(0, 8, 0, 0), on_rotation(8, 16, 1, 0)]
  expect spells_of("ABABABABBABABABABA") == [on_rotation(0, 8, 0, 0), on_rotation(8, 18, 0, 1)]
  expect spells_of("") == []
}

test "leave and a few odd days don't" {
  expect spells_of("ABABABFFFFFFFFFFFFABABAB") == [on_rotation(0, 24, 0, 0)]
  expect spells_of("ABABABABABBABAABABABABAB") == [on_rotation(0, 24, 0, 0)]
}

test "days that follow nothing are listed" {
  expect spells_of("ABABABABABABFEDFECEFDE")
    == [on_rotation(0, 12, 0, 0), Spell { start: 12, end: 22, source: :listed }]
}

// What the row costs once it's really been built.
fn real_cost(
  held: [Code],
  spells: [Spell],
  rotations: [Cycle],
  prices: Widths,
  named: Named = Named {},
) -> Int {
  var row = Row.of_spells(spells, held)
  departures.record(held, row.expected(rotations), named, prices, edit row)
  prices.row_bits(row) + (spells.size - 1) * prices.change_bits()
}

// Tries every source on every day.
fn least_cost(
  held: [Code],
  rotations: [Cycle],
  sources: [Source],
  prices: Widths,
  named: Named = Named {},
) -> Int {
  var least = Int.max_value()
  for choice in 0..sources.size.pow(held.size) {
    var spells = List<Spell>()
    for day in 0..held.size {
      source = sources[choice / sources.size.pow(day) % sources.size]
      if edit spells.last() is some(spell) and spell.source == source {
        spell.end = day + 1
      } else {
        spells.push(Spell { start: day, end: day + 1, source })
      }
    }

    least = min(least, real_cost(held, spells, rotations, prices, named))
  }

  least
}

// Changes are so cheap here that they pay within a few days.
test "no division is cheaper than the one that's found" {
  var rng = random.new(each(0..60))
  cheap = Widths { block: 0, code: rng.between(1, 12), source: rng.below(2) }
  rotations: List<Cycle> = List.filled_by(2, _ => List.filled_by(3, _ => u32(rng.below(3))))
  held = List.filled_by(7, _ => u32(rng.below(3)))
  found = divide(held, rotations, tracks[1..], cheap)
  sources: List<Source> = [:listed, :rotation(tracks[1]), :rotation(tracks[2])]
  expect found.cost == least_cost(held, rotations, sources, cheap)
  expect found.cost == real_cost(held, found.spells, rotations, cheap)
}

// Code 1 is a rest code, and 2 is an absence code, which is on no rotation.
test "nor is one cheaper where absences can be stored once" {
  var rng = random.new(each(0..60))
  named = named_as("C", "B")
  cheap = Widths { block: 0, code: rng.between(4, 12), source: rng.below(2), flag: 1 }
  rotations: List<Cycle> = List.filled_by(2, _ => List.filled_by(3, _ => u32(rng.below(2))))
  held = List.filled_by(7, _ => if rng.chance(0.1) { u32(0) } else { u32(rng.between(1, 2)) })
  found = divide(held, rotations, tracks[1..], cheap, named)
  sources: List<Source> = [:listed, :rotation(tracks[1]), :rotation(tracks[2])]
  expect found.cost == least_cost(held, rotations, sources, cheap, named)
  expect found.cost == real_cost(held, found.spells, rotations, cheap, named)
}

test "a long row with absences costs just what the search says" (seed: Int) {
  var rng = random.new(seed)
  named = named_as("EF", "CD")
  rotations: List<Cycle> = List.filled_by(3, _ => List.filled_by(9, _ => u32(rng.below(4))))
  tried = List.filled_by(6, i => Track { rotation: i % 3, offset: i })
  var held = List.filled(300, u32(0))
  for start in 0..300 by 40 {
    tried[rng.below(6)].fill(rotations, start, edit held[start..])
  }

  add_absences(edit rng, named, edit held)
  flagged = Widths { ..widths, flag: 1 }
  found = divide(held, rotations, tried, flagged, named)
  expect found.cost == real_cost(held, found.spells, rotations, flagged, named)
}

test "a row may change inside an absence" {
  held = row_of("ABAB" + "FB".repeat(8) + "FFDD".repeat(6) + "CCDD")
  found = divide(held, cycles_of(["AB", "CCDD"]), tracks, widths, named_as("F", "BD")).spells
  expect found == [on_rotation(0, 20, 0, 0), on_rotation(20, 48, 1, 0)]
}

// The same search, a track at a time, for the cost alone.
fn plain_cost(held: [Code], rotations: [Cycle], tried: [Track], prices: Widths) -> Int {
  var costs = List.filled(tried.size, 0), before_streak = List.filled(tried.size, 0), listed = 0
  for day, code in held {
    start = streaks.start_of(held, day)
    ends_run = day > start and streaks.end_of(held, day) == day + 1
    changed = min(listed, costs.min() else listed) + change_cost(prices)
    listed = min(listed, changed) + prices.code
    for index, track in tried {
      cycle = rotations[track.rotation]
      edit cost = costs[index]
      cost = min(cost, changed)
      if day == start { before_streak[index] = cost }
      if cycle[(day + track.offset) % cycle.size] != code { cost += prices.single_bits() }
      if ends_run {
        cost = min(cost, before_streak[index] + prices.run_bits(day + 1 - start))
      }
    }
  }

  min(listed, costs.min() else listed)
}

test "the vector search agrees with a plain one, on longer rows and more tracks" {
  var rng = random.new(each(0..5))
  rotations: List<Cycle> =
    List.filled_by(3, i => List.filled_by([1, 9, 70][i], _ => u32(rng.below(3))))
  tried = List.filled_by(each(0, 1, 4, 5, 11), i => {
    Track { rotation: i % 3, offset: rng.below(rotations[i % 3].size) }
  })

  var held = List.filled(each(63, 64, 65, 300), u32(4))
  for start in 0..held.size by 25 {
    if rng.choice(tried) is some(track) { track.fill(rotations, start, edit held[start..]) }
    odd = start + rng.below(min(25, held.size - start))
    held[odd..min(odd + rng.below(6), held.size)].fill(u32(rng.below(4)))
  }

  found = divide(held, rotations, tried, widths)
  expect found.cost == plain_cost(held, rotations, tried, widths)
  expect found.cost == real_cost(held, found.spells, rotations, widths)
}
