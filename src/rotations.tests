import random
import ./forces { bits_with, restless }
import ./helpers { cycles_of, labels_for, named_as, on_rotation, roster_of, row_of }
import ./packed { Contents }
import ./packer { pack }
import ./roster { Roster }

const widths = Widths { block: 5, code: 3, source: 6 }

fn discovered(held: [List<Code>]) -> List<Cycle> {
  discover(held, held.map(row => cycles.find(row, 371, widths)), widths).rotations
}

test "the best supported cycle comes first, and a near miss of it isn't kept" {
  held = [
    row_of("AAAAADD".repeat(20)),
    row_of("AABBCCDDDD".repeat(14)),
    row_of("CCDDDDAABB".repeat(14)),
    row_of("AABBCCDDDF".repeat(2)),
  ]

  expect discovered(held) == cycles_of(["AABBCCDDDD", "AAAAADD"])
}

test "a few officers who share two odd days don't get a rotation of their own" {
  held =
    List.filled(30, row_of("AABBCCDDDD".repeat(4))) + List.filled(3, row_of("AABBCCDDDE".repeat(2)))
  expect discovered(held) == cycles_of(["AABBCCDDDD"])
}

test "a revote mends a cycle, and ignores the years before someone joined" {
  held = [row_of("F".repeat(40) + "AABCAABC"), row_of("ABCA".repeat(2) + "F".repeat(40))]
  rows = [Row { spells: [on_rotation(0, 48, 1, 0)] }, Row { spells: [on_rotation(0, 48, 1, 1)] }]
  expect revote(held, rows, cycles_of(["DE", "AABF"])) == cycles_of(["AABC"])
}

test "absences don't vote in a revote" {
  held = [row_of("AFFD".repeat(9) + "ABFD")]
  rows = [Row { spells: [on_rotation(0, 40, 0, 0)] }]
  expect revote(held, rows, cycles_of(["AACD"]), named_as("F", "D")) == cycles_of(["ABCD"])
}

test "rotations that nobody follows are dropped, and the rest are put in order" {
  var rows = [Row { spells: [on_rotation(0, 2, 1, 1), on_rotation(2, 9, 2, 0)] }]
  expect keep_followed(edit rows, cycles_of(["AB", "CD", "EF"])) == cycles_of(["EF", "CD"])
  expect rows[0].spells == [on_rotation(0, 2, 1, 1), on_rotation(2, 9, 0, 0)]
}

// The bits that a rotation saves, less those of its cycle. Without it, each of its spells stays on
// the source before, or is listed if it starts the row.
fn net_saving(given: Roster, contents: Contents, rotation: Size) -> Int {
  found = contents.plan
  var saved = -contents.widths.cycle_bits(found.rotations[rotation])
  for officer, row in found.rows {
    var stayed = List<Spell>()
    for spell in row.spells {
      is_on_it = spell.source is :rotation(track) and track.rotation == rotation
      if edit stayed.last() is some(last) and (is_on_it or last.source == spell.source) {
        last.end = spell.end
      } else {
        stayed.push(if is_on_it { Spell { ..spell, source: :listed } } else { spell })
      }
    }

    held = given.rows[officer]
    saved += bits_with(stayed, held, contents) - bits_with(row.spells, held, contents)
  }

  saved
}

fn check_rotations_pay(given: Roster) {
  contents = packed.decode(pack(given))
  for rotation in 0..contents.plan.rotations.size {
    expect net_saving(given, contents, rotation) > 0
  }
}

test "a row doesn't change to a rotation of its own that takes more bits than it saves" {
  check_rotations_pay(roster_of([
    "AAABBBAAAACBBBBAAABBBDDCCCCCBBBAAAAABBEEBBCCCCBBFFFFFFFFFFCF"
      + "FFFFFFAFAAABBCEBBCCCCBBBBAAABFFFFFFFFFAAAAABBBABABAAAAABBBAA",
    "ABBBDDCDCCCBBBAAAAABBEEBBCCCCBBBBAAABBBDDCCCCCBBBAAAAABBFFFF"
      + "FFFFFEBDEEEBBBDDCCCCCBABBBBCCFFEEBBCCCCBBBBAAABBFFFFFFFFFFBA",
    "ABBBDBAAABBBAAAAABBBAAAAABBBAAAAABBBAAAAABBBAAAAABBBAAAAABBB"
      + "AAAAABBBAAAAABBBAAAAABBBAAAAABBBAAAAABBBAAAAABBBAAAAABBBAAAA",
  ]))
}

// Officers who move between rotations of several weeks, with so much leave that their votes are
// often wrong.
fn unsettled(edit rng: random.Rng) -> Roster {
  days = 240
  shared: List<Cycle> = List.filled_by(20, _ => {
    streaks = List.filled_by(rng.between(2, 12), _ => u32(rng.below(5)))
    streaks.flat_map(code => List.filled(3, code))
  })

  rows = List.filled_by(10, _ => {
    var row = List.filled(days, u32(0))
    for start in [0, rng.below(days), rng.below(days)] {
      cycle = shared[rng.below(shared.size)]
      plan.repeat(cycle, rng.below(cycle.size), edit row[start..])
    }

    for _ in 0..20 {
      start = rng.below(days)
      row[start..min(start + rng.between(3, 14), days)].fill(5)
    }

    for _ in 0..12 { row[rng.below(days)] = u32(rng.below(5)) }
    row
  })

  Roster { labels: labels_for(rows.size, days), rows }
}

test "every rotation in a file saves more bits than it takes" (seed: Int) {
  var rng = random.new(seed)
  check_rotations_pay(unsettled(edit rng))
  check_rotations_pay(restless(edit rng))
}
