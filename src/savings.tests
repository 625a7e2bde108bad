import random
import ./departures
import ./helpers { add_absences, any_spells, any_widths, labels_for, named_as }
import ./invent
import ./packed
import ./packer
import ./plan { Plan }
import ./roster

// Returns the row's spells with one of them given another's source, and equal neighbors joined.
fn with_source(spells: [Spell], changed: Size, source: Source) -> List<Spell> {
  var joined = List<Spell>()
  for index, spell in spells {
    next = if index == changed { Spell { ..spell, source } } else { spell }
    if edit joined.last() is some(last) and last.source == next.source {
      last.end = next.end
    } else {
      joined.push(next)
    }
  }

  joined
}

// Measures real files: eight copies of a row take as many bytes as one copy takes bits.
fn measured_bits(held: [Code], spells: [Spell], contents: packed.Contents) -> Int {
  var row = Row.of_spells(spells, held)
  expected = row.expected(contents.plan.rotations)
  departures.record(held, expected, contents.plan.named, contents.widths, edit row)
  labels = roster.Labels { ..contents.plan.labels, officers: labels_for(8, 0).officers }
  packed.encode(Plan { ..contents.plan, labels, rows: List.filled(8, row) }, contents.widths).size
}

test "undoing a change either way makes the file larger, by the saving that's reported" {
  given = invent.force(25, 1200, each(3, 4))
  contents = packed.decode(packer.pack(given))
  var changes = 0
  for officer, row in contents.plan.rows {
    held = given.rows[officer]
    packed_bits = measured_bits(held, row.spells, contents)
    for before, saving in of_changes(held, row, contents.plan.rotations, contents.widths) {
      stayed = with_source(row.spells, before + 1, row.spells[before].source)
      expect measured_bits(held, stayed, contents) - packed_bits == saving and saving > 0
      moved_sooner = with_source(row.spells, before, row.spells[before + 1].source)
      expect measured_bits(held, moved_sooner, contents) > packed_bits
      changes += 1
    }
  }

  expect changes > 10
}

// These changes aren't chosen to pay, and they fall inside streaks of any length.
test "any change's saving is the difference between two real files" (seed: Int) {
  var rng = random.new(seed), held = List<Code>()
  for _ in 0..rng.between(1, 30) {
    held.grow_by(rng.between(1, if rng.chance(0.2) { 70 } else { 4 }), u32(rng.below(3)))
  }

  rotations: List<Cycle> =
    List.filled_by(2, _ => List.filled_by(rng.between(1, 9), _ => u32(rng.below(3))))
  contents = packed.Contents {
    plan: Plan { labels: labels_for(0, held.size), rotations, rows: [] },
    widths: any_widths(edit rng),
  }

  check_savings(held, contents, edit rng)
}

test "so it is with absences, whether or not they're cheaper stored once" (seed: Int) {
  var rng = random.new(seed), held = List.filled(150, u32(0))
  named = named_as("EF", "BC")
  rotations: List<Cycle> =
    List.filled_by(2, _ => List.filled_by(rng.between(1, 4), _ => u32(rng.below(3))))
  for start in 0..150 by 50 {
    plan.repeat(rotations[rng.below(2)], start, edit held[start..])
  }

  add_absences(edit rng, named, edit held)
  contents = packed.Contents {
    plan: Plan { labels: labels_for(0, held.size), rotations, rows: [], named },
    widths: any_widths(edit rng, named),
  }

  check_savings(held, contents, edit rng)
}

fn check_savings(held: [Code], contents: packed.Contents, edit rng: random.Rng) {
  Plan { rotations, named, .. } = contents.plan
  drawn = any_spells(edit rng, held.size, rotations)
  spells = with_source(drawn, 0, drawn[0].source)
  moved_bits = measured_bits(held, spells, contents)
  row = Row.of_spells(spells, held)
  for before, saving in of_changes(held, row, rotations, contents.widths, named) {
    stayed = with_source(spells, before + 1, spells[before].source)
    expect measured_bits(held, stayed, contents) - moved_bits == saving
  }
}
