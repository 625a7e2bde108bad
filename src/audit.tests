import ./helpers { cycles_of, labels_for, on_rotation, roster_of }
import ./invent
import ./packer
import ./plan { Exception, Spell }

const widths = Widths { block: 5, code: 3, source: 3 }

fn breach_in(rows: [Row], held: [Text]) -> Breach? {
  given = roster_of(held)
  stored = Plan { labels: given.labels, rotations: cycles_of(["AB"]), rows }
  find_breach(given, packed.encode(stored, widths))
}

fn steady(offset: Size) -> Row { Row { spells: [on_rotation(0, 4, 0, offset)] } }

test "a file that restores another roster is caught" {
  expect breach_in([steady(0)], ["ABAB"]) is none
  expect breach_in([steady(0)], ["ABAA"]) == :not_restored
  expect find_breach(roster_of(["ABAB"]), "ROTA") == :unreadable
}

test "a swap that restores the roster, but didn't happen, is caught" {
  swapper = Row { ..steady(0), swaps: [Swap { day: 0, partner: 1 }] }
  expect breach_in([swapper, steady(1)], ["BBAB", "AABA"]) is none
  expect breach_in([swapper, steady(0)], ["ABAB", "ABAB"]) == :false_swap

  away = [Exception { start: 0, end: 1, code: 5 }]
  expect breach_in([swapper, Row { ..steady(1), exceptions: away }], ["BBAB", "FABA"])
    == :false_swap
  expect breach_in([Row { ..swapper, exceptions: away }, steady(1)], ["FBAB", "AABA"])
    == :false_swap
}

// A change and a single day both cost 11 bits.
test "a change that only breaks even is caught" {
  late = Row { spells: [on_rotation(0, 3, 0, 0), on_rotation(3, 4, 0, 1)] }
  expect breach_in([late], ["ABAA"]) == :wasteful_change
  early = Row { spells: [on_rotation(0, 2, 0, 0), on_rotation(2, 4, 0, 1)] }
  expect breach_in([early], ["ABBA"]) is none
}

// Returns the row's spells with one of them given another's source, and equal neighbors joined.
fn with_source(spells: [Spell], changed: Size, source: Source) -> List<Spell> {
  var joined = List<Spell>()
  for index, spell in spells {
    next = if index == changed { Spell { ..spell, source } } else { spell }
    if edit joined.last() is some(last) and last.source == next.source {
      last.end = next.end
    } else {
      joined.push(next)
    }
  }

  joined
}

// Measures real files: eight copies of a row take as many bytes as one copy takes bits.
fn measured_bits(held: [Code], spells: [Spell], contents: packed.Contents) -> Int {
  var row = Row.of_spells(spells, held)
  row.exceptions = exceptions.list(held, row.expected(contents.plan.rotations), contents.widths)
  labels = roster.Labels { ..contents.plan.labels, officers: labels_for(8, 0).officers }
  packed.encode(Plan { ..contents.plan, labels, rows: List.filled(8, row) }, contents.widths).size
}

test "undoing a change either way makes the file larger, by the saving that's reported" {
  given = invent.force(25, 1200, each(3, 4))
  contents = packed.decode(packer.pack(given))
  var changes = 0
  for officer, row in contents.plan.rows {
    held = given.rows[officer]
    packed_bits = measured_bits(held, row.spells, contents)
    for before, saving in savings(held, row, contents.plan.rotations, contents.widths) {
      stayed = with_source(row.spells, before + 1, row.spells[before].source)
      expect measured_bits(held, stayed, contents) - packed_bits == saving and saving > 0
      moved_sooner = with_source(row.spells, before, row.spells[before + 1].source)
      expect measured_bits(held, moved_sooner, contents) > packed_bits
      changes += 1
    }
  }

  expect changes > 10
}
