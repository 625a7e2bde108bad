// Whatever the roster, its file passes the audit and restores it. Each step of the search has its
// own tests, beside its module.
import random
import ./cycles
import ./forces { restless, seconded, unpacked }
import ./helpers { FewCodes, add_absences, cycles_of, labels_for, named_as, on_rotation, roster_of }
import ./invent
import ./naming { Role }
import ./plan
import ./savings

test "any small roster is restored" (cells: List<FewCodes>, officers: FewCodes) {
  days = if officers == 0 { cells.size } else { cells.size / officers }
  rows = List.filled_by(officers, row => List.filled_by(days, day => u32(cells[row * days + day])))
  given = Roster { labels: labels_for(officers, days), rows }
  expect unpacked(pack(given)).restore() == given
}

test "a team on one rotation is stored as that rotation and an offset each" {
  days = "AABBCCDDDD".repeat(12)
  found = unpacked(pack(roster_of([copy days[0..100], copy days[4..104]])))
  expect found.rotations == cycles_of(["AABBCCDDDD"])
  expect found.rows
    == [Row { spells: [on_rotation(0, 100, 0, 0)] }, Row { spells: [on_rotation(0, 100, 0, 4)] }]
}

test "an invented force's rotations are found, and its file is small" {
  given = invent.force(40, 1000, each(1, 2))
  file = pack(given)
  found = unpacked(file)
  expect found.restore() == given

  // Its absences, swaps and moves come to about half a bit a day, where listing would take four.
  expect file.size * 8 < 40 * 1000 * 6 / 10
  for letters in invent.rotations {
    cycle = letters.bytes.map(letter => u32("ELNDR".find(letter) else panic("it's a shift")))
    expect found.rotations.has(cycles.standard_form(cycle).0)
  }
}

test "a restless roster passes the audit" {
  var rng = random.new(each(0..40))
  given = restless(edit rng)
  expect unpacked(pack(given)).restore() == given
}

// Names each of the codes A to F as anything, so long as one is an absence.
fn any_named(edit rng: random.Rng) -> Named {
  var roles = List.filled_by(6, _ => Role.all[rng.below(3)])
  roles[rng.below(6)] = :absence
  letters = [Role.absence, Role.rest].map(role => {
    List
      .filled_by(6, code => if roles[code] == role { copy "ABCDEF"[code..code + 1] } else { "" })
      .join("")
  })

  named_as(letters[0], letters[1])
}

test "whichever codes are named, the rules are kept" (seed: Int) {
  var rng = random.new(seed)
  for drawn in [restless(edit rng), seconded(edit rng)] {
    named = any_named(edit rng)
    var given = copy drawn
    for edit row in given.rows { add_absences(edit rng, named, edit row) }
    Contents { plan: found, widths, .. } = packed.decode(pack(given, named: named))
    for officer, row in found.rows {
      saved = savings.of_changes(given.rows[officer], row, found.rotations, widths, named)
      for before, saving in saved {
        expect saving >= savings.changes_paid_for(row.spells, before + 1) * widths.change_bits()
      }
    }

    expect found.restore() == given
    expect found.rotations.all(cycle => not cycle.any(code => named.is_absence(code)))
  }
}
