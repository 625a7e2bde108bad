import ./helpers { cycles_of, named_as, on_rotation, row_of }

const widths = Widths { block: 5, code: 3, source: 6 }

fn discovered(held: [List<Code>]) -> List<Cycle> {
  discover(held, held.map(row => cycles.find(row, 371, widths)), widths).rotations
}

test "the best supported cycle comes first, and a near miss of it isn't kept" {
  held = [
    row_of("AAAAADD".repeat(20)),
    row_of("AABBCCDDDD".repeat(14)),
    row_of("CCDDDDAABB".repeat(14)),
    row_of("AABBCCDDDF".repeat(2)),
  ]

  expect discovered(held) == cycles_of(["AABBCCDDDD", "AAAAADD"])
}

test "a few officers who share two odd days don't get a rotation of their own" {
  held =
    List.filled(30, row_of("AABBCCDDDD".repeat(4))) + List.filled(3, row_of("AABBCCDDDE".repeat(2)))
  expect discovered(held) == cycles_of(["AABBCCDDDD"])
}

test "a revote mends a cycle, and ignores the years before someone joined" {
  held = [row_of("F".repeat(40) + "AABCAABC"), row_of("ABCA".repeat(2) + "F".repeat(40))]
  rows = [Row { spells: [on_rotation(0, 48, 1, 0)] }, Row { spells: [on_rotation(0, 48, 1, 1)] }]
  expect revote(held, rows, cycles_of(["DE", "AABF"])) == cycles_of(["AABC"])
}

test "absences don't vote in a revote" {
  held = [row_of("AFFD".repeat(9) + "ABFD")]
  rows = [Row { spells: [on_rotation(0, 40, 0, 0)] }]
  expect revote(held, rows, cycles_of(["AACD"]), named_as("F", "D")) == cycles_of(["ABCD"])
}

test "rotations that nobody follows are dropped, and the rest are put in order" {
  var rows = [Row { spells: [on_rotation(0, 2, 1, 1), on_rotation(2, 9, 2, 0)] }]
  expect keep_followed(edit rows, cycles_of(["AB", "CD", "EF"])) == cycles_of(["EF", "CD"])
  expect rows[0].spells == [on_rotation(0, 2, 1, 1), on_rotation(2, 9, 0, 0)]
}
