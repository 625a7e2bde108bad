import random
import ./cycles
import ./forces { teams_on, unpacked }
import ./helpers { cycles_of, dated_labels, own_blocks, roster_of, row_of, to_csv }
import ./invent
import ./packer { pack }
import ./roster { Roster }

const widths = Widths { block: 5, code: 3, source: 6 }

test "a row needs a big saving unless over a third of it repeats" {
  expect [0, 1, 100, 101].map(days => Evidence.close_fit.raised_for_row(days, 300))
    == [none, :big_saving, :big_saving, none]
  expect Evidence.any_fit.raised_for_row(100, 300) is none
}

test "a roster may hide its rotations if it's under ten weeks or 100,000 duties" {
  expect may_hide_rotations(5000, 69) and not may_hide_rotations(5000, 70)
  expect may_hide_rotations(999, 100) and not may_hide_rotations(1000, 100)
}

test "unclear cycles have to save over a tenth, unless over a tenth of the force has clear ones" {
  expect believes_unclear_cycles(1000, 899, 5, 50) and not believes_unclear_cycles(1000, 900, 5, 50)
  expect believes_unclear_cycles(1000, 999, 6, 50)
  expect not believes_unclear_cycles(1000, 1000, 6, 50)
}

test "a short stretch that repeats is only believed if it's much of the row" {
  var rng = random.new(1)
  blocks = own_blocks("ABC", 448, edit rng)
  weekly = row_of("AAAAADD".repeat(8))
  expect cycles.days_repeating(cycles.find(weekly, 371, widths)) == 56
  expect cycles.days_repeating(cycles.find(weekly + blocks[56..], 371, widths)) == 0
  expect cycles.days_repeating(cycles.find(weekly + weekly + blocks[112..], 371, widths)) == 112
}

test "one code on every day is a cycle, even if its odd days seem to repeat" {
  held = row_of(("A".repeat(39) + "F").repeat(2) + "A".repeat(20))
  expect cycles.find(held, 371, widths)
    == [cycles.Stretch { start: 0, end: 100, cycle: [0], offset: 0 }]
}

fn picking_their_own(officers: Size, days: Size, edit rng: random.Rng) -> Roster {
  rows = List.filled_by(officers, _ => own_blocks("ABCE", days, edit rng))
  Roster { labels: dated_labels(officers, days), rows }
}

fn check_has_no_pattern(given: Roster) {
  file = pack(given)
  found = unpacked(file)
  expect found.rotations.all(cycle => cycle.size == 1)
  expect found.rows.all(row => row.spells.size == 1 and row.swaps.is_empty())
  expect 100 * file.size <= 101 * pack(given, max_cycle: 1).size
}

// A year of 40 such officers.
const free_year: Str = embed "samples/free.txt"

test "officers who pick their own shifts get no rotation, changes or swaps" {
  check_has_no_pattern(roster_of(free_year.lines().map(line => copy line)))
  var rng = random.new(1)
  for (officers, days) in [(100, 56), (300, 90), (1000, 120)] {
    check_has_no_pattern(picking_their_own(officers, days, edit rng))
  }
}

test "no force of such officers has a pattern" (seed: Int) {
  var rng = random.new(seed)
  check_has_no_pattern(picking_their_own(rng.between(1, 100), rng.between(90, 400), edit rng))
}

test "among such officers, just the others' rotations are found" (seed: Int) {
  var rng = random.new(seed)
  shared = cycles_of(["AABBCCDDDD", "EEEEEDD", "AAABBDDDCCCCDDDAAAABBDDDBBBCCCDDDDD"])
  days = rng.between(180, 730)
  var given = picking_their_own(rng.between(30, 100), days, edit rng)
  for officer, row in teams_on(shared, 5, days).rows {
    given.rows[officer] = row
    start = rng.below(days - 14)
    given.rows[officer][start..start + 14].fill(5)
  }

  found = unpacked(pack(given))
  expect Set.of(found.rotations.filter(cycle => cycle.size > 1))
    == Set.of(shared.map(cycle => cycles.standard_form(cycle).0))
  expect found.rows[..15].all(row => row.spells.size == 1 and row.listed.is_empty())
}

// Each has a rotation that's unclear, or officers who aren't in post, so doubting too much would
// make its file larger. These are the sizes that the owner has accepted.
test "a small or short force is packed within 1% of its accepted size" {
  (officers, days, seed, size) =
    each((5, 120, 2, 122), (200, 60, 1, 1590), (200, 180, 21, 2505), (40, 180, 39, 548))
  given = roster.from_csv(to_csv(invent.force(officers, days, seed)))
  expect 100 * pack(given).size <= 101 * size
}

test "a force that's under twice round its rotation still isn't listed day by day" {
  given = teams_on(cycles_of(["AAABBDDDCCCCDDDAAAABBDDDBBBCCCDDDDD"]), 100, 56)
  expect unpacked(pack(given)).rows.all(row => row.listed.is_empty())
}
