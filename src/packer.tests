import random
import ./cycles
import ./exceptions
import ./helpers {
  FewCodes, add_absences, cycles_of, dated_labels, exchange_lines, labels_for, named_as,
  on_rotation, own_blocks, roster_of, row_of, to_csv,
}
import ./invent
import ./naming { Role }
import ./plan { Spell }
import ./savings

fn unpacked(file: [u8]) -> Plan { packed.decode(file).plan }

test "any small roster is restored" (cells: List<FewCodes>, officers: FewCodes) {
  days = if officers == 0 { cells.size } else { cells.size / officers }
  rows = List.filled_by(officers, row => List.filled_by(days, day => u32(cells[row * days + day])))
  given = Roster { labels: labels_for(officers, days), rows }
  expect unpacked(pack(given)).restore() == given
}

test "a team on one rotation is stored as that rotation and an offset each" {
  days = "AABBCCDDDD".repeat(12)
  found = unpacked(pack(roster_of([copy days[0..100], copy days[4..104]])))
  expect found.rotations == cycles_of(["AABBCCDDDD"])
  expect found.rows
    == [Row { spells: [on_rotation(0, 100, 0, 0)] }, Row { spells: [on_rotation(0, 100, 0, 4)] }]
}

test "shifts that are swapped for a few days running are swaps, and leave is a run" {
  days = "AABBCCDDDD".repeat(30)
  var given = roster_of([copy days[0..280], copy days[4..284], copy days[2..282]])
  length = each(1..=4)
  exchange_lines(edit given.rows, 0, 2, 50, 50 + length)
  given.rows[1][70..84].fill(5)
  found = unpacked(pack(given))
  expect found.rows.all(row => row.spells.size == 1)
  expect found.rows[0].swaps == List.filled_by(length, i => plan.Swap { day: 50 + i, partner: 2 })
  expect found.rows.map(row => row.exceptions)
    == [[], [plan.Span { start: 70, end: 84, code: 5 }], []]
}

test "an invented force's rotations are found, and its file is small" {
  given = invent.force(40, 1000, each(1, 2))
  file = pack(given)
  found = unpacked(file)
  expect found.restore() == given

  // Its absences, swaps and moves come to about half a bit a day, where listing would take four.
  expect file.size * 8 < 40 * 1000 * 6 / 10
  for letters in invent.rotations {
    cycle = letters.bytes.map(letter => u32("ELNDR".find(letter) else panic("it's a shift")))
    expect found.rotations.has(cycles.standard_form(cycle).0)
  }
}

// Rows hop between short cycles every few weeks, under heavy noise, so many changes are close
// calls.
fn restless(edit rng: random.Rng) -> Roster {
  shared: List<Cycle> =
    List.filled_by(3, _ => List.filled_by(rng.between(1, 9), _ => u32(rng.below(4))))
  days = rng.between(20, 250)
  var rows = List<List<Code>>()
  for _ in 0..5 {
    var row = List<Code>()
    while row.size < days {
      cycle = shared[rng.below(3)]
      for position in rng.below(9)..rng.between(9, 50) { row.push(cycle[position % cycle.size]) }
      for _ in 0..rng.below(4) { row.grow_by(rng.between(1, 4), u32(rng.below(6))) }
    }

    row.truncate(days)
    rows.push(row)
  }

  Roster { labels: labels_for(5, days), rows }
}

test "a restless roster passes the audit" {
  var rng = random.new(each(0..40))
  given = restless(edit rng)
  expect unpacked(pack(given)).restore() == given
}

test "with exchanges of lines as well, each change saves its bits twice over" (seed: Int) {
  var rng = random.new(seed)
  var given = restless(edit rng)
  days = given.labels.days.size
  for _ in 0..rng.below(8) {
    (first, second, start) = (rng.below(5), rng.below(5), rng.below(days))
    exchange_lines(edit given.rows, first, second, start, min(start + rng.between(1, 14), days))
  }

  Contents { plan: found, widths, .. } = packed.decode(pack(given))
  for officer, row in found.rows {
    for before, saving in savings.of_changes(given.rows[officer], row, found.rotations, widths) {
      expect saving >= savings.changes_paid_for(row.spells, before + 1) * widths.change_bits()
    }
  }
}

test "a day's leave doesn't become the rotation of someone who always has one code" {
  found = unpacked(pack(roster_of(["D".repeat(100) + "F" + "D".repeat(264)])))
  expect found.rotations == cycles_of(["D"])
  expect found.rows[0].exceptions == [plan.Span { start: 100, end: 101, code: 5 }]
}

// Three officers who keep to `cycle` for eight years. Each has an odd day now and then, which comes
// from `least_gap` to `most_gap` days after the last.
fn steady_team(cycle: Cycle, least_gap: Size, most_gap: Size, edit rng: random.Rng) -> Roster {
  rows = List.filled_by(3, _ => {
    var row = List.filled(2922, u32(0)), day = rng.below(least_gap)
    plan.repeat(cycle, rng.below(cycle.size), edit row)
    while day < row.size {
      row[day] = 5
      day += rng.between(least_gap, most_gap)
    }

    row
  })

  Roster { labels: labels_for(3, 2922), rows }
}

test "a steady team is stored on its rotation, with just its odd days as exceptions" (seed: Int) {
  var rng = random.new(seed)
  cycle: Cycle = List.filled_by(1 << rng.below(6), _ => u32(rng.below(4)))
    + List.filled_by(rng.below(4), _ => u32(rng.below(4)))
  (least_gap, most_gap) = each((20, 60), (4, 12))
  given = steady_team(cycle, least_gap, most_gap, edit rng)
  found = unpacked(pack(given))
  expect found.rotations == [cycles.standard_form(cycle).0]
  for officer, row in found.rows {
    expect row.spells.size == 1 and row.listed.is_empty()
    expect row.exceptions.size == given.rows[officer].count(code => code == 5)
  }
}

test "an officer who has an odd day in every week is still on their rotation" {
  var given = roster_of(["AAAAADD".repeat(260), "AABBCCDDDD".repeat(182)]), rng = random.new(1)
  for week in 0..260 { given.rows[0][7 * week + rng.below(7)] = 5 }
  found = unpacked(pack(given))
  expect found.rows[0].spells == [on_rotation(0, 1820, 0, 0)]
  expect found.rotations[0] == row_of("AAAAADD")
}

test "a rotation of long streaks isn't taken for one code with runs" {
  (length, rounds) = each((28, 10), (90, 40))
  days = ("A".repeat(length) + "D".repeat(length)).repeat(rounds + 1)
  given =
    roster_of(List.filled_by(10, officer => copy days[officer..officer + 2 * length * rounds]))
  expect unpacked(pack(given)).rotations == [row_of(days[..2 * length])]
}

// The bits that a rotation saves, less those of its cycle. Without it, each of its spells stays on
// the source before, or is listed if it starts the row.
fn net_saving(given: Roster, contents: Contents, rotation: Size) -> Int {
  Contents { plan: found, widths, .. } = contents
  var saved = -widths.cycle_bits(found.rotations[rotation])
  for officer, row in found.rows {
    var stayed = List<Spell>()
    for spell in row.spells {
      is_on_it = spell.source is :rotation(track) and track.rotation == rotation
      if edit stayed.last() is some(last) and (is_on_it or last.source == spell.source) {
        last.end = spell.end
      } else {
        stayed.push(if is_on_it { Spell { ..spell, source: :listed } } else { spell })
      }
    }

    held = given.rows[officer]
    saved += bits_with(stayed, held, contents) - bits_with(row.spells, held, contents)
  }

  saved
}

fn bits_with(spells: [Spell], held: [Code], contents: Contents) -> Int {
  var row = Row.of_spells(spells, held)
  row.exceptions = exceptions.list(held, row.expected(contents.plan.rotations), contents.widths)
  contents.widths.row_bits(row)
}

fn check_rotations_pay(given: Roster) {
  contents = packed.decode(pack(given))
  for rotation in 0..contents.plan.rotations.size {
    expect net_saving(given, contents, rotation) > 0
  }
}

test "a row doesn't change to a rotation of its own that takes more bits than it saves" {
  check_rotations_pay(roster_of([
    "AAABBBAAAACBBBBAAABBBDDCCCCCBBBAAAAABBEEBBCCCCBBFFFFFFFFFFCF"
      + "FFFFFFAFAAABBCEBBCCCCBBBBAAABFFFFFFFFFAAAAABBBABABAAAAABBBAA",
    "ABBBDDCDCCCBBBAAAAABBEEBBCCCCBBBBAAABBBDDCCCCCBBBAAAAABBFFFF"
      + "FFFFFEBDEEEBBBDDCCCCCBABBBBCCFFEEBBCCCCBBBBAAABBFFFFFFFFFFBA",
    "ABBBDBAAABBBAAAAABBBAAAAABBBAAAAABBBAAAAABBBAAAAABBBAAAAABBB"
      + "AAAAABBBAAAAABBBAAAAABBBAAAAABBBAAAAABBBAAAAABBBAAAAABBBAAAA",
  ]))
}

// Officers who move between rotations of several weeks, with so much leave that their votes are
// often wrong.
fn unsettled(edit rng: random.Rng) -> Roster {
  days = 240
  shared: List<Cycle> = List.filled_by(20, _ => {
    streaks = List.filled_by(rng.between(2, 12), _ => u32(rng.below(5)))
    streaks.flat_map(code => List.filled(3, code))
  })

  rows = List.filled_by(10, _ => {
    var row = List.filled(days, u32(0))
    for start in [0, rng.below(days), rng.below(days)] {
      cycle = shared[rng.below(shared.size)]
      plan.repeat(cycle, rng.below(cycle.size), edit row[start..])
    }

    for _ in 0..20 {
      start = rng.below(days)
      row[start..min(start + rng.between(3, 14), days)].fill(5)
    }

    for _ in 0..12 { row[rng.below(days)] = u32(rng.below(5)) }
    row
  })

  Roster { labels: labels_for(rows.size, days), rows }
}

test "every rotation in a file saves more bits than it takes" (seed: Int) {
  var rng = random.new(seed)
  check_rotations_pay(unsettled(edit rng))
  check_rotations_pay(restless(edit rng))
}

test "five years of long postings make a small file" {
  var rng = random.new(1)
  rows = List.filled_by(200, _ => {
    var row = List<Code>()
    while row.size < 1826 { row.grow_by(rng.between(60, 400), u32(rng.below(4))) }
    copy row[..1826]
  })

  labels = roster.Labels { ..dated_labels(200, 1826), codes: ["A", "B", "C", "D"] }
  expect pack(Roster { labels, rows }).size < 6000
}

// Officers on a few short cycles, who hold one code or each other's lines for up to six weeks. So
// many streaks have close to 14 differing days, with expected ones among them.
fn seconded(edit rng: random.Rng) -> Roster {
  (officers, days) = (6, 200)
  shared: List<Cycle> =
    List.filled_by(3, _ => List.filled_by(rng.between(1, 4), _ => u32(rng.below(3))))
  var rows = List.filled(officers, List.filled(days, u32(0)))
  for edit row in rows { plan.repeat(shared[rng.below(3)], rng.below(4), edit row) }
  for _ in 0..rng.below(20) {
    (first, second) = (rng.below(officers), rng.below(officers))
    start = max(rng.between(-20, days - 1), 0)
    end = min(start + rng.between(1, 42), days)
    if rng.chance(0.5) {
      rows[first][start..end].fill(u32(rng.below(3)))
    } else {
      exchange_lines(edit rows, first, second, start, end)
    }
  }

  Roster { labels: labels_for(officers, days), rows }
}

// Whether each day is in a posting.
fn posted_days(held: [Code], expected: [Code]) -> List<Bool> {
  var posted = List<Bool>()
  for streak in held.chunks_by(code => code) {
    differing = expected[posted.size..][..streak.size].count(code => code != streak[0])
    posted.grow_by(streak.size, differing > 14)
  }

  posted
}

test "a file has no swap in a posting, and misses none outside them" (seed: Int) {
  var rng = random.new(seed)
  given = seconded(edit rng)
  (held, found) = (given.rows, unpacked(pack(given)))
  expected = found.rows.map(row => row.expected(found.rotations))
  posted = List.filled_by(held.size, officer => posted_days(held[officer], expected[officer]))
  var swapped = Set<(Int, Int)>()
  for officer, row in found.rows {
    for plan.Swap { day, partner } in row.swaps {
      expect not posted[officer][day] and not posted[partner][day]
      swapped.extend([(officer, day), (partner, day)])
    }
  }

  for day in 0..given.labels.days.size {
    left = List.filled_by(held.size, officer => officer).filter(officer => {
      held[officer][day] != expected[officer][day]
        and not posted[officer][day]
        and not swapped.has((officer, day))
    })

    for a in left {
      expect not left.any(
        b => held[a][day] == expected[b][day] and held[b][day] == expected[a][day]
      )
    }
  }
}

// Names each of the codes A to F as anything, so long as one is an absence.
fn any_named(edit rng: random.Rng) -> Named {
  var roles = List.filled_by(6, _ => Role.all[rng.below(3)])
  roles[rng.below(6)] = :absence
  letters = [Role.absence, Role.rest].map(role => {
    List
      .filled_by(6, code => if roles[code] == role { copy "ABCDEF"[code..code + 1] } else { "" })
      .join("")
  })

  named_as(letters[0], letters[1])
}

test "whichever codes are named, the rules are kept" (seed: Int) {
  var rng = random.new(seed)
  for drawn in [restless(edit rng), seconded(edit rng)] {
    named = any_named(edit rng)
    var given = copy drawn
    for edit row in given.rows { add_absences(edit rng, named, edit row) }
    Contents { plan: found, widths, .. } = packed.decode(pack(given, named: named))
    for officer, row in found.rows {
      saved = savings.of_changes(given.rows[officer], row, found.rotations, widths, named)
      for before, saving in saved {
        expect saving >= savings.changes_paid_for(row.spells, before + 1) * widths.change_bits()
      }
    }

    expect found.restore() == given
    expect found.rotations.all(cycle => not cycle.any(code => named.is_absence(code)))
  }
}

test "a rest day inside an absence can be swapped, and the absence is still stored once" {
  days = "AABBCCDDDD".repeat(30)
  var given = roster_of([copy days[0..280], copy days[4..284], copy days[2..282]])
  for edit code in given.rows[0][50..76] {
    if code != 3 { code = 5 }
  }

  // The first officer gets a rest day from the second, who takes their C.
  (given.rows[0][64], given.rows[1][64]) = (3, 2)
  found = unpacked(pack(given, named: named_as("F", "D")))
  expect found.rows[0].swaps == [plan.Swap { day: 64, partner: 1 }]
  expect found.rows[0].absences == [plan.Span { start: 50, end: 76, code: 5 }]
  expect found.rows.all(row => row.spells.size == 1 and row.exceptions.is_empty())
}

test "an officer who is always absent follows a real rotation, with one absence" {
  (days, sick) = ("AABBCCDDDD".repeat(250), each("FFFFFFDDDD", "FFFFFFFFFF").repeat(240))
  given = roster_of([copy days[4..2400], copy days[2..2398], copy sick[..2396]])
  found = unpacked(pack(given, named: named_as("F", "D")))
  expect found.rotations == cycles_of(["AABBCCDDDD"]) and found.rows[2].spells.size == 1
  expect found.rows[2].absences + found.rows[2].exceptions
    == [plan.Span { start: 0, end: 2396, code: 5 }]
}

// Officers who keep to one rotation each for three years, and have leave and sickness.
fn with_leave(skips_rest_days: Bool) -> Roster {
  var rng = random.new(1)
  shared = cycles_of(["AABBCCDDDD", "AAAAADD", "AAABBDDDCCCCDDDAAAABBDDDBBBCCCDDDDD"])
  rows = List.filled_by(30, officer => {
    var row = List.filled(1096, u32(0))
    plan.repeat(shared[officer % 3], rng.below(70), edit row)
    for (code, longest) in List.filled(12, (u32(4), 16)) + [(u32(5), 5), (u32(5), 200)] {
      start = rng.below(row.size)
      for edit day in row[start..min(start + rng.between(3, longest), row.size)] {
        if day != 3 or not skips_rest_days { day = code }
      }
    }

    row
  })

  Roster { labels: dated_labels(30, 1096), rows }
}

test "naming the codes shrinks leave that skips rest days, and leaves other leave as it was" {
  (skipping, overwriting, named) = (with_leave(true), with_leave(false), named_as("EF", "D"))
  file = pack(skipping, named: named)
  expect 10 * file.size < 8 * pack(skipping).size
  expect unpacked(file).rotations.size == 3 and unpacked(file).rows.all(row => row.spells.size == 1)
  expect 100 * pack(overwriting, named: named).size < 102 * pack(overwriting).size
}

// A cycle of early weeks and late weeks, which are written as e and l.
fn weeks_of(weeks: Str) -> Cycle {
  row_of(weeks.replace("e", "AAAAADD").replace("l", "BBBBBDD"))
}

// Each cycle has a team of `size`, whose lines are a week apart.
fn teams_on(shared: [Cycle], size: Size, days: Size) -> Roster {
  rows = List.filled_by(shared.size * size, officer => {
    var row = List.filled(days, u32(0))
    plan.repeat(shared[officer / size], 7 * (officer % size), edit row)
    row
  })

  Roster { labels: labels_for(rows.size, days), rows }
}

fn has_no_events(row: Row) -> Bool { row == Row { spells: [row.spells[0]] } }

fn check_teams_are_found(shared: [Cycle], size: Size, days: Size) {
  found = unpacked(pack(teams_on(shared, size, days)))
  expect Set.of(found.rotations) == Set.of(shared.map(cycle => cycles.standard_form(cycle).0))
  expect found.rows.all(row => has_no_events(row))
}

test "a team is on its own rotation, even if a shorter one nearly fits" {
  weeks = ["eelleelleellleee", "leeeelellllllele", "eelelllllllelele", "leelleelleleleel"]
  check_teams_are_found(weeks.map(letters => weeks_of(letters)), 4, 896)
}

fn any_weeks(edit rng: random.Rng, count: Size) -> Text {
  List.filled_by(count, _ => if rng.chance(0.5) { "e" } else { "l" }).join("")
}

test "a hundred teams on similar rotations are each on their own" {
  var rng = random.new(1)
  check_teams_are_found(List.filled_by(100, _ => weeks_of(any_weeks(edit rng, 12))), 2, 1826)
}

// Rotations that differ from each other, or from a shorter one, in just a few weeks or days.
fn similar_cycles(edit rng: random.Rng) -> List<Cycle> {
  weeks = rng.between(1, 26)
  List.filled_by(rng.between(1, 30), _ => {
    short = any_weeks(edit rng, if rng.chance(0.5) { weeks } else { rng.between(1, 4) })
    var cycle = weeks_of(short.repeat(weeks)[..weeks])
    for _ in 0..rng.below(3) {
      start = rng.below(cycle.size)
      cycle[start..min(start + rng.between(1, 5), cycle.size)].fill(u32(rng.below(4)))
    }

    cycle
  })
}

test "officers who follow a rotation exactly are on it, unless it wouldn't pay" (seed: Int) {
  var rng = random.new(seed)
  (shared, size) = (similar_cycles(edit rng), rng.between(1, 4))
  days = shared[0].size * rng.between(2, 6) + rng.below(7)
  var given = teams_on(shared, size, days)

  // Some officers have leave or odd days, and the rule is about the rest.
  var exact = Map<List<Code>, List<Size>>()
  for officer, edit row in given.rows {
    if rng.chance(0.2) {
      add_absences(edit rng, named_as("EF", "D"), edit row)
    } else {
      exact.get_or_insert(cycles.standard_form(shared[officer / size]).0, []).push(officer)
    }
  }

  contents = packed.decode(pack(given))
  found = contents.plan
  for cycle, officers in exact {
    if found.rotations.has(cycle) {
      expect officers.all(officer => has_no_events(found.rows[officer]))
    } else {
      spent = officers.sum(at => bits_with(found.rows[at].spells, given.rows[at], contents))
      expect spent <= contents.widths.cycle_bits(cycle)
    }
  }
}

test "a relief week shows the shift that's handed out most" (seed: Int) {
  var rng = random.new(seed)
  var given = teams_on(cycles_of(["AAAAADDBBBBBDDCCCCCDDFFFFFDD"]), 40, 1826)
  handed_out = row_of("E".repeat(45) + "A".repeat(20) + "B".repeat(20) + "C".repeat(14) + "F")
  for edit row in given.rows {
    for edit code in row {
      if code == 5 { code = handed_out[rng.below(100)] }
    }
  }

  expect unpacked(pack(given)).rotations[0] == row_of("AAAAADDBBBBBDDCCCCCDDEEEEEDD")
}

fn picking_their_own(officers: Size, days: Size, edit rng: random.Rng) -> Roster {
  rows = List.filled_by(officers, _ => own_blocks("ABCE", days, edit rng))
  Roster { labels: dated_labels(officers, days), rows }
}

fn check_has_no_pattern(given: Roster) {
  file = pack(given)
  found = unpacked(file)
  expect found.rotations.all(cycle => cycle.size == 1)
  expect found.rows.all(row => row.spells.size == 1 and row.swaps.is_empty())
  expect 100 * file.size <= 101 * pack(given, max_cycle: 1).size
}

// A year of 40 such officers.
const free_year: Str = embed "samples/free.txt"

test "officers who pick their own shifts get no rotation, changes or swaps" {
  check_has_no_pattern(roster_of(free_year.lines().map(line => copy line)))
  var rng = random.new(1)
  for (officers, days) in [(100, 56), (300, 90), (1000, 120)] {
    check_has_no_pattern(picking_their_own(officers, days, edit rng))
  }
}

test "no force of such officers has a pattern" (seed: Int) {
  var rng = random.new(seed)
  check_has_no_pattern(picking_their_own(rng.between(1, 100), rng.between(90, 400), edit rng))
}

test "among such officers, just the others' rotations are found" (seed: Int) {
  var rng = random.new(seed)
  shared = cycles_of(["AABBCCDDDD", "EEEEEDD", "AAABBDDDCCCCDDDAAAABBDDDBBBCCCDDDDD"])
  days = rng.between(180, 730)
  var given = picking_their_own(rng.between(30, 100), days, edit rng)
  for officer, row in teams_on(shared, 5, days).rows {
    given.rows[officer] = row
    start = rng.below(days - 14)
    given.rows[officer][start..start + 14].fill(5)
  }

  found = unpacked(pack(given))
  expect Set.of(found.rotations.filter(cycle => cycle.size > 1))
    == Set.of(shared.map(cycle => cycles.standard_form(cycle).0))
  expect found.rows[..15].all(row => row.spells.size == 1 and row.listed.is_empty())
}

// Each has a rotation that's unclear, or officers who aren't in post. The sizes are those from
// before a cycle had to do better than chance.
test "a small or short force takes no more room for doubting its cycles" {
  (officers, days, seed, size) =
    each((5, 120, 2, 122), (200, 60, 1, 1790), (200, 180, 21, 2505), (40, 180, 39, 548))
  given = roster.from_csv(to_csv(invent.force(officers, days, seed)))
  expect 100 * pack(given).size <= 101 * size
}

test "a force that's under twice round its rotation still isn't listed day by day" {
  given = teams_on(cycles_of(["AAABBDDDCCCCDDDAAAABBDDDBBBCCCDDDDD"]), 100, 56)
  expect unpacked(pack(given)).rows.all(row => row.listed.is_empty())
}
