import random
import ./forces { restless }
import ./helpers { cycles_of, exchange_lines, on_rotation, roster_of, row_of }
import ./packed { Contents }
import ./packer { pack }
import ./plan { Swap }
import ./roster { Roster }
import ./swaps

const days = 365

fn line(cycle: Str, offset: Size) -> Text { copy cycle.repeat(days)[offset..offset + days] }

// Ten officers on one rotation for a year, of whom the first two exchange lines for a while. The
// second may follow another.
fn team(second: Text, start: Size, length: Size) -> Roster {
  var lines = [0, 4, 1, 2, 3, 5, 6, 7, 8, 9].map(offset => line("AABBCCDDDD", offset))
  lines[1] = second
  var given = roster_of(lines)
  exchange_lines(edit given.rows, 0, 1, start, start + length)
  given
}

fn packed_rows(given: Roster) -> List<Row> { packed.decode(pack(given)).plan.rows }

type Stored = as_swaps | as_spells

// Fails the test if the exchange is stored in neither way.
fn store(second: Text, start: Size, length: Size) -> Stored {
  given = team(second, start, length)
  rows = packed_rows(given)
  if rows[0].spells.size > 1 and rows[1].spells.size > 1 { return :as_spells }

  var swapped = List<Swap>()
  for day in start..start + length {
    if given.rows[0][day] != given.rows[1][day] { swapped.push(Swap { day, partner: 1 }) }
  }

  expect rows.all(row => row.spells.size == 1) and rows[0].swaps == swapped
  expect rows.all(row => row.exceptions.is_empty())
  :as_swaps
}

test "an exchange of lines is swaps up to some length, and then a spell each" {
  length = each(1..=30)
  expect store(line("AABBCCDDDD", 4), 100, length)
    == if length <= 8 { :as_swaps } else { :as_spells }
}

test "no exchange is a spell for just one officer, wherever it falls" {
  second = each(line("AABBCCDDDD", 1), line("AABBCCDDDD", 7), line("EEEEEDD", 0))
  length = each(2..=16)
  _ = store(second, each(0, 103, days - length), length)
}

test "a day's leave doesn't stop the rest of an exchange from being swaps" {
  var given = team(line("AABBCCDDDD", 4), 100, 8)
  given.rows[each(0, 1)][102] = 5
  rows = packed_rows(given)
  expect rows[0].spells.size == rows[1].spells.size
  expect rows[0].spells.size > 1 or rows[0].swaps.size == 7
}

test "a week on another line stays a spell if nobody covers all of it" {
  var given = team(line("AABBCCDDDD", 4), 100, 7)
  covered_to = each(100, 106)
  given.rows[0][covered_to..].copy_from(row_of(line("AABBCCDDDD", 0))[covered_to..])
  expect packed_rows(given)[1].spells
    == [on_rotation(0, 100, 0, 4), on_rotation(100, 107, 0, 0), on_rotation(107, days, 0, 4)]
}

// A change and a single day both cost 11 bits. The change on day 20 gains eight days, and without
// the visit it loses the visit's. So it still saves its bits twice over only if those are six.
test "a visit is kept if an earlier change would stop paying without it" {
  end = 28 + each(6, 7)
  held = ["AB".repeat(10) + "CD".repeat(4) + "AB".repeat(4), "AB".repeat(14) + "CD".repeat(4)].map(
    letters => row_of(letters[..end])
  )
  spells = [on_rotation(0, 20, 0, 0), on_rotation(20, 28, 1, 0), on_rotation(28, end, 0, 0)]
  var rows = [Row { spells }, Row { spells: [on_rotation(0, end, 0, 0)] }]
  rejoin(held, cycles_of(["AB", "CD"]), end, Widths { block: 5, code: 3, source: 3 }, edit rows)
  expect rows[0].spells.size == if end == 34 { 2 } else { 3 }
}

// The second officer has E on all but a few days, so the first one's half is a single streak.
test "a spell isn't taken back for an officer who is on a posting" {
  (second, end) = (line("E".repeat(69) + "F", 0), 100 + each(15, 28))
  expect packed_rows(team(second, 100, 14))[0].swaps.size == 14
  rows = packed_rows(team(second, 100, end - 100))
  expect rows[0].exceptions == [plan.Span { start: 100, end, code: 4 }]
  expect rows[1].spells.map(spell => spell.end) == [100, end, days]
  expect rows[0].swaps.is_empty()
}

// Streaks are up to 30 days long, so either officer may be on a posting for some or all of it.
test "half of an exchange is taken back just when that leaves a swap" (seed: Int) {
  var rng = random.new(seed)
  rotations: List<Cycle> = List.filled_by(2, _ => {
    List.filled(rng.between(1, 30), u32(rng.below(4)))
      + List.filled(rng.between(1, 30), u32(rng.below(4)))
  })

  (start, end) = (40, 40 + rng.between(10, longest_visit))
  at_home = [0, 1].map(rotation => Row { spells: [on_rotation(0, 100, rotation, 0)] })
  expected = at_home.map(row => row.expected(rotations))
  var held = copy expected, paired = copy at_home
  exchange_lines(edit held, 0, 1, start, end)
  swaps.record(held, expected, 100, edit paired)

  visit: List<Spell> = [
    on_rotation(0, start, 0, 0),
    on_rotation(start, end, 1, 0),
    on_rotation(end, 100, 0, 0),
  ]
  var rows = [Row { spells: visit }, at_home[1]]
  rejoin(held, rotations, 100, Widths { block: 5, code: 2, source: 7 }, edit rows)
  expect rows[0].spells == if paired[0].swaps.is_empty() { visit } else { at_home[0].spells }
}

test "with exchanges of lines as well, each change saves its bits twice over" (seed: Int) {
  var rng = random.new(seed)
  var given = restless(edit rng)
  length = given.labels.days.size
  for _ in 0..rng.below(8) {
    (first, second, start) = (rng.below(5), rng.below(5), rng.below(length))
    exchange_lines(edit given.rows, first, second, start, min(start + rng.between(1, 14), length))
  }

  Contents { plan: found, widths, .. } = packed.decode(pack(given))
  for officer, row in found.rows {
    for before, saving in savings.of_changes(given.rows[officer], row, found.rotations, widths) {
      expect saving >= savings.changes_paid_for(row.spells, before + 1) * widths.change_bits()
    }
  }
}
