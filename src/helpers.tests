// Ways to write small rosters in tests.
import crc
import random
import time
import ./naming { Named }
import ./plan { Cycle, Plan, Row, Source, Span, Spell, Swap, Track }
import ./prices { Widths }
import ./roster { Code, Labels, Roster }
import ./spellings { Spellings }

// With only three codes, generated days often match.
pub type FewCodes = u8 where it < 3

// Reads a row that has a letter for each day, where A is code 0.
pub fn row_of(letters: Str) -> List<Code> { letters.bytes.map(letter => u32(letter - 'A')) }

pub fn to_csv(given: Roster) -> Text {
  var output = List<u8>()
  given.write_csv(piece => output.extend(piece))
  output.into_text() else panic("CSV is text")
}

pub fn cycles_of(cycles: [Str]) -> List<Cycle> { cycles.map(letters => row_of(letters)) }

// Labels with the codes A to F.
pub fn labels_for(officers: Size, days: Size) -> Labels {
  Labels {
    title: "officer",
    days: List.filled_by(days, day => "day {day + 1}"),
    officers: List.filled_by(officers, officer => "PC {officer + 1}"),
    codes: ["A", "B", "C", "D", "E", "F"],
  }
}

// The same with dates for headings, which take almost none of a packed file.
pub fn dated_labels(officers: Size, days: Size) -> Labels {
  Labels {
    ..labels_for(officers, 0),
    days: dates_from(time.Date { year: 2018, month: 1, day: 1 }, days),
  }
}

pub fn dates_from(first: time.Date, days: Size) -> List<Text> {
  List.filled_by(days, day => "{first.plus_days(day) else panic("it's in range")}")
}

// Names some of the codes A to F, by their letters.
pub fn named_as(absence: Str, rest: Str) -> Named {
  Named.of(texts_of(absence), texts_of(rest), labels_for(0, 0).codes)
}

fn texts_of(letters: Str) -> List<Text> { letters.bytes.map(letter => "{Char(letter)}") }

pub fn on_rotation(start: Size, end: Size, rotation: Size, offset: Size) -> Spell {
  Spell { start, end, source: :rotation(Track { rotation, offset }) }
}

// A plan that has one of everything.
pub fn sample_plan() -> Plan {
  first = Row {
    spells: [on_rotation(0, 6, 0, 1), on_rotation(6, 10, 1, 0)],
    swaps: [Swap { day: 1, partner: 1 }],
    exceptions: [Span { start: 3, end: 5, code: 5 }],
  }

  second = Row {
    spells: [on_rotation(0, 7, 1, 1), Spell { start: 7, end: 10, source: :listed }],
    listed: row_of("CAB"),
    exceptions: [Span { start: 0, end: 1, code: 0 }],
  }

  Plan { labels: labels_for(2, 10), rotations: cycles_of(["ABC", "DE"]), rows: [first, second] }
}

// The same with named codes, and an absence for each officer that's stored once.
pub fn sample_with_absences() -> Plan {
  var stored = Plan { ..sample_plan(), named: named_as("F", "D") }
  stored.rows[0].absences = [Span { start: 0, end: 8, code: 5 }]
  stored.rows[1].absences = [Span { start: 0, end: 5, code: 5 }]
  stored
}

// That plan's F is usually typed as f, and on a few days as itself or as a blank.
pub fn sample_spellings() -> Spellings {
  Spellings {
    typed: ["A", "B", "C", "D", "E", "f", "F", ""],
    usual: row_of("ABCDEF"),
    strays: [
      [Span { start: 0, end: 1, code: 6 }, Span { start: 3, end: 6, code: 7 }],
      [Span { start: 4, end: 5, code: 6 }],
    ],
  }
}

// Reads a roster whose rows have a letter from A to F for each day.
pub fn roster_of(rows: [Text]) -> Roster {
  Roster { labels: labels_for(rows.size, rows[0].size), rows: rows.map(row => row_of(row)) }
}

// Two officers work each other's lines from `start` up to `end`.
pub fn exchange_lines(edit rows: [List<Code>], first: Size, second: Size, start: Size, end: Size) {
  for day in start..end {
    (rows[first][day], rows[second][day]) = (rows[second][day], rows[first][day])
  }
}

// The row of an officer who picks their own blocks of these shifts, with two or three rest days, D,
// after each.
pub fn own_blocks(shifts: Str, days: Size, edit rng: random.Rng) -> List<Code> {
  var row = List<Code>()
  while row.size < days {
    row.grow_by(rng.between(2, 5), row_of(shifts)[rng.below(shifts.size)])
    row.grow_by(rng.between(2, 3), 3)
  }

  row.truncate(days)
  row
}

// Ends a forged file with a right checksum, so that the damage reaches the reader.
pub fn with_checksum(take body: List<u8>) -> List<u8> {
  body.put_le32(crc.crc32(0, body))
  body
}

// Widths that fit any plan from `any_plan` that has these names.
pub fn any_widths(edit rng: random.Rng, named: Named = Named {}) -> Widths {
  Widths {
    block: rng.between(0, 10),
    code: rng.between(3, 32),
    source: rng.between(5, 32),
    flag: Int(not named.is_empty()),
  }
}

// Any plan that the format can hold. Its swaps and changes needn't keep the roster's rules.
pub fn any_plan(edit rng: random.Rng) -> Plan {
  officers = rng.below(5)
  days = rng.below(if rng.chance(0.5) { 4 } else { 80 })
  rotations: List<Cycle> =
    List.filled_by(rng.below(3), _ => any_codes(edit rng, rng.between(1, 12)))
  named = [named_as("", ""), named_as("FZ", ""), named_as("FE", "DC")][rng.below(3)]
  rows = List.filled_by(officers, officer => {
    spells = any_spells(edit rng, days, rotations)
    var row = Row.of_spells(spells, any_codes(edit rng, days)), free_from = 0
    for day in 0..days {
      if officer + 1 < officers and rng.chance(0.2) {
        row.swaps.push(Swap { day, partner: rng.between(officer + 1, officers - 1) })
      }

      is_free = (row.absences.last()?.end else 0) <= day and day + 2 <= days
      if is_free and not named.is_empty() and rng.chance(0.1) {
        end = rng.between(day + 2, days)
        row.absences.push(Span { start: day, end, code: u32(rng.below(6)) })
      }

      if day >= free_from and rng.chance(0.2) {
        free_from = if rng.chance(0.5) { day + 1 } else { rng.between(day + 1, days) }
        row.exceptions.push(Span { start: day, end: free_from, code: u32(rng.below(6)) })
      }
    }

    row
  })

  Plan { labels: labels_for(officers, days), rotations, rows, named }
}

fn any_codes(edit rng: random.Rng, count: Size) -> List<Code> {
  List.filled_by(count, _ => u32(rng.below(6)))
}

pub fn any_spells(edit rng: random.Rng, days: Size, rotations: [Cycle]) -> List<Spell> {
  var spells = List<Spell>(), start = 0
  while start < days {
    end = rng.between(start + 1, days)
    rotation = rng.below(rotations.size + 1)
    source: Source = if rotations.get(rotation) is some(cycle) {
      :rotation(Track { rotation, offset: rng.below(cycle.size) })
    } else {
      :listed
    }

    spells.push(Spell { start, end, source })
    start = end
  }

  spells
}

// Writes some absences of up to three months over a row. Most skip its rest days, or nearly all.
pub fn add_absences(edit rng: random.Rng, named: Named, edit held: [Code]) {
  codes = row_of(named.absence.join(""))
  for _ in 0..rng.below(8) {
    (start, code) = (rng.below(held.size), codes[rng.below(codes.size)])
    end = min(start + rng.between(1, if rng.chance(0.3) { 90 } else { 14 }), held.size)
    overwriting = [0.0, 0.0, 0.1, 1.0][rng.below(4)]
    for edit day in held[start..end] {
      if not named.is_rest(day) or rng.chance(overwriting) { day = code }
    }
  }
}
