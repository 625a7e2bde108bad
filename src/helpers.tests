// Ways to write small rosters in tests.
import ./plan { Cycle, Exception, Plan, Row, Spell, Swap, Track }
import ./roster { Code, Labels, Roster }

// With only three codes, generated days often match.
pub type FewCodes = u8 where it < 3

// Reads a row that has a letter for each day, where A is code 0.
pub fn row_of(letters: Str) -> List<Code> { letters.bytes.map(letter => u32(letter - 'A')) }

pub fn to_csv(given: Roster) -> Text {
  var output = List<u8>()
  given.write_csv(piece => output.extend(piece))
  output.into_text() else panic("CSV is text")
}

pub fn cycles_of(cycles: [Str]) -> List<Cycle> { cycles.map(letters => row_of(letters)) }

// Labels with the codes A to F.
pub fn labels_for(officers: Size, days: Size) -> Labels {
  Labels {
    title: "officer",
    days: List.filled_by(days, day => "day {day + 1}"),
    officers: List.filled_by(officers, officer => "PC {officer + 1}"),
    codes: ["A", "B", "C", "D", "E", "F"],
  }
}

pub fn on_rotation(start: Size, end: Size, rotation: Size, offset: Size) -> Spell {
  Spell { start, end, source: :rotation(Track { rotation, offset }) }
}

// A plan that has one of everything.
pub fn sample_plan() -> Plan {
  first = Row {
    spells: [on_rotation(0, 6, 0, 1), on_rotation(6, 10, 1, 0)],
    swaps: [Swap { day: 1, partner: 1 }],
    exceptions: [Exception { start: 3, end: 5, code: 5 }],
  }

  second = Row {
    spells: [on_rotation(0, 7, 1, 1), Spell { start: 7, end: 10, source: :listed }],
    listed: row_of("CAB"),
    exceptions: [Exception { start: 0, end: 1, code: 0 }],
  }

  Plan { labels: labels_for(2, 10), rotations: cycles_of(["ABC", "DE"]), rows: [first, second] }
}

// Reads a roster whose rows have a letter from A to F for each day.
pub fn roster_of(rows: [Text]) -> Roster {
  Roster { labels: labels_for(rows.size, rows[0].size), rows: rows.map(row => row_of(row)) }
}
