// Ways to write small rosters in tests.
import ./roster { Code, Labels, Roster }

// Reads a row that has a letter for each day, where A is code 0.
pub fn row_of(letters: Str) -> List<Code> { letters.bytes.map(letter => u32(letter - 'A')) }

pub fn to_csv(given: Roster) -> Text {
  var output = List<u8>()
  given.write_csv(piece => output.extend(piece))
  output.into_text() else panic("CSV is text")
}
