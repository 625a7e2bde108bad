// A duty roster, and the CSV text that planners keep it in: a heading row that names the days, and
// then a row for each officer, with their name and a code for each day.
import csv

// A shift code, as its position in `Labels.codes`.
pub type Code = u32

// All the text of a roster.
pub data Labels {
  title: Text,  // the heading of the names' column
  days: List<Text>,
  officers: List<Text>,
  codes: List<Text>,
  has_byte_order_mark: Bool = false,
  has_crlf: Bool = false,
}

pub fn Labels.code_for(self, text: Text) -> Code? { u32.of(try @codes.find(text)) }

// No list has this many items, so no larger roster was ever read or packed.
pub const max_duties = 1 << 48

// There are few enough codes, over all the officers and days, that no count of them overflows.
pub spec fn Labels.is_countable(self) -> Bool { @officers.size * @days.size <= max_duties }

// `rows` has a row for each officer, with a code for each day.
pub data Roster { labels: Labels, rows: List<List<Code>> }

pub spec fn Roster.is_rectangular(self) -> Bool {
  @rows.size == @labels.officers.size and every row in @rows { row.size == @labels.days.size }
}

pub spec fn Roster.is_whole(self) -> Bool {
  @is_rectangular() and every row in @rows {
    every code in row { code < @labels.codes.size }
  }
}

pub type Invalid =
  | not_utf8
  | empty
  | no_commas
  | not_csv(csv.ParseError)
  | wrong_length(line: Int, codes: Int, days: Int)

Invalid is Shown {
  fn text(self) -> Text {
    match self {
      :not_utf8 => "the roster isn't UTF-8 text"
      :empty => "the roster has no heading row"
      :no_commas => "cells must be separated by commas, not semicolons or tabs"
      :not_csv(problem) => "{problem}"
      :wrong_length(line, codes, days) => {
        found = codes.with_noun("code", "codes")
        "line {line} has {found}, but the heading has {days.with_noun("day", "days")}"
      }
    }
  }
}

const byte_order_mark = "\u{feff}"
const line_breaks = ascii_set("\r\n")

// Codes are numbered in the order in which they first appear.
pub fn from_csv(input: [u8]) -> Roster fails Invalid {
  claim if succeeds { result.is_whole() }

  if heading_lacks_commas(input) { fail :no_commas }
  text = input.utf8() else fail :not_utf8
  var reader = csv.reader(text, ',')
  if not next_row(edit reader) { fail :empty }
  var labels = Labels {
    title: reader.row[0],
    days: copy reader.row[1..],
    officers: [],
    codes: [],
    has_byte_order_mark: text.starts_with(byte_order_mark),
    has_crlf: first_row_ends_in_crlf(text),
  }

  var book = CodeBook {}, rows = List<List<Code>>()
  while next_row(edit reader) {
    cells = reader.row[1..]
    if cells.size != labels.days.size {
      fail :wrong_length(reader.line, cells.size, labels.days.size)
    }

    labels.officers.push(reader.row[0])
    rows.push(book.codes_for(cells))
  }

  labels.codes = book.by_text.keys()
  Roster { labels, rows }
}

// Whether the heading row is read as a single cell that has a semicolon or a tab. Such an export is
// often in another encoding too, so only the lines before any that isn't UTF-8 are looked at.
fn heading_lacks_commas(input: [u8]) -> Bool {
  end = if input.find_invalid_utf8() is some(invalid) {
    (input[..invalid].find_last('\n') else return false) + 1
  } else {
    input.size
  }

  var reader = csv.reader(input[..end].utf8() else panic("these lines are UTF-8"), ',')
  has_row = reader.next() catch _ { false }  // from_csv says what's wrong with it.
  has_row and reader.row is [cell] and (cell.has(';') or cell.has('\t'))
}

// Blank lines aren't rows, and a line break inside quotes is part of a cell.
fn first_row_ends_in_crlf(whole: Str) -> Bool {
  unmarked = whole.trim_prefix(byte_order_mark).bytes
  text = unmarked[unmarked.skip(0, line_breaks)..]
  var is_quoted = false
  for at, byte in text {
    if byte == '"' { is_quoted = not is_quoted }
    if byte == '\n' and not is_quoted { return text[..at].ends_with("\r") }
  }

  false
}

// Most codes are one letter, and a table finds those faster than hashing does.
type CodeBook { by_text: Map<Text, Code> = Map(), by_letter: [Code?; 256] = [none; 256] }
  claim every _, code in @by_text { code < @by_text.size }
  claim every known in @by_letter {
    known is none or (known is some(code) and code < @by_text.size)
  }

fn CodeBook.code_for(edit self, cell: Str) -> Code {
  claim result < @by_text.size and @by_text.size >= (old @by_text).size

  if cell.size == 1 and @by_letter[cell[0]] is some(known) { return known }
  code = @by_text.get_or_insert(cell, u32(@by_text.size))
  if cell.size == 1 { @by_letter[cell[0]] = code }
  code
}

fn CodeBook.codes_for(edit self, cells: [Text]) -> List<Code> {
  claim result.size == cells.size and @by_text.size >= (old @by_text).size
  claim every code in result { code < @by_text.size }

  cells.map(cell => @code_for(cell))
}

fn next_row(edit reader: csv.Reader) -> Bool fails Invalid {
  reader.next() catch problem { fail :not_csv(problem) }
}

// Passes the CSV text to `add`, a row at a time.
pub fn Roster.write_csv<E>(self, add: fn([u8]) fails E) {
  if @labels.has_byte_order_mark { add(byte_order_mark) }
  var writer = csv.Writer.for_programs(',', if @labels.has_crlf { :crlf } else { :lf })
  writer.write_cell(@labels.title)
  for day in @labels.days { writer.write_cell(day) }
  writer.end_row()
  add(writer.take_text())
  for officer, row in @rows {
    writer.write_cell(@labels.officers[officer])
    for code in row { writer.write_cell(@labels.codes[code]) }
    writer.end_row()
    add(writer.take_text())
  }
}
