import ./helpers { to_csv }

test "codes are numbered as they first appear, and a blank is a code" {
  found = from_csv("name,Mon,Tue,Wed\nAnn,E,,E\nBo,N,E,\n")
  expect found.labels == Labels {
    title: "name",
    days: ["Mon", "Tue", "Wed"],
    officers: ["Ann", "Bo"],
    codes: ["E", "", "N"],
  }

  expect found.rows == [[0, 1, 0], [2, 0, 1]]
}

test "a roster is written as it was read" {
  text = each(
    "name,1,2\nAnn,E, E\nAnn,e,Ü\n",
    "\u{feff}name,1\r\n\"Day, Ann\",\"say \"\"no\"\"\"\r\n",
    "name,1\nAnn,\"two\nlines\"\n",
    "\"full\nname\",1\r\nAnn,E\r\n",
    "\"full\r\nname\",1\nAnn,E\n",
    "name,1,2\n",
    "name\nAnn\n\"\"\n",
    ",\n,\n",
  )
  expect to_csv(from_csv(text)) == text
}

test "a blank line above the heading doesn't set the line ending" {
  expect to_csv(from_csv("\nname,1\r\nAnn,E\r\n")) == "name,1\r\nAnn,E\r\n"
}

test "the line ending is the heading row's, whatever is around it" (
  title: Text,
  blanks: List<Bool>,
) {
  (mark, ending) = (each("", "\u{feff}"), each("\n", "\r\n"))
  gap = blanks.map(is_crlf => if is_crlf { "\r\n" } else { "\n" }).join("")
  heading = "\"{title.replace("\"", "\"\"")}\",1"
  found = from_csv("{mark}{gap}{heading}{ending}{gap}Ann,E{each("\n", "\r\n", "")}")
  expect found.labels.has_crlf == (ending == "\r\n")
}

test "any text survives in any cell" (title: Text, day: Text, officer: Text, code: Text) {
  labels = Labels { title, days: [day], officers: [officer], codes: [code] }
  given = Roster { labels, rows: [[0]] }
  expect from_csv(to_csv(given)) == given
}

// Codes that are alike, on both sides of the table of one-letter codes.
const awkward: List<Text> = ["E", "e", "E ", "EE", "", " ", "é", ",", "\"", "\r", "\n", "\r\n", "0"]

type Cell = u8 where it < 13
type Columns = u8 where 1 <= it <= 5

// The audit starts from what was read, so it can't see a code that was read as another.
test "every cell of a larger roster is read as its own text" (cells: List<Cell>, columns: Columns) {
  grid = List.filled_by(1 + cells.size / columns, line => {
    List.filled_by(columns, at => awkward[cells.get(line * columns + at) else 0])
  })

  quoted = grid.map(line => line.map(cell => "\"{cell.replace("\"", "\"\"")}\"").join(","))
  found = from_csv(quoted.join(each("\n", "\r\n")))
  expect [found.labels.title] + found.labels.days == grid[0]
  expect found.rows.size == grid.size - 1
  for officer, row in found.rows {
    expect [found.labels.officers[officer]] + row.map(code => found.labels.codes[code])
      == grid[officer + 1]
  }

  expect from_csv(to_csv(found)) == found
}

test "what isn't a roster is refused" {
  expect from_csv("") fails :empty
  expect from_csv([0xff]) fails :not_utf8
  expect from_csv("name,1\nAnn,\"E\n") fails :not_csv(_)
  expect from_csv("name,1,2\nAnn,E,E\nBo,E\n") fails :wrong_length(3, 1, 2)
  expect from_csv("name,1\nAnn,E,E\n") fails :wrong_length(2, 2, 1)
}

fn in_quotes(cell: Str) -> Text { "\"{cell.replace("\"", "\"\"")}\"" }

// The later rows may be anything, even broken CSV or another encoding.
test "a heading with another separator is refused for that, whatever follows" (
  words: List<u16>,
  later: List<u8>,
) {
  (start, ending) = (each("", "\u{feff}", "\r\n"), each("\n", "\r\n"))
  separator = each(";", "\t")
  heading = "name{separator}" + words.map(word => "{word}").join(separator)
  expect from_csv(start + heading) fails :no_commas
  expect from_csv(concat([start, heading, ending, later])) fails :no_commas
  expect from_csv(concat([start, in_quotes(heading + ",\n"), ending, later])) fails :no_commas
}

test "semicolons and tabs are ordinary text everywhere else" (text: Text) {
  odd = text + each(";", "\t")
  labels = Labels { title: odd, days: [odd], officers: [odd], codes: [odd] }
  given = Roster { labels, rows: [[0]] }
  expect from_csv(to_csv(given)) == given
  expect from_csv("name\n{in_quotes(odd)}\n").labels.officers == [odd]
}

test "a file whose heading isn't text is refused for that" {
  expect from_csv(concat(["name;", [0xfc], each("", "\n", ",1\n")])) fails :not_utf8
  expect from_csv(concat(["name,1\nAnn;", [0xfc], ",E\n"])) fails :not_utf8
}
