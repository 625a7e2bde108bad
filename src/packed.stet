// The packed file. fields.stet defines number(k) and texts.
//
//   5 bytes    "ROTA" and the version, which is 3 if there are spellings, 2 if any codes are
//              named, or else 1
//   labels     a bit each for a byte-order mark and CR LF, then texts for the title, the officers
//              and the codes. Then 1, number(8) for the first date and number(8) for the count, if
//              the days are consecutive dates, or else 0 and their texts
//   named      from version 2, texts for the absence codes and for the rest codes
//   widths     6 bits each for block, code, source and partner. From version 2, then 1 bit for flag
//   rotations  number(2) of them. Each has number(3) for its length less 1, and its codes
//   rows       one for each officer, unless there are no days
//   spellings  in version 3, texts for the codes as they were typed, and 6 bits each for the widths
//              of a typed code and a gap. Then each code's usual typed code, and each row's strays
//   4 bytes    after zeros up to a whole byte, the CRC-32 of all that came before, low byte first
//
// A row has its first spell's source, its events, and then the codes of its listed spells. Source 0
// means listed, and the rest count through each offset of each rotation.
//
// Events are grouped in blocks of 2^block days, and a 0 bit ends each block. An event is a 1 bit,
// its day within the block, 2 bits for its kind, and then:
//
//   0 change   a flag of 0, and the new source
//     absence  a flag of 1, and then the same as a run
//   1 swap     number(partner) for how many rows lie between this one and the partner's
//   2 single   the code
//   3 run      the code, and number(2) for the length less 2
//
// A flag may have no bits, as in version 1, and then there are no absences.
//
// A stray is a 1 bit, number(gap) for the days since the row's start or its last stray, the typed
// code, and number(0) for the length less 1. A 0 bit ends a row's strays.
part writing, reading

import crc
import time
import ./fields { Malformed }
import ./naming { Named }
import ./plan { Cycle, Plan, Row, Source, Span, Spell, Swap, Track }
import ./prices { BlockWidth, CodeWidth, Width, Widths, kind_width, run_low_bits, shortest_run }
import ./roster { Code, Labels, Roster, max_duties }
import ./spellings { Spellings }

const magic = "ROTA"
const plain_version = 1
const named_version = 2
const spelled_version = 3
pub const header_size = 5
const checksum_size = 4
const width_width = 6

// Dates are stored as days since 0000-01-01, and this is that date's day number.
const earliest_date = -719_528

// An event's two bits. A flag after them tells a change from an absence.
type Kind = change_or_absence | swap | single | run

pub table Unreadable | message: Str {
  not_packed         | "it isn't a packed roster"
  other_version      | "it was packed by another version of rota"
  damaged            | "it's damaged or incomplete"
}

Unreadable is Shown {
  fn text(self) -> Text { @message }
}

// Returns the labels of `count` days from the given one, or none if they run past the year 9999.
fn dates_from(days_since_earliest: Size, count: Size) -> List<Text>? {
  first = try time.DayNumber.of(earliest_date + days_since_earliest)
  last = try time.DayNumber.of(first + count - 1)
  time.Date.from_day_number(first).through(time.Date.from_day_number(last)).map(date => "{date}")
}
