// What each part of a row costs in the packed file, in bits.
//
// These are exact, and an event's price doesn't depend on the events around it. That's what lets
// dynamic programming find the cheapest way to store a row.
import ./plan { Cycle, Row, Span }
import ./rules

pub const max_block_width = 10
pub type BlockWidth = Int where 0 <= it <= max_block_width
pub type Width = Int where 0 <= it <= 32

// A code takes at least a bit, so that a short file can't describe an endless cycle.
pub type CodeWidth = Int where 1 <= it <= 32

pub type FlagWidth = Int where 0 <= it <= 1

// The sizes of a file's fields, which its header gives.
pub data Widths {
  block: BlockWidth,  // a day's place in its block, which has 2^block days
  code: CodeWidth,
  source: Width,        // a track's number from 1, or 0 for listed days
  flag: FlagWidth = 0,  // tells an absence from a change, in a file that can have both
}

pub const kind_width = 2
pub const shortest_run = 2

// How many low bits of a run's length and a cycle's length are always written.
pub const run_low_bits = 2
pub const cycle_low_bits = 3

pub fn code_width(code_count: Size) -> CodeWidth { max(code_count - 1, 1).bit_width() }

pub fn source_width(rotations: [Cycle]) -> Width { rotations.sum(cycle => cycle.size).bit_width() }

// Wider blocks add a bit to every event, and narrower ones need more bits to end them.
pub fn block_width(events: Size, officers: Size, days: Size) -> BlockWidth {
  totals = List.filled_by(
    max_block_width + 1,
    width => events * width + officers * days.ceil_div(1 << width),
  )
  totals.find_min_by(total => total) else panic("width 0 is always tried")
}

// The size of a number in the exponential Golomb code, which is shorter for smaller numbers.
pub fn number_bits(number: Size, low_bits: Width) -> Int {
  2 * ((number >> low_bits) + 1).bit_width() - 1 + low_bits
}

pub fn Widths.cycle_bits(self, cycle: Cycle) -> Int {
  number_bits(cycle.size - 1, cycle_low_bits) + cycle.size * @code
}

// Every event has a marker, its day and its kind.
pub fn Widths.event_bits(self) -> Int { 1 + @block + kind_width }

pub fn Widths.change_bits(self) -> Int { @event_bits() + @flag + @source }

pub fn Widths.single_bits(self) -> Int { @event_bits() + @code }

pub fn Widths.run_bits(self, length: Size) -> Int {
  require length >= shortest_run

  claim result == rules.event_bits(self) + @code + rules.length_bits(length)

  proof rules.counts_digits((length - 2) / 4 + 1)
  @single_bits() + number_bits(length - shortest_run, run_low_bits)
}

pub fn Widths.absence_bits(self, length: Size) -> Int { @flag + @run_bits(length) }

pub fn Widths.exception_bits(self, exceptions: [Span]) -> Int {
  exceptions.sum(exception => {
    length = exception.end - exception.start
    if length < shortest_run { @single_bits() } else { @run_bits(length) }
  })
}

// The bits of a row's changes, listed days, absences and exceptions.
pub fn Widths.row_bits(self, row: Row) -> Int {
  changes = max(row.spells.size - 1, 0)
  changes * @change_bits()
    + row.listed.size * @code
    + row.absences.sum(absence => @absence_bits(absence.end - absence.start))
    + @exception_bits(row.exceptions)
}

expect [0, 1, 2, 3, 6, 7].map(number => number_bits(number, 0)) == [1, 3, 3, 5, 5, 7]
expect [3, 4, 11, 12].map(number => number_bits(number, 2)) == [3, 5, 5, 7]
expect [0, 1, 2, 3, 4, 5].map(count => code_width(count)) == [1, 1, 1, 2, 2, 3]
expect block_width(100, 1, 3200) == 4 and block_width(0, 1, 100_000) == max_block_width
