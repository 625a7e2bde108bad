// Finds the cycles that one row follows.
//
// A stretch of the row is compared with shifted copies of itself, which suggests a cycle's length,
// and then its days vote on the cycle's contents. People move between rotations, so the same is
// done for each half of the stretch, and whichever is cheaper to store is kept.
// evidence.stet says whether a cycle is believed.
//
// A day that holds an absence code hides the shift that was expected, so it doesn't vote.
import ./ballots { Ballot }
import ./evidence { Evidence, Fit, Trial }
import ./naming { Named }
import ./plan { Cycle }
import ./prices { Widths }
import ./roster { Code }
import ./streaks

// Eight weeks is about the least that shows a cycle through the leave that interrupts it.
const shortest_stretch = 56

// Returns the one form that all of a cycle's shifts and repeats share, and the position in it at
// which `cycle` starts.
pub fn standard_form(cycle: Cycle) -> (Cycle, Size) {
  twice = cycle + cycle
  var length = 1
  while twice[length..length + cycle.size] != cycle[..] { length += 1 }
  var first = 0
  for start in 1..length {
    if twice[start..start + length] < twice[first..first + length] { first = start }
  }

  (copy twice[first..first + length], (length - first) % length)
}

// The days from `start` to `end` mostly follow `cycle`, from its position `offset`.
pub data Stretch { start: Size, end: Size, cycle: Cycle, offset: Size }

// Returns stretches in order of day. Days that follow no cycle are left out.
pub fn find(
  held: [Code],
  max_length: Int,
  widths: Widths,
  named: Named = Named {},
  needed: Evidence = :close_fit,
) -> List<Stretch> {
  if held.is_empty() { return [] }
  stand_in = stand_in_for(held, named) else return []
  var search = Search { held, turns: Turns.of(held), max_length, widths, named, stand_in, needed }
  found = search.cover_row()
  search.needed = needed.raised_for_row(days_repeating(found), held.size) else return found
  search.cover_row()
}

// Counts the days that follow a cycle of more than one code.
pub fn days_repeating(stretches: [Stretch]) -> Int {
  stretches.sum(stretch => if stretch.cycle.size > 1 { stretch.end - stretch.start } else { 0 })
}

// Returns the code for a position of a cycle at which the officer is always absent. It's a shift
// that they work if there is one, and none if the roster has nothing but absence codes.
fn stand_in_for(held: [Code], named: Named) -> Code? {
  if named.is_empty() { return held.first() }
  var ballot = Ballot.new([u32(try (named.roles.find(:work) else named.roles.find(:rest)))])
  ballot.cast(0, held.filter(code => not named.is_absence(code) and not named.is_rest(code)))
  ballot.winner()[0]
}

// Returns the start and the end of each streak of an absence code.
fn absent_streaks(days: [Code], named: Named) -> List<(Size, Size)> {
  var absent = List<(Size, Size)>(), day: Size = 0
  if named.is_empty() { return absent }
  while day < days.size {
    if named.is_absence(days[day]) {
      end = streaks.end_of(days, day)
      absent.push((day, end))
      day = end
    } else {
      day += 1
    }
  }

  absent
}

// A byte for each day, which stands for its turn from one code to another.
//
// Shifted copies are compared by their turns and not their codes, since most days match the day
// before, which would make 1 the likeliest length. So a day with no turn matches nothing: it's 0 in
// `ahead`, and 255 in `behind`. Different turns may share a byte, which only blurs the score.
type Turns { ahead: List<u8>, behind: List<u8> }

fn Turns.of(held: [Code]) -> Turns {
  ahead = List.filled_by(held.size, day => {
    if day == 0 or held[day] == held[day - 1] { return u8(0) }
    u8(1 + (Int(held[day - 1]) * 16 + held[day]) % 254)
  })

  behind = ahead.map(turn => if turn == 0 { u8(255) } else { turn })
  Turns { ahead, behind }
}

// Counts the turns between these days.
fn Turns.count(self, start: Size, end: Size) -> Int {
  @ahead[start + 1..end].count(turn => turn != 0)
}

// Returns the likely lengths of a cycle in these days, shortest first. Every multiple of the true
// length matches about as well as it does, so they're the best shift and its good divisors.
fn Turns.likely_lengths(self, start: Size, end: Size, max_length: Int) -> List<Size> {
  days = end - start
  longest = max(min(max_length, days / 2), 1)
  counts = count_matches(@ahead[start..end], @behind[start..end], longest)
  scores = List.filled_by(longest, i => F64(counts[i]) / F64(max(days - i - 1, 1)))
  best = 1 + (scores.find_max_by(score => score) else panic("a shift of 1 is always tried"))
  var lengths = List<Size>()
  for length in 1..=best {
    if is_nearly_as_good(scores[length - 1], scores[best - 1]) and best % length == 0 {
      lengths.push(length)
    }
  }

  lengths
}

// Leave and odd days blur the scores, so a shift needs only two thirds of the best one's.
fn is_nearly_as_good(score: F64, best: F64) -> Bool { 3.0 * score >= 2.0 * best }

const lanes = 32

// A lane counts in a byte, so it's emptied after this many days.
const days_per_batch = 255 * lanes

// Returns how many days match for each shift from 1 to `longest`.
simd fn count_matches(ahead: [u8], behind: [u8], longest: Size) -> List<Int> {
  require ahead.size == behind.size, longest <= ahead.size

  // With padding that matches nothing, no shift needs a loop for its last few days.
  var early = copy behind, late = copy ahead
  early.grow_by(lanes, 255)
  late.grow_by(lanes, 0)
  var counts = List.filled(longest, 0)
  for shift in 1..=longest {
    overlap = ahead.size - shift
    for batch in 0..overlap by days_per_batch {
      var matches = [u8(0); lanes]
      for day in batch..min(batch + days_per_batch, overlap) by lanes {
        first = early[day..day + lanes]
        second = late[day + shift..day + shift + lanes]
        for k in 0..lanes { matches[k] = matches[k] +% u8(first[k] == second[k]) }
      }

      var total = u32(0)
      for k in 0..lanes { total = total +% u32(matches[k]) }
      counts[shift - 1] += total
    }
  }

  counts
}

type Search {
  held: [Code],
  turns: Turns,
  max_length: Int,
  widths: Widths,
  named: read Named,
  stand_in: Code,
  needed: Evidence,
}

fn Search.cover_row(self) -> List<Stretch> {
  var found = List<Stretch>()
  _ = @cover(0, @held.size, edit found)
  found
}

// Adds the best stretches for these days to `found`, and returns an estimate of their bits.
fn Search.cover(self, start: Size, end: Size, edit found: List<Stretch>) -> Int {
  fit = @best_fit(start, end)
  listed_bits = (end - start) * @widths.code
  whole_bits = min(fit.bits(@widths), listed_bits)
  if end - start >= 2 * shortest_stretch {
    before = found.size
    middle = (start + end) / 2
    halves_bits = @cover(start, middle, edit found) + @cover(middle, end, edit found)
    if halves_bits + @widths.change_bits() < whole_bits {
      return halves_bits + @widths.change_bits()
    }

    found.truncate(before)
  }

  // Other officers may share the cycle's cost, so that doesn't count against it here.
  if fit.exception_bits < listed_bits {
    (cycle, offset) = standard_form(fit.cycle)
    found.push(Stretch { start, end, cycle, offset })
  }

  whole_bits
}

// Returns the cheapest cycle of a likely length if it's believed, or else the commonest code.
fn Search.best_fit(self, start: Size, end: Size) -> Fit {
  days = @held[start..end]
  absent = absent_streaks(days, @named)
  var best: Fit? = none, expected = List.filled(days.size, u32(0))
  for length in @turns.likely_lengths(start, end, @max_length) {
    if best is some(known) and known.bits(@widths) <= length * @widths.code { break }
    fit = @vote(days, absent, length, edit expected)
    if best is some(known) and known.bits(@widths) <= fit.bits(@widths) { continue }
    best = fit
  }

  cheapest = best else panic("there's always a likely length")
  trial = Trial {
    needed: @needed,
    days: days.size,
    turns: @turns.count(start, end),
    widths: @widths,
  }

  trial.judge(cheapest, () => @vote(days, absent, 1, edit expected))
}

// `expected` is room for a code for each day.
fn Search.vote(
  self,
  days: [Code],
  absent: [(Size, Size)],
  length: Size,
  edit expected: [Code],
) -> Fit {
  var ballot = Ballot.new(List.filled(length, @stand_in)), cast_from: Size = 0
  for (start, end) in absent {
    ballot.cast(cast_from, days[cast_from..start])
    cast_from = end
  }

  ballot.cast(cast_from, days[cast_from..])
  cycle = ballot.winner()
  plan.repeat(cycle, 0, edit expected)

  // An absence that keeps to the cycle's rest days doesn't count against it.
  for (start, end) in absent {
    if not expected[start..end].any(code => @named.is_rest(code)) {
      expected[start..end].fill(days[start])
    }
  }

  Fit { cycle, exception_bits: count_departures(days, expected) * @widths.single_bits() }
}

// Counts the days that weren't expected, apart from those that carry on the day before's run.
simd fn count_departures(held: [Code], expected: [Code]) -> Int {
  require held.size == expected.size, held.size > 0

  var count = Int(held[0] != expected[0])
  for day in 1..held.size {
    is_new = (held[day] != held[day - 1]) | (held[day - 1] == expected[day - 1])
    count += Int((held[day] != expected[day]) & is_new)
  }

  count
}
