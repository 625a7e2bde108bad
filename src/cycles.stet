// Finds the cycles that one row follows.
//
// A stretch of the row is compared with shifted copies of itself, which suggests a cycle's length,
// and then its days vote on the cycle's contents. People move between rotations, so the same is
// done for each half of the stretch, and whichever is cheaper to store is kept.
//
// Some shift always matches best, even if nothing repeats. So a cycle has to do better than chance
// would, or else the stretch is taken to have just its commonest code.
//
// A day that holds an absence code hides the shift that was expected, so it doesn't vote.
import ./ballots { Ballot }
import ./exceptions
import ./naming { Named }
import ./plan { Cycle }
import ./prices { Widths }
import ./roster { Code }

// Eight weeks is about the least that shows a cycle through the leave that interrupts it.
const shortest_stretch = 56

// Chance doesn't make a cycle save this many exceptions, on top of its own bits.
const beyond_chance = 10

// Returns the one spelling that all of a cycle's shifted and repeated forms share, and the position
// in it at which `cycle` starts.
pub fn standard_form(cycle: Cycle) -> (Cycle, Size) {
  twice = cycle + cycle
  var length = 1
  while twice[length..length + cycle.size] != cycle[..] { length += 1 }
  var first = 0
  for start in 1..length {
    if twice[start..start + length] < twice[first..first + length] { first = start }
  }

  (copy twice[first..first + length], (length - first) % length)
}

// The days from `start` to `end` mostly follow `cycle`, from its position `offset`.
pub data Stretch { start: Size, end: Size, cycle: Cycle, offset: Size }

// What a cycle has to show, for a stretch to count as following it.
pub type Evidence =
  | any_fit
  | close_fit   // it predicts most of the days after its first round, or makes a big saving
  | big_saving  // it saves more than chance would, however many stretches are tried

// Returns stretches in order of day. Days that follow no cycle are left out.
pub fn find(
  held: [Code],
  max_length: Int,
  widths: Widths,
  named: Named = Named {},
  needed: Evidence = :close_fit,
) -> List<Stretch> {
  var found = List<Stretch>()
  if held.is_empty() { return found }
  stand_in = stand_in_for(held, named) else return found
  search = Search { held, turns: Turns.of(held), max_length, widths, named, stand_in, needed }
  _ = search.cover(0, held.size, edit found)

  // Of all the short stretches in a large force, a few fit a cycle closely by luck.
  if needed is :close_fit and 0 < 3 * days_repeating(found) <= held.size {
    return find(held, max_length, widths, named, :big_saving)
  }

  found
}

// Counts the days that follow a cycle of more than one code.
pub fn days_repeating(stretches: [Stretch]) -> Int {
  stretches.sum(stretch => if stretch.cycle.size > 1 { stretch.end - stretch.start } else { 0 })
}

// Returns the code for a position of a cycle at which the officer is always absent. It's a shift
// that they work if there is one, and none if the roster has nothing but absence codes.
fn stand_in_for(held: [Code], named: Named) -> Code? {
  if named.is_empty() { return held.first() }
  var ballot = Ballot.new([u32(try (named.roles.find(:work) else named.roles.find(:rest)))])
  ballot.cast(0, held.filter(code => not named.is_absence(code) and not named.is_rest(code)))
  ballot.winner()[0]
}

// Returns the start and the end of each streak of an absence code.
fn absent_streaks(days: [Code], named: Named) -> List<(Size, Size)> {
  var streaks = List<(Size, Size)>(), day: Size = 0
  if named.is_empty() { return streaks }
  while day < days.size {
    if named.is_absence(days[day]) {
      end = exceptions.streak_end(days, day)
      streaks.push((day, end))
      day = end
    } else {
      day += 1
    }
  }

  streaks
}

// A byte for each day, which stands for its turn from one code to another.
//
// Shifted copies are compared by their turns and not their codes, since most days match the day
// before, which would make 1 the likeliest length. So a day with no turn matches nothing: it's 0 in
// `ahead`, and 255 in `behind`. Different turns may share a byte, which only blurs the score.
type Turns { ahead: List<u8>, behind: List<u8> }

fn Turns.of(held: [Code]) -> Turns {
  ahead = List.filled_by(held.size, day => {
    if day == 0 or held[day] == held[day - 1] { return u8(0) }
    u8(1 + (Int(held[day - 1]) * 16 + held[day]) % 254)
  })

  behind = ahead.map(turn => if turn == 0 { u8(255) } else { turn })
  Turns { ahead, behind }
}

// Counts the turns between these days.
fn Turns.count(self, start: Size, end: Size) -> Int {
  @ahead[start + 1..end].count(turn => turn != 0)
}

// Returns the likely lengths of a cycle in these days, shortest first. Every multiple of the true
// length matches about as well as it does, so they're the best shift and its good divisors.
fn Turns.likely_lengths(self, start: Size, end: Size, max_length: Int) -> List<Size> {
  days = end - start
  longest = max(min(max_length, days / 2), 1)
  counts = count_matches(@ahead[start..end], @behind[start..end], longest)
  scores = List.filled_by(longest, i => F64(counts[i]) / F64(max(days - i - 1, 1)))
  best = 1 + (scores.find_max_by(score => score) else panic("a shift of 1 is always tried"))
  var lengths = List<Size>()
  for length in 1..=best {
    if 3.0 * scores[length - 1] >= 2.0 * scores[best - 1] and best % length == 0 {
      lengths.push(length)
    }
  }

  lengths
}

const lanes = 32

// A lane counts in a byte, so it's emptied after this many days.
const days_per_batch = 255 * lanes

// Returns how many days match for each shift from 1 to `longest`.
simd fn count_matches(ahead: [u8], behind: [u8], longest: Size) -> List<Int> {
  require ahead.size == behind.size, longest <= ahead.size

  // With padding that matches nothing, no shift needs a loop for its last few days.
  var early = copy behind, late = copy ahead
  early.grow_by(lanes, 255)
  late.grow_by(lanes, 0)
  var counts = List.filled(longest, 0)
  for shift in 1..=longest {
    overlap = ahead.size - shift
    for batch in 0..overlap by days_per_batch {
      var matches = [u8(0); lanes]
      for day in batch..min(batch + days_per_batch, overlap) by lanes {
        first = early[day..day + lanes]
        second = late[day + shift..day + shift + lanes]
        for k in 0..lanes { matches[k] = matches[k] +% u8(first[k] == second[k]) }
      }

      var total = u32(0)
      for k in 0..lanes { total = total +% u32(matches[k]) }
      counts[shift - 1] += total
    }
  }

  counts
}

type Search {
  held: [Code],
  turns: Turns,
  max_length: Int,
  widths: Widths,
  named: read Named,
  stand_in: Code,
  needed: Evidence,
}

// A cycle, and an estimate of the bits for the days that don't follow it.
type Fit { cycle: Cycle, exception_bits: Int }

fn Fit.bits(self, widths: Widths) -> Int { @cycle.size * widths.code + @exception_bits }

// Adds the best stretches for these days to `found`, and returns an estimate of their bits.
fn Search.cover(self, start: Size, end: Size, edit found: List<Stretch>) -> Int {
  fit = @best_fit(start, end)
  listed_bits = (end - start) * @widths.code
  whole_bits = min(fit.bits(@widths), listed_bits)
  if end - start >= 2 * shortest_stretch {
    before = found.size
    middle = (start + end) / 2
    halves_bits = @cover(start, middle, edit found) + @cover(middle, end, edit found)
    if halves_bits + @widths.change_bits() < whole_bits {
      return halves_bits + @widths.change_bits()
    }

    found.truncate(before)
  }

  // Other officers may share the cycle's cost, so that doesn't count against it here.
  if fit.exception_bits < listed_bits {
    (cycle, offset) = standard_form(fit.cycle)
    found.push(Stretch { start, end, cycle, offset })
  }

  whole_bits
}

fn Search.best_fit(self, start: Size, end: Size) -> Fit {
  days = @held[start..end]
  absent = absent_streaks(days, @named)
  var best: Fit? = none, expected = List.filled(days.size, u32(0))
  for length in @turns.likely_lengths(start, end, @max_length) {
    if best is some(known) and known.bits(@widths) <= length * @widths.code { break }
    fit = @vote(days, absent, length, edit expected)
    if best is some(known) and known.bits(@widths) <= fit.bits(@widths) { continue }
    best = fit
  }

  found = best else panic("there's always a likely length")
  if found.cycle.size == 1 { return found }

  // A single code leaves an exception for every other turn at least, so it seldom needs a vote.
  least_bits = @turns.count(start, end) / 2 * @widths.single_bits()
  is_doubted = not @is_convinced(found, days.size, least_bits)
  if not is_doubted and not is_nearly_one_code(found.cycle) { return found }
  steady = @vote(days, absent, 1, edit expected)
  if is_doubted and not @is_convinced(found, days.size, steady.exception_bits) { return steady }

  // One code on every day has no turns to match, so a few odd days can pass for a long cycle.
  is_cheaper = steady.bits(@widths) < found.bits(@widths)
  if is_cheaper and is_nearly_one_code(found.cycle) { steady } else { found }
}

// `steady_bits` are those of the days' exceptions from a single code.
fn Search.is_convinced(self, fit: Fit, days: Size, steady_bits: Int) -> Bool {
  plain_bits = min(steady_bits, days * @widths.code)
  is_big_saving = plain_bits - fit.bits(@widths) >= beyond_chance * @widths.single_bits()

  // Any cycle can match its first round. It has to save two thirds of the bits of the others.
  is_close = 3 * fit.exception_bits * days < plain_bits * (days - fit.cycle.size)
  match @needed {
    :any_fit => true
    :close_fit => is_close or is_big_saving
    :big_saving => is_big_saving
  }
}

// `expected` is room for a code for each day.
fn Search.vote(
  self,
  days: [Code],
  absent: [(Size, Size)],
  length: Size,
  edit expected: [Code],
) -> Fit {
  var ballot = Ballot.new(List.filled(length, @stand_in)), cast_from: Size = 0
  for (start, end) in absent {
    ballot.cast(cast_from, days[cast_from..start])
    cast_from = end
  }

  ballot.cast(cast_from, days[cast_from..])
  cycle = ballot.winner()
  plan.repeat(cycle, 0, edit expected)

  // An absence that keeps to the cycle's rest days doesn't count against it.
  for (start, end) in absent {
    if not expected[start..end].any(code => @named.is_rest(code)) {
      expected[start..end].fill(days[start])
    }
  }

  Fit { cycle, exception_bits: count_departures(days, expected) * @widths.single_bits() }
}

// Whether more than nine days in ten have the same code.
fn is_nearly_one_code(cycle: Cycle) -> Bool {
  var ballot = Ballot.new([cycle[0]])
  ballot.cast(0, cycle)
  commonest = ballot.winner()[0]
  10 * cycle.count(code => code == commonest) > 9 * cycle.size
}

// Counts the days that weren't expected, apart from those that carry on the day before's run.
simd fn count_departures(held: [Code], expected: [Code]) -> Int {
  require held.size == expected.size, held.size > 0

  var count = Int(held[0] != expected[0])
  for day in 1..held.size {
    is_new = (held[day] != held[day - 1]) | (held[day - 1] == expected[day - 1])
    count += Int((held[day] != expected[day]) & is_new)
  }

  count
}
