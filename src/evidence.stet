// Decides whether a cycle is believed.
//
// Some shift of a row always matches best, even if nothing repeats, so a cycle has to do better
// than chance would. That's judged three times, on more days each time:
//
// 1. A stretch of a row follows its cycle if that fits closely or saves a lot. Or else it's taken
//    to have just its commonest code.
// 2. If little of the row repeats, a close fit may be luck, and only a big saving counts.
// 3. A small or short roster may not show its real rotations that clearly. So it's also packed with
//    every cycle believed, which is kept if the file is smaller by more than luck would make it.
import ./ballots { Ballot }
import ./plan { Cycle }
import ./prices { Widths }

// What a cycle has to show, for a stretch to count as following it.
pub type Evidence =
  | any_fit
  | close_fit   // it predicts most of the days after its first round, or makes a big saving
  | big_saving  // it saves more than chance would, however many stretches are tried

data Share { parts: Int, out_of: Int }

fn Share.is_exceeded(self, part: Int, whole: Int) -> Bool { part * @out_of > whole * @parts }

// 1. A stretch.

// Chance doesn't make a cycle save this many exceptions, on top of its own bits.
const beyond_chance = 10

// Any cycle can match its first round. A close fit saves over this much of the other days' bits.
const close_saving = Share { parts: 2, out_of: 3 }

// One code on every day has no turns to match, so a few odd days can pass for a long cycle. That's
// suspected of a cycle that has the same code on over this much of its days.
const nearly_all = Share { parts: 9, out_of: 10 }

// A cycle, and an estimate of the bits for the days that don't follow it.
pub data Fit { cycle: Cycle, exception_bits: Int }

pub fn Fit.bits(self, widths: Widths) -> Int { @cycle.size * widths.code + @exception_bits }

// What a fit is judged by: its stretch has these days, and these turns from one code to another.
pub data Trial { needed: Evidence, days: Size, turns: Int, widths: Widths }

// Returns `fit` if it's believed, or else the fit of the stretch's commonest code. That takes a
// vote, so it's only asked for when the answer depends on it.
pub fn Trial.judge(self, take fit: Fit, fit_one_code: fn() -> Fit) -> Fit {
  if fit.cycle.size == 1 { return fit }

  // A single code is taken to leave an exception for every other turn at least.
  least_bits = @turns / 2 * @widths.single_bits()
  if @beats_chance(fit, least_bits) and not is_nearly_one_code(fit.cycle) { return fit }

  steady = fit_one_code()
  if not @beats_chance(fit, max(steady.exception_bits, least_bits)) { return steady }
  is_cheaper = steady.bits(@widths) < fit.bits(@widths)
  if is_cheaper and is_nearly_one_code(fit.cycle) { steady } else { fit }
}

// `steady_bits` are those of the days' exceptions from a single code.
fn Trial.beats_chance(self, fit: Fit, steady_bits: Int) -> Bool {
  plain_bits = min(steady_bits, @days * @widths.code)
  is_big_saving = plain_bits - fit.bits(@widths) >= beyond_chance * @widths.single_bits()

  // These are the bits of the days after the first round, times `days` to keep them whole.
  later_bits = plain_bits * (@days - fit.cycle.size)
  is_close = close_saving.is_exceeded(later_bits - fit.exception_bits * @days, later_bits)
  match @needed {
    :any_fit => true
    :close_fit => is_close or is_big_saving
    :big_saving => is_big_saving
  }
}

fn is_nearly_one_code(cycle: Cycle) -> Bool {
  var ballot = Ballot.new([cycle[0]])
  ballot.cast(0, cycle)
  commonest = ballot.winner()[0]
  nearly_all.is_exceeded(cycle.count(code => code == commonest), cycle.size)
}

// 2. A row.

// Of all the short stretches in a large force, a few fit a cycle closely by luck. They don't come
// to more than this much of one row.
const lucky_days = Share { parts: 1, out_of: 3 }

// Returns what a row's cycles have to show instead, if this evidence was found on too few days.
pub fn Evidence.raised_for_row(self, days_repeating: Int, days: Size) -> Evidence? {
  may_be_luck = days_repeating > 0 and not lucky_days.is_exceeded(days_repeating, days)
  if self is :close_fit and may_be_luck { :big_saving } else { none }
}

// 3. A roster.

// A roster with fewer days or duties than these is also quick to pack twice.
const ten_weeks = 70
const few_duties = 100_000

// If over this much of a force clearly work rotations, its unclear cycles are likely real too.
const many_officers = Share { parts: 1, out_of: 10 }

// In any other force, luck can save up to this much of the file.
const lucky_saving = Share { parts: 1, out_of: 10 }

pub fn may_hide_rotations(officers: Size, days: Size) -> Bool {
  days < ten_weeks or days * officers < few_duties
}

// The sizes are of the file with just the clear cycles, and with the unclear ones too.
// `clear_officers` have a clear cycle of more than one code.
pub fn believes_unclear_cycles(
  clear_size: Size,
  unclear_size: Size,
  clear_officers: Int,
  officers: Size,
) -> Bool {
  saved = clear_size - unclear_size
  if many_officers.is_exceeded(clear_officers, officers) { return saved > 0 }
  lucky_saving.is_exceeded(saved, clear_size)
}
