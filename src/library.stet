// The rotations that are known so far, with an index to find those that a row may be following.
//
// A force with many personal rotations has thousands of tracks, which is too many to try on every
// day of every row. So a row is only tried on the tracks that it follows exactly for a fortnight,
// either as it is or with its odd days outvoted, and those that it voted for. During an absence,
// only its rest days have to match.
import ./absences { Absence }
import ./cycles { Stretch }
import ./naming { Named }
import ./plan { Cycle, Track }
import ./roster { Code }

const fortnight = 14

// This many tracks are filed under one fortnight's codes. They're those of the earliest rotations.
// The rest are filed under their codes for twice as many days, and so on.
const max_tracks_per_key = 64

// Up to this many pairs of a track and a day, it's quick to try them all. That helps a short row,
// which may not have a fortnight without an exception.
const few_enough_to_try = 20_000

pub type Library {
  pub readonly rotations: List<Cycle> = [],
  numbers: Map<List<Code>, Size> = Map(),  // each rotation's place
  tracks: List<Track> = [],
  named: Named,
  by_codes: Index = Index {},
  by_rest_days: Index = Index {},  // with the shifts blurred, unless no codes are named
}

// `by_start` has the cycles' tracks, by a hash of each one's first days.
type Index { cycles: List<Cycle> = [], by_start: Map<u64, List<Track>> = Map() }

pub fn Library.of(rotations: [Cycle], named: Named = Named {}) -> Library {
  var library = Library { named }
  for cycle in rotations { library.add(cycle) }
  library
}

pub fn Library.add(edit self, cycle: Cycle) {
  for offset in 0..cycle.size { @tracks.push(Track { rotation: @rotations.size, offset }) }
  @numbers[cycle] = @rotations.size
  @rotations.push(cycle)
  @by_codes.add(cycle)
  if @named.is_empty() { return }
  var blurred = copy cycle
  @named.blur_shifts(edit blurred)
  @by_rest_days.add(blurred)
}

fn Index.add(edit self, cycle: Cycle) {
  // Blurred cycles can be the same for ever, so the keys have to stop somewhere.
  longest_key = max(2 * cycle.size, fortnight)
  var codes = List.filled(cycle.size + longest_key, u32(0))
  plan.repeat(cycle, 0, edit codes)
  for offset in 0..cycle.size {
    var days = fortnight
    while days <= longest_key {
      edit known = @by_start.get_or_insert(hash(codes[offset..offset + days]), [])
      if known.size < max_tracks_per_key {
        known.push(Track { rotation: @cycles.size, offset })
        break
      }

      days *= 2
    }
  }

  @cycles.push(cycle)
}

inline fn hash(codes: [Code]) -> u64 {
  var state = u64(codes.size)
  for code in codes { state = (state +% u64(code)) *% 0x9e37_79b9_7f4a_7c15 }
  state
}

// Returns the tracks that a row is worth dividing among, in the order of their rotations.
// `stretches` has the cycles that its days voted for.
pub fn Library.shortlist(self, held: [Code], stretches: [Stretch] = []) -> List<Track> {
  @tracks_to_try(held, stretches, is_steady: stretches.any(stretch => stretch.cycle.size == 1))
}

// Returns the tracks that a proposed cycle has to beat, on the days that voted for it. Steady days
// don't fall back on the first track here, since they're proposing a rotation of their own code.
pub fn Library.rivals(self, held: [Code], proposed: Stretch) -> List<Track> {
  @tracks_to_try(held, [proposed], is_steady: false)
}

// Days are *steady* if a stretch of them has mostly one code.
fn Library.tracks_to_try(self, held: [Code], stretches: [Stretch], is_steady: Bool) -> List<Track> {
  if @tracks.size * held.size <= few_enough_to_try { return @tracks }
  var found = Set<Track>(), voted = copy held
  for Stretch { start, end, cycle, offset } in stretches {
    plan.repeat(cycle, offset, edit voted[start..end])
    if @numbers.get(cycle) is some(rotation) {
      found.add(Track { rotation, offset: (offset - start).floor_mod(cycle.size) })
    }
  }

  @by_codes.add_matches(held, 0, edit found)
  @by_codes.add_matches(voted, 0, edit found)
  long = absences.find(held, @named).filter(absence => absence.end - absence.start >= fortnight)
  @add_matches_while_absent(held, long, edit found)

  // Steady days may match nothing, and nor does leave that's written over the rest days. But either
  // is just a few runs on any track, so the first will do.
  if found.is_empty() and (is_steady or not long.is_empty()) { return [@tracks[0]] }
  found.keys().sorted_by(track => (track.rotation, track.offset))
}

fn Library.add_matches_while_absent(self, held: [Code], long: [Absence], edit found: Set<Track>) {
  if long.is_empty() { return }
  var blurred = copy held
  @named.blur_shifts(edit blurred)
  for absence in long {
    @by_rest_days.add_matches(blurred[..absence.end], absence.start, edit found)
  }
}

fn Index.add_matches(self, held: [Code], start: Size, edit found: Set<Track>) {
  var day = start
  while day + fortnight <= held.size {
    if @longest_match(held, day) is some((track, end)) {
      found.add(track)
      day = end + 1 - fortnight  // This is the first fortnight that the match doesn't cover.
    } else {
      day += 1
    }
  }
}

// Returns the track that's followed for longest from `start`, and the day on which that stops, if
// it's for at least a fortnight.
fn Index.longest_match(self, held: [Code], start: Size) -> (Track, Size)? {
  var best: (Track, Size)? = none, end_to_beat = start + fortnight - 1, days = fortnight
  var key = hash(held[start..start + fortnight])
  while @by_start.get(key) is some(candidates) {
    for candidate in candidates {
      cycle = @cycles[candidate.rotation]
      var end = start, position = candidate.offset
      while end < held.size and held[end] == cycle[position] {
        end += 1
        position = if position + 1 == cycle.size { 0 } else { position + 1 }
      }

      if end > end_to_beat {
        offset = (candidate.offset - start).floor_mod(cycle.size)
        best = (Track { ..candidate, offset }, end)
        end_to_beat = end
      }
    }

    days *= 2
    if candidates.size < max_tracks_per_key or start + days > held.size { break }
    key = hash(held[start..start + days])
  }

  best
}
