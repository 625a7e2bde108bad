// The rotations that are known so far, with an index to find those that a row may be following.
//
// A force with many personal rotations has thousands of tracks, which is too many to try on every
// day of every row. So a row is only tried on the tracks that it follows exactly for a fortnight,
// either as it is or with its odd days outvoted.
import ./cycles { Stretch }
import ./plan { Cycle, Track }
import ./roster { Code }

const fortnight = 14

// This many tracks are kept for one fortnight's codes. They're those of the earliest rotations.
const max_tracks_per_fortnight = 64

// Up to this many pairs of a track and a day, it's quick to try them all. That helps a short row,
// which may not have a fortnight without an exception.
const few_enough_to_try = 20_000

pub type Library {
  pub readonly rotations: List<Cycle> = [],
  tracks: List<Track> = [],
  by_fortnight: Map<u64, List<Track>> = Map(),  // by a hash of the track's first fortnight
}

pub fn Library.of(rotations: [Cycle]) -> Library {
  var library = Library {}
  for cycle in rotations { library.add(cycle) }
  library
}

pub fn Library.add(edit self, cycle: Cycle) {
  var codes = [u32(0); fortnight]
  for offset in 0..cycle.size {
    track = Track { rotation: @rotations.size, offset }
    @tracks.push(track)
    plan.repeat(cycle, offset, edit codes)
    edit known = @by_fortnight.get_or_insert(hash(codes), [])
    if known.size < max_tracks_per_fortnight { known.push(track) }
  }

  @rotations.push(cycle)
}

fn hash(codes: [Code]) -> u64 {
  var state = u64(0)
  for code in codes { state = (state +% u64(code)) *% 0x9e37_79b9_7f4a_7c15 }
  state
}

// Returns the tracks that are worth trying on these days, in the order of their rotations.
// `stretches` has the cycles that the days voted for.
pub fn Library.shortlist(self, held: [Code], stretches: [Stretch] = []) -> List<Track> {
  if @tracks.size * held.size <= few_enough_to_try { return @tracks }
  var found = Set<Track>(), voted = copy held
  for Stretch { start, end, cycle, offset } in stretches {
    plan.repeat(cycle, offset, edit voted[start..end])
  }

  @add_matches(held, edit found)
  @add_matches(voted, edit found)
  found.keys().sorted_by(track => (track.rotation, track.offset))
}

fn Library.add_matches(self, held: [Code], edit found: Set<Track>) {
  var day: Size = 0
  while day + fortnight <= held.size {
    if @longest_match(held, day) is some((track, end)) {
      found.add(track)
      day = end + 1 - fortnight  // This is the first fortnight that the match doesn't cover.
    } else {
      day += 1
    }
  }
}

// Returns the track that's followed for longest from `start`, and the day on which that stops, if
// it's for at least a fortnight.
fn Library.longest_match(self, held: [Code], start: Size) -> (Track, Size)? {
  var best: (Track, Size)? = none, end_to_beat = start + fortnight - 1
  for candidate in try @by_fortnight.get(hash(held[start..start + fortnight])) {
    cycle = @rotations[candidate.rotation]
    var end = start, position = candidate.offset
    while end < held.size and held[end] == cycle[position] {
      end += 1
      position = if position + 1 == cycle.size { 0 } else { position + 1 }
    }

    if end > end_to_beat {
      best = (Track { ..candidate, offset: (candidate.offset - start).floor_mod(cycle.size) }, end)
      end_to_beat = end
    }
  }

  best
}
