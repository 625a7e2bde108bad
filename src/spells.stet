// Divides a row into spells by dynamic programming.
//
// It goes through the days in order. For each source, it keeps the cheapest way to store the days
// so far that ends on that source. The prices are those of the file, and exceptions are counted as
// exceptions.stet will list them, so no other division over the same tracks is cheaper.
//
// An absence with rest days is gone through twice, as exceptions and as stored once, and each
// source keeps the cheaper. The row may change inside it either way.
import ./absences
import ./naming { Named }
import ./plan { Cycle, Source, Spell, Track }
import ./prices { Widths, shortest_run }
import ./roster { Code }

// `cost` is the row's bits, with each change counted at `change_cost`.
pub data Division { spells: List<Spell>, cost: Int }

// A change has to save its own bits twice over. Exceptions may yet be paired as swaps, at about
// half the price, so two officers who swap a few days running shouldn't count as having moved.
pub fn change_cost(widths: Widths) -> Int { 2 * widths.change_bits() }

// The cheapest known way to store the days so far, whose last spell began after the leader at
// place `since`.
type Way { cost: Int = 0, since: Size = 0 }

fn cheaper(preferred: Way, other: Way) -> Way {
  if other.cost < preferred.cost { other } else { preferred }
}

// The last spell of the cheapest way to store the days before `day`. `track` is its place among
// the tracks that were tried, or none if it's listed.
type Leader { day: Size, track: Size?, way: Way }

const lanes = 4
const days_per_mask = 64

// The ways of four tracks, side by side. A cost is at most a few hundred bits for each day, so the
// wrapping sums on it never wrap. They're there to keep the loops vectorized.
type Group {
  cost: [Int; lanes] = [0; lanes],
  since: [Int; lanes] = [0; lanes],
  cost_before_streak: [Int; lanes] = [0; lanes],
  since_before_streak: [Int; lanes] = [0; lanes],
  misses: [u64; lanes] = [0; lanes],  // a bit for each coming day that the track gets wrong
}

// Moves on by a day, which any track may start by changing.
inline fn Group.step(edit self, changed: Way, starts_streak: Bool, single_bits: Int) {
  var cost = @cost, since = @since, misses = @misses
  for k in 0..lanes {
    since[k] = if changed.cost < cost[k] { changed.since } else { since[k] }
    cost[k] = if changed.cost < cost[k] { changed.cost } else { cost[k] }
  }

  if starts_streak {
    @cost_before_streak = cost
    @since_before_streak = since
  }

  for k in 0..lanes {
    cost[k] = cost[k] +% (if misses[k] & 1 == 0 { 0 } else { single_bits })
    misses[k] >>= 1
  }

  @cost = cost
  @since = since
  @misses = misses
}

// Stores the streak that has just ended as a run, for each track where that's cheaper. A change
// inside a run would be no cheaper than one at its start, so it isn't tried.
inline fn Group.offer_run(edit self, run_bits: Int) {
  var cost = @cost, since = @since
  cost_before = @cost_before_streak
  since_before = @since_before_streak
  for k in 0..lanes {
    with_run = cost_before[k] +% run_bits
    since[k] = if with_run < cost[k] { since_before[k] } else { since[k] }
    cost[k] = if with_run < cost[k] { with_run } else { cost[k] }
  }

  @cost = cost
  @since = since
}

// Each source's way to store the days so far. `lead` is the place of the cheapest among the
// leaders.
type Ways { groups: List<Group>, listed: Way = Way {}, lead: Size = 0 }

pub fn divide(
  held: [Code],
  rotations: [Cycle],
  tracks: [Track],
  widths: Widths,
  named: Named = Named {},
) -> Division {
  claim plan.spells_cover(result.spells, held.size)

  misses = find_misses(held, rotations, tracks, _ => {})
  spanning = absences.find(held, named).filter(absence => absence.rest_days() > 0)
  misses_if_stored: List<[u64; lanes]> = if spanning.is_empty() {
    []
  } else {
    find_misses(held, rotations, tracks, (edit codes) => named.blur_shifts(edit codes))
  }

  var ways = Ways { groups: List.filled(tracks.size.ceil_div(lanes), Group {}) }
  var leaders: List<Leader> = [find_leader(ways.groups, ways.listed, 0, none)]
  var done: Size = 0
  for absences.Absence { start, end, .. } in spanning {
    ways.advance(held, done, start, misses, widths, edit leaders)
    var stored = ways.dearer_by(widths.absence_bits(end - start), edit leaders)
    stored.advance(held, start, end, misses_if_stored, widths, edit leaders)
    ways.advance(held, start, end, misses, widths, edit leaders)
    ways.keep_cheaper(stored, edit leaders)
    done = end
  }

  ways.advance(held, done, held.size, misses, widths, edit leaders)
  Division { spells: trace_back(leaders, held.size, tracks), cost: leaders[ways.lead].way.cost }
}

// Returns the same ways with these bits added to each.
fn Ways.dearer_by(self, bits: Int, edit leaders: List<Leader>) -> Ways {
  var dearer = copy self
  dearer.listed.cost += bits
  for edit group in dearer.groups {
    for edit cost in group.cost { cost += bits }
  }

  dearer.elect(edit leaders)
  dearer
}

fn Ways.keep_cheaper(edit self, other: Ways, edit leaders: List<Leader>) {
  @listed = cheaper(@listed, other.listed)
  for index, edit group in @groups {
    rival = other.groups[index]
    for k in 0..lanes {
      if rival.cost[k] < group.cost[k] {
        (group.cost[k], group.since[k]) = (rival.cost[k], rival.since[k])
      }
    }
  }

  @elect(edit leaders)
}

// Adds a new leader for the same day.
fn Ways.elect(edit self, edit leaders: List<Leader>) {
  Leader { day, track, .. } = leaders[@lead]
  @lead = leaders.size
  leaders.push(find_leader(@groups, @listed, day, track))
}

// Goes through the days from `start` up to `end`, which are whole streaks, and adds their leaders.
simd fn Ways.advance(
  edit self,
  held: [Code],
  start: Size,
  end: Size,
  misses: [[u64; lanes]],
  widths: Widths,
  edit leaders: List<Leader>,
) {
  var leader = leaders[@lead], streak_start = start
  single_bits = widths.single_bits()
  change = change_cost(widths)
  for day in start..end {
    if day % days_per_mask == 0 or day == start {
      first = day / days_per_mask * @groups.size
      for index, edit group in @groups {
        group.misses = misses[first + index]
        for edit mask in group.misses { mask >>= day % days_per_mask }
      }
    }

    changed = Way { cost: leader.way.cost + change, since: @lead }
    @listed = cheaper(@listed, changed)
    @listed.cost += widths.code
    for edit group in @groups { group.step(changed, day == streak_start, single_bits) }
    if held.get(day + 1) != held[day] {
      length = day + 1 - streak_start
      if length >= shortest_run {
        run_bits = widths.run_bits(length)
        for edit group in @groups { group.offer_run(run_bits) }
      }

      streak_start = day + 1
    }

    leader = find_leader(@groups, @listed, day + 1, leader.track)
    @lead = leaders.size
    leaders.push(leader)
  }
}

// Returns each group's `misses` for the first 64 days, then for the next 64, and so on. The lanes
// that are left over repeat the last track, so they never lead it. Codes are compared as `blur`
// leaves them.
simd fn find_misses(
  held: [Code],
  rotations: [Cycle],
  tracks: [Track],
  blur: fn(edit [Code]),
) -> List<[u64; lanes]> {
  group_count = tracks.size.ceil_div(lanes)
  mask_count = held.size.ceil_div(days_per_mask)
  var misses = List.filled(mask_count * group_count, [u64(0); lanes])
  var padded = copy held, unrolled = List<Code>()
  padded.grow_to(mask_count * days_per_mask, 0)
  blur(edit padded)
  for lane in 0..group_count * lanes {
    track = tracks[min(lane, tracks.size - 1)]
    length = rotations[track.rotation].size
    unrolled.grow_to(length + days_per_mask, 0)
    track.fill(rotations, 0, edit unrolled[..length + days_per_mask])
    blur(edit unrolled[..length + days_per_mask])
    for index in 0..mask_count {
      start = index * days_per_mask
      days = padded[start..start + days_per_mask]
      expected = unrolled[start % length..start % length + days_per_mask]
      var mask = u64(0)
      for k in 0..days_per_mask {
        mask |= if days[k] != expected[k] { u64(1) << k } else { 0 }
      }

      misses[index * group_count + lane / lanes][lane % lanes] = mask
    }
  }

  misses
}

// A tie goes to the track that was leading, or else to the earliest.
inline fn find_leader(groups: [Group], listed: Way, day: Size, was_leading: Size?) -> Leader {
  var lowest = [Int.max_value(); lanes]
  for group in groups {
    for k in 0..lanes { lowest[k] = min(lowest[k], group.cost[k]) }
  }

  cost = min(min(lowest[0], lowest[1]), min(lowest[2], lowest[3]))
  if listed.cost < cost { return Leader { day, track: none, way: listed } }
  var track: Size = was_leading else 0
  if groups[track / lanes].cost[track % lanes] != cost {
    track = 0
    while groups[track / lanes].cost[track % lanes] != cost { track += 1 }
  }

  Leader { day, track, way: Way { cost, since: groups[track / lanes].since[track % lanes] } }
}

// A change always leaves a way that was leading on its day. The last leader is the whole row's.
fn trace_back(leaders: [Leader], days: Size, tracks: [Track]) -> List<Spell> {
  claim plan.spells_cover(result, days)

  var spells = List<Spell>(), at = leaders.size - 1, end = days
  while end > 0 {
    invariant end == (spells.last()?.start else days)
    invariant every index, spell in spells {
      spell.end == if index == 0 { days } else { spells[index - 1].start }
    }

    Leader { track, way, .. } = leaders[at]
    source: Source = if track is some(index) { :rotation(tracks[index]) } else { :listed }
    start = leaders[way.since].day
    spells.push(Spell { start, end, source })
    (at, end) = (way.since, start)
  }

  spells.reverse()
  spells
}
