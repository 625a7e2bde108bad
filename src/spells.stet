// Divides a row into spells by dynamic programming.
//
// It goes through the days in order. For each source, it keeps the cheapest way to store the days
// so far that ends on that source. The prices are those of the file, and exceptions are counted as
// exceptions.stet will list them, so no other division over the same tracks is cheaper.
import ./exceptions
import ./plan { Cycle, Source, Spell, Track }
import ./prices { Widths, shortest_run }
import ./roster { Code }

// `cost` is the row's bits, with each change counted at `change_cost`.
pub data Division { spells: List<Spell>, cost: Int }

// A change has to save its own bits twice over. Exceptions may yet be paired as swaps, at about
// half the price, so two officers who swap a few days running shouldn't count as having moved.
pub fn change_cost(widths: Widths) -> Int { 2 * widths.change_bits() }

// The cheapest known way to store the days so far, whose last spell began on `since`.
type Way { cost: Int = 0, since: Size = 0 }

// A track, and how things stand for it.
type Lane {
  cycle: [Code],
  position: Size,
  way: Way = Way {},
  before_streak: Way = Way {},  // as it stood when the current streak began
}

// The last spell of the cheapest way to store the days before some day. `lane` is none if it's
// listed.
type Leader { lane: Size?, way: Way }

pub fn divide(held: [Code], rotations: [Cycle], tracks: [Track], widths: Widths) -> Division {
  var lanes = tracks.map(track => Lane { cycle: rotations[track.rotation], position: track.offset })
  var listed = Way {}, leaders = List<Leader>(), start: Size = 0
  single = widths.single_bits()
  change = change_cost(widths)
  while start < held.size {
    code = held[start]
    end = exceptions.streak_end(held, start)
    for day in start..end {
      leader = find_leader(lanes, listed)
      leaders.push(leader)
      changed = Way { cost: leader.way.cost + change, since: day }
      listed = cheaper(listed, changed)
      listed.cost += widths.code
      for edit lane in lanes {
        lane.way = cheaper(lane.way, changed)
        if day == start { lane.before_streak = lane.way }
        lane.way.cost += Int(lane.cycle[lane.position] != code) * single
        lane.position = if lane.position + 1 == lane.cycle.size { 0 } else { lane.position + 1 }
      }
    }

    // A change inside a run would be no cheaper than one at its start, so it isn't tried.
    if end - start >= shortest_run {
      run = widths.run_bits(end - start)
      for edit lane in lanes {
        with_run = Way { ..lane.before_streak, cost: lane.before_streak.cost + run }
        lane.way = cheaper(lane.way, with_run)
      }
    }

    start = end
  }

  leaders.push(find_leader(lanes, listed))
  Division { spells: trace_back(leaders, tracks), cost: leaders[held.size].way.cost }
}

fn cheaper(preferred: Way, other: Way) -> Way {
  if other.cost < preferred.cost { other } else { preferred }
}

// A tie goes to the earliest track.
fn find_leader(lanes: [Lane], listed: Way) -> Leader {
  var leader = Leader { lane: none, way: listed }
  for index, lane in reverse lanes {
    if lane.way.cost <= leader.way.cost { leader = Leader { lane: index, way: lane.way } }
  }

  leader
}

// A change always leaves the way that was leading on its day.
fn trace_back(leaders: [Leader], tracks: [Track]) -> List<Spell> {
  var spells = List<Spell>(), end = leaders.size - 1
  while end > 0 {
    Leader { lane, way } = leaders[end]
    source: Source = if lane is some(index) { :rotation(tracks[index]) } else { :listed }
    spells.push(Spell { start: way.since, end, source })
    end = way.since
  }

  spells.reverse()
  spells
}
