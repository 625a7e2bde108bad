// Keeps the two halves of an exchange of lines together.
//
// Rows are divided one at a time, and the two officers' exceptions needn't cost the same. So for a
// week or so, one may be given a spell and not the other, and then their days can't be paired. Such
// a spell is taken back here, which leaves those days to be swaps. It stays if they'd all be in a
// posting, since then none of them would be paired.
import parallel
import ./naming { Named }
import ./plan { Cycle, Row, Source, Spell, Track }
import ./postings
import ./prices { Widths }
import ./roster { Code }
import ./savings

// If only one officer moves for longer than this, the other's days are a few long runs, which take
// far fewer bits than a swap for every day.
const longest_visit = 28

// A short spell away from a `home` track, which the officer is on both before and after it. It may
// also start or end the roster.
type Visit { spell: Spell, home: Track }

// An officer who holds a shift that wasn't expected of them on some day, and so may be covering it.
type Cover { officer: Size, held: Code, expected: Code, is_posted: Bool }

pub fn rejoin(
  held: [List<Code>],
  rotations: [Cycle],
  days: Size,
  widths: Widths,
  edit rows: [Row],
  named: Named = Named {},
) {
  claim every officer, row in rows {
    if (old rows)[officer].is_divided(days) { row.is_divided(days) }
  }

  visits = rows.map(row => visits_in(row.spells))
  var is_visited = List.filled(days, false)
  for row_visits in visits {
    for visit in row_visits { is_visited[visit.spell.start..visit.spell.end].fill(true) }
  }

  // A code that's on no rotation is taken to be leave.
  var shifts = Set<Code>()
  for cycle in rotations { shifts.extend(cycle) }
  covers = find_covers(held, rows, rotations, shifts, is_visited)
  rows.parallel_each((officer, edit row) => {
    for visit in visits[officer] {
      offered = days_on_offer(visit, officer, held, rotations, shifts, covers)
      if offered.is_empty() { continue }
      stayed = Row.of_spells(without(row.spells, visit), held[officer])
      expected = stayed.expected(rotations)
      if offered.all(day => postings.include(held[officer], expected, day)) { continue }
      if changes_pay(held[officer], stayed, rotations, named, widths) { row = stayed }
    }
  })
}

fn visits_in(spells: [Spell]) -> List<Visit> {
  var visits = List<Visit>()
  for index, spell in spells {
    neighbors = [spells.get(index - 1), spells.get(index + 1)].filter_map(other => other?.source)
    some(:rotation(home)) = neighbors.first() else continue
    if neighbors.last() == neighbors.first() and spell.end - spell.start <= longest_visit {
      visits.push(Visit { spell, home })
    }
  }

  visits
}

// Returns the covers on each visited day.
fn find_covers(
  held: [List<Code>],
  rows: [Row],
  rotations: [Cycle],
  shifts: Set<Code>,
  is_visited: [Bool],
) -> List<List<Cover>> {
  expected = parallel.map(rows, row => row.expected(rotations))
  parallel.filled_by(is_visited.size, day => {
    var covers = List<Cover>()
    if not is_visited[day] { return covers }
    for officer, row in held {
      if row[day] == expected[officer][day] or not shifts.has(row[day]) { continue }
      is_posted = postings.include(row, expected[officer], day)
      covers.push(Cover { officer, held: row[day], expected: expected[officer][day], is_posted })
    }

    covers
  })
}

// Returns the days on which someone who covers the whole visit could be paired with the visitor,
// which are those outside their own postings.
//
// To cover it, one officer has to mirror the visitor on each day that they're off their home track.
// Either may be on leave for some of those, but not for half. Any looser match happens by chance in
// a large force, and would turn good spells into exceptions.
fn days_on_offer(
  visit: Visit,
  visitor: Size,
  held: [List<Code>],
  rotations: [Cycle],
  shifts: Set<Code>,
  covers: [List<Cover>],
) -> List<Size> {
  Spell { start, end, .. } = visit.spell
  var at_home = List.filled(end - start, u32(0)), days_away = List<Size>()
  var days_covered = Map<Size, List<Size>>()  // by officer
  var offers = List<(Size, Size)>()           // an officer and a day
  visit.home.fill(rotations, start, edit at_home)
  for day in start..end {
    if held[visitor][day] == at_home[day - start] { continue }
    days_away.push(day)
    for other in covers[day] {
      if other.held == at_home[day - start] and other.expected == held[visitor][day] {
        days_covered.get_or_insert(other.officer, []).push(day)
        if not other.is_posted { offers.push((other.officer, day)) }
      }
    }
  }

  days_covered.retain((other, days) => {
    2 * days.size > days_away.size and days_away.all(day => {
      days.has(day) or not shifts.has(held[visitor][day]) or not shifts.has(held[other][day])
    })
  })

  offers.filter(((other, _)) => days_covered.has(other)).map(((_, day)) => day)
}

// Returns the spells with the visit's days spent at home, and equal neighbors joined.
fn without(spells: [Spell], visit: Visit) -> List<Spell> {
  claim if plan.spells_are_in_order(spells) { plan.spells_cover(result, plan.days_in(spells)) }

  home = Source.rotation(visit.home)
  plan.with_sources(spells, spell => if spell == visit.spell { home } else { spell.source })
}

// The row's other changes still have to save their own bits twice over.
fn changes_pay(held: [Code], row: Row, rotations: [Cycle], named: Named, widths: Widths) -> Bool {
  for before, saving in savings.of_changes(held, row, rotations, widths, named) {
    if saving < savings.changes_paid_for(row.spells, before + 1) * widths.change_bits() {
      return false
    }
  }

  true
}
