// What a plan means, a day at a time. Only claims use these, so they're as plain as they can be.
part of plan

// The first spell starts on day 0, and each of the others where the one before it ends.
pub spec fn spells_are_in_order(spells: [Spell]) -> Bool {
  every index, spell in spells {
    spell.start == if index == 0 { 0 } else { spells[index - 1].end }
  }
}

pub spec fn days_in(spells: [Spell]) -> Int { spells.last()?.end else 0 }

pub spec fn spells_cover(spells: [Spell], days: Int) -> Bool {
  spells_are_in_order(spells) and days_in(spells) == days
}

// The row has spells for all of these days, and nothing else yet.
pub spec fn Row.is_divided(self, days: Int) -> Bool {
  spells_cover(@spells, days)
    and @swaps.is_empty()
    and @absences.is_empty()
    and @exceptions.is_empty()
}

pub spec fn listed_days(spells: [Spell]) -> Int {
  spells.sum(spell => if spell.source is :listed { spell.end - spell.start } else { 0 })
}

pub spec fn spans_are_in_order(spans: [Span], days: Int) -> Bool {
  (every span in spans { span.end <= days }) and every later, span in spans {
    every earlier in 0..later { spans[earlier].end <= span.start }
  }
}

// Each of this officer's swaps is on a later day than the one before, and with a later officer.
pub spec fn swaps_are_in_order(swaps: [Swap], officer: Int, officers: Int, days: Int) -> Bool {
  (every swap in swaps { swap.day < days and officer < swap.partner < officers })
    and every later, swap in swaps {
      every earlier in 0..later { swaps[earlier].day < swap.day }
    }
}

pub spec fn is_in_a_swap(rows: [Row], officer: Int, day: Int) -> Bool {
  any first, row in rows {
    any swap in row.swaps {
      swap.day == day and (first == officer or swap.partner == officer)
    }
  }
}

// Two rows' swaps on the same day have no officer in common. With `swaps_are_in_order`, which
// allows a row only one swap a day, nobody is in two.
pub spec fn swaps_are_apart(rows: [Row]) -> Bool {
  every later, row in rows {
    every earlier in 0..later {
      every swap in row.swaps {
        every other in rows[earlier].swaps {
          if other.day == swap.day { other.partner != later and other.partner != swap.partner }
        }
      }
    }
  }
}

pub spec fn Track.code_on(self, rotations: [Cycle], day: Int) -> Code {
  cycle = rotations.get(@rotation) else return 0
  cycle[(day + @offset).floor_mod(cycle.size)]
}

// The code that the officer was expected to hold.
pub spec fn Row.expected_on(self, rotations: [Cycle], day: Int) -> Code {
  index = @spells.find_where(spell => day < spell.end) else return 0
  @code_in_spell(index, rotations, day)
}

pub spec fn Row.code_in_spell(self, index: Int, rotations: [Cycle], day: Int) -> Code {
  spell = @spells.get(index) else return 0
  match spell.source {
    :rotation(track) => track.code_on(rotations, day)
    :listed => @listed.get(listed_days(@spells[..index]) + day - spell.start) else 0
  }
}

pub spec fn Row.is_in_order(self, officer: Int, officers: Int, days: Int) -> Bool {
  spells_cover(@spells, days)
    and swaps_are_in_order(@swaps, officer, officers, days)
    and spans_are_in_order(@absences, days)
    and spans_are_in_order(@exceptions, days)
}

pub spec fn Plan.is_in_order(self) -> Bool {
  @rows.size == @labels.officers.size
    and every officer, row in @rows { row.is_in_order(officer, @rows.size, @labels.days.size) }
}

pub spec fn is_known(source: Source, rotations: [Cycle]) -> Bool {
  if source is :rotation(track) {
    track.rotation < rotations.size and track.offset < rotations[track.rotation].size
  } else {
    true
  }
}

// The row has all that its spells refer to.
pub spec fn Row.has_its_sources(self, rotations: [Cycle]) -> Bool {
  @listed.size == listed_days(@spells)
    and every spell in @spells { is_known(spell.source, rotations) }
}

pub spec fn Row.has_codes_below(self, limit: Int) -> Bool {
  (every code in @listed { code < limit })
    and (every absence in @absences { absence.code < limit })
    and every exception in @exceptions { exception.code < limit }
}

// Everything is in order, and every day, code, track and partner is in range.
pub spec fn Plan.is_whole(self) -> Bool {
  @is_in_order()
    and (every cycle in @rotations {
      every code in cycle { code < @labels.codes.size }
    })
    and every row in @rows {
      row.has_its_sources(@rotations) and row.has_codes_below(@labels.codes.size)
    }
}

pub spec fn is_in_a_span(spans: [Span], day: Int) -> Bool {
  any span in spans { span.start <= day < span.end }
}

pub spec fn Span.is_true_of(self, held: [Code]) -> Bool {
  @end <= held.size and every day in @start..@end { held[day] == @code }
}

// Whether the absences turn the code `under` into `code` on this day. They leave a rest code alone.
pub spec fn is_laid(absences: [Span], named: Named, day: Int, under: Code, code: Code) -> Bool {
  if is_in_a_span(absences, day) and not named.is_rest(under) {
    every absence in absences {
      if absence.start <= day < absence.end { code == absence.code }
    }
  } else {
    code == under
  }
}

// Whether the plan says that the officer held this code on this day. That's an exception's code if
// there is one. Or else it's what their absences make of the expected code of whoever they swapped
// with, or else of their own.
pub spec fn Plan.gives(self, officer: Int, day: Int, code: Code) -> Bool {
  own = @rows.get(officer) else return false
  if is_in_a_span(own.exceptions, day) {
    every exception in own.exceptions {
      if exception.start <= day < exception.end { code == exception.code }
    }
  } else if is_in_a_swap(@rows, officer, day) {
    every other, row in @rows {
      if have_swapped(@rows, officer, other, day) or have_swapped(@rows, other, officer, day) {
        is_laid(own.absences, @named, day, row.expected_on(@rotations, day), code)
      }
    }
  } else {
    is_laid(own.absences, @named, day, own.expected_on(@rotations, day), code)
  }
}

pub spec fn have_swapped(rows: [Row], first: Int, second: Int, day: Int) -> Bool {
  0 <= first < rows.size
    and any swap in rows[first].swaps { swap.day == day and swap.partner == second }
}

// The plan gives every officer's code on every day, and has all of the roster's text.
pub spec fn Plan.describes(self, roster: Roster) -> Bool {
  roster.labels == @labels
    and roster.rows.size == @rows.size
    and every officer, held in roster.rows {
      held.size == @labels.days.size and every day, code in held { @gives(officer, day, code) }
    }
}

// A plan describes only one roster, and that's the one that it restores.
pub proof fn restores_what_it_describes(stored: Plan, given: Roster) {
  require stored.is_whole(), swaps_are_apart(stored.rows), stored.describes(given)

  claim if stored.restore() returns restored { restored == given }

  if stored.restore() returns restored {
    prove every officer, held in given.rows { restored.rows[officer] == held } by {
      prove every day, code in held { restored.rows[officer][day] == code } by {
        gives_one_code(stored, officer, day, code, restored.rows[officer][day])
      }
    }
  }
}

proof fn gives_one_code(stored: Plan, officer: Int, day: Int, code: Code, other: Code) {
  require stored.is_in_order(), stored.gives(officer, day, code), stored.gives(officer, day, other)

  claim code == other

  rows = stored.rows
  prove if is_in_a_swap(rows, officer, day) and not is_in_a_span(rows[officer].exceptions, day) {
    every first, row in rows {
      every swap in row.swaps {
        if swap.day == day and (first == officer or swap.partner == officer) {
          under = rows[if first == officer { swap.partner } else { first }].expected_on(
            stored.rotations, day,
          )
          have_swapped(rows, first, swap.partner, day)
            and is_laid(rows[officer].absences, stored.named, day, under, code)
            and is_laid(rows[officer].absences, stored.named, day, under, other)
            and code == other
        }
      }
    }
  }
}

// Each day is in just one spell.
pub proof fn spells_are_apart(spells: [Spell]) {
  require spells_are_in_order(spells)

  claim every later, spell in spells {
    every earlier in 0..later { spells[earlier].end <= spell.start }
  }

  if spells.size > 0 { spells_are_apart(spells[..spells.size - 1]) }
}
