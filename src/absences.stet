// Finds an officer's absences, which depend only on the codes that they hold.
import ./naming { Named }
import ./roster { Code }
import ./rules

// From `start` up to `end`, `days` hold the code, and the others are rest days.
pub data Absence { start: Size, end: Size, code: Code, days: Size } where start < end

pub fn Absence.rest_days(self) -> Int { @end - @start - @days }

// Each is an absence by the definition, with the right number of days, and no day is in two.
pub spec fn are_true(found: [Absence], held: [Code], named: Named) -> Bool {
  (every absence in found {
    rules.is_absence(absence.start, absence.end, held, named)
      and absence.code == held[absence.start]
      and absence.days == held[absence.start..absence.end].count(code => code == absence.code)
      and absence.days > 0
  })
    and every later, absence in found {
      every earlier in 0..later { found[earlier].end <= absence.start }
    }
}

spec fn days_of(found: [Absence], code: Code) -> Int {
  found.sum(absence => if absence.code == code { absence.days } else { 0 })
}

// Returns the absences in order of day.
pub fn find(held: [Code], named: Named) -> List<Absence> {
  claim never panics
  claim are_true(result, held, named)

  // Each day that holds an absence code is in one of them, so they add up to the row's own count.
  claim every day, code in held {
    if named.is_absence(code) {
      any absence in result { absence.start <= day < absence.end and absence.code == code }
    }
  }

  claim every code: Code {
    if named.is_absence(code) { days_of(result, code) == held.count(other => other == code) }
  }

  var found = List<Absence>(), day: Size = 0
  if named.is_empty() { return found }
  while day < held.size {
    invariant every absence in found { absence.end <= day }
    invariant every code: Code {
      if named.is_absence(code) {
        days_of(found, code) == held[..day].count(other => other == code)
      }
    }

    // No stretch of absent days runs across this one's start.
    invariant every from in 0..day {
      every to in day + 1..held.size + 1 { not rules.is_absent(from, to, held, named) }
    }

    if named.is_absence(held[day]) {
      absence = starting_on(day, held, named)
      prove every code: Code {
        if named.is_absence(code) and code != absence.code {
          held[day..absence.end].count(other => other == code) == 0
        }
      }

      found.push(absence)
      day = absence.end
    } else {
      day += 1
    }
  }

  found
}

fn starting_on(start: Size, held: [Code], named: Named) -> Absence {
  proved require start < held.size and named.is_absence(held[start])

  claim never panics
  claim result.start == start and result.code == held[start]
  claim rules.is_absent(start, result.end, held, named)
  claim result.days == held[start..result.end].count(code => code == result.code)
    and result.days > 0
  claim every from in start..result.end {
    every to in result.end + 1..held.size + 1 { not rules.is_absent(from, to, held, named) }
  }

  code = held[start]
  var end = start + 1, days = 1, day = start + 1
  while day < held.size and (held[day] == code or named.is_rest(held[day])) {
    // The rest days since `end` only join the absence if its code comes again.
    invariant every other in end..day { held[other] != code }

    if held[day] == code {
      end = day + 1
      days += 1
    }

    day += 1
  }

  Absence { start, end, code, days }
}

pub data Total { absences: Size = 0, days: Size = 0 }

// Adds up the absences of each of these codes. One that the roster lacks is none, and has no days.
pub fn totals(held: [Code], named: Named, codes: [Code?]) -> List<Total> {
  claim never panics
  claim result.size == codes.size

  // Each total of days is the roster's own count, and there's an absence just if there's a day.
  claim every index, wanted in codes {
    if wanted is some(code) {
      if named.is_absence(code) { result[index].days == held.count(other => other == code) }
    } else {
      result[index].days == 0
    }
  }

  claim every total in result {
    total.absences <= total.days <= held.size and (total.absences == 0) == (total.days == 0)
  }

  found = find(held, named)
  codes.map(wanted => if wanted is some(code) { total_of(found, code) } else { Total {} })
}

fn total_of(found: [Absence], code: Code) -> Total {
  proved require every index, absence in found {
    0 < absence.days <= absence.end - absence.start
      and (index == 0 or found[index - 1].end <= absence.start)
  }

  claim never panics
  claim result.absences == found.count(absence => absence.code == code)
  claim result.days == days_of(found, code)
  claim result.absences <= result.days <= (found.last()?.end else 0)
    and (result.absences == 0) == (result.days == 0)

  var total = Total {}
  for done, absence in found {
    invariant total.absences <= total.days <= (found[..done].last()?.end else 0)

    if absence.code == code {
      total.absences += 1
      total.days += absence.days
    }
  }

  total
}
