// Finds an officer's absences, which depend only on the codes that they hold.
import ./naming { Named }
import ./roster { Code }
import ./rules

// From `start` up to `end`, `days` hold the code, and the others are rest days.
pub data Absence { start: Size, end: Size, code: Code, days: Size } where start < end

pub fn Absence.rest_days(self) -> Int { @end - @start - @days }

// Returns the absences in order of day.
pub fn find(held: [Code], named: Named) -> List<Absence> {
  claim never panics

  // Each is an absence by the definition, with the right number of days.
  claim every absence in result {
    rules.is_absence(absence.start, absence.end, held, named)
      and absence.code == held[absence.start]
      and absence.days == held[absence.start..absence.end].count(code => code == absence.code)
  }

  // Each day that holds an absence code is in one of them, and no day is in two.
  claim every day, code in held {
    if named.is_absence(code) {
      any absence in result { absence.start <= day < absence.end and absence.code == code }
    }
  }

  claim every later, absence in result {
    every earlier in 0..later { result[earlier].end <= absence.start }
  }

  var found = List<Absence>(), day: Size = 0
  if named.is_empty() { return found }
  while day < held.size {
    if named.is_absence(held[day]) {
      absence = starting_on(day, held, named)
      found.push(absence)
      day = absence.end
    } else {
      day += 1
    }
  }

  found
}

fn starting_on(start: Size, held: [Code], named: Named) -> Absence {
  require start < held.size

  code = held[start]
  var end = start + 1, days = 1
  for day in start + 1..held.size {
    if held[day] == code {
      end = day + 1
      days += 1
    } else if not named.is_rest(held[day]) {
      break
    }
  }

  Absence { start, end, code, days }
}

pub data Total { absences: Size, days: Size }

// Adds up the absences of each of these codes.
pub fn totals(held: [Code], named: Named, codes: [Code]) -> List<Total> {
  claim never panics
  claim result.size == codes.size

  // Each total of days is the roster's own count, and there's an absence just if there's a day.
  claim every index, code in codes {
    if named.is_absence(code) { result[index].days == held.count(other => other == code) }
  }

  claim every total in result {
    total.absences <= total.days <= held.size and (total.absences == 0) == (total.days == 0)
  }

  found = find(held, named)
  codes.map(code => Total {
    absences: found.count(absence => absence.code == code),
    days: found.sum(absence => if absence.code == code { absence.days } else { 0 }),
  })
}
