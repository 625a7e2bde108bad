// The CSV report of a roster's absences.
import csv
import ./absences
import ./naming { Named }
import ./roster { Labels, Roster }

// The officers who have this name, or else all of them, on the days from `start` up to `end`.
pub data Scope { name: Text?, start: Size, end: Size } where start <= end

pub type BadScope = unknown_officer(Text) | unknown_day(Text) | ambiguous_day(Text) | backward

BadScope is Shown {
  fn text(self) -> Text {
    match self {
      :unknown_officer(name) => "no officer is named \"{name}\""
      :unknown_day(heading) => "no day has the heading \"{heading}\""
      :ambiguous_day(heading) => "more than one day has the heading \"{heading}\""
      :backward => "--from is after --to"
    }
  }
}

// `from` and `to` are the headings of the period's first and last days.
pub fn Scope.of(labels: Labels, name: Text?, from: Text?, to: Text?) -> Scope fails BadScope {
  claim never panics
  claim if succeeds {
    result.name == name
      and result.end <= labels.days.size
      and (if from is none { result.start == 0 } else { labels.days.get(result.start) == from })
      and if to is none {
        result.end == labels.days.size
      } else {
        labels.days.get(result.end - 1) == to
      }
  }

  if name is some(wanted) and not labels.officers.has(wanted) { fail :unknown_officer(wanted) }
  start = if from is some(heading) { find_day(labels.days, heading) } else { 0 }
  end = if to is some(heading) { find_day(labels.days, heading) + 1 } else { labels.days.size }
  if from is not none and start >= end { fail :backward }
  Scope { name, start, end }
}

fn find_day(days: [Text], heading: Text) -> Size fails BadScope {
  day = days.find(heading) else fail :unknown_day(heading)
  if days[day + 1..].has(heading) { fail :ambiguous_day(heading) }
  day
}

fn Scope.has_officer(self, name: Text) -> Bool { @name is none or @name == name }

// The report has a line for each absence, or for each officer and code.
pub type Form = each_absence | totals

// Passes `add` the report's CSV text, an officer at a time.
pub fn write<E>(given: Roster, named: Named, scope: Scope, form: Form, add: fn([u8]) fails E) {
  var writer = csv.Writer.for_programs(',', :lf)
  match form {
    :each_absence => writer.write_row(["officer", "code", "first", "last", "days", "rest days"])
    :totals => writer.write_row(["officer", "code", "absences", "days"])
  }

  add(writer.take_text())
  headings = given.labels.days[scope.start..scope.end]
  codes = named.absence_codes(given.labels)
  for officer, name in given.labels.officers {
    if not scope.has_officer(name) { continue }
    held = given.rows[officer][scope.start..scope.end]
    match form {
      :each_absence => for absence in absences.find(held, named) {
        writer.write_row([
          name,
          given.labels.codes[absence.code],
          headings[absence.start],
          headings[absence.end - 1],
          "{absence.days}",
          "{absence.rest_days()}",
        ])
      }
      :totals => for index, total in absences.totals(held, named, codes) {
        if total.absences > 0 {
          writer.write_row([name, named.absence[index], "{total.absences}", "{total.days}"])
        }
      }
    }

    add(writer.take_text())
  }
}
