// The CSV report of a roster's absences.
import csv
import ./absences
import ./naming { Named }
import ./roster { Roster }

// Passes the CSV text to `add`, an officer at a time.
pub fn write<E>(given: Roster, named: Named, add: fn([u8]) fails E) {
  labels = given.labels
  var writer = csv.Writer.for_programs(',', :lf)
  writer.write_row(["officer", "code", "first", "last", "days", "rest days"])
  add(writer.take_text())
  for officer, held in given.rows {
    for absence in absences.find(held, named) {
      writer.write_row([
        labels.officers[officer],
        labels.codes[absence.code],
        labels.days[absence.start],
        labels.days[absence.end - 1],
        "{absence.days}",
        "{absence.rest_days()}",
      ])
    }

    add(writer.take_text())
  }
}
