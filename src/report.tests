import random
import ./helpers { labels_for, named_as, roster_of }

const named = named_as("FZE", "CD")

fn printed(given: Roster, scope: Scope, form: Form) -> Text {
  var output = List<u8>()
  write(given, named, scope, form, piece => output.extend(piece))
  output.into_text() else panic("CSV is text")
}

test "officers who share a name aren't added together" {
  var given = roster_of(["EAFDF", "AAAAF", "AAAAA", "FAFAA"])
  given.labels.officers = ["Al", "Bo", "Al", "Al"]
  expect printed(given, Scope.of(given.labels, "Al", none, none), :totals)
    == "officer,code,absences,days\nAl,F,1,2\nAl,E,1,1\nAl,F,2,2\n"
}

test "with nothing to report, there's only the heading" {
  given = roster_of([each("FDDF", "")])
  day: Text? = if given.labels.days.is_empty() { none } else { "day 2" }
  scope = Scope.of(given.labels, none, day, day)
  expect printed(given, scope, :each_absence) == "officer,code,first,last,days,rest days\n"
  expect printed(given, scope, :totals) == "officer,code,absences,days\n"
}

test "a period runs between two days that each have their own heading" {
  labels = Labels { ..labels_for(1, 0), days: ["z", "Mon", "", "Mon", "a"] }
  expect Scope.of(labels, none, "z", "a") == Scope { name: none, start: 0, end: 5 }
  expect Scope.of(labels, none, "", none) == Scope { name: none, start: 2, end: 5 }
  expect Scope.of(labels, none, none, "z") == Scope { name: none, start: 0, end: 1 }
  expect Scope.of(labels, none, "", "z") fails :backward
  expect Scope.of(labels, none, "a", "") fails :backward
  expect Scope.of(labels, none, none, "Mon") fails :ambiguous_day(_)
  expect Scope.of(labels, none, "mon", none) fails :unknown_day(_)
}

test "a period is reported as a roster of just its days, and adds up to their count" (seed: Int) {
  var rng = random.new(seed)
  rows = List.filled_by(3, _ => List.filled_by(30, _ => u32(rng.between(1, 5))))
  given = Roster { labels: labels_for(3, 30), rows }
  start = rng.below(30)
  end = rng.between(start + 1, 30)
  scope = Scope.of(given.labels, none, "day {start + 1}", "day {end}")
  cut = Roster {
    labels: Labels { ..given.labels, days: copy given.labels.days[start..end] },
    rows: rows.map(row => copy row[start..end]),
  }

  for (form, column) in [(Form.each_absence, 4), (Form.totals, 3)] {
    text = printed(given, scope, form)
    expect text == printed(cut, Scope.of(cut.labels, none, none, none), form)
    for officer, row in cut.rows {
      for code in [4, 5] {
        days = text.lines()
          .filter(line => line.starts_with("PC {officer + 1},{cut.labels.codes[code]},"))
          .sum(line => line.split(',').list()[column].to_int() else panic("it's a count"))
        expect days == row.count(other => other == code)
      }
    }
  }
}
