// A readable account of the patterns in a packed file.
import printf
import unicode
import ./absences { Absence }
import ./packed { Contents }
import ./plan { Cycle, Plan, Row, Source, Swap }
import ./roster { Code, Labels, Roster }
import ./savings
import ./streaks

// Describes the whole roster, and its first `max_rotations` rotations.
pub fn summary(stored: Plan, file_size: Size, max_rotations: Size) -> Text {
  proved require stored.is_whole() and stored.labels.is_countable()

  claim never panics

  labels = stored.labels
  var text = "{counted(labels.officers.size, "officer")} over {counted(labels.days.size, "day")}"
  if not labels.days.is_empty() { text.add(", {days_text(labels, 0, labels.days.size)}") }
  text.add("\nPacked into {counted(file_size, "byte")}")
  duties = labels.officers.size * labels.days.size
  if duties == 0 { return text + "\n" + absence_table(stored) }

  bits_each = F64(8 * file_size) / F64(duties)
  text.add(", or {bits_each.to_fixed(2)} bits for each officer's day\n")
  proof counts_fit(stored)
  proof sum_bounds(stored.rows, row => row.spells.size - 1, 0, labels.days.size)
  proof sum_bounds(stored.rows, row => row.swaps.size, 0, labels.days.size)
  changes = stored.rows.sum(row => row.spells.size - 1)
  swaps = stored.rows.sum(row => row.swaps.size)
  text.add("{counted(changes, "change")} of rotation, and {counted(swaps, "swap")}\n")
  text
    + "\n"
    + rotation_table(stored, duties, max_rotations)
    + absence_table(stored)
    + exception_table(stored)
}

// A row has no more spells or swaps than it has days.
proof fn counts_fit(stored: Plan) {
  require stored.is_in_order()

  claim every row in stored.rows {
    row.spells.size <= stored.labels.days.size and row.swaps.size <= stored.labels.days.size
  }

  prove every row in stored.rows { row.spells.size <= stored.labels.days.size } by {
    prove every index in 0..row.spells.size { index < row.spells[index].end }
  }

  prove every row in stored.rows { row.swaps.size <= stored.labels.days.size } by {
    prove every index in 0..row.swaps.size { index <= row.swaps[index].day }
  }
}

// How much a rotation is followed. An officer who comes back to it counts once.
type Use { officers: Int = 0, days: Int = 0, last_officer: Size? = none }

spec fn are_within(uses: [Use], listed: Use, duties: Int) -> Bool {
  (every use in uses { 0 <= use.officers <= use.days <= duties })
    and 0 <= listed.officers <= listed.days <= duties
    and uses.sum(use => use.days) <= duties
}

fn rotation_table(stored: Plan, duties: Int, max_rotations: Size) -> Text {
  proved require stored.is_whole() and stored.labels.is_countable()

  claim never panics

  var uses = List.filled(stored.rotations.size, Use {}), listed = Use {}
  spec days_each = stored.labels.days.size
  for officer, row in stored.rows {
    invariant are_within(uses, listed, officer * days_each)

    prove (officer + 1) * days_each <= stored.rows.size * days_each
    proof plan.spells_are_apart(row.spells)
    for done, spell in row.spells {
      invariant are_within(uses, listed, officer * days_each + plan.days_in(row.spells[..done]))

      edit use = if spell.source is :rotation(track) { uses[track.rotation] } else { listed }
      use.officers += Int(use.last_officer != officer)
      use.days += spell.end - spell.start
      use.last_officer = officer
    }
  }

  var lines: List<List<Text>> = [["rotation", "length", "officers", "of all days", "cycle"]]
  for rotation, cycle in stored.rotations.first_items(max_rotations) {
    use = uses[rotation]
    lines.push([
      "{rotation + 1}",
      "{cycle.size}",
      use.officers.with_commas(),
      percent(use.days, duties),
      cycle_text(stored.labels, cycle),
    ])
  }

  if uses.size > max_rotations {
    days = uses[max_rotations..].sum(use => use.days)
    lines.push(["{uses.size - max_rotations} more", "", "", percent(days, duties)])
  }

  if listed.days > 0 {
    lines.push([
      "none",
      "",
      listed.officers.with_commas(),
      percent(listed.days, duties),
      "listed day by day",
    ])
  }

  unicode.format_table(lines, [:right, :right, :right, :right])
}

fn absence_table(stored: Plan) -> Text {
  proved require stored.is_whole() and stored.labels.is_countable()

  claim never panics

  if stored.named.is_empty() { return "" }
  codes = stored.named.absence_codes(stored.labels)
  by_officer = stored.restore().rows.map(held => absences.totals(held, stored.named, codes))
  var lines: List<List<Text>> = [["absence", "officers", "absences", "days"]]
  for index, text in stored.named.absence {
    var officers = 0, count = 0, days = 0
    for done, totals in by_officer {
      invariant 0 <= officers <= count <= days <= done * stored.labels.days.size

      officers += Int(totals[index].absences > 0)
      count += totals[index].absences
      days += totals[index].days
    }

    lines.push([shown_code(text)] + [officers, count, days].map(total => total.with_commas()))
  }

  "\n" + unicode.format_table(lines, [:right, :right, :right, :right])
}

type Tally { runs: Int = 0, days_in_runs: Int = 0, singles: Int = 0 }

spec fn Tally.is_within(self, duties: Int) -> Bool {
  0 <= @runs <= @days_in_runs and 0 <= @singles and @days_in_runs + @singles <= duties
}

fn exception_table(stored: Plan) -> Text {
  proved require stored.is_whole() and stored.labels.is_countable()

  claim never panics

  var tallies = Map<Code, Tally>()
  spec days_each = stored.labels.days.size
  for officer, row in stored.rows {
    invariant every code, tally in tallies {
      code < stored.labels.codes.size and tally.is_within(officer * days_each)
    }

    for done, exception in row.exceptions {
      invariant every code, tally in tallies {
        code < stored.labels.codes.size
          and tally.is_within(officer * days_each + (row.exceptions[..done].last()?.end else 0))
      }

      if stored.named.is_absence(exception.code) { continue }
      edit tally = tallies.get_or_insert(exception.code, Tally {})
      days = exception.end - exception.start
      if days == 1 {
        tally.singles += 1
      } else {
        tally.runs += 1
        tally.days_in_runs += days
      }
    }
  }

  if tallies.is_empty() { return "" }
  var lines: List<List<Text>> = [["exception", "runs", "days in runs", "single days"]]
  for entry in tallies.entry_list()
      .sorted_by(entry => -entry.value.days_in_runs - entry.value.singles) {
    counts = [entry.value.runs, entry.value.days_in_runs, entry.value.singles]
    lines.push([code_text(stored.labels, entry.key)] + counts.map(count => count.with_commas()))
  }

  "\n" + unicode.format_table(lines, [:right, :right, :right, :right])
}

// Lists every officer's spells.
pub fn officers(contents: Contents) -> Text {
  proved require contents.plan.is_whole()

  claim never panics

  held = contents.plan.restore().rows
  var text = ""
  for officer, row in contents.plan.rows {
    entries = spell_entries(contents, row, held[officer])
    text.add("\n" + section(contents.plan.labels, officer, entries))
  }

  text
}

// Lists all that's stored for each officer with this name, or returns none if there isn't one.
// An absence is one line however it's stored, in place of the exceptions inside it.
pub fn diary(contents: Contents, name: Str) -> Text? {
  proved require contents.plan.is_whole()

  claim never panics

  stored = contents.plan
  held = stored.restore().rows
  swaps = swap_entries(stored, name, held)
  var sections = List<Text>()
  for officer, row in stored.rows {
    if stored.labels.officers[officer] != name { continue }
    var entries = spell_entries(contents, row, held[officer]) + swaps[officer]
    var is_absent = List.filled(stored.labels.days.size, false)
    for absence in absences.find(held[officer], stored.named) {
      invariant every entry in entries { entry.start < entry.end <= stored.labels.days.size }

      is_absent[absence.start..absence.end].fill(true)
      what = absence_text(stored.labels, absence)
      entries.push(Entry { start: absence.start, end: absence.end, what })
    }

    for exception in row.exceptions {
      invariant every entry in entries { entry.start < entry.end <= stored.labels.days.size }

      if is_absent[exception.start] { continue }
      days = counted(exception.end - exception.start, "day")
      what = "{code_text(stored.labels, exception.code)} for {days}"
      entries.push(Entry { start: exception.start, end: exception.end, what })
    }

    sections.push(section(stored.labels, officer, entries.sorted_by(entry => entry.start)))
  }

  if sections.is_empty() { none } else { sections.join("\n") }
}

// What an officer did from `start` up to `end`.
type Entry { start: Size, end: Size, what: Text }

fn spell_entries(contents: Contents, row: Row, held: [Code]) -> List<Entry> {
  proved require plan.spells_cover(row.spells, held.size)
    and held.size == contents.plan.labels.days.size
  proved require row.has_its_sources(contents.plan.rotations)

  claim never panics
  claim every entry in result { entry.start < entry.end <= held.size }

  proof plan.spells_are_apart(row.spells)
  saved =
    savings.of_changes(held, row, contents.plan.rotations, contents.widths, contents.plan.named)
  List.filled_by(row.spells.size, index => {
    spell = row.spells[index]
    var what = source_text(spell.source)
    if index > 0 {
      what.add(" (the change saves {counted(saved[index - 1], "bit")})")
    }

    Entry { start: spell.start, end: spell.end, what }
  })
}

// Returns each row's swaps, for the officers who have this name. A swap is stored only in the
// earlier of its two rows.
fn swap_entries(stored: Plan, name: Str, held: [List<Code>]) -> List<List<Entry>> {
  proved require stored.is_whole() and Roster { labels: stored.labels, rows: copy held }.is_whole()

  claim never panics
  claim result.size == stored.rows.size and every entries in result {
    every entry in entries { entry.start < entry.end <= stored.labels.days.size }
  }

  var by_officer = List.filled(stored.rows.size, List<Entry>())
  for first, row in stored.rows {
    for Swap { day, partner } in row.swaps {
      for (officer, other) in [(first, partner), (partner, first)] {
        if stored.labels.officers[officer] != name { continue }
        taken = code_text(stored.labels, held[officer][day])
        given = code_text(stored.labels, held[other][day])
        what = "{taken} instead of {given}, swapped with {stored.labels.officers[other]}"
        by_officer[officer].push(Entry { start: day, end: day + 1, what })
      }
    }
  }

  by_officer
}

fn section(labels: Labels, officer: Size, entries: [Entry]) -> Text {
  proved require officer < labels.officers.size
  proved require every entry in entries { entry.start < entry.end <= labels.days.size }

  claim never panics

  lines: List<List<Text>> =
    entries.map(entry => ["  " + days_text(labels, entry.start, entry.end), entry.what])
  printf.replace_control_chars(labels.officers[officer]) + "\n" + unicode.format_table(lines, [])
}

fn source_text(source: Source) -> Text {
  match source {
    :rotation(track) => "rotation {track.rotation + 1}, offset {track.offset}"
    :listed => "no rotation"
  }
}

fn absence_text(labels: Labels, absence: Absence) -> Text {
  text = "{code_text(labels, absence.code)} for {counted(absence.days, "day")}"
  rest_days = absence.rest_days()
  if rest_days == 0 { text } else { "{text}, with {counted(rest_days, "rest day")}" }
}

// Such as "E×2 L N×3".
fn cycle_text(labels: Labels, cycle: Cycle) -> Text {
  var pieces = List<Text>(), start: Size = 0
  while start < cycle.size {
    end = streaks.end_of(cycle, start)
    code = code_text(labels, cycle[start])
    pieces.push(if end - start == 1 { code } else { "{code}×{end - start}" })
    start = end
  }

  pieces.join(" ")
}

fn code_text(labels: Labels, code: Code) -> Text { shown_code(labels.codes[code]) }

fn shown_code(text: Text) -> Text {
  if text.is_empty() { "(blank)" } else if text.has(' ') { "\"{text}\"" } else { text }
}

fn days_text(labels: Labels, start: Size, end: Size) -> Text {
  proved require start < end <= labels.days.size

  claim never panics

  first = labels.days[start]
  printf.replace_control_chars(
    if end - start == 1 { first } else { "{first} to {labels.days[end - 1]}" }
  )
}

fn counted(count: Int, noun: Str) -> Text {
  "{count.with_commas()} {noun}{if count == 1 { "" } else { "s" }}"
}

fn percent(part: Int, whole: Int) -> Text { "{(100.0 * F64(part) / F64(whole)).to_fixed(1)}%" }
