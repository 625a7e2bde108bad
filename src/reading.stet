part of packed

// What a file holds. If it has spellings, its plan is of the unified roster.
pub data Contents { plan: Plan, widths: Widths, spelled: Spellings? = none }

pub spec fn Contents.is_whole(self) -> Bool {
  @plan.is_whole() and if @spelled is some(found) { found.fit(@plan.labels) }
}

// Returns the roster as it was typed.
pub fn Contents.restore(self) -> Roster {
  proved require @is_whole()

  claim never panics
  claim result.is_whole()

  unified = @plan.restore()
  if @spelled is some(found) { found.restore(unified) } else { unified }
}

// Whether the file begins with the mark and a version that's known, whatever comes after them.
pub fn has_known_header(file: [u8]) -> Bool {
  file.starts_with(magic)
    and file.size >= header_size
    and plain_version <= file[header_size - 1] <= spelled_version
}

pub fn decode(file: [u8]) -> Contents fails Unreadable {
  claim never panics
  claim if succeeds { result.is_whole() and result.plan.labels.is_countable() }

  // Only a file with a right checksum is read.
  claim if succeeds {
    file.size >= 4 and file.le32(file.size - 4) == crc.crc32(0, file[..file.size - 4])
  }

  if not file.starts_with(magic) { fail :not_packed }
  if file.size < header_size + checksum_size { fail :damaged }
  if not has_known_header(file) { fail :other_version }
  version = file[header_size - 1]
  end = file.size - checksum_size
  if file.le32(end) != crc.crc32(0, file[..end]) { fail :damaged }
  read_contents(file[header_size..end], version) catch Malformed(_) { fail :damaged }
}

fn read_contents(body: [u8], version: u8) -> Contents {
  claim if succeeds { result.is_whole() and result.plan.labels.is_countable() }

  var input = fields.Reader.new(body)
  labels = read_labels(edit input)
  named = if version >= named_version { read_named(edit input, labels) } else { Named {} }
  var widths = Widths {
    block: BlockWidth.of(input.fixed(width_width)) else fail Malformed {},
    code: CodeWidth.of(input.fixed(width_width)) else fail Malformed {},
    source: Width.of(input.fixed(width_width)) else fail Malformed {},
  }

  partner_width = Width.of(input.fixed(width_width)) else fail Malformed {}
  if version >= named_version { widths.flag = Int(input.flag()) }
  var reader = RowReader {
    input,
    widths,
    partner_width,
    days: labels.days.size,
    officers: labels.officers.size,
    codes: labels.codes.size,
  }

  rotations = reader.rotations()
  var rows = List<Row>()
  for officer in 0..labels.officers.size {
    invariant rows.size == officer
    invariant every earlier, row in rows {
      row.is_in_order(earlier, labels.officers.size, labels.days.size)
        and row.has_its_sources(rotations)
        and row.has_codes_below(labels.codes.size)
    }

    rows.push(reader.row(officer))
  }

  spelled: Spellings? = if version == spelled_version {
    read_spellings(edit reader.input, labels)
  } else {
    none
  }

  reader.input.finish()
  Contents { plan: Plan { labels, rotations, rows, named }, widths, spelled }
}

fn read_labels(edit input: fields.Reader) -> Labels {
  has_byte_order_mark = input.flag()
  has_crlf = input.flag()
  [title] = input.texts() else fail Malformed {}
  officers = input.texts()
  codes = input.texts()
  days = if input.flag() {
    first = input.number(8)
    dates_from(first, input.number(8)) else fail Malformed {}
  } else {
    input.texts()
  }

  if i128(officers.size) * days.size > max_duties { fail Malformed {} }
  Labels { title, days, officers, codes, has_byte_order_mark, has_crlf }
}

fn read_named(edit input: fields.Reader, labels: Labels) -> Named {
  absence = input.texts()
  if absence.is_empty() { fail Malformed {} }
  Named.of(absence, input.texts(), labels.codes)
}

fn read_spellings(edit input: fields.Reader, labels: Labels) -> Spellings {
  claim if succeeds { result.fit(labels) }

  typed = input.texts()
  code_width = CodeWidth.of(input.fixed(width_width)) else fail Malformed {}
  gap_width = Width.of(input.fixed(width_width)) else fail Malformed {}
  usual = labels.codes.map(_ => read_code(edit input, code_width, typed.size))
  strays = labels.officers.map(_ => {
    var row = List<Span>()
    while input.flag() {
      start = (row.last()?.end else 0) + input.number(gap_width)
      code = read_code(edit input, code_width, typed.size)
      end = start + 1 + input.number(0)
      if end > labels.days.size { fail Malformed {} }
      row.push(Span { start, end, code })
    }

    row
  })

  Spellings { typed, usual, strays }
}

fn read_code(edit input: fields.Reader, width: CodeWidth, codes: Size) -> Code {
  code = input.fixed(width)
  if code >= codes { fail Malformed {} }
  code
}

type RowReader {
  input: fields.Reader,
  widths: Widths,
  partner_width: Width,
  days: Size,
  officers: Size,
  codes: Size,
  sources: List<Source> = [:listed],  // by number
}

fn RowReader.rotations(edit self) -> List<Cycle> {
  claim if succeeds {
    (every cycle in result {
      every code in cycle { code < @codes }
    }) and every source in @sources { (old @sources).has(source) or plan.is_known(source, result) }
  }

  var rotations = List<Cycle>()
  for rotation in 0..@input.number(2) {
    // Each source that's been added is an offset of a rotation that's been read.
    invariant every source in @sources {
      (old @sources).has(source) or plan.is_known(source, rotations)
    }

    var cycle = List<Code>()
    for offset in 0..@input.number(prices.cycle_low_bits) + 1 {
      invariant cycle.size == offset

      cycle.push(@code())
      @sources.push(:rotation(Track { rotation, offset }))
    }

    rotations.push(cycle)
  }

  rotations
}

fn RowReader.row(edit self, officer: Size) -> Row {
  claim if succeeds {
    result.is_in_order(officer, @officers, @days)
      and result.has_codes_below(@codes)
      and result.listed.size == plan.listed_days(result.spells)
      and every spell in result.spells { @sources.has(spell.source) }
  }

  if @days == 0 { return Row { spells: [] } }
  var row = Row { spells: [Spell { start: 0, end: @days, source: @source() }] }
  for block_start in 0..@days by 1 << @widths.block {
    // Each event is checked against the one of its kind before it, within a block and across them.
    invariant row.is_in_order(officer, @officers, @days)
      and row.has_codes_below(@codes)
      and row.listed.is_empty()

    while @input.flag() {
      // The same holds after each event.
      invariant row.is_in_order(officer, @officers, @days)
        and row.has_codes_below(@codes)
        and row.listed.is_empty()

      day = block_start + @input.fixed(@widths.block)
      if day >= @days { fail Malformed {} }
      match Kind.all[@input.fixed(kind_width)] {
        :change_or_absence => if @input.fixed(@widths.flag) == 0 {
          @change(day, edit row.spells)
        } else {
          @run(day, edit row.absences)
        }
        :swap => @swap(officer, day, edit row.swaps)
        :single => @single(day, edit row.exceptions)
        :run => @run(day, edit row.exceptions)
      }
    }
  }

  for done, spell in row.spells {
    invariant row.listed.size == plan.listed_days(row.spells[..done])
      and row.has_codes_below(@codes)

    if spell.source is :listed {
      for day in spell.start..spell.end {
        invariant row.listed.size == plan.listed_days(row.spells[..done]) + day - spell.start

        // Each code is checked as it's read.
        invariant row.has_codes_below(@codes)

        row.listed.push(@code())
      }
    }
  }

  row
}

// Each spell is taken to last to the end of the roster, until a change cuts it short.
fn RowReader.change(edit self, day: Size, edit spells: List<Spell>) {
  require day < @days

  before = spells.pop() else panic("a row starts with a spell")
  if day <= before.start { fail Malformed {} }
  spells.push(Spell { ..before, end: day })
  spells.push(Spell { start: day, end: @days, source: @source() })
}

fn RowReader.swap(edit self, officer: Size, day: Size, edit swaps: List<Swap>) {
  if swaps.last() is some(before) and day <= before.day { fail Malformed {} }
  partner = officer + 1 + @input.number(@partner_width)
  if partner >= @officers { fail Malformed {} }
  swaps.push(Swap { day, partner })
}

fn RowReader.single(edit self, day: Size, edit spans: List<Span>) {
  add_span(Span { start: day, end: day + 1, code: @code() }, @days, edit spans)
}

// An absence is stored as a run is.
fn RowReader.run(edit self, start: Size, edit spans: List<Span>) {
  code = @code()
  end = start + shortest_run + @input.number(run_low_bits)
  add_span(Span { start, end, code }, @days, edit spans)
}

fn add_span(span: Span, days: Size, edit spans: List<Span>) {
  if spans.last() is some(before) and span.start < before.end { fail Malformed {} }
  if span.end > days { fail Malformed {} }
  spans.push(span)
}

fn RowReader.source(edit self) -> Source {
  number = @input.fixed(@widths.source)
  @sources.get(number) else fail Malformed {}
}

fn RowReader.code(edit self) -> Code { read_code(edit @input, @widths.code, @codes) }
