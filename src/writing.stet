part of packed

pub fn encode(plan: Plan, widths: Widths, spelled: Spellings? = none) -> List<u8> {
  proved require plan.is_in_order()

  version: u8 = if spelled is not none {
    spelled_version
  } else if plan.named.is_empty() {
    plain_version
  } else {
    named_version
  }

  var out = fields.Writer.append_to(concat([magic, [version]]))
  write_labels(plan.labels, edit out)
  if version >= named_version {
    out.texts(plan.named.absence)
    out.texts(plan.named.rest)
  }

  partner_width = cheapest_partner_width(plan.rows)
  for width in [Int(widths.block), widths.code, widths.source, partner_width] {
    out.fixed(width, width_width)
  }

  if version >= named_version { out.fixed(widths.flag, 1) }
  var first_sources = List<Size>(), next_source = 1
  out.number(plan.rotations.size, 2)
  for cycle in plan.rotations {
    out.number(cycle.size - 1, prices.cycle_low_bits)
    for code in cycle { out.fixed(code, widths.code) }
    first_sources.push(next_source)
    next_source += cycle.size
  }

  var writer = RowWriter { out, widths, partner_width, first_sources }
  for officer, row in plan.rows { writer.row(officer, row, plan.labels.days.size) }
  if spelled is some(found) {
    write_spellings(found, plan.labels.days.size, edit writer.out)
  }

  var bytes = (take writer.out).finish()
  bytes.put_le32(crc.crc32(0, bytes))
  bytes
}

fn write_labels(labels: Labels, edit out: fields.Writer) {
  out.flag(labels.has_byte_order_mark)
  out.flag(labels.has_crlf)
  out.texts([labels.title])
  out.texts(labels.officers)
  out.texts(labels.codes)
  first_date = first_of_consecutive_dates(labels.days)
  out.flag(first_date is not none)
  if first_date is some(first) {
    out.number(first, 8)
    out.number(labels.days.size, 8)
  } else {
    out.texts(labels.days)
  }
}

fn first_of_consecutive_dates(days: [Text]) -> Size? {
  first = (try time.Date.parse(try days.first())).day_number() - earliest_date
  if (try dates_from(first, days.size)) == days { first } else { none }
}

fn cheapest_partner_width(rows: [Row]) -> Width {
  var gaps = List<Size>()
  for officer, row in rows {
    for swap in row.swaps { gaps.push(swap.partner - officer - 1) }
  }

  cheapest_width(gaps, rows.size)
}

// Returns the k for which these gaps, which are below `limit`, take fewest bits as number(k).
fn cheapest_width(gaps: [Size], limit: Size) -> Width {
  totals =
    List.filled_by(limit.bit_width() + 1, width => gaps.sum(gap => prices.number_bits(gap, width)))
  totals.find_min_by(total => total) else panic("width 0 is always tried")
}

fn write_spellings(spelled: Spellings, days: Size, edit out: fields.Writer) {
  code_width = prices.code_width(spelled.typed.size)
  gaps = spelled.strays.flat_map(row => List.filled_by(row.size, index => gap_before(index, row)))
  gap_width = cheapest_width(gaps, days)
  out.texts(spelled.typed)
  out.fixed(code_width, width_width)
  out.fixed(gap_width, width_width)
  for code in spelled.usual { out.fixed(code, code_width) }
  for row in spelled.strays {
    for index, stray in row {
      out.flag(true)
      out.number(gap_before(index, row), gap_width)
      out.fixed(stray.code, code_width)
      out.number(stray.end - stray.start - 1, 0)
    }

    out.flag(false)
  }
}

fn gap_before(index: Size, strays: [Span]) -> Size {
  strays[index].start - (strays[..index].last()?.end else 0)
}

type RowWriter {
  out: fields.Writer,
  widths: Widths,
  partner_width: Width,
  first_sources: List<Size>,  // the number of each rotation's offset 0
}

fn RowWriter.row(edit self, officer: Size, row: Row, days: Size) {
  first = row.spells.first() else return
  @source(first.source)
  var changes = row.spells[1..], swaps = row.swaps[..], exceptions = row.exceptions[..]
  var absences = row.absences[..]
  block_days = 1 << @widths.block
  for block_start in 0..days by block_days {
    block_end = block_start + block_days
    while changes.first() is some(spell) and spell.start < block_end {
      @event(spell.start - block_start, :change_or_absence)
      @out.fixed(0, @widths.flag)
      @source(spell.source)
      changes = changes[1..]
    }

    while swaps.first() is some(swap) and swap.day < block_end {
      @event(swap.day - block_start, :swap)
      @out.number(swap.partner - officer - 1, @partner_width)
      swaps = swaps[1..]
    }

    while absences.first() is some(absence) and absence.start < block_end {
      @event(absence.start - block_start, :change_or_absence)
      @out.fixed(1, @widths.flag)
      @run(absence)
      absences = absences[1..]
    }

    while exceptions.first() is some(exception) and exception.start < block_end {
      if exception.end - exception.start < shortest_run {
        @event(exception.start - block_start, :single)
        @out.fixed(exception.code, @widths.code)
      } else {
        @event(exception.start - block_start, :run)
        @run(exception)
      }

      exceptions = exceptions[1..]
    }

    @out.flag(false)
  }

  for code in row.listed { @out.fixed(code, @widths.code) }
}

fn RowWriter.event(edit self, day_in_block: Size, kind: Kind) {
  @out.flag(true)
  @out.fixed(day_in_block, @widths.block)
  @out.fixed(Int(kind), kind_width)
}

// An absence is stored as a run is.
fn RowWriter.run(edit self, span: Span) {
  @out.fixed(span.code, @widths.code)
  @out.number(span.end - span.start - shortest_run, run_low_bits)
}

fn RowWriter.source(edit self, source: Source) {
  number = match source {
    :listed => 0
    :rotation(track) => @first_sources[track.rotation] + track.offset
  }

  @out.fixed(number, @widths.source)
}
