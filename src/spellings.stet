// Other spellings of an absence code.
//
// They're taken out of a roster before it's packed, and only put back when it's unpacked. So all
// that comes between sees a *unified* roster, in which the code was typed every time.
import parallel
import ./plan { Span }
import ./roster { Code, Labels, Roster }
import ./rules
import ./streaks

// The code that each spelling stands for.
pub type Aliases = Map<Text, Text>

// What turns a unified roster back into the one that was typed. Its codes are positions in `typed`.
pub data Spellings {
  typed: List<Text>,         // the codes of the roster as it was typed
  usual: List<Code>,         // the commonest spelling of each unified code
  strays: List<List<Span>>,  // each officer's streaks of any other spelling
}

// They're for a unified roster with these labels, and all is in order and in range.
pub spec fn Spellings.fit(self, labels: Labels) -> Bool {
  @usual.size == labels.codes.size
    and (every code in @usual { code < @typed.size })
    and @strays.size == labels.officers.size
    and every row in @strays {
      plan.spans_are_in_order(row, labels.days.size)
        and every stray in row { stray.code < @typed.size }
    }
}

// A day was typed as its stray says if it's in one, or else in its code's usual way.
pub spec fn Spellings.describe(self, unified: Roster, given: Roster) -> Bool {
  @fit(unified.labels)
    and unified.is_whole()
    and given.labels == Labels { ..unified.labels, codes: @typed }
    and given.is_rectangular()
    and every officer, row in given.rows {
      plan.are_filled(@strays[officer], unified.rows[officer].map(code => @usual[code]), row)
    }
}

// Rewrites the roster as if each spelling's code had been typed in its place. Returns none if it
// has no spelling, and is left as it was.
pub fn unify(edit given: Roster, aliases: Aliases) -> Spellings? {
  proved require given.is_whole()

  claim rules.is_unified(old given, aliases, given)
  claim (result is none) == every text in (old given).labels.codes { not aliases.has(text) }

  // No spelling is lost, and all of a code's days have one number, however they were typed.
  claim if result is some(found) {
    found.describe(given, old given) and given.labels.codes.all_distinct(text => text)
  } else {
    given == old given
  }

  // No spelling is left to turn up in a rotation, a swap or an account, unless it's also a code.
  claim every text in given.labels.codes { not aliases.has(text) or aliases.values().has(text) }

  typed = given.labels.codes
  if not typed.any(text => aliases.has(text)) { return none }

  (codes, meanings) = merge_codes(typed, aliases)
  usual = commonest_spellings(given.rows, meanings, codes.size)
  strays = parallel.map(given.rows, row => list_strays(row, meanings, usual))
  given.labels.codes = codes
  for edit row in given.rows { renumber(edit row, meanings) }
  Spellings { typed, usual, strays }
}

// Returns the unified codes, in the order in which they first appear, and the one that each typed
// code means.
fn merge_codes(typed: [Text], aliases: Aliases) -> (List<Text>, List<Code>) {
  claim result.0.all_distinct(text => text) and result.1.size == typed.size
  claim every code, text in typed {
    result.1[code] < result.0.size and result.0[result.1[code]] == (aliases.get(text) else text)
  }

  claim every text in result.0 { not aliases.has(text) or aliases.values().has(text) }

  var numbers = Map<Text, Code>(), meanings = List<Code>()
  for done, text in typed {
    invariant every code, meant in numbers.keys() { numbers.get(meant) == code }
    invariant meanings.size == done and every code, meaning in meanings {
      numbers.get(aliases.get(typed[code]) else typed[code]) == meaning
    }

    meanings.push(numbers.get_or_insert(aliases.get(text) else text, u32(numbers.size)))
  }

  (numbers.keys(), meanings)
}

fn commonest_spellings(held: [List<Code>], meanings: [Code], unified_codes: Size) -> List<Code> {
  claim result.size == unified_codes and every code in result { code == 0 or code < meanings.size }

  var days = List.filled(meanings.size, 0)
  for row in held {
    for code in row { days[code] += 1 }
  }

  var usual = List.filled(unified_codes, u32(0)), most = List.filled(unified_codes, -1)
  for code, meaning in meanings {
    if days[code] > most[meaning] { (usual[meaning], most[meaning]) = (u32(code), days[code]) }
  }

  usual
}

fn list_strays(held: [Code], meanings: [Code], usual: [Code]) -> List<Span> {
  proved require every code in held { code < meanings.size and meanings[code] < usual.size }

  claim plan.spans_are_in_order(result, held.size)
  claim every stray in result { stray.is_true_of(held) }
  claim every day, code in held {
    plan.is_in_a_span(result, day) or usual[meanings[code]] == code
  }

  var strays = List<Span>(), start: Size = 0
  while start < held.size {
    (code, end) = (held[start], streaks.end_of(held, start))
    if usual[meanings[code]] != code { strays.push(Span { start, end, code }) }
    start = end
  }

  strays
}

fn renumber(edit row: [Code], numbers: [Code]) {
  proved require every code in row { code < numbers.size }

  claim never panics
  claim every day, code in row { code == numbers[(old row)[day]] }

  for edit code in row { code = numbers[code] }
}

// Undoes `unify`.
pub fn Spellings.restore(self, take unified: Roster) -> Roster {
  proved require unified.is_whole() and @fit(unified.labels)

  claim never panics
  claim @describe(old unified, result) and result.is_whole()

  unified.labels.codes = @typed
  for officer, strays in @strays {
    renumber(edit unified.rows[officer], @usual)
    plan.fill_spans(strays, edit unified.rows[officer])
  }

  unified
}

// Spellings describe only one roster, and that's the one that they restore.
pub proof fn restore_what_they_describe(spelled: Spellings, unified: Roster, given: Roster) {
  require spelled.describe(unified, given)

  claim if spelled.restore(unified) returns restored { restored == given }
}
