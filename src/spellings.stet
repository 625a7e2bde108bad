// Other spellings of an absence code.
//
// They're taken out of a roster before it's packed, and only put back when it's unpacked. So all
// that comes between sees a *unified* roster, in which the code was typed every time.
import parallel
import ./exceptions
import ./plan { Exception }
import ./roster { Code, Labels, Roster }

// The code that each spelling stands for.
pub type Aliases = Map<Text, Text>

// What turns a unified roster back into the one that was typed. Its codes are positions in `typed`.
pub data Spellings {
  typed: List<Text>,              // the codes of the roster as it was typed
  usual: List<Code>,              // the commonest spelling of each unified code
  strays: List<List<Exception>>,  // each officer's streaks of any other spelling
}

// Rewrites the roster as if each spelling's code had been typed in its place. Returns none if it
// has no spelling, and is left as it was.
pub fn unify(edit given: Roster, aliases: Aliases) -> Spellings? {
  typed = given.labels.codes
  if not typed.any(text => aliases.has(text)) { return none }

  var numbers = Map<Text, Code>()
  meanings = typed.map(text => {
    numbers.get_or_insert(aliases.get(text) else text, u32(numbers.size))
  })

  usual = commonest_spellings(given.rows, meanings, numbers.size)
  strays = parallel.map(given.rows, row => list_strays(row, meanings, usual))
  given.labels.codes = numbers.keys()
  for edit row in given.rows { renumber(edit row, meanings) }
  Spellings { typed, usual, strays }
}

// `meanings` has the unified code for each typed one.
fn commonest_spellings(held: [List<Code>], meanings: [Code], unified_codes: Size) -> List<Code> {
  var days = List.filled(meanings.size, 0)
  for row in held {
    for code in row { days[code] += 1 }
  }

  var usual = List.filled(unified_codes, u32(0)), most = List.filled(unified_codes, -1)
  for code, meaning in meanings {
    if days[code] > most[meaning] { (usual[meaning], most[meaning]) = (u32(code), days[code]) }
  }

  usual
}

fn list_strays(held: [Code], meanings: [Code], usual: [Code]) -> List<Exception> {
  var strays = List<Exception>(), start: Size = 0
  while start < held.size {
    (code, end) = (held[start], exceptions.streak_end(held, start))
    if usual[meanings[code]] != code { strays.push(Exception { start, end, code }) }
    start = end
  }

  strays
}

fn renumber(edit row: [Code], numbers: [Code]) {
  for edit code in row { code = numbers[code] }
}

// Undoes `unify`.
pub fn Spellings.restore(self, take unified: Roster) -> Roster {
  unified.labels.codes = @typed
  for officer, strays in @strays {
    renumber(edit unified.rows[officer], @usual)
    plan.apply_exceptions(strays, edit unified.rows[officer])
  }

  unified
}
