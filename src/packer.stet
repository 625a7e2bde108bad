// Turns a roster into a packed file.
import ./packed
import ./plan { Plan, Row, Spell }
import ./prices { Widths }
import ./roster { Roster }

pub fn pack(given: Roster) -> List<u8> {
  widths = Widths {
    block: prices.max_block_width,
    code: prices.code_width(given.labels.codes.size),
    source: 0,
  }

  rows = given.rows.map(held => {
    if held.is_empty() { return Row { spells: [] } }
    Row.of_spells([Spell { start: 0, end: held.size, source: :listed }], held)
  })

  packed.encode(Plan { labels: given.labels, rotations: [], rows }, widths)
}
