import codec
import random
import ./account
import ./report
import ./helpers {
  any_plan, any_widths, labels_for, sample_plan, sample_spellings, sample_with_absences, to_csv,
  with_checksum,
}

const widths = Widths { block: 2, code: 3, source: 3 }
const flagged = Widths { ..widths, flag: 1 }

test "a plan reads back, whatever the size of a block" {
  chosen = Widths { ..widths, block: each(0..=prices.max_block_width) }
  expect decode(encode(sample_plan(), chosen)) == Contents { plan: sample_plan(), widths: chosen }
}

test "a file that version 1 wrote can still be read" {
  hex = "524f54410128096f666669636572c06504320311e64a06820d081a18344068a0d18e03b230bc90"
    + "18933226664cd099a9336266e4ce099c910c4c020c303502a5c55fec621641c020407bbc0a03"
  file = codec.from_hex(hex) else panic("it's hex")
  expect codec.hex(encode(sample_plan(), widths)) == codec.hex(file)
  expect decode(file).plan == sample_plan()
}

test "a file that version 2 wrote can still be read" {
  hex = "524f54410228096f666669636572c06504320311e64a06820d081a18344068a0d18e03b230bc90189332"
    + "26664cd099a9336266e4ce099c910c4c28346a0d1020c303a8152e2ae1aafd8c2161be41c01020b88b8681"
  file = codec.from_hex(hex) else panic("it's hex")
  expect codec.hex(encode(sample_with_absences(), flagged)) == codec.hex(file)
  expect decode(file) == Contents { plan: sample_with_absences(), widths: flagged }
}

test "a file that version 3 wrote can still be read, and gives the codes as they were typed" {
  hex = "524f54410328096f666669636572c06504320311e64a06820d081a18344068a0d18e03b230bc90189332"
    + "26664cd099a9336266e4ce099c910c4c28346a0d1020c303a8152e2ae1aafd8c2161be41c0102c06820d"
    + "081a18344068a0d981a3020c005397dbed2e80fc7ee2c2"
  file = codec.from_hex(hex) else panic("it's hex")
  expect codec.hex(encode(sample_with_absences(), flagged, sample_spellings())) == codec.hex(file)
  expect decode(file)
    == Contents { plan: sample_with_absences(), widths: flagged, spelled: sample_spellings() }
  expect to_csv(decode(file).restore()).lines()[1..]
    == ["PC 1,F,D,f,,,,D,f,D,E", "PC 2,A,f,f,D,F,D,E,C,A,B"]
}

fn with_days(days: [Str]) -> Plan {
  labels = Labels { ..labels_for(0, 0), days: days.map(day => copy day) }
  Plan { labels, rotations: [], rows: [] }
}

test "days read back, whether or not they're consecutive dates" {
  for days in [
    "2024-02-28 2024-02-29 2024-03-01",
    "2024-02-28 2024-03-01",
    "2024-01-01 total",
    "0000-01-01",
    "9999-12-31",
    "9999-12-31 10000-01-01",
    "",
  ] {
    given = with_days(days.words().list())
    expect decode(encode(given, widths)).plan == given
  }
}

test "ten years of dates take a few bytes" {
  dates = dates_from(737_000, 3653) else panic("these are in range")
  expect encode(with_days(dates.map(date => date[..])), widths).size < 50
}

// Eight copies of a row take as many bytes as one copy takes bits.
test "a row takes exactly the bits that it's priced at" {
  (sample, chosen) = each((sample_plan(), widths), (sample_with_absences(), flagged))
  row = Row { ..sample.rows[each(0, 1)], swaps: [] }
  bare = Row { spells: [Spell { ..row.spells[0], end: 10 }] }
  sizes = [row, bare].map(each_row => {
    rows = List.filled(8, each_row)
    encode(Plan { ..sample, labels: labels_for(8, 10), rows }, chosen).size
  })

  expect sizes[0] - sizes[1] == chosen.row_bits(row)
}

fn sample_file() -> List<u8> {
  each(
    encode(sample_plan(), widths),
    encode(sample_with_absences(), flagged),
    encode(sample_with_absences(), flagged, sample_spellings()),
  )
}

test "a file with any bit flipped, any end lost or a byte added is refused" {
  file = sample_file()
  for at in 0..file.size {
    expect decode(file[..at]) fails _
    for bit in 0..8 {
      var flipped = copy file
      flipped[at] ^= u8(1) << bit
      expect decode(flipped) fails _
    }
  }

  expect decode(file + [0]) fails :damaged
  expect decode("officer,2024-01-01\n") fails :not_packed
  for version in [u8(0), 4] {
    expect decode(concat(["ROTA", [version], file[5..]])) fails :other_version
  }
}

// Does all that unpack, explain and absences do with a file.
fn check_usable(contents: Contents) {
  restored = contents.plan.restore()
  expect restored.rows.all(row => row.size == restored.labels.days.size)
  _ = to_csv(restored)
  _ = to_csv(contents.restore())
  _ = account.summary(contents.plan, 100, contents.plan.rotations.size)
  _ = account.officers(contents)
  for name in restored.labels.officers { expect account.diary(contents, name) is not none }
  scope = report.Scope { name: none, start: 0, end: restored.labels.days.size }
  for form in report.Form.all {
    report.write(restored, contents.plan.named, scope, form, _ => {})
  }
}

fn check_forgery(take body: List<u8>) {
  contents = decode(with_checksum(body)) catch _ { return }
  check_usable(contents)
}

test "any plan reads back, and can be unpacked and explained" (seed: Int) {
  var rng = random.new(seed)
  drawn = any_plan(edit rng)
  given = Contents { plan: drawn, widths: any_widths(edit rng, drawn.named) }
  expect decode(encode(given.plan, given.widths)) == given
  check_usable(given)
}

test "a forged byte is refused, or gives a whole roster" {
  file = sample_file()
  for at in header_size..file.size - checksum_size {
    for byte in 0..256 {
      var body = copy file[..file.size - checksum_size]
      body[at] = u8(byte)
      check_forgery(body)
    }
  }
}

test "forged rows are refused, or give a whole roster" (lost: u8, ending: List<u8>) {
  file = sample_file()
  check_forgery(concat([file[..file.size - checksum_size - Int(lost) % 20], ending]))
}
