// Invents a police force's roster, to try the packer on.
import random
import time
import ./roster { Code, Labels, Roster }

const first_date = time.Date { year: 2018, month: 1, day: 1 }

// The last of these days is 9999-12-31, where dates end.
pub type DayCount = Int where 1 <= it <= 2_915_365

// Early, late, night, day and rest, then annual leave, sick leave, a course, and not in post.
const codes: List<Text> = ["E", "L", "N", "D", "R", "AL", "SL", "C", ""]
const shift_letters = "ELNDR"
const day_shift: Code = 3
const rest: Code = 4
const annual_leave: Code = 5
const sick_leave: Code = 6
const course: Code = 7
const not_in_post: Code = 8

// The rotations that most officers follow, with a letter for each day.
pub const rotations: List<Text> = [
  "EELLNNRRRR",
  "DDDDDRR",
  "DDNNRRRR",
  "EEELLRRRNNNNRRREEEELLRRRLLLNNNRRRRR",
  "DDDDRRRLLLLLRRDDDDDRRRRDDDLL",
]

// Officers only swap shifts within their station, whose rows are next to each other.
const station_size = 40

pub fn force(officers: Size, days: DayCount, seed: Int) -> Roster {
  var rng = random.new(seed), rows = List<List<Code>>()
  for _ in 0..officers {
    var row = career(edit rng, days)
    add_absences(edit rng, edit row)
    rows.push(row)
  }

  for _ in 0..officers * days / 150 { swap_shifts(edit rng, edit rows, days) }
  labels = Labels {
    title: "officer",
    days: List.filled_by(days, day => "{first_date.plus_days(day) else panic("a DayCount fits")}"),
    officers: List.filled_by(officers, officer => "PC {1001 + officer}"),
    codes,
  }

  Roster { labels, rows }
}

// A series of spells, nearly all on a rotation, which last three years on average.
fn career(edit rng: random.Rng, days: Size) -> List<Code> {
  var row = List<Code>()
  while row.size < days {
    end = min(row.size + rng.between(90, 2100), days)
    if rng.chance(0.01) {
      while row.size < end { row.push(u32(rng.below(shift_letters.size))) }
    } else {
      cycle = if rng.chance(0.03) { part_time_cycle(edit rng) } else { common_cycle(edit rng) }
      weeks = rng.below(cycle.size)
      while row.size < end { row.push(cycle[(row.size + 7 * weeks) % cycle.size]) }
    }
  }

  row
}

fn common_cycle(edit rng: random.Rng) -> List<Code> {
  letters = rotations[rng.below(rotations.size)]
  letters.bytes.map(letter => u32(shift_letters.find(letter) else panic("it's a shift's letter")))
}

fn part_time_cycle(edit rng: random.Rng) -> List<Code> {
  List.filled_by(14, day => if day % 7 < 5 and rng.chance(0.6) { day_shift } else { rest })
}

fn add_absences(edit rng: random.Rng, edit row: [Code]) {
  for day in 0..row.size {
    (code, length) = match rng.below(730) {
      0..=7 => (annual_leave, rng.between(3, 14))
      8..=10 => (sick_leave, rng.between(1, 6))
      11 => (course, 5)
      else => continue
    }

    row[day..min(day + length, row.size)].fill(code)
  }

  if rng.chance(0.1) { row[..rng.below(row.size)].fill(not_in_post) }
}

fn swap_shifts(edit rng: random.Rng, edit rows: [List<Code>], days: Size) {
  first = rng.below(rows.size)
  second = first - first % station_size + rng.below(station_size)
  day = rng.below(days)
  if second < rows.size and rows[first][day] <= rest and rows[second][day] <= rest {
    (rows[first][day], rows[second][day]) = (rows[second][day], rows[first][day])
  }
}

test "a seed always gives the same roster, of the size that was asked for" {
  made = force(3, 400, 7)
  expect made == force(3, 400, 7) and made != force(3, 400, 8)
  expect made.rows.map(row => row.size) == [400, 400, 400]
  expect made.labels.days[399] == "2019-02-04"
}

expect first_date.plus_days(2_915_365 - 1) == time.Date.of(9999, 12, 31)
