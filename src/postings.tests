import random
import ./forces { seconded, unpacked }
import ./helpers { dated_labels, row_of }
import ./packer { pack }
import ./plan
import ./roster { Roster }

// Has a P for each day that's in a posting.
fn marked(held: Str, expected: Str) -> Text {
  (codes, by_spells) = (row_of(held), row_of(expected))
  List.filled_by(held.size, day => if include(codes, by_spells, day) { "P" } else { "." }).join("")
}

test "15 differing days make a posting, wherever it is in the row" {
  (before, length, after) = (each(0, 3), each(14, 15), each(0, 3))
  held = "A".repeat(before) + "B".repeat(length) + "A".repeat(after)
  expect marked(held, "A".repeat(held.size))
    == held.replace("A", ".").replace("B", if length == 15 { "P" } else { "." })
}

test "a streak's expected days don't count toward a posting, or break it" {
  rounds = each(14, 15)
  expect marked("B".repeat(5 * rounds), "BBABB".repeat(rounds))
    == (if rounds == 15 { "P" } else { "." }).repeat(5 * rounds)
}

test "the differing days of two streaks aren't added up" {
  held = "B".repeat(14) + each("A".repeat(1) + "B".repeat(14), "C".repeat(15))
  expect marked(held, "A".repeat(28) + "C") == ".".repeat(29)
}

test "five years of long postings make a small file" {
  var rng = random.new(1)
  rows = List.filled_by(200, _ => {
    var row = List<Code>()
    while row.size < 1826 { row.grow_by(rng.between(60, 400), u32(rng.below(4))) }
    copy row[..1826]
  })

  labels = roster.Labels { ..dated_labels(200, 1826), codes: ["A", "B", "C", "D"] }
  expect pack(Roster { labels, rows }).size < 6000
}

// Whether each day is in a posting.
fn posted_days(held: [Code], expected: [Code]) -> List<Bool> {
  var posted = List<Bool>()
  for streak in held.chunks_by(code => code) {
    differing = expected[posted.size..][..streak.size].count(code => code != streak[0])
    posted.grow_by(streak.size, differing > 14)
  }

  posted
}

test "a file has no swap in a posting, and misses none outside them" (seed: Int) {
  var rng = random.new(seed)
  given = seconded(edit rng)
  (held, found) = (given.rows, unpacked(pack(given)))
  expected = found.rows.map(row => row.expected(found.rotations))
  posted = List.filled_by(held.size, officer => posted_days(held[officer], expected[officer]))
  var swapped = Set<(Int, Int)>()
  for officer, row in found.rows {
    for plan.Swap { day, partner } in row.swaps {
      expect not posted[officer][day] and not posted[partner][day]
      swapped.extend([(officer, day), (partner, day)])
    }
  }

  for day in 0..given.labels.days.size {
    left = List.filled_by(held.size, officer => officer).filter(officer => {
      held[officer][day] != expected[officer][day]
        and not posted[officer][day]
        and not swapped.has((officer, day))
    })

    for a in left {
      expect not left.any(
        b => held[a][day] == expected[b][day] and held[b][day] == expected[a][day]
      )
    }
  }
}
