import ./helpers { labels_for, named_as, on_rotation, row_of, sample_plan }
import ./naming
import ./plan { Span, Spell }
import ./prices { Widths }

fn sample() -> Contents {
  Contents { plan: sample_plan(), widths: Widths { block: 2, code: 3, source: 3 } }
}

test "the summary" {
  expect summary(sample_plan(), 77, 2) == """
    2 officers over 10 days, day 1 to day 10
    Packed into 77 bytes, or 30.80 bits for each officer's day
    2 changes of rotation, and 1 swap

    rotation  length  officers  of all days  cycle
           1       3         1        30.0%  A B C
           2       2         2        55.0%  D E
        none                 1        15.0%  listed day by day

    exception  runs  days in runs  single days
            F     1             2            0
            A     0             0            1

    """
  expect summary(sample_plan(), 77, 1).contains("\n  1 more                          55.0%\n")
}

test "a roster with no officers or no days has a summary" {
  no_days = Plan { labels: labels_for(1, 0), rotations: [], rows: [Row { spells: [] }] }
  expect summary(no_days, 20, 10) == "1 officer over 0 days\nPacked into 20 bytes\n"
  nobody = Plan { labels: labels_for(0, 1), rotations: [], rows: [] }
  expect summary(nobody, 20, 10) == "0 officers over 1 day, day 1\nPacked into 20 bytes\n"
}

test "every officer's spells" {
  expect officers(sample()) == """

    PC 1
      day 1 to day 6   rotation 1, offset 1
      day 7 to day 10  rotation 2, offset 0 (the change saves 24 bits)

    PC 2
      day 1 to day 7   rotation 2, offset 1
      day 8 to day 10  no rotation (the change saves 7 bits)

    """
}

test "a diary shows a swap from either side" {
  expect diary(sample(), "PC 1") == """
    PC 1
      day 1 to day 6   rotation 1, offset 1
      day 2            D instead of C, swapped with PC 2
      day 4 to day 5   F for 2 days
      day 7 to day 10  rotation 2, offset 0 (the change saves 24 bits)

    """
  expect (diary(sample(), "PC 2") else "").contains("C instead of D, swapped with PC 1")
  expect diary(sample(), "PC 3") is none
}

// PC 1 holds A F D F D F F B A B, and takes the D of day 5 by a swap. PC 2 holds B A B A A A E D E
// B.
fn absences_as_exceptions() -> Contents {
  first = Row {
    spells: [on_rotation(0, 3, 0, 0), on_rotation(3, 10, 0, 0)],
    swaps: [Swap { day: 4, partner: 1 }],
    exceptions: [(1, 2, 5), (2, 3, 3), (3, 4, 5), (5, 7, 5)].map(((start, end, code)) => Span {
      start,
      end,
      code: u32(code),
    }),
  }

  second = Row {
    spells: [
      on_rotation(0, 4, 0, 1),
      on_rotation(4, 5, 1, 0),
      Spell { start: 5, end: 10, source: :listed },
    ],
    listed: row_of("AEDEB"),
  }

  rotations: List<Cycle> = [row_of("AB"), row_of("D")]
  stored = Plan {
    labels: labels_for(2, 10),
    rotations,
    rows: [first, second],
    named: named_as("FZE", "D"),
  }

  Contents { ..sample(), plan: stored }
}

test "the summary has a line for each absence code, and none for it among the exceptions" {
  expect summary(absences_as_exceptions().plan, 77, 2).ends_with("""
    listed day by day

    absence  officers  absences  days
          F         1         1     4
          Z         0         0     0
          E         1         1     2

    exception  runs  days in runs  single days
            D     0             0            1

    """)
}

test "a diary has one line for an absence, and only spells and swaps inside it" {
  lines = (diary(absences_as_exceptions(), "PC 1") else "").lines()
    .map(line => copy line.cut('(').0.trim())
  expect lines == [
    "PC 1",
    "day 1 to day 3   rotation 1, offset 0",
    "day 2 to day 7   F for 4 days, with 2 rest days",
    "day 4 to day 10  rotation 1, offset 0",
    "day 5            D instead of A, swapped with PC 2",
  ]

  expect (diary(absences_as_exceptions(), "PC 2") else "").ends_with(
    "\n  day 7 to day 9   E for 2 days, with 1 rest day\n"
  )
}

test "a roster's text can't send escapes to the terminal" {
  var hostile = sample()
  edit labels = hostile.plan.labels
  for edit text in labels.officers { text = "\u{1b}[2J" }
  for edit text in labels.days { text = "\u{1b}[2J" }
  for edit text in labels.codes { text = "\u{1b}[2J" }
  hostile.plan.named =
    each(naming.Named {}, naming.Named { ..named_as("F", ""), absence: ["\u{1b}[2J"] })
  shown = summary(hostile.plan, 77, 2) + officers(hostile) + (diary(hostile, "\u{1b}[2J") else "")
  expect shown.contains("swapped") and not shown.has('\u{1b}')
}

test "streaks in a cycle are counted, and odd codes stand out" {
  labels = Labels { ..labels_for(0, 0), codes: ["E", "", "rest day"] }
  expect cycle_text(labels, [0, 0, 1, 2, 2, 2]) == "E×2 (blank) \"rest day\"×3"
}
