# rota

Compresses years of duty rosters. It discovers the shift rotations behind them, and stores each
officer as a rotation, an offset and exceptions. It also gives a readable account of what it found.

    stet release -o out/rota    # builds it

    out/rota invent > roster.csv                         # a made-up force, to try it on
    out/rota pack roster.csv roster.rota                 # packs it, and sums up the patterns
    out/rota explain roster.rota                         # every rotation, and who follows it when
    out/rota explain roster.rota --officer "PC 1002"     # one officer's spells, swaps and leave
    out/rota unpack roster.rota -o restored.csv

    out/rota pack roster.csv roster.rota --absence AL --absence SL --rest R
    out/rota absences roster.rota --totals --from 2021-04-01 --to 2022-03-31

A roster is a CSV file with a heading for each day and a row for each officer. Headings, names and
codes can be any text, and a blank is a code too. Cells must be separated by commas, and not by
semicolons or tabs. An input of `-` is standard input.

    officer,2018-01-01,2018-01-02,2018-01-03
    PC 1001,E,E,L
    PC 1002,N,R,AL

The account begins like this:

    200 officers over 1,826 days, 2018-01-01 to 2022-12-31
    Packed into 15,953 bytes, or 0.35 bits for each officer's day
    218 changes of rotation, and 1,110 swaps

    rotation  length  officers  of all days  cycle
           1      10        82        22.0%  R×4 E×2 L×2 N×2
           2      35        71        19.1%  R×5 E×3 L×2 R×3 N×4 R×3 E×4 L×2 R×3 L×3 N×3
           3       8        70        18.4%  D×2 N×2 R×4

An officer's *offset* is how many days into the cycle they'd be on the roster's first day.

A *streak* is all the consecutive days on which an officer holds one code. If more than 14 of its
days differ from what the officer's spells expect, it's a *posting*. No day of a posting is in a
swap, even if the other officer isn't on one. Each officer's differing days are then their own
exceptions.

`pack` only replaces a plain file if it's empty, or begins with the mark and a known version of a
packed file, even one that's damaged further on. A link counts as the file that it leads to.

Only `--absence`, `--rest` and `--alias` can be repeated.

The exit code is 1 for a bad roster, a damaged file, an unknown officer or a report that can't be
made, and 2 for a wrong command line, a file that can't be read or written, or one that `pack` won't
replace.

## Absences
`pack` takes `--absence CODE` and `--rest CODE`, each as often as wanted, and the file remembers
them. Codes match exactly, and `''` names a blank. No code can be both, and `--rest` needs
`--absence`. A code that the roster lacks gets a warning.

An *absence* is a stretch of one officer's days that begins and ends with the same absence code,
holds only that code and rest codes, and can't be made longer. Its *days* hold the code, and the
others are its *rest days*. One that follows the officer's rest days is stored once, so long
sickness isn't taken for a change of rotation. The summary adds up each code's absences, and
`explain --officer` shows each as one line, such as `AL for 9 days, with 4 rest days`.

`absences` prints them as CSV, in roster order and then by first day:

    officer,code,first,last,days,rest days
    Ann,AL,2021-01-14,2021-01-26,9,4

- `--totals` prints `officer,code,absences,days` instead, with codes in the order they were named.
- `--officer NAME` keeps just the officers of that name, who are never added together.
- `--from DAY` and `--to DAY` give a period, ends included, which is reported as if the roster had
  only those days. DAY must be exactly one day's heading, and `--from` can't be after `--to`.

A file that was packed without `--absence` has no report.

### Other spellings
`pack` takes `--alias SPELLING=CODE`, as often as wanted, for a roster that's typed by hand:

    out/rota pack roster.csv roster.rota --absence AL --rest R --alias A/L=AL --alias al=AL

A day that holds SPELLING counts as a day of CODE, so `AL R A/L` is one absence. The summary,
`explain` and `absences` show CODE alone, and `unpack` restores each day as it was typed.

- The last `=` separates the two. A spelling matches exactly and may be blank, and repeats count
  once.
- CODE must be named by `--absence`. SPELLING can't be named by `--absence` or `--rest`, or be given
  for two codes.
- A spelling that the roster lacks gets a warning. CODE only gets one if none of its spellings is
  there either.

## Limits
- Swaps are inferred, and can be coincidences. Any two officers who hold each other's expected
  shifts on a day are shown as having swapped.
- A rotation has a fixed shift on every day. So relief days can turn one rotation into several, with
  moves and swaps that nobody made. So can fixed rest days with shifts that are picked week by week.
- A roster that's under two cycles long gets a false rotation, with no warning. In one of a few
  months, officers who pick their own shifts can also repeat by chance, and be given a rotation.
- An officer who is absent throughout can get a rotation that nobody works.
- If two large groups exchange lines for about a fortnight, the time to pack grows with the square
  of the officers. It's minutes for 32,000 of them over ten years.
- A semicolon export still packs, as a roster of 0 or 1 days, if it has a title line or a comma in
  each line. Its text is restored, but it has no absences.
- A CSV that's cut short in a row's last cell is accepted.
- A spelling that `--alias` doesn't name is another code. It's left out of the report, with no
  warning.
- The checksum only catches accidents. A file can be altered and given a right one.
- A new packed file has the usual permissions, even if the roster was private.

## How it works
Any other spellings are first replaced by their code (src/spellings.stet). The file keeps each
code's commonest spelling, and about two bytes for each streak of another.

1. Each row is compared with shifted copies of itself to find likely cycle lengths, and its days
   vote on the cycle's contents (src/cycles.stet). Cycles of up to 53 weeks are looked for, or as
   many days as `--max-cycle` says. Rows don't vote together at this stage, so a long cycle that
   only pays when it's shared can be missed, such as term-time working with leave. Those rows are
   still restored exactly, but take more room. The commonest code wins each day of a cycle, even
   without a majority (src/ballots.stet). Days that hold an absence code don't vote. A cycle has to
   do better than chance would, or else its stretch is taken to have just its commonest code.
2. A cycle is kept if it saves more bits than it takes, and then everyone who follows it votes on it
   again (src/rotations.stet). One that no longer pays once the rows are divided is given up. One
   that was missed is added, if it pays for the officers who follow it exactly (src/teams.stet).
3. Dynamic programming divides each row into spells, at the file's exact prices (src/spells.stet).
   Someone who follows no rotation has their days listed. A short spell that's only one half of an
   exchange of lines is taken back, so that its days can be paired (src/exchanges.stet).
4. Swapped shifts are paired (src/swaps.stet), except in postings (src/postings.stet). What's left
   becomes absences (src/departures.stet), runs and single days (src/exceptions.stet). The file's
   format is described at the top of src/packed.stet.

A small or short roster may not show its rotations clearly. It's packed again with the unclear
cycles too, which are kept if they make the file smaller by more than luck would.

These rosters are made up, and were packed on four cores. `xz -9` takes the first to 1.39 MB.

| Roster | CSV | Packed | Time to pack | Memory |
|-|-:|-:|-:|-:|
| 5,000 officers, 10 years | 37.5 MB | 0.85 MB | 2 s | 0.2 GB |
| 35,000 officers, 20 years | 524 MB | 11.7 MB | 50 s | 3 GB |
| 10,000 who pick their own shifts, 20 years | 146 MB | 19.1 MB | 9 s | 1 GB |

## What's proved, checked and tested
The claims are written in terms of src/meaning.stet, which says what a plan means for each day, and
src/rules.stet, which states the rules. A *plan* is a roster as spells, swaps, absences and
exceptions. The proofs take the libraries' claims as given, and assume that memory and time don't
run out.

Two gaps apply throughout:
- An officer's *expected* shifts are those of the rotation that the packer put them on. It isn't
  proved or checked that this is their real rotation, or that the file is small. On a wrong one,
  their codes are still restored exactly, but the account can show swaps and changes that never
  happened.
- The rules start from the roster and the named codes as they were read. Reading the CSV, and taking
  the codes from `--absence`, `--rest` and `--alias`, are only tested.

**Proved of other spellings:**
- Before packing, each spelling is replaced by its code, and nothing else is changed. The rules
  below are about the roster after that.
- No spelling is left, so none can be in a rotation, a swap or an account. This relies on the
  command line refusing a spelling that's also an absence code.
- Putting the spellings back gives the roster as it was typed.

The refusals and warnings are only tested. So is the rule that `absences` and `explain` print what
they would if the code had been typed every time, apart from the file's size.

**Proved of the plan that the packer makes,** whatever rotations the search finds:
- It gives every officer's code on every day, whichever codes are named, and restoring a plan gives
  just what it says.
- A swap is only recorded between two officers who hold each other's expected shifts, where those
  differ. Nobody is in two swaps on one day.
- No swap is on a day of either officer's posting.
- No other swap is missed: of any two officers who hold each other's different expected shifts on a
  day, with neither on a posting, at least one is in a swap that day.
- A row's spells cover each day once. Its swaps, absences and exceptions are in order, and no two
  absences or two exceptions overlap, as the file's writer needs.

These proofs stop at the plan. They don't cover writing it as bits, or say that `pack` finishes.

**Checked on every `pack`.** Before a file is saved, it's read back and audited (src/audit.stet). If
it fails, `pack` panics and saves nothing. It's proved that only a file that passes is saved, and
that a file passes exactly when:
- it unpacks to the roster that was read, with every code, spelling, name and heading, and it
  remembers the named codes,
- no rotation contains an absence code, and no swap gives or takes one,
- in every swap, the two officers hold each other's expected shifts and neither is on a posting,
- nobody is in two swaps on one day, and
- every change of rotation saves bits over staying and listing exceptions, with each absence
  priced in the cheaper of its two forms. That counts the row's own bits, and not those of the cycle
  that it changes to.

So three rules hold only because they're checked: the saved file unpacks exactly, each change saves
bits, and no rotation or swap has an absence code. That the audit never fails is only tested.

The audit counts a saving with its own code, and is proved to use the prices in src/rules.stet. The
packer's exceptions are proved to cost the same. It's only tested that those prices are the sizes in
a real file, and that each absence is stored in its cheaper form.

**Proved of voting:** each day that's cast is counted once, for its own code and day of the cycle,
and no code wins against one that has more votes. Picking the days that vote is only tested, and so
is storing the winners as the rotation.

**Proved of finding absences** in any stretch of an officer's days:
- Each one that's found meets the definition above, and has the right number of days.
- Every day that holds an absence code is in exactly one of them, and each code's total of days is
  the count of the days that hold it.
- The report is made from the roster in the packed file, and the codes that the file remembers.

Picking out the officers, the period and the codes to total are only tested. So are the numbers of
absences and of rest days, and writing the report's lines.

**Proved of reading a packed file:**
- No file can crash `unpack`, `explain` or `absences`, with any options, even one that's forged with
  a right checksum. A small file can still stand for a roster that doesn't fit in memory, and a
  forged one can be slow to explain.
- A file is only accepted if its checksum is right, and all that's in it is in order and in range.
  It isn't audited, since the roster isn't there to compare it with. So a forged file may unpack.

**Proved of saving:**
- A file is only written by a library call that saves it whole, and only after the check that it
  isn't the input. That the check gives the right answer is only tested.
- `pack` only saves if its last look at the output found nothing to replace, or the mark and a known
  version. The look itself, which follows links and passes over streams and devices, is only tested.
  Another program could still write the file between that look and the save.
- `pack` parses all that it read, and only succeeds if it saved the audited file as its output.
- The only roster that `unpack` writes as CSV is the one in the packed file.

**Only tested:**
- Writing CSV, and refusing semicolons or tabs for commas.
- That the real rotations are found, and that dynamic programming finds the cheapest division of a
  row over the tracks that it's given, against a search of them all.
- That officers who follow a rotation exactly are shown on it, with no changes, swaps or exceptions,
  whenever it pays for itself.
- That officers who pick their own shifts get no made-up rotation, and that others' are still found.
- That every rotation in a file saves more bits than its cycle takes.
- That a change saves its bits twice over, that an exchange of lines is swaps or a spell each
  outside postings, and that a spell isn't taken back where postings leave nothing to pair.
- That a roster of long postings makes a small file, and that older files are still read.
- That naming the codes shrinks a roster whose leave skips rest days, and hardly changes one whose
  leave is written over them.
- That damage changes the checksum, a CRC-32.
- That an output is whole or untouched after a crash.
- What the account says, and that very tall and very wide rosters are quick.
