# rota

Police duty planners keep years of daily shift codes, though most officers simply follow a rotation.
rota finds those rotations, and stores each officer as a rotation, an offset and the days that
differ. The result is a small file that restores every code exactly, and a readable account of who
worked which pattern, who swapped shifts and who was away.

## Packing a roster
These commands build rota, invent a roster to try it on, pack that, and restore it.

    stet release -o out/rota
    out/rota invent > roster.csv
    out/rota pack roster.csv roster.rota
    out/rota unpack roster.rota -o restored.csv
    cmp roster.csv restored.csv

A roster is a CSV file with a heading for each day and a row for each officer, like the one below.
Headings, names and codes can be any text, and a blank is a code too. Cells must be separated by
commas, and not by semicolons or tabs.

    officer,2018-01-01,2018-01-02,2018-01-03
    PC 1001,E,E,L
    PC 1002,N,R,AL

## Reading the account
`pack` prints a summary of what it found. For the invented roster, it begins like this:

    200 officers over 1,826 days, 2018-01-01 to 2022-12-31
    Packed into 15,953 bytes, or 0.35 bits for each officer's day
    218 changes of rotation, and 1,110 swaps

    rotation  length  officers  of all days  cycle
           1      10        82        22.0%  R×4 E×2 L×2 N×2
           2      35        71        19.1%  R×5 E×3 L×2 R×3 N×4 R×3 E×4 L×2 R×3 L×3 N×3
           3       8        70        18.4%  D×2 N×2 R×4

So rotation 1 repeats a *cycle* of ten days: four of rest, two earlies, two lates and two nights.
82 officers followed it at some time, and it accounts for 22% of all the days in the roster.

`explain` shows who followed each rotation and when, or all that's known of one officer.

    out/rota explain roster.rota
    out/rota explain roster.rota --officer "PC 1002"

The second of those begins:

    PC 1002
      2018-01-01 to 2022-12-31  rotation 3, offset 1
      2018-01-25                R instead of D, swapped with PC 1036
      2018-04-08                R instead of N, swapped with PC 1019
      2018-05-28 to 2018-06-09  AL for 13 days

- A *spell* is a stretch of days on one rotation, which gives the officer's *expected* shifts. Its
  *offset* is how many days into the cycle they'd be on the roster's first day.
- A *swap* is a day on which two officers hold each other's expected shifts.
- An *exception* is any other day, or run of days, that differs from what was expected.

Someone who holds one code for weeks against their rotation has been posted, and hasn't swapped. A
*streak* is all the consecutive days on which an officer holds one code, and it's a *posting* if
more than 14 of them differ from what was expected. No day of a posting is in a swap, even if the
other officer isn't on one. Each officer's differing days are then their own exceptions.

## Absences
If you tell `pack` which codes mean leave or sickness, and which mean rest days, the file remembers
them and `absences` can report on them.

    out/rota pack roster.csv roster.rota --absence AL --absence SL --rest R
    out/rota absences roster.rota
    out/rota absences roster.rota --totals --from 2021-04-01 --to 2022-03-31

Codes match exactly, and `''` names a blank. No code can be both kinds, and `--rest` needs
`--absence`. A code that the roster lacks gets a warning.

An *absence* is a stretch of one officer's days that begins and ends with the same absence code,
holds only that code and rest codes, and can't be made longer. Its *days* hold the code, and the
others are its *rest days*. One that follows the officer's rest days is stored once, so long
sickness isn't taken for a change of rotation. The summary adds up each code's absences, and
`explain --officer` shows each as one line, such as `AL for 9 days, with 4 rest days`.

`absences` prints them as CSV, in roster order and then by first day:

    officer,code,first,last,days,rest days
    PC 1001,SL,2018-01-21,2018-01-26,6,0

- `--totals` prints `officer,code,absences,days` instead, with codes in the order they were named.
- `--officer NAME` keeps just the officers of that name, who are never added together.
- `--from DAY` and `--to DAY` give a period, ends included, which is reported as if the roster had
  only those days. DAY must be exactly one day's heading, and `--from` can't be after `--to`.

A file that was packed without `--absence` has no report.

### Other spellings
A roster that's typed by hand may spell one code in several ways. Give `pack` each of them as
`--alias SPELLING=CODE`:

    out/rota pack roster.csv roster.rota --absence AL --rest R --alias A/L=AL --alias al=AL

A day that holds SPELLING counts as a day of CODE, so `AL R A/L` is one absence. The summary,
`explain` and `absences` show CODE alone, and `unpack` restores each day as it was typed.

- The last `=` separates the two. A spelling matches exactly and may be blank, and repeats count
  once.
- CODE must be named by `--absence`. SPELLING can't be named by `--absence` or `--rest`, or be given
  for two codes.
- A spelling that the roster lacks gets a warning. CODE only gets one if none of its spellings is
  there either.

## Files, options and exit codes
An input of `-` is standard input. Only `--absence`, `--rest` and `--alias` can be repeated.

`pack` only replaces a plain file if it's empty, or begins with the mark and a known version of a
packed file, even one that's damaged further on. A link counts as the file that it leads to.

The exit code is 1 for a bad roster, a damaged file, an unknown officer or a report that can't be
made. It's 2 for a wrong command line, a file that can't be read or written, or one that `pack`
won't replace.

## Limits
- Swaps are inferred, and can be coincidences. Any two officers who hold each other's expected
  shifts on a day are shown as having swapped.
- A rotation has a fixed shift on every day. So relief days can turn one rotation into several, with
  moves and swaps that nobody made. So can fixed rest days with shifts that are picked week by week.
- A roster that's under two cycles long gets a false rotation, with no warning. In one of a few
  months, officers who pick their own shifts can also repeat by chance, and be given a rotation.
- An officer who is absent throughout can get a rotation that nobody works.
- If two large groups exchange lines for about a fortnight, the time to pack grows with the square
  of the officers. It's minutes for 32,000 of them over ten years.
- A semicolon export still packs, as a roster of 0 or 1 days, if it has a title line or a comma in
  each line. Its text is restored, but it has no absences.
- A CSV that's cut short in a row's last cell is accepted.
- A spelling that `--alias` doesn't name is another code. It's left out of the report, with no
  warning.
- The checksum only catches accidents. A file can be altered and given a right one.
- A new packed file has the usual permissions, even if the roster was private.

## How it works
Any other spellings are first replaced by their code (src/spellings.stet). The file keeps each
code's commonest spelling, and about two bytes for each streak of another.

1. Each row is compared with shifted copies of itself to find likely cycle lengths, and its days
   vote on the cycle's contents (src/cycles.stet). Cycles of up to 53 weeks are looked for, or as
   many days as `--max-cycle` says. Rows don't vote together at this stage, so a long cycle that
   only pays when it's shared can be missed, such as term-time working with leave. Those rows are
   still restored exactly, but take more room. The commonest code wins each day of a cycle, even
   without a majority (src/ballots.stet). Days that hold an absence code don't vote.
2. A cycle has to do better than chance would, or else its stretch is taken to have just its
   commonest code. A small or short roster is packed again with the unclear cycles too, which are
   kept if they make the file smaller by more than luck would (src/evidence.stet).
3. A cycle becomes a rotation if it saves more bits than it takes, and then everyone who follows it
   votes on it again (src/rotations.stet).
4. Dynamic programming divides each row into spells, at the file's exact prices (src/spells.stet).
   Someone who follows no rotation has their days listed. A short spell that's only one half of an
   exchange of lines is taken back, so that its days can be paired (src/exchanges.stet).
5. A rotation that was missed is added if it pays for the officers who follow it exactly
   (src/teams.stet), and one that no longer pays is given up. The rows are then divided again,
   until nothing changes (src/layout.stet).
6. Swapped shifts are paired (src/swaps.stet), except in postings (src/postings.stet). What's left
   becomes absences (src/departures.stet), runs and single days (src/exceptions.stet). The file's
   format is described at the top of src/packed.stet.

These rosters are made up, and were packed on four cores. `xz -9` takes the first to 1.39 MB.

| Roster | CSV | Packed | Time to pack | Memory |
|-|-:|-:|-:|-:|
| 5,000 officers, 10 years | 37.5 MB | 0.85 MB | 2 s | 0.2 GB |
| 35,000 officers, 20 years | 524 MB | 11.7 MB | 50 s | 3 GB |
| 10,000 who pick their own shifts, 20 years | 146 MB | 19.1 MB | 9 s | 1 GB |

## What's proved, checked and tested
The rules are stated in src/rules.stet. `stet prove` proves the claims about them, and
`stet test --scripts` runs the tests. The proofs take the libraries' claims as given, assume that
memory and time don't run out, and don't say that `pack` finishes.

They start from the roster and the named codes as they were read, and an officer's expected shifts
are those of the rotation that the packer chose. Nothing proves that it's their real one. On a wrong
one their codes are still restored, but the account can show swaps and changes that never happened.

**These are proved:**
- The packer's *plan* of spells, swaps, absences and exceptions gives back every officer's code on
  every day. Writing the plan as bits isn't proved, and is left to the audit below.
- Every swap in the plan is between two officers who hold each other's different expected shifts,
  with neither on a posting. Of any two such officers at least one is in a swap that day, and nobody
  is in two.
- Of the votes that are cast for a day of a cycle, no code wins against one that has more.
- Each spelling is replaced by its code, nothing else changes, and putting the spellings back gives
  the roster as it was typed.
- Each absence that's found meets the definition above. Every day that holds an absence code is in
  exactly one, so a code's total is the count of the days that hold it.
- `unpack` and `absences` work from the roster that's in the packed file, which is only accepted if
  its checksum is right. No file can crash them or `explain`, even a forged one. But a forged file
  may be accepted, be slow to explain, or stand for a roster that doesn't fit in memory.
- A file is only written by a library call that saves it whole, after the check that it isn't the
  input. `pack` only saves if its last look at the output found nothing, or the start of a packed
  file. Another program could still write there between that look and the save.

**These are checked on every `pack`,** which reads its file back and audits it (src/audit.stet). If
the audit fails, `pack` panics. It's proved that only a file that passes is saved, and that in it:
- Every code, spelling, name and heading unpacks as it was read, and the named codes are remembered.
- Every swap is real and outside postings, and nobody is in two on one day.
- No rotation contains an absence code, and no swap gives or takes one.
- Every change of rotation saves bits over staying and listing exceptions. That counts the row's own
  bits and not the cycle's, at the prices in src/price_model.stet.

**These are only tested:**
- The audit never fails, and its prices are the sizes in a real file.
- The real rotations are found, exact followers are shown on theirs, and officers who pick their own
  shifts get none. The right days vote, and their winners are stored.
- Files are small, and large rosters are quick. Each row is divided in the cheapest way that its
  shortlist of rotations allows, each rotation pays for its cycle, and each absence is stored in its
  cheaper form.
- CSV and the command line are read correctly, with their refusals and warnings, and CSV is written
  correctly.
- The account and the report say the right things. That includes picking the officers, the period
  and the codes, counting absences and rest days, and treating a spelling as its code.
- Damage changes the checksum, which is a CRC-32, and older files are still read.
- An output is whole or untouched after a crash. The checks on what it would replace give the right
  answer, including for links, streams and devices.

Take any other rule, here or in NOTES.md, as unproved.
