# Reviews

## 2027-01-07, of commit 1fe4e29
Two bugs, both in finding rotations. No roster came back with a wrong code, and nothing panicked.

**Tried, with the built program:**
- About 100,000 random rosters with moves, exchanges, absences and spellings. All passed the audit.
  A third were also unpacked, and their reports for a random period compared with a separate model.
- Rosters built from known rotations, and forces of up to 20,000 officers or 20 years.
- Odd CSV: line endings, byte-order marks, quotes, control characters, dates at the calendar's ends,
  and a roster given twice. Codes and spellings that are blank, or have a dash, a comma or an `=`.
- Every flipped bit and every cut of a packed file, and the same flips with the checksum mended.
- Links, other names for the input, a full disk, closed streams, and piping rota into itself.

### Bug 1: in a force with many similar rotations, officers get the wrong one, and swaps that never happened
Each of 100 teams has a 12-week rotation of early weeks and late weeks. Every officer follows it
exactly for five years, with no leave, moves or swaps.

    # teams.py
    import random, sys
    teams, size, weeks = map(int, sys.argv[1:])
    random.seed(1)
    print("officer", *range(1826), sep=",")
    for team in range(teams):
        cycle = "".join(random.choice(["EEEEERR", "LLLLLRR"]) for _ in range(weeks))
        for line in range(size):
            codes = (cycle[(day + 7 * line) % len(cycle)] for day in range(1826))
            print(f"T{team}-{line}", *codes, sep=",")

    python3 teams.py 100 12 12 > teams.csv
    rota pack teams.csv teams.rota
    rota explain teams.rota --officer T99-0

**Right answer:** the 88 different rotations, with no changes and no swaps. SPEC.md has the command
find the rotations, and record a swap only when two people really hold each other's expected shifts.
README.md excuses only a long cycle that doesn't pay for one row, and each of these rows goes round
21 times. Packed 25 teams at a time, the same rows have no changes or swaps, and take 21,513 bytes
in all.

**What it did:** it found 47 rotations, with 3 changes and **29,280 swaps**, in 77,019 bytes. It gave
no warning. Of each team's first officer, 43 have swaps or exceptions. T99-0 is put on a rotation
that isn't their team's, and has 210 lines such as `E instead of L, swapped with T98-7`.

`teams.py 25 10 26`, which is only 250 officers, gives 2,470 swaps. With a week of nights as a third
choice, `200 12 12` gives 58,195.

### Bug 2: a large force with no rotations takes minutes, to make a larger file
These officers pick their own blocks of shifts.

    # free.py
    import random, sys
    officers, days = map(int, sys.argv[1:])
    random.seed(1)
    print("officer", *range(days), sep=",")
    for officer in range(officers):
        row = ""
        while len(row) < days:
            row += random.choice("ELND") * random.randint(2, 5) + "R" * random.randint(2, 3)
        print(officer, *row[:days], sep=",")

    python3 free.py 10000 7305 > free.csv
    rota pack free.csv free.rota

**Right answer:** seconds, and a file about as small as with `--max-cycle 1`, since there's no longer
cycle to find. That takes 9 s and 19.1 MB, with no changes or swaps. An invented force of the same
size takes 11 s, and README.md gives 50 s for one with 35,000 officers.

**What it did:** it took **176 s** on four cores, for **24.7 MB**, with 2,015,230 changes of rotation
and 8,063,232 swaps. 5,000 officers take 15 s for ten years, and 90 s for twenty.

Two other forces of 10,000 officers over 20 years, with leave, were slow too. Part-timers who get a
new four-week pattern each year took 148 s. Officers with any shift on weekdays, and weekends off,
took 151 s with `--absence AL --rest R`, and 10 s without. Each time is from one run.

### For the owner to decide
These are as README.md or NOTES.md says, or aren't ruled out, but could hurt a user.
1. **`pack` replaces any file, even another roster.** In a folder with two rosters, `rota pack *.csv`
   exits 0, and the second roster is lost. Should it refuse to replace what isn't a packed file?
2. **A repeated `--officer` or `--from` keeps only the last,** with no warning, though `--absence`
   adds up. So `absences --officer Ann --officer Bob` reads as if Ann had no absences.
3. **Some semicolon exports still pack, with exit 0.** One with a title line above its heading is
   "over 0 days". One with a comma in each line, as in `Lee, Ann;AL;E`, is "over 1 day", and has no
   absences. Their text is restored.
4. **A CSV that's cut short in a row's last cell is accepted.** `Ann,AL,AL` cut to `Ann,AL,A` packs,
   and reports one day of leave. Should a last line with no ending get a warning?
5. **Coincidences are shown as swaps between named officers.** 500 officers who pick their own
   shifts, and never swap, had 25,270 in ten years. Should `explain` say that swaps are inferred?
6. **The checksum only catches accidents.** With it mended, 2,220 of a file's 3,920 flipped bits
   were accepted by every command. That matters if the reports are used as evidence of sickness.

## 2027-01-07, a second review, of commit f991477
Three more bugs, numbered on from those above. No roster that was unpacked had a wrong code, and
nothing panicked. The code hasn't changed since the first review, so its findings still stand.

**Tried, with the built program:**
- Rebuilding 3,086 officers of 400 random rosters from the text of `explain` alone. Every day came
  out right, each swap was shown for both officers, and the summary's counts of changes, swaps and
  followers added up. The same rosters packed to the same bytes before `--alias`, at ed67c4e.
- 18 known rotations of 7 to 357 days, with and without leave. Then relief weeks, bank holidays,
  term-time working, joiners and leavers, sickness of up to five years, and rosters of a few weeks.
- Events that move a whole force at once, for 5 to 29 days, with up to 35,000 officers.
- Killing `unpack -o` at 60 moments, and four of them saving one file at once. It was always whole.
- Packing on one core and on four, two packed files joined, outputs that are descriptors, and
  options with missing, extreme or non-UTF-8 values.

### Bug 3: a rotation can show a code that hardly any of its followers hold on that day
Everyone is on one four-week rotation, whose last week is a relief week. Its shifts are handed out
as needed, and one in a hundred is a day in court, C.

    # relief.py
    import random, sys
    officers, days, seed = map(int, sys.argv[1:])
    random.seed(seed)
    cycle = "EEEEERR" "LLLLLRR" "NNNNNRR" "?????RR"
    relief = lambda: random.choices("ELNDC", [40, 30, 15, 14, 1])[0]
    print("officer", *range(days), sep=",")
    for officer in range(officers):
        row = (cycle[(day + 7 * officer) % 28] for day in range(days))
        print(officer, *(relief() if code == "?" else code for code in row), sep=",")

    python3 relief.py 200 1826 12 > relief.csv
    rota pack relief.csv relief.rota

**Right answer:** E on each relief day, and certainly not C. SPEC.md has the command vote on each
cycle's contents, and README.md says that everyone who follows a cycle votes on it.

**What it did:** rotation 1, which all 200 officers follow, ends `E×4 C R×2`. So the account says
that they're due in court every fourth Friday. On that day of their spells on it, they held
**C 118 times**, against **E 3,812**, L 3,218, N 1,680 and D 1,573. Each of those 10,283 other days
counts as a departure from the rotation. The file takes 52,159 bytes. By the format's prices, one
rotation with E on those days would take about 48,200.

Of seeds 1 to 12, seeds 5 and 10 also show a code that had under half the votes of another. One
officer is enough: with `DDDD?RR` for five years, one whose Fridays were 115 E, 74 L, 70 N and 2 C
was given a single rotation, with N on Fridays.

### Bug 4: a fortnight's exchange between two large groups takes minutes to pack
Office staff and response officers exchange lines once a year. There are no other departures.

    # exchange.py
    import sys
    pairs, years, length = map(int, sys.argv[1:])
    days = range(365 * years)
    office = ["DDDDDRR"[day % 7] for day in days]
    response = ["EELLNNRRRR"[day % 10] for day in days]
    for start in range(182, len(days), 365):
        for day in range(start, start + length):
            office[day], response[day] = response[day], office[day]
    print("officer", *days, sep=",")
    for pair in range(pairs):
        print(f"A{pair}", *office, sep=",")
        print(f"B{pair}", *response, sep=",")

    python3 exchange.py 16000 10 14 > exchange.csv
    rota pack exchange.csv exchange.rota

**Right answer:** seconds. The same force takes 11 s if the exchange lasts 7 days, or 21. README.md
gives 50 s for a roster of over twice the size.

**What it did:** it took **163 s** on four cores. The file unpacks exactly. Unlike in bug 2, there
are just two rotations, and the time grows with the square of the officers. For a single year, with
one exchange, 8,000 officers take 2 s, 16,000 take 10 s and 32,000 take **41 s**, against 0.8 s for
7 or 21 days. Each time is from one run. It takes a very large force for this to reach minutes.

### Bug 5: an officer who is sick throughout can get a rotation that nobody works
This one is small. Ann's rest days are exactly Bob's.

    # sick.py
    days = range(365)
    row = ["EELLNNRRRR"[day % 10] for day in days]
    print("officer", *days, sep=",")
    print("Ann", *(code if code == "R" else "SK" for code in row), sep=",")
    print("Bob", *row, sep=",")

    python3 sick.py > sick.csv
    rota pack sick.csv sick.rota --absence SK --rest R

**Right answer:** one rotation for both, in 792 bytes, which is what it gives if Bob's row is first.
NOTES.md only allows made-up shifts for an officer who follows no rotation that others work, and
README.md says that every rotation in a file saves more bits than its cycle takes.

**What it did:** it put Ann on a rotation of her own, `R×4 E×6`, and listed that as rotation 1, in
796 bytes. With 10 or 200 officers, and one in ten of them sick, it found just the real rotation.

### For the owner to decide
These are as README.md or NOTES.md says, or aren't ruled out, but could hurt a user.

7. **Relief days turn one rotation into several, with moves that nobody made.** `relief.py 200 1826
   1` gives 4 rotations, 933 changes and 6,795 swaps, though nobody moved or swapped. With 5,000
   officers over ten years it's 28 rotations and 50,642 changes. Each change does save bits. Should
   a rotation be able to have a day with no fixed shift?
8. **A roster that's under two cycles long gets a false rotation, with no warning.** 500 officers
   follow a 35-day rotation exactly. Over 70 days it's found. Over 56 days, they're all put on a
   19-day rotation, with 600 changes. Nobody goes twice round that one without a change, though
   NOTES.md says that a rotation is only found if someone does. Should `pack` warn?
9. **Term-time working over three years is shown as a five-day week,** as README.md warns. 200
   officers on the same yearly pattern take 8,286 bytes, with each school holiday as an exception.
   Over four years the pattern is found, and takes 756.
10. **A spelling that isn't named is left out of the report, with no warning.** With `--absence AL`,
    the row `AL,AL ,al,AL,E` has two absences of one day. If the officer follows no rotation, the
    other spellings aren't in the summary's exceptions either. Should `pack` point out codes that
    differ from an absence code only in case or spaces?
11. **A private roster packs to a file that others can read.** A CSV with mode 600 gives a new file
    with mode 644, under the usual umask, which holds everyone's sickness.
