# Reviews

## 2027-01-07, of commit 1fe4e29
Two bugs, both in finding rotations. No roster came back with a wrong code, and nothing panicked.

**Tried, with the built program:**
- About 100,000 random rosters with moves, exchanges, absences and spellings. All passed the audit.
  A third were also unpacked, and their reports for a random period compared with a separate model.
- Rosters built from known rotations, and forces of up to 20,000 officers or 20 years.
- Odd CSV: line endings, byte-order marks, quotes, control characters, dates at the calendar's ends,
  and a roster given twice. Codes and spellings that are blank, or have a dash, a comma or an `=`.
- Every flipped bit and every cut of a packed file, and the same flips with the checksum mended.
- Links, other names for the input, a full disk, closed streams, and piping rota into itself.

### Bug 1: in a force with many similar rotations, officers get the wrong one, and swaps that never happened
Each of 100 teams has a 12-week rotation of early weeks and late weeks. Every officer follows it
exactly for five years, with no leave, moves or swaps.

    # teams.py
    import random, sys
    teams, size, weeks = map(int, sys.argv[1:])
    random.seed(1)
    print("officer", *range(1826), sep=",")
    for team in range(teams):
        cycle = "".join(random.choice(["EEEEERR", "LLLLLRR"]) for _ in range(weeks))
        for line in range(size):
            codes = (cycle[(day + 7 * line) % len(cycle)] for day in range(1826))
            print(f"T{team}-{line}", *codes, sep=",")

    python3 teams.py 100 12 12 > teams.csv
    rota pack teams.csv teams.rota
    rota explain teams.rota --officer T99-0

**Right answer:** the 88 different rotations, with no changes and no swaps. SPEC.md has the command
find the rotations, and record a swap only when two people really hold each other's expected shifts.
README.md excuses only a long cycle that doesn't pay for one row, and each of these rows goes round
21 times. Packed 25 teams at a time, the same rows have no changes or swaps, and take 21,513 bytes
in all.

**What it did:** it found 47 rotations, with 3 changes and **29,280 swaps**, in 77,019 bytes. It gave
no warning. Of each team's first officer, 43 have swaps or exceptions. T99-0 is put on a rotation
that isn't their team's, and has 210 lines such as `E instead of L, swapped with T98-7`.

`teams.py 25 10 26`, which is only 250 officers, gives 2,470 swaps. With a week of nights as a third
choice, `200 12 12` gives 58,195.

### Bug 2: a large force with no rotations takes minutes, to make a larger file
These officers pick their own blocks of shifts.

    # free.py
    import random, sys
    officers, days = map(int, sys.argv[1:])
    random.seed(1)
    print("officer", *range(days), sep=",")
    for officer in range(officers):
        row = ""
        while len(row) < days:
            row += random.choice("ELND") * random.randint(2, 5) + "R" * random.randint(2, 3)
        print(officer, *row[:days], sep=",")

    python3 free.py 10000 7305 > free.csv
    rota pack free.csv free.rota

**Right answer:** seconds, and a file about as small as with `--max-cycle 1`, since there's no longer
cycle to find. That takes 9 s and 19.1 MB, with no changes or swaps. An invented force of the same
size takes 11 s, and README.md gives 50 s for one with 35,000 officers.

**What it did:** it took **176 s** on four cores, for **24.7 MB**, with 2,015,230 changes of rotation
and 8,063,232 swaps. 5,000 officers take 15 s for ten years, and 90 s for twenty.

Two other forces of 10,000 officers over 20 years, with leave, were slow too. Part-timers who get a
new four-week pattern each year took 148 s. Officers with any shift on weekdays, and weekends off,
took 151 s with `--absence AL --rest R`, and 10 s without. Each time is from one run.

### For the owner to decide
These are as README.md or NOTES.md says, or aren't ruled out, but could hurt a user.
1. **`pack` replaces any file, even another roster.** In a folder with two rosters, `rota pack *.csv`
   exits 0, and the second roster is lost. Should it refuse to replace what isn't a packed file?
2. **A repeated `--officer` or `--from` keeps only the last,** with no warning, though `--absence`
   adds up. So `absences --officer Ann --officer Bob` reads as if Ann had no absences.
3. **Some semicolon exports still pack, with exit 0.** One with a title line above its heading is
   "over 0 days". One with a comma in each line, as in `Lee, Ann;AL;E`, is "over 1 day", and has no
   absences. Their text is restored.
4. **A CSV that's cut short in a row's last cell is accepted.** `Ann,AL,AL` cut to `Ann,AL,A` packs,
   and reports one day of leave. Should a last line with no ending get a warning?
5. **Coincidences are shown as swaps between named officers.** 500 officers who pick their own
   shifts, and never swap, had 25,270 in ten years. Should `explain` say that swaps are inferred?
6. **The checksum only catches accidents.** With it mended, 2,220 of a file's 3,920 flipped bits
   were accepted by every command. That matters if the reports are used as evidence of sickness.
