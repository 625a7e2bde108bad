# Notes

## Open questions
- **What does a roster look like?** The spec doesn't say. It's taken to be a UTF-8 CSV file with a
  row for each officer and a column for each day, as a spreadsheet exports it. One with
  semicolons or tabs is read as a column of names, and packs as "over 0 days". Should it be refused?
- **Which codes mean leave?** The spec names none, so none is special. Any code that's held for days
  on end against the rotation is stored as a run, whether it's leave, sickness or a course.
- **What is a change of rotation compared with?** With the same row staying on its earlier rotation,
  and listing the days that differ as its own exceptions. The file's field widths are taken as
  given, and pairing comes afterward. A rotation's cycle is paid for by all its followers together.
- **Should half of an exchange of lines be a spell?** The spec wants swapped shifts paired, but also
  a small file. Where only one officer's spell would pay, pairing wins, and may cost a few bytes.
- **Should a swap be recorded where it costs more than a run?** Every possible swap is. In a roster
  of postings that each hold one code for months, chance swaps made the rows nine times as large.
  The alternative is to pair only where it saves bits, and give up "no swap is missed".
- **Should a long cycle be found if it only pays when it's shared?** Each row proposes what's
  cheapest for it alone. So five years of term-time working are Monday to Friday with runs of rest,
  and six rounds of 28 days on and 28 off are one code with runs. Those teams' rows took two and
  four times the bits. The alternative is for rows to vote together, which is a slower search.
- **Should there be a limit on what a packed file stands for?** There's none below 2^48 codes, so
  that any file that was packed can be read. A forged file of 44 KB takes 1.7 GB to explain, and one
  of 14 KB takes 10 s. That matters only if files come from strangers.

## Rules that must always hold
1. Every person's code on every day is restored exactly.
2. A swap is recorded only when two people really hold each other's expected shifts on that day.
   Nobody is in two swaps on one day.
3. A row changes rotation only where doing so saves bits over listing exceptions.
4. A damaged file is refused. It never unpacks to a wrong roster, and never crashes the command.
5. An output file is saved whole or not at all, and never over the command's own input.

## Other rules
- Every cell's text comes back, with the first row's line ending and any byte-order mark. Needless
  quotes and blank lines don't, and the last line always gets an ending.
- A row with more or fewer codes than the heading has days is refused, and its line is named.
- Officers may share a name. `explain --officer` then shows each of them.
- A change of rotation has to save its own bits twice over, since exceptions can be paired at about
  half the price. So a few swapped days are swaps, but a long exchange of lines is a spell each.
- If an exchange of lines is only worth a spell to one of the two, it's stored as swaps, even where
  that takes a little more room. The spell stays if it's over four weeks long, if the other officer
  only covers part of it, if leave takes half of its days, or if another of the row's changes would
  stop paying without it.
- Any two officers who hold each other's expected shifts count as a swap, even by coincidence. If
  several could be partners, near rows are paired first.
- A run covers all the consecutive days that have its code. Leave that's broken by rest days is
  several runs.
- A rotation is only found if some officer follows it at least twice round. Rotations are numbered
  from the most followed.
- In all but a small roster, a move of under a fortnight is usually stored as exceptions or swaps.
- `pack` prints its summary on standard error, with the ten most followed rotations. `explain`
  prints them all, on standard output.
- `pack` and `unpack -o` replace an existing output file. `pack` can write to /dev/stdout, but not
  to a named pipe.
- A command is refused if its standard output has been redirected to its input's file.
- The whole roster is held in memory. A packed file can stand for one that's thousands of times its
  size.
