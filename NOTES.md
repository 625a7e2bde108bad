# Notes

## Rules that must always hold
1. Every person's code on every day is restored exactly, as it was spelled, whichever codes and
   aliases are named.
2. A swap is recorded only when two people really hold each other's expected shifts on that day,
   those shifts differ, and neither is on a posting, which README.md defines. Of any two such
   people, at least one is in a swap that day, and nobody is in two.
3. A row changes rotation only where doing so saves bits over listing exceptions, with absences
   priced as they're stored.
4. A damaged file is refused. It never unpacks to a wrong roster, and never crashes the command.
5. An output file is saved whole or not at all, and never over the command's own input. `pack` never
   replaces a roster, or any other file with something in it, unless it's a packed file.
6. No rotation contains an absence code or a spelling of one, and no swap gives or takes either.
7. `absences` counts every day that holds an absence code in exactly one absence, for the officers
   and period asked for, so each total of days equals the roster's own count. Whatever its options,
   it prints just what it would if each spelling had been typed as its code.
8. Officers who follow a rotation exactly are shown on it, with no changes, swaps or exceptions,
   whenever it pays for itself, however many similar rotations the force has.
9. No code wins a day of a cycle against one that has more votes.

## Other rules

### Rosters
- A roster is UTF-8 text. If its heading row is read as a single cell that has a semicolon or a tab,
  it's refused for lacking commas, whatever is wrong with its other rows. Semicolons and tabs are
  ordinary text everywhere else. An export with quoted cells, such as `"officer";"Mon"`, is refused
  with a message about its quotes.
- A row with more or fewer codes than the heading has days is refused, and its line is named.
- Every cell's text comes back, with the first row's line ending and any byte-order mark. Needless
  quotes and blank lines don't, and the last line always gets an ending.
- Officers may share a name. `explain --officer` then shows each of them.
- The whole roster is held in memory. There's no limit on what a packed file stands for, which can
  be thousands of times its size, since planners pack their own files.

### Rotations
- A rotation is only found if some officer follows it at least twice round. Rotations are numbered
  from the most followed.
- To follow a rotation exactly is to hold its code on every day of the roster, at least twice round,
  as two years of term-time working can. It pays for itself if those officers would otherwise spend
  more bits than its cycle takes, on changes, listed days, unpaired exceptions and rotations that
  nobody else follows. The file's field widths are taken as given, and `--max-cycle` applies.
- An officer who repeats no pattern is usually shown on a one-day rotation of their commonest code,
  or on none. Others' rotations are used for them only where that saves bits.
- Of codes that tie for a day of a cycle, the first to reach that many votes wins. The votes are
  those of a rotation's followers in a first draft, and some may end up on another rotation. A
  streak that outlasts the cycle has no votes then, unless its code is all that the cycle has.
- Where an officer is absent on the same day of every cycle, and follows no rotation that others
  work, their rotation shows another code for that day. It's a shift that they work if there is one.
  If the roster has nothing but absence codes, there are no rotations.

### Changes and swaps
- A change of rotation is compared with the same row staying on its earlier rotation, and listing
  the days that differ as unpaired exceptions. The file's field widths are taken as given. A
  rotation's cycle is paid for by all its followers together.
- A change has to save its own bits twice over, since exceptions can be paired at about half the
  price. So a few swapped days are swaps, but a long exchange of lines is a spell each. In all but a
  small roster, a move of under a fortnight is usually stored as exceptions or swaps.
- If an exchange of lines is only worth a spell to one of the two, it's stored as swaps outside
  postings, even where that takes a little more room. The spell stays if it's over four weeks long,
  if the other officer only covers part of it, if leave takes half of its days, if postings would
  leave no day to pair, or if another of the row's changes would stop paying without it.
- If several officers could be partners in a swap, near rows are paired first.
- Only a streak's days inside the roster count toward a posting. So one that the roster's first or
  last day cuts to 14 differing days or fewer can be paired.

### Runs, absences and spellings
- No code means leave unless the planner names it with `--absence`. Any code that's held for days on
  end against the rotation is stored as a run, which covers all the consecutive days that have that
  code. Leave that's broken by rest days is several runs, unless its code and theirs are named.
- An absence is stored once, with an exception wherever it departs from the rest days that are
  expected after swaps. If its separate runs take no more room than that, it's stored as those. It's
  shown and reported as one absence either way.
- The summary has a line for each absence code, in the order named, even one that the roster lacks.
- A roster with spellings gets the rotations, spells and swaps that it would if the code had been
  typed every time.
- A spelling may start with a dash, as in `--alias -=AL`.
- Warnings are for absence codes, then rest codes, then spellings, each in the order named.

### Files and streams
- A file that's packed with `--absence` is version 2, or version 3 if the roster holds a spelling
  that `--alias` names. A version that rota doesn't know is refused.
- A packed file is unpacked and explained as it's stored, even an older one with swaps in postings.
- `pack` prints its summary on standard error, with the ten most followed rotations. `explain`
  prints them all, on standard output.
- Standard output is written wherever the shell sends it, so `pack ROSTER /dev/stdout 1<> FILE`
  writes over FILE. But a command is refused if that's its input's file.
- `pack` writes /dev/stdout, /dev/stderr, /dev/fd/1 and /dev/fd/2 as streams, without looking at
  what's behind them. Any other descriptor counts as the file that it leads to. `pack` can't write
  to a named pipe.
- A bad roster is reported before an output that `pack` won't replace. An output that it can't read
  isn't replaced.
- `unpack -o` replaces any existing file but its input.
