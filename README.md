# rota

Compresses years of duty rosters. It discovers the shift rotations behind them, and stores each
officer as a rotation, an offset and exceptions. It also gives a readable account of what it found.

    stet release -o out/rota    # builds it

    out/rota invent > roster.csv                         # a made-up force, to try it on
    out/rota pack roster.csv roster.rota                 # packs it, and sums up the patterns
    out/rota explain roster.rota                         # every rotation, and who follows it when
    out/rota explain roster.rota --officer "PC 1002"     # one officer's spells, swaps and leave
    out/rota unpack roster.rota -o restored.csv

A roster is a CSV file with a heading for each day and a row for each officer. Headings, names and
codes can be any text, and a blank is a code too. An input of `-` is standard input.

    officer,2018-01-01,2018-01-02,2018-01-03
    PC 1001,E,E,L
    PC 1002,N,R,AL

The account begins like this:

    200 officers over 1,826 days, 2018-01-01 to 2022-12-31
    Packed into 15,953 bytes, or 0.35 bits for each officer's day
    218 changes of rotation, and 1,110 swaps

    rotation  length  officers  of all days  cycle
           1      10        82        22.0%  R×4 E×2 L×2 N×2
           2      35        71        19.1%  R×5 E×3 L×2 R×3 N×4 R×3 E×4 L×2 R×3 L×3 N×3
           3       8        70        18.4%  D×2 N×2 R×4

An officer's *offset* is how many days into the cycle they'd be on the roster's first day.

The exit code is 1 for a bad roster, a damaged file or an unknown officer, and 2 for a wrong command
line or a file that can't be read or written.

## How it works
1. Each row is compared with shifted copies of itself to find likely cycle lengths, and its days
   vote on the cycle's contents (src/cycles.stet). Cycles of up to 53 weeks are looked for, or as
   many days as `--max-cycle` says.
2. A cycle is kept if it saves more bits than it takes, and then everyone who follows it votes on it
   again (src/rotations.stet).
3. Dynamic programming divides each row into spells, at the file's exact prices (src/spells.stet).
   Someone who follows no rotation has their days listed. A short spell that's only one half of an
   exchange of lines is taken back, so that its days can be paired (src/exchanges.stet).
4. Swapped shifts are paired (src/swaps.stet), and what's left becomes runs and single days
   (src/exceptions.stet). The file's format is described at the top of src/packed.stet.

These are invented rosters, on four cores. `xz -9` takes the first to 1.39 MB.

| Roster | CSV | Packed | Time to pack | Memory |
|-|-:|-:|-:|-:|
| 5,000 officers, 10 years | 37.5 MB | 0.85 MB | 1.5 s | 0.2 GB |
| 35,000 officers, 20 years | 524 MB | 11.8 MB | 33 s | 2.8 GB |

## What's proved, checked and tested
**Checked on every `pack`.** Before a file is saved, it's read back and audited (src/audit.stet). It
has to restore every code exactly, every swap has to be real, and every change of rotation has to
save bits. It's proved that `pack` only saves a file that passed. That the audit always passes, and
that it's right, is only tested.

**Proved for every input:**
- Given what the officers held and were expected to hold, a swap is only recorded between two who
  hold each other's expected shifts, where those differ.
- A row's exceptions never give a day the wrong code, and cover every day that wasn't as expected.
- No bytes can crash the reading of a packed file, short of running out of memory. Rebuilding the
  roster from what was read is only tested.

**Only tested:** reading and writing CSV; that the real rotations are found and no swap is missed;
that no division of a row is cheaper, against a search of them all; that the prices are the file's
real sizes; that damage is refused, which rests on a CRC-32; that an output is saved whole or not at
all, and never over the input; and the account.
