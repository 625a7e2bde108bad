# Notes

## Open questions
- **What does a roster look like?** The spec doesn't say. It's taken to be a UTF-8 CSV file with a
  row for each officer and a column for each day, as a spreadsheet exports it.
- **Which codes mean leave?** The spec names none, so none is special. Any code that's held for days
  on end against the rotation is stored as a run, whether it's leave, sickness or a course.
- **What is a change of rotation compared with?** With the same row staying on its earlier rotation,
  and listing the days that differ as its own exceptions. The file's rotations and field widths are
  taken as given, and pairing comes afterward.

## Rules that must always hold
1. Every person's code on every day is restored exactly.
2. A swap is recorded only when two people really hold each other's expected shifts on that day.
3. A row changes rotation only where doing so saves bits over listing exceptions.
4. A damaged file is refused. It never unpacks to a wrong roster, and never crashes the command.
5. A command that fails leaves my files as they were, and no command writes over its own input.
