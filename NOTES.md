# Notes

## Rules that must always hold
1. A total is the sum of the daily yields, read off straight lines between the weights of
   neighboring tests. Fat and protein are turned into weights before their lines are drawn.
2. A blank is never read as 0, and never changes a milk figure in the report. The fat line and the
   protein line each pass over their own blanks.
3. No day after day 305 is counted, though a line's first test after it still shapes that line.
4. Dry days add nothing, and tests on opposite sides of a dry period are never joined. Dry
   periods are known only from the lactations file.
5. Each mark is given exactly when README.md says, and a total that has one, such as a partial or
   barely tested total, never looks complete. A mark changes no figure in the report, no other mark
   and no exit code.
6. No record is dropped or guessed at without the user being told. Quotes never hide a row without
   a refusal.
7. A cow is ranked only on a complete total, or on a projection that isn't from a sharp drop. No
   marked lactation shapes the herd's curve.
8. A projection never looks like a complete total, and is never less than she has already given.

## Other rules
### The files
- A column's name may be in any case, with spaces around it. Two columns of one name are refused,
  even if neither is used.
- Rows whose cells are all blank are skipped, whatever their length, and even above the header,
  unless a cell has a line break.
- A line break is an LF or a CR, even a lone one. A row that has one in a cell, and the wrong number
  of cells too, is named for both.
- A break in the CSV itself, such as a row with too few cells, stops the reading of that file, so
  later mistakes may show up only on the next run.

### The records
- A cow's name has to match exactly, apart from any kind of space around it. So 007 and 7 are two
  cows, and so are names that differ only in case, or in something invisible.
- A date after today's local date is refused, so a planned dry-off can't finish a lactation.
- A dry-off date has to be on or after its calving date, and before the next one.
- A cow in the lactations file can't have two calvings on one date, or two tests, even if they
  agree.
- Milk is 0 to 1,000 kg. Fat and protein are each 0 to 100%, and add up to at most 100%.
- Any kind of space makes a fat or protein cell blank, but a word or a dash there is refused.

### The report and the ranking
- Cows are listed in the order that they first appear in the lactations file, and each cow's
  lactations by date.
- A status and the legend list marks in the order of README.md's table.
- A cow that left early, with that date as her dry-off, is "complete (dried off early)". With no
  date she stays UNFINISHED.
- A herd that never tests for protein is BARELY TESTED throughout, so it can't be ranked, even by
  milk.
- `--rank` takes only `milk`, `fat` or `protein`. Any other word is a bad argument.
- The newest date in the tests file, which decides who is listed in a ranking, may be that of a test
  that was left out, even one of a cow that isn't in the lactations file.
