# Notes

## Open questions
- Should a cow be held back when her fat or protein would be projected from an earlier sick day?
  Take tests of 40, 40, 12 and 40 kg, where the last sample was spoiled. Her milk has recovered, so
  she's projected, but her fat and protein lines are still level with the 12 kg day, and she ranks
  far too low by those. A sharp drop is taken to be only what README.md says, a fall in milk at her
  last test, since the line under the table would be untrue of her.

## Rules that must always hold
1. A total is the sum of the daily yields, read off straight lines between neighboring tests. The
   fat line passes over tests whose fat is blank, and the protein line does the same on its own.
2. Fat and protein are turned into weights first, and the lines are drawn between those weights.
3. No day after day 305 is counted, though a line's first test after it still shapes that line.
4. Dry days add nothing, and tests on opposite sides of a dry period are never joined. Dry
   periods are known only from the lactations file.
5. A partial or barely tested total never looks like a complete one.
6. No record is dropped or guessed at without my being told. Quotes never hide a row without a
   refusal.
7. UNLIKELY TEST and MAY HAVE CALVED are given exactly when README.md says, and a total that has one
   never looks complete.
8. Those two marks change no total, day count, test count, other mark or exit code.
9. A cow is ranked only on a complete total or a projection, and no marked lactation shapes the
   herd's curve.
10. A projection never looks like a complete total, and is never less than she has already given.
11. Without `--rank`, nothing is projected.
12. A blank is never read as 0, and never changes a milk figure in the report.
13. No cow is ranked on a projection from a sharp drop.

## Other rules
- The dry-off date is a milking day, so a cow can be tested and dried off on the same day.
- Barely tested is under 3 tests, or over 70 days without one. Too few fat or protein numbers give
  the mark too, with all its effects, so a herd that never tests for protein can't be ranked, even
  by milk.
- A cow that left early, with that date as her dry-off, is "complete (dried off early)". With no
  date she stays UNFINISHED.
- Cows are listed in the order that they first appear in the lactations file, and each cow's
  lactations by date.
- A status and the legend list marks in the order of README.md's table.
- A cow's name has to match exactly, apart from any kind of space around it. So 007 and 7 are two
  cows, and so are names that differ only in case, or in something invisible.
- A date after today's local date is refused, so a planned dry-off can't finish a lactation.
- Milk is 0 to 1,000 kg. Fat and protein are each 0 to 100%, and add up to at most 100%.
- Any kind of space makes a fat or protein cell blank, but a word or a dash there is refused.
- A cow in the lactations file can't have two tests on one date, even if they agree, or two calvings.
- A dry-off date has to be on or after its calving date, and before the next one.
- A test of 0 kg on a dry day is left out like any other test, but no lactation is marked.
- A column's name may be in any case, with spaces around it. Two columns of one name are refused,
  even if neither is used.
- Rows whose cells are all blank are skipped, whatever their length, and even above the header,
  unless a cell has a line break.
- A break in the CSV itself, such as a row with too few cells, stops the reading of that file, so
  later mistakes may show up only on the next run.
- A line break is an LF or a CR, even a lone one. A row that has one in a cell, and the wrong number
  of cells too, is named for both.
- `--rank` takes only `milk`, `fat` or `protein`. Any other word is a bad argument.
- The newest date in the tests file may be that of a test that was left out, even one of a cow that
  isn't in the lactations file.
