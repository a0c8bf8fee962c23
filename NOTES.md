# Notes

## Open questions
- **Is the dry-off date a milking day?** We say yes: it's the last day she was milked, so a cow can
  be tested and dried off on the same day. The calving date is day 1. A herd that writes down the
  first dry day instead gets one day's milk too much for a lactation under 305 days.
- **How few tests are "barely tested"?** We say fewer than 3 in the first 305 days, or more than 70
  days in a row without one. With monthly tests, that lets one be missed, but not two in a row.
- **Should an unfinished lactation be projected to 305 days?** We say no. Its total stops at the
  last test and is marked, since a projection needs a breed's curves, which SPEC.md doesn't give.
- **Should a cow that was sold or died early be starred?** We say no. If that date is entered as her
  dry-off, even 70 days are "complete (dried off early)". With no date she stays UNFINISHED.
- **Are names that differ only in case, or in something invisible, one cow?** We say no. A test
  under the wrong name is reported, but a calving under it just makes a second cow, and is then
  missing from the first.

## Rules that must always hold
1. A total is the sum of the daily yields, read off straight lines between neighboring tests.
2. Fat and protein are turned into weights first, and the lines are drawn between those weights.
3. No day after day 305 is counted, though the first test after it still shapes the line.
4. Dry days add nothing, and tests on opposite sides of a dry period are never joined. Dry
   periods are known only from the lactations file.
5. A partial or barely tested total never looks like a complete one.
6. No record is dropped or guessed at without my being told.
7. UNLIKELY TEST and MAY HAVE CALVED are given exactly when README.md says, and a total that has one
   never looks complete.
8. Those two marks change no total, day count, test count, other mark or exit code.

## Other rules
- Cows are listed in the order that they first appear in the lactations file, and each cow's
  lactations by date.
- A status and the legend list marks in the order of README.md's table.
- A cow's name has to match exactly, apart from any kind of space around it. So 007 and 7 are two
  cows.
- A date after today's local date is refused, so a planned dry-off can't finish a lactation.
- A test needs all three numbers. Milk is 0 to 1,000 kg, and fat and protein add up to at most 100%.
- Two tests of a listed cow on one date are refused, even if they agree, and so are two calvings.
- A dry-off date has to be on or after its calving date, and before the next one.
- A test of 0 kg on a dry day is left out like any other test, but the lactation isn't marked.
- A column's name may be in any case, with spaces around it. Two columns of one name are refused,
  even if neither is used.
- Rows whose cells are all blank are skipped, whatever their length, and even above the header.
- A break in the CSV itself, such as a row with too few cells, stops the reading of that file, so
  later mistakes show up only on the next run.
- A quoted cell may have several lines, unless they look like rows of the file, each with a date and
  enough cells. That's refused, since it's what two stray quotes, such as ditto marks, make of the
  rows between them.
