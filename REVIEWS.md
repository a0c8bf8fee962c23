# Reviews

## 2027-01-06, at 436f465

### What was tried
- 400 random herds (about 9,000 lactations) against a new model in exact fractions, as reports and
  rankings, with blanks and with dates and numbers on the edges of the rules. Every row agreed.
- Odd numbers, dates, spaces and names, spreadsheet exports, notes that look like rows, and files
  that were empty, doubled, swapped, cut short, linked or piped. A full disk for the output.
- The largest projection that the marks allow, which doesn't overflow, and 1.5 million daily tests,
  which take under 2 s.

### Bug: ditto marks silently drop rows whose dates have a time of midnight
The program accepts dates such as `2024-01-10 00:00:00` and `2024-01-10T00:00:00`, as exports often
write them. Give it these two files:

    cow,calved,dried_off
    B,2024-01-01,2024-04-09

    cow,date,milk_kg,fat_pct,protein_pct,note
    B,2024-01-10 00:00:00,20,4,3,lame
    B,2024-02-09 00:00:00,20,4,3,"
    B,2024-03-10 00:00:00,40,4,3,"
    B,2024-04-09 00:00:00,20,4,3,

- **Right answer:** exit 2, naming line 3, as it does when the dates have no time. NOTES.md says that
  rows between two stray quotes are refused, and its rule 6 that no record is dropped without a word.
  Without the quotes she has 4 tests and 2600.0 kg of milk.
- **What it did:** exit 0, no message, 3 tests and 2000.0 kg, "complete (dried off early)".
- Every row after the first quote, through the second, is lost. In the lactations file, that takes a
  whole cow out of the report.
- With plain dates, and the third mistyped as `10/03/2024`, that row is lost in the same way.

### For the owner to decide
These follow README.md or NOTES.md, so they aren't counted as bugs. Each was run, and could hurt.

1. **Spoiled samples can take a well-weighed cow out of the milk ranking** (NOTES.md's open
   question). Two in a row do it with monthly tests, and just one with tests every six weeks.
   - The legend then gives a reason that her records contradict: "Fewer than 3 tests, or over 70
     days without one", for a cow with 10 tests, 30 days apart. It never mentions blanks.
   - She also leaves the herd's curve, so other cows' milk projections move. In a herd of seven, two
     of one cow's spoiled samples took another from 8764.8 kg and last to 9150.0 kg and joint first.
2. **A total can read "complete" across a dry period that isn't entered.** For a cow that gave 20 kg
   before it and 45 kg after:
   - A calving is missing, but a later one is entered: 6590.4 kg of milk, for a true 5200.0.
   - She was dry for 32 days: 6241.9 kg, for a true 5700.0.
   - Her sample on day 306 was spoiled, and her next test came after a new calving: 248.4 kg of fat,
     for a true 244.0.
3. **One mistyped year can empty the ranking.** A test dated 2025 for 2024 left the six other cows
   unlisted and nobody ranked, with exit 0. The footnote counts them, but doesn't name that date.
4. **A cow that left early is ranked on her short total as "complete (dried off early)".** With 75
   days at 40 kg she's below a 20 kg cow, and raises everyone else's `% of herd`. With no dry-off
   date, a cow last tested 115 days ago is still projected.
5. **A wrong number that's still likely passes.** 52 typed for 25 added 810 kg to a complete total.
   So does a file cut short in its last cell: a protein of 3.45 is read as 3, or as a spoiled sample.

## 2027-01-06, second review, at ddc7070

### What was tried
- The command line, 13 settings of `TZ` at an hour when the date differed, and closed or full streams.
- Other encodings and line endings, byte-order marks, control characters in names, and columns with
  names close to the real ones, such as `fat_pct.1`.
- 6,000 damaged files, beside a build from before blanks were allowed. None panicked, and the two
  differed only where a fat or protein cell was blank. The 24 given cases pass.
- 3,000 files with quoted notes or stray quotes, in up to three columns in any position.
- 16,384 columns, a million blank rows and 440,000 bad rows. The slowest took 7 s, and no ranking
  took much longer than its report.

### Bug 1: ditto marks also drop rows whose dates are all plain and right
The last review's bug is still there, and doesn't need an odd date. Use its lactations file, and
these tests, where line 3 stops at its ditto mark with no comma for the empty `vet`:

    cow,date,milk_kg,fat_pct,protein_pct,note,vet
    B,2024-01-10,20,4,3,lame,Jo
    B,2024-02-09,20,4,3,"
    B,2024-03-10,40,4,3,",Jo
    B,2024-04-09,20,4,3,,

- **Right answer:** exit 2, naming line 3, as it does with `x` in place of each quote. By rule 6 of
  NOTES.md, no record is dropped without a word. Her four tests give 2600.0 kg of milk.
- **What it did:** exit 0, no message, 3 tests and 2000.0 kg, "complete (dried off early)".
- The last review's input also loses its row with dates written as `2024-01-10Z` or
  `2024-01-10+01:00`, which the program accepts.

### Bug 2 (minor): a properly quoted note of two lines can get the whole herd refused
Give it either of these lactations files, written as a spreadsheet would, with any sound tests file:

    cow,calved,dried_off,note
    B,2024-01-01,2024-04-09,"Vet checked:
    calf, cow, udder, feet"

    cow,calved,note,dried_off
    B,2024-01-01,"lame, left foot
    trimmed, rested, better",2024-04-09

- **Right answer:** the report. README.md says that other columns are ignored, and NOTES.md that a
  quoted cell may have several lines unless each has a date and enough cells. Neither note has a date.
- **What it did:** exit 2 and no report, with "a quote that opens here takes in the rows below it"
  for line 2, though there's no row below it.
- The first file is accepted with `dam` for the note's `cow`. The second is accepted until her
  dry-off date is filled in.

### For the owner to decide
These follow README.md or NOTES.md, and the last review doesn't list them. Each was run.

1. **One bad test day can take the best cow to the bottom of the ranking.** A projection rests on her
   last test alone. After three tests of 40 kg, 12 kg on day 95 took a cow from 12200.0 kg and first
   of six to 5886.0 kg and last. Her row says only PROJECTED, and README.md's limits don't warn of it.
2. **A calving date that's typed too late stars the wrong lactation.** With 2025-03-01 for 2025-01-01,
   her sound 2024 lactation gets MILK WHILE DRY. The 2025 one reads "complete (dried off early)" and is
   ranked, at 6928.0 kg for a true 9190.0. The two tests that were left out are named, with exit 1.
3. **A dry-off date that's typed too late adds up to 70 dry days, with no mark.** With 2024-11-01 for
   2024-09-01, a cow got 9150.0 kg, "complete", for a true 7350.0, and exit 0.
4. **The legend still says to remove a row that has a 0.** For a spoiled sample typed as 0, the cure is
   now a blank, which it doesn't mention. Removing the row took a true 2600.0 kg of milk to 2000.0, and
   took the star off.
