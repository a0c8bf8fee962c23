# lactation

This command is for the manager of a dairy herd. It estimates how much milk, fat and protein each
cow gave in the 305 days after she calved, and it can rank the herd by those totals.

A *lactation* is the stretch from a cow's calving to her *dry-off*, when milking stops until her
next calf. About once a month there's a *test day*, when one day's milk is weighed, and a sample of
it is tested for its percentages of fat and protein. The program fills in the days between the
tests and adds them up. It marks a total that's partial or doubtful, so that nobody sells a good cow
over it.

## Getting a report
Build the program with `stet build`, which writes tmp/main. Then give it a file of lactations and a
file of tests. This example runs from the project's folder:

    $ tmp/main example/lactations.csv example/tests.csv
    Cow     Calved      Dried off   Days  Tests  Milk kg   Fat kg   Protein kg   Status
    Bella   2024-01-20  2024-12-10   305     10   8306.7    350.0        279.7   complete
    Bella   2025-02-08  -            118      4   4482.2*   170.4*       139.4*  UNFINISHED
    Clover  2024-03-02  2024-11-25   269      9   6552.8    285.1        226.0   complete (dried off early)
    Daisy   2024-02-11  2024-12-20   305      2   8756.0*   365.0*       292.1*  BARELY TESTED
    Fern    2025-05-28  -              -      0        -        -            -   UNFINISHED, UNTESTED

    * Don't judge a cow by a starred total.
    UNFINISHED     Not dried off yet. The totals are partial, and stop at her last test.
    UNTESTED       There are no tests, so there are no totals.
    BARELY TESTED  Too few tests or good samples: under 3, or over 70 days without one.

Each row is one lactation. `Days` is the number of days that were added up, and `Tests` is the
number of tests on those days. The totals are rounded to 0.1 kg. They're starred if the lactation
has a *mark*, such as UNFINISHED, and the legend under the table says what each mark means.

## The two files
Both are UTF-8 CSV files with a header, commas between cells and a point in decimals. Rows and
columns may be in any order, and other columns, such as your notes, are ignored.

The lactations file has a row for each calving. `dried_off` is the last day that she was milked, and
is blank until that has happened.

    cow,calved,dried_off
    Bella,2024-01-20,2024-12-10
    Bella,2025-02-08,

The tests file has a row for each cow on each test day. Numbers may have up to 3 decimal places.

    cow,date,milk_kg,fat_pct,protein_pct
    Bella,2024-02-05,31.3,4.09,3.29
    Bella,2024-03-05,34.0,,

If a sample was spoiled, enter the milk and leave `fat_pct`, `protein_pct` or both blank, as in that
last row. Blank means empty or only spaces. Don't type 0, which is a number and drags her totals
down. `milk_kg` can't be blank, and the header still needs every column.

Cells may be quoted, but each must fit on one line. A cell with a line break is refused in any
column, even in the header or a blank row, and the row is named by its first line. That's because
two stray quotes, such as ditto marks, would otherwise hide all the rows between them in one cell.

## How a total is worked out
- The calving date is day 1. Each test's percentages are turned into weights, and a day between two
  tests gets its yield from the straight line between their weights.
- Days before the first test get the first test's yield. Days after the last test get the last
  test's, up to dry-off. With no dry-off date, counting stops at the last test.
- Counting always stops at day 305. The first test after that still shapes the line.
- Only the tests from a calving through its dry-off are used for that lactation.
- A test with a blank is a test like any other, and brings no message. Its milk is used, and it
  counts in `Days` and `Tests`.
- The fat line is drawn through just the tests that have a fat number, passing over the blanks, even
  past day 305. It's level before the first of those and after the last. If there are none, the fat
  total is `-`. Protein works the same way, on its own.

## The marks
| Mark | Meaning |
|-|-|
| UNFINISHED | She has no dry-off date, and no test on day 305 or later. The totals are partial. |
| NO DRY-OFF DATE | The same is true, but she has calved again. Fill in the date to finish them. |
| UNTESTED | There are no tests, so no totals are shown. |
| BARELY TESTED | She has too few tests or good samples, or they're too far apart. |
| MILK WHILE DRY | A test found milk when the dates say that she gave none. |
| UNLIKELY TEST | A test has a 0 or an unlikely number. |
| MAY HAVE CALVED | A gap in her tests near day 305 could hide a dry period. |

### BARELY TESTED
She has fewer than 3 tests by day 305, or over 70 days in a row without one. A gap between tests
that crosses day 305 counts in full.

The same limits apply to just the tests that have a fat number, and to just those that have a
protein number. So too many blanks give this mark, whatever `Tests` says.

### MILK WHILE DRY
A date is wrong, or a calving is missing. A test with over 0 kg of milk brings this mark in two
ways, so one test can mark two lactations:
- It falls between this lactation's dry-off and her next calving.
- It was left out because it fits no lactation, and her next calving is this one, 1 to 40 days
  later. That applies even to her first calving.

### UNLIKELY TEST
A number that shapes a total is unlikely. That means milk under 1 kg or over 100 kg, or fat or
protein under 1% or over 15%. A blank is never unlikely.

All of her numbers through day 305 are checked. If her milk, fat or protein line has no number on
day 305 itself, its first number after that is checked too, along with that test's milk.

The test is still used as written, so correct it. If its sample was spoiled, keep the row and leave
fat and protein blank.

### MAY HAVE CALVED
She has no dry-off date and no later calving, and 40 or more days without a test lie between her
last test before day 305 and her first on that day or later. They could hide a dry period, so check
her dates.

### What the marks can miss
- A dry-off date typed too late can add dry days to a total, with no mark.
- A calving date typed too late is marked only if it leaves out a test with milk in the 40 days
  before it. None is left out if her previous lactation has no dry-off date.
- A wrong number inside the bounds, such as 52 typed for 25, passes.
- A dry period under 40 days can pass, and so can a missing calving before day 305. Nor is a gap
  taken for a dry period once the lactation has a dry-off date or a later calving. Two lactations
  are then joined, and the total may read "complete".
- A test with a blank closes a gap for MAY HAVE CALVED, as any test does. So a fat or protein line
  that passes over a blank on day 305 or later can cross a later dry period that you haven't
  entered.

## Ranking the herd
`--rank milk`, `--rank fat` or `--rank protein` prints a ranking in place of the report. So that a
cow that's still milking can be compared with the rest, her totals are *projected*, or forecast, to
day 305. The report never does that.

    $ tmp/main --rank milk example/milking/lactations.csv example/milking/tests.csv
    Rank  Cow     Calved      Days  Tests  Milk kg   Fat kg   Protein kg   % of herd  Status
       1  Bella   2024-06-01   140      3   9394.8~   362.0~       291.1~        128  PROJECTED
       2  Daisy   2023-11-20   305      6   9322.0    343.7        279.7         127  complete
       3  Fern    2024-03-13   220      4   6602.8~   354.6~       247.7~         90  PROJECTED
       4  Elsa    2023-12-19   305      7   6474.3    356.6        246.5          88  complete (not dried off yet)
       5  Gwen    2024-01-10   240      4   4994.5    199.8        149.8          68  complete (dried off early)
       -  Clover  2024-09-20    29      1        -        -            -           -  not ranked: UNFINISHED, BARELY TESTED

    ~ A forecast to day 305, from her last test and the herd's curve.

Lactations with no mark and projected ones are ranked together, highest first. Equal printed figures
share a rank (1, 2, 2, 4) and keep the report's order. The other listed cows follow, unranked, in
the report's order.

`% of herd` is her total as a percentage of the ranked cows' mean. It's worked out from the
unrounded totals, and a half goes up.

### Who is listed
Each cow gets one row, for her latest lactation, unless all her calvings, dry-offs and tests are
over 120 days before the newest date in the tests file. Tests that were left out count too. If there
are no tests, every cow is listed. A line under the table says how many cows weren't.

### Who is projected
A lactation is projected if all of these are true:
- UNFINISHED is its only mark.
- Its last test is on day 60 or later.
- That test isn't a *sharp drop*, which means under two thirds of the milk of her test before it.
  Exactly two thirds is fine.
- The herd's curve, which is described below, has at least 5 lactations.

A cow that meets the first two conditions but has a sharp drop may have been ill that day. She reads
`not ranked: UNFINISHED, SHARP DROP` in every ranking, whatever the curve's size, and a line under
the table explains it. SHARP DROP isn't a mark, so the report omits it.

If only the curve's size keeps a cow from being projected, a line under the table says so.

### How a projection is worked out
The *herd's curve* is the sum, day by day, of every lactation that has no mark and all 305 days,
including earlier ones and those of cows that aren't listed. Milk, fat and protein each have one.

Each day after her last test, through day 305, gets that test's weight, times the herd's yield on
that day, divided by the herd's yield on the test's day. Where the test has a blank, its weight is
the one that her line has on its day.

Those days are added to her total so far, which is then rounded to 0.1 kg and given a `~`. `Days`
and `Tests` are still the report's.

### The limits of a ranking
- It makes no allowance for age, so first-calvers rank low.
- A smaller drop, of a third or less, is still projected, so a mild illness on her last test day
  still lowers her whole forecast.
- Only the milk of her last two tests is compared. So a second sick test in a row is projected. And
  if she has recovered but her last sample was spoiled, her fat and protein are projected from the
  sick day's weights.
- A projection supposes that she milks through day 305. A cow that has left is projected too, until
  you enter her dry-off date or she has had no record for over 120 days.
- A cow that was dried off early is ranked on her short total.
- A test whose date is typed over 120 days too late can leave the other cows unlisted.
- A wrong total that the marks miss is ranked, and can shape the herd's curve.

## Exit codes
A ranking has the same messages and exit codes as the report.

| Code | Meaning |
|-|-|
| 0 | The report was printed. It may have marks. |
| 1 | It was printed, but some tests were left out. Each is named on standard error. |
| 2 | There's no report, because of a bad argument, an unreadable file or bad rows. |
| 3 | The report couldn't be written. |

A test is left out if it's on a dry day, before the cow's first calving, or of a cow that isn't in
the lactations file. Bad rows are named by their lines, and NOTES.md has the finer rules on them.

## What's proved and what's tested
A proof covers every input, while a test tries only some. The proofs start from the rows that were
read, and take them at their word, so a mistake that the marks miss still gives a wrong total.

These things are proved, for any run that finishes:
- **The totals follow the rules above.** They use exactly the right tests and days. No fat or
  protein changes the report's milk total or the days counted. It can still bring a mark, which
  stars her milk, keeps her from being ranked, and takes her out of the curve that projects other
  cows.
- **Each mark is given exactly when this page says.** A total with no mark has all 305 days, or
  every day through dry-off. It rests on at least 3 numbers, with no more than 70 counted days in a
  row without one, and each of its days has a yield that a cow could give.
- **No record that was read is lost or mixed up.** Each cow in the lactations file appears once,
  with a lactation for each calving, in date order. Each test is either used in exactly one
  lactation of its own cow, or is on the list of those left out.
- **Records that contradict each other stop the run.** They're found to do so exactly when a cow in
  the lactations file has two calvings or two tests on one date, or a dry-off that isn't before a
  later calving. No accepted record has a date after today, or a dry-off before its own calving.
- **The report shows those totals.** Each lactation has one row, with its cow, its calving date and
  its rounded totals in the right columns. A total other than `-` is starred exactly when there's a
  mark. The status then lists just those marks, and otherwise begins with "complete".
- **A ranking follows the rules above** on who is listed, ranked and projected, on the herd's curve
  and the projections, and on the order and the ranks. A cow with no mark is ranked on the report's
  totals, and an unranked row shows none.
- **A projection never looks complete.** Just the projections have `~` and say PROJECTED, and the
  other ranked rows say "complete". None is less than she has already given, or is from a sharp
  drop.
- **Exit codes 0 and 1 can be trusted.** A run on your files ends with either only after printing
  the whole report or ranking, and with 0 only if no test was left out.

These jobs are only tested:
- **Reading the files.** The tests check that good rows are read correctly, that a blank isn't read
  as 0, that quotes hide no row, that a bad row stops the report, and that sound files get one.
- **Starting up.** That means reading the command line, and finding today's date.
- **Wording and layout.** That covers the headings, the marks' names, the legend, how dates are
  written, the `Dried off`, `Days` and `Tests` cells, the words after "complete", lining up the
  columns, and the order of the cows in the report.
- **The rest of a ranking.** That covers `% of herd`, the `Calved` cell, the words after
  "not ranked: ", and the lines under the table.
- **The messages.** That covers their words and order, the lines that they give for bad or
  contradictory rows, writing them to standard error, and exit codes 2 and 3.

## For programmers
Run `stet test` as you work. A change has to pass `stet prove --thorough` and then
`stet test --thorough --scripts`. NOTES.md has the rules that must always hold.

| Job | Modules in src/ |
|-|-|
| Running the command | `main` |
| Reading the files | `sheet`, `records` |
| Sorting the records into cows and lactations | `herd` |
| Working out totals and marks | `lactation`, `curve`, `rounding`, `marks` |
| Ranking | `standing`, `projection`, `estimate`, `ranking` |
| Laying out the tables | `cells`, `report`, `ranking_report` |

A module's tests are beside it. Those in src/end_to_end/ run the whole command, with a file for each
subject, and compare reports and rankings with separate models in exact fractions. The tests also
try jumbled and contradictory records. The scripts in test/ run the examples above, and a million
test days, through the built program.

### The fine print of the proofs
- Percentages are turned into weights exactly, and each day's yield is rounded up to a nanogram. A
  projection errs upward by that rounding of the herd's yields. A half is given the benefit of the
  doubt, so a figure that's a minute fraction under a half can go up too.
- A yield that a cow could give is 1 to 100 kg of milk, and 0.01 to 15 kg each of fat and protein.
  If the lactation has no blank fat, the fat is also 1% to 15% of that day's milk, to the nanogram,
  and likewise for protein.
- A dry period that you haven't entered brings a mark, if she was last milked before day 305, was
  dry and untested for 40 days or more, and calved on day 305 or later. This holds only while the
  file has no dry-off date for the lactation, and no later calving.
- Working out a lactation's totals and marks can't overflow or index out of range. Overflow in
  rounding a total, and in a ranking's arithmetic, is checked as the program runs.
