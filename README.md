# lactation

Estimates each cow's 305-day milk, fat and protein totals from her test days, and ranks
the herd by them.

Build it with `stet build`, which writes tmp/main, and give it your two files:

    $ tmp/main example/lactations.csv example/tests.csv
    Cow     Calved      Dried off   Days  Tests  Milk kg   Fat kg   Protein kg   Status
    Bella   2024-01-20  2024-12-10   305     10   8306.7    350.0        279.7   complete
    Bella   2025-02-08  -            118      4   4482.2*   170.4*       139.4*  UNFINISHED
    Clover  2024-03-02  2024-11-25   269      9   6552.8    285.1        226.0   complete (dried off early)
    Daisy   2024-02-11  2024-12-20   305      2   8756.0*   365.0*       292.1*  BARELY TESTED
    Fern    2025-05-28  -              -      0        -        -            -   UNFINISHED, UNTESTED

    * Don't judge a cow by a starred total.
    UNFINISHED     Not dried off yet. The totals are partial, and stop at her last test.
    UNTESTED       There are no tests, so there are no totals.
    BARELY TESTED  Too few tests or good samples: under 3, or over 70 days without one.

## The files
Both are UTF-8 CSV with a header, commas between cells and a point in decimals. Rows and columns may
be in any order, and other columns are ignored.

Notes must fit on one line. A cell with a line break is refused in any column, even in the header or
a blank row, since two stray quotes, such as ditto marks, make just such a cell of the rows between
them. Each such row is named by its first line. Quoted cells on one line are fine.

The lactations file has a row for each calving. `dried_off` is the last day that she was milked, and
is blank until that has happened.

    cow,calved,dried_off
    Bella,2024-01-20,2024-12-10
    Bella,2025-02-08,

The tests file has a row for each cow on each test day. Numbers may have up to 3 decimal places.

    cow,date,milk_kg,fat_pct,protein_pct
    Bella,2024-02-05,31.3,4.09,3.29
    Bella,2024-03-05,34.0,,

If a sample was spoiled, enter the milk and leave `fat_pct`, `protein_pct` or both blank, as in that
last row. Blank means empty or only spaces. Don't type 0, which is a number and drags her totals
down. `milk_kg` can't be blank, and the header still needs every column.

## How a total is worked out
- The calving date is day 1. Each test's percentages are turned into weights, and a day between two
  tests gets its yield from the straight line between their weights.
- Days before the first test get the first test's yield. Days after the last test get the last
  test's, up to dry-off. With no dry-off date, counting stops at the last test.
- Counting always stops at day 305. The first test after that still shapes the line.
- Only the tests from a calving through its dry-off are used for that lactation.
- A test with a blank is a test like any other, and brings no message. Its milk is used, and it
  counts in `Days` and `Tests`.
- The fat line is drawn through just the tests that have a fat number, passing over the blanks, even
  past day 305. It's level before the first of those and after the last. If there are none, the fat
  total is `-`. Protein works the same way, on its own.

`Days` is the number of days added up, and `Tests` is the number of tests on those days. Totals are
rounded to 0.1 kg, and are starred if the lactation has any of these marks:

| Mark | Meaning |
|-|-|
| UNFINISHED | She has no dry-off date, and no test on day 305 or later. The totals are partial. |
| NO DRY-OFF DATE | The same, but she has calved again. Fill in the date to finish the totals. |
| UNTESTED | There are no tests, so no totals are shown. |
| BARELY TESTED | Fewer than 3 tests by day 305, or over 70 days in a row without one. A gap between tests that crosses day 305 counts in full. The same limits apply to just the tests that have a fat number, and to just those that have a protein number, so too many blanks give this mark whatever `Tests` says. |
| MILK WHILE DRY | A test found over 0 kg of milk between this lactation's dry-off and her next calving. Or a test that was left out did, and her next calving, even her first, is this one and is 1 to 40 days after it. So one test can mark two lactations. A date is wrong, or a calving is missing. |
| UNLIKELY TEST | A number that shapes a total is unlikely: milk under 1 kg or over 100 kg, or fat or protein under 1% or over 15%. A blank never is. Those numbers are all of hers through day 305 and, for each line that has no number on day 305 itself, its first one after, with that test's milk. The test is still used as written, so correct it. If its sample was spoiled, keep the row and leave fat and protein blank. |
| MAY HAVE CALVED | She has no dry-off date and no later calving, and 40 or more days without a test lie between her last test before day 305 and her first on that day or later. They could hide a dry period, so check her dates. |

The last three marks have limits:
- A dry-off date typed too late can add dry days to a total, with no mark.
- A calving date typed too late is marked only if it leaves out a test with milk in the 40 days
  before it. None is left out if her previous lactation has no dry-off date.
- A wrong number inside the bounds, such as 52 typed for 25, passes.
- A dry period under 40 days can pass, and so can a missing calving before day 305. Nor is a gap
  taken for a dry period once the lactation has a dry-off date or a later calving. Two lactations
  are then joined, and the total may read "complete".
- A test with a blank closes a gap for MAY HAVE CALVED, as any test does. So a fat or protein line
  that passes over a blank on day 305 or later can cross a later dry period that you haven't
  entered.

## Ranking the herd
`--rank milk`, `--rank fat` or `--rank protein` prints a ranking in place of the report.

    $ tmp/main --rank milk example/milking/lactations.csv example/milking/tests.csv
    Rank  Cow     Calved      Days  Tests  Milk kg   Fat kg   Protein kg   % of herd  Status
       1  Bella   2024-06-01   140      3   9394.8~   362.0~       291.1~        128  PROJECTED
       2  Daisy   2023-11-20   305      6   9322.0    343.7        279.7         127  complete
       3  Fern    2024-03-13   220      4   6602.8~   354.6~       247.7~         90  PROJECTED
       4  Elsa    2023-12-19   305      7   6474.3    356.6        246.5          88  complete (not dried off yet)
       5  Gwen    2024-01-10   240      4   4994.5    199.8        149.8          68  complete (dried off early)
       -  Clover  2024-09-20    29      1        -        -            -           -  not ranked: UNFINISHED, BARELY TESTED

    ~ A forecast to day 305, from her last test and the herd's curve.

- **Who is listed.** Each cow gets one row, for her latest lactation, unless all her calvings,
  dry-offs and tests are over 120 days before the newest date in the tests file. Tests that were
  left out count too. With no tests, every cow is listed.
- **The herd's curve** is the sum, day by day, of every lactation that has no mark and all 305 days,
  including earlier ones and those of cows that aren't listed. Milk, fat and protein each have one.
- **Projection.** A lactation is projected if UNFINISHED is its only mark, its last test is on day
  60 or later and isn't a sharp drop, and the curve has at least 5 lactations. Each day after that
  test, through day 305, gets the test's weight, times the herd's yield on that day, divided by the
  herd's yield on the test's day. Those days are added to her total so far, which is then rounded to
  0.1 kg and given a `~`. `Days` and `Tests` are still the report's. Where that test has a blank,
  its weight is the one that her line has on its day.
- **Sharp drop.** If UNFINISHED is her only mark, and her last test is on day 60 or later and has
  under two thirds of the milk of her test before it, she may have been ill that day. She reads
  `not ranked: UNFINISHED, SHARP DROP` in every ranking, whatever the curve's size. Exactly two
  thirds is fine. It isn't a mark, so the report omits it.
- **Order.** Lactations with no mark and projected ones are ranked together, highest first. Equal
  printed figures share a rank (1, 2, 2, 4) and keep the report's order. The other listed cows
  follow, unranked, in the report's order.
- **% of herd** is her total as a percentage of the ranked cows' mean, both unrounded. A half goes
  up.

Lines under the table explain `~` and SHARP DROP, and say when the curve was too small to project
from, and how many cows weren't listed. A cow with a sharp drop doesn't bring the line on the curve.

A ranking has limits:
- It makes no allowance for age, so first-calvers rank low.
- A smaller drop, of a third or less, is still projected, so a mild illness on her last test day
  still lowers her whole forecast.
- Only the milk of her last two tests is compared. So a second sick test in a row is projected. And
  if she has recovered but her last sample was spoiled, her fat and protein are projected from the
  sick day's weights.
- A projection supposes that she milks through day 305. A cow that has left is projected too, until
  you enter her dry-off date or she has had no record for over 120 days.
- The limits of the marks stand. A wrong total that they miss is ranked, and can shape the herd's
  curve.
- Days are worked out to the nanogram, and a half is given the benefit of that doubt. So a figure
  that's a minute fraction under a half can go up too.

## Exit codes
A ranking has the same messages and exit codes as the report.

| Code | Meaning |
|-|-|
| 0 | The report was printed. It may have marks. |
| 1 | It was printed, but tests were left out: on a dry day, before the cow's first calving, or of a cow that isn't in the lactations file. Each is named on standard error. |
| 2 | There's no report, because of a bad argument, an unreadable file or bad rows, which are named by line. |
| 3 | The report couldn't be written. |

## What's proved and what's tested
The proofs start from the rows that were read, and take them at their word. So a mistake that the
marks miss still gives a wrong total. Reading the files is only tested.

Proved, for any lactation:
- Percentages are turned into weights exactly. Each day's yield is on the line between the
  neighboring tests' weights, to the nanogram, or level with the first or last test outside them.
  Each line goes through exactly the tests that have a number for it, and with none there's no
  total.
- No fat or protein, blank or not, changes the report's milk total or the days counted. It can still
  bring a mark, which stars her milk and keeps her from being ranked. A mark also keeps her out of
  the herd's curve, which can change other cows' projected milk.
- A total is the sum of those yields from day 1 through day 305 or dry-off, whichever is first. With
  no dry-off date, it runs through day 305 or her last test.
- Of the cow's tests, a lactation uses exactly those from its calving through its dry-off that come
  before her next calving.
- Each mark is given exactly when the table of marks above says.
- A lactation with no mark has all 305 days, or every day through dry-off. Its milk, fat and protein
  each have at least 3 numbers, and no more than 70 counted days in a row without one.
- Each day in a total with no mark has 1 to 100 kg of milk, and 0.01 to 15 kg each of fat and
  protein. If the lactation has no blank fat, the fat is 1% to 15% of that day's milk, to the
  nanogram, and likewise for protein.
- A dry period that you haven't entered brings a mark, if she was last milked before day 305, was
  dry and untested for 40 days or more, and calved on day 305 or later. This holds only while the
  file has no dry-off date for the lactation, and no later calving.
- Working out its totals and marks can't overflow or index out of range.

Proved, of the rows that were read:
- They're found to contradict each other exactly when a cow in the lactations file has two calvings
  or two tests on one date, or a dry-off that isn't before a later calving. Then no report or
  ranking is printed.
- Otherwise each cow in that file appears once, with one lactation for each of her calvings, in date
  order. No lactation has another cow's test, or one from the date of a later calving or after it.
- Each test is then used in exactly one lactation of its own cow, or else its line is on the list of
  those left out. Only unused tests are on that list.
- A lactation has MILK WHILE DRY exactly when one of her tests, in its dry period or in the 40 days
  before its calving, brings it by the table above.
- No record has a date after today, or a dry-off before its own calving.

Proved, of the report:
- There's one row for each lactation, with its cow, its calving date, and its milk, fat and protein
  in that order, each rounded to the nearest 0.1 kg.
- A total other than `-` is starred exactly when its lactation has a mark. The status then lists
  just those marks, and otherwise begins with "complete".
- A run on your files ends with 0 or 1 only after printing that whole report, or with `--rank` the
  whole ranking, and with 0 only if no test was left out.

Proved, of a ranking:
- It has one row for each cow that the 120-day rule lists, for her latest lactation, and no others.
- The herd's curve is the daily sum of exactly the lactations with no mark and all 305 days.
- A listed cow is ranked exactly when that lactation has no mark or can be projected by the rule
  above. With no mark, she's ranked on the report's totals. An unranked row shows no totals.
- A projection follows the formula above, erring upward by the nanogram rounding of the herd's
  yields. It's never less than she has already given.
- No cow is ranked on a projection whose last test has under two thirds of the milk of the test
  before it.
- A ranked total has `~`, and its row says PROJECTED, exactly when it's a projection. Otherwise the
  status begins with "complete". Milk, fat and protein are in that order.
- The ranked rows come first, highest printed figure first. A rank is one more than the number of
  higher figures, and equal figures keep the report's order, as do the unranked rows.

The proofs stop at these jobs, which are only tested:
- Reading the files: that every good row is read correctly, that a blank isn't read as 0, that
  quotes hide no row, that a bad row stops the report, and that sound files get one.
- Reading the command line, and finding today's date.
- Wording and layout: the headings, the marks' names, the legend, how dates are written, the `Dried
  off`, `Days` and `Tests` cells, the words after "complete", lining up the columns, and the order
  of the cows.
- In a ranking: `% of herd`, the `Calved` cell, the words after "not ranked: ", such as SHARP DROP,
  and the lines under the table.
- The messages: their words and order, the lines that they give for bad or contradictory rows, and
  writing them to standard error. Exit codes 2 and 3 are only tested as well.

The proofs cover runs that finish. Overflow in rounding a total, and in a ranking's arithmetic, is
checked as the program runs. The tests compare whole reports and rankings with separate models in
exact fractions, try jumbled and contradictory records, and run a million test days through the
built program.
