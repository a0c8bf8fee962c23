#!/bin/sh
# Runs a very large herd through the built program: 100,000 lactations and a million tests.
set -eu

awk 'BEGIN {
  print "cow,calved,dried_off" > "lactations.csv"
  print "cow,date,milk_kg,fat_pct,protein_pct" > "tests.csv"
  for (year = 2020; year < 2024; year++) {
    for (cow = 1; cow <= 25000; cow++) print cow "," year "-01-01," year "-11-15" > "lactations.csv"
    for (month = 1; month <= 10; month++)
      for (cow = 1; cow <= 25000; cow++) printf "%d,%d-%02d-20,30,4,3\n", cow, year, month > "tests.csv"
  }
}'

"$PROGRAM" lactations.csv tests.csv > out
[ "$(grep -c ' 305  *10  *9150\.0  *366\.0  *274\.5  *complete$' out)" = 100000 ]
[ "$(wc -l < out)" -eq 100001 ]

# With no calvings, every test is left out, and none of those messages may be lost.
head -n 1 lactations.csv > none.csv
code=0
"$PROGRAM" none.csv tests.csv > out 2> err || code=$?
[ "$code" = 1 ]
awk -F: '$2 != NR + 1 { wrong = 1 } END { exit wrong || NR != 1000000 }' err

# Each cow calves again, and gives a steady 20 to 39 kg. The herd's curve is flat, so her projection
# is 305 times that. There are 1,250 cows on each figure, and the mean is 29.5 kg a day.
awk 'BEGIN {
  for (cow = 1; cow <= 25000; cow++) {
    print cow ",2024-01-01," >> "lactations.csv"
    for (month = 1; month <= 3; month++)
      printf "%d,2024-%02d-20,%d,4,3\n", cow, month, 20 + cow % 20 >> "tests.csv"
  }
}'

"$PROGRAM" --rank milk lactations.csv tests.csv > out
[ "$(wc -l < out)" -eq 25003 ]
awk 'NR > 1 && NR <= 25001 {
  above = int((NR - 2) / 1250)
  kg = 39 - above
  cow = (NR - 2) % 1250 * 20 + (kg == 20 ? 20 : kg - 20)
  if ($1 != above * 1250 + 1 || $2 != cow || $6 != kg * 305 ".0~") wrong = 1
  if ($9 != int(kg * 100 / 29.5 + 0.5) || $10 != "PROJECTED") wrong = 1
} END { exit wrong }' out

# Spoil every May sample, and each July's protein. The yields are steady, so no figure may move.
awk -F, -v OFS=, '$2 ~ /-05-/ { $4 = ""; $5 = " " } $2 ~ /-07-/ { $5 = "" } 1' tests.csv > spoiled.csv
"$PROGRAM" --rank milk lactations.csv spoiled.csv > spoiled_out
cmp out spoiled_out
"$PROGRAM" lactations.csv spoiled.csv > out
[ "$(grep -c ' 305  *10  *9150\.0  *366\.0  *274\.5  *complete$' out)" = 100000 ]

# Every odd-numbered cow is ill at her last test, and every fourth has milk before this calving.
awk -F, -v OFS=, '$2 == "2024-03-20" && $1 % 2 == 1 { $3 = 10 } 1
  $2 == "2024-03-20" && $1 % 4 == 0 { print $1, "2023-12-20", 30, 4, 3 }' tests.csv > doubtful.csv
code=0
"$PROGRAM" --rank fat lactations.csv doubtful.csv > out 2> err || code=$?
[ "$code" = 1 ]
[ "$(grep -c 'not ranked: UNFINISHED, SHARP DROP$' out)" = 12500 ]
[ "$(grep -c 'not ranked: UNFINISHED, MILK WHILE DRY$' out)" = 6250 ]
[ "$(grep -c 'PROJECTED$' out)" = 6250 ]

# With a ditto mark on every test, each pair of lines is one row, and every one of those is named.
awk 'NR == 1 { print $0 ",note"; next } { print $0 ",\"" }' tests.csv > ditto.csv
code=0
"$PROGRAM" lactations.csv ditto.csv > out 2> err || code=$?
[ "$code" = 2 ]
[ ! -s out ]
awk -F: '/line break/ && $2 == 2 * NR { named++ } END { exit named != 537500 }' err
