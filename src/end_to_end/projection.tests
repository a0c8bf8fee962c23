// Who is projected in a ranking, to what figures, and who is held back.
import server/scenarios { CommandResult, run_command }
import ./helpers { five_cows, monthly, steady_cows, tested, with_rows }

const sharp_drop_note =
  "SHARP DROP: her milk fell by over a third at her last test. Wait for the next."

test "cows that are still milking are projected, and ranked with the others" with scenarios {
  lactations = """
    Bella,2023-05-01,2024-03-05
    Bella,2024-06-01,
    Clover,2023-09-01,2024-07-01
    Clover,2024-09-20,
    Daisy,2023-11-20,2024-10-04
    Elsa,2023-12-19,
    Fern,2023-03-01,2023-12-30
    Fern,2024-03-13,
    Gwen,2024-01-10,2024-09-05
    """
  tests = """
    Bella,2023-05-01,28,4.6,3 Bella,2023-06-30,36,3.7,3 Bella,2023-08-30,32,3.8,3
    Bella,2023-10-30,27,4,3 Bella,2023-12-30,22,4.3,3 Bella,2024-02-29,17,4.6,3
    Bella,2024-06-20,35.5,4.1,3.2 Bella,2024-08-19,38.2,3.6,3 Bella,2024-10-18,33.4,3.7,3.1
    Clover,2023-09-01,24,4.5,3.3 Clover,2023-10-31,30,3.9,3.3 Clover,2023-12-31,27,4,3.3
    Clover,2024-03-01,23,4.2,3.3 Clover,2024-05-01,19,4.4,3.3 Clover,2024-07-01,15,4.7,3.3
    Clover,2024-10-18,31,4.2,3.2
    Daisy,2023-11-20,30,4.2,3 Daisy,2024-01-19,40,3.4,3 Daisy,2024-03-20,35,3.5,3
    Daisy,2024-05-20,30,3.7,3 Daisy,2024-07-20,24,3.9,3 Daisy,2024-09-19,18,4.2,3
    Elsa,2023-12-19,20,5.8,3.8 Elsa,2024-02-17,26,5.2,3.8 Elsa,2024-04-18,24,5.3,3.8
    Elsa,2024-06-18,21,5.5,3.8 Elsa,2024-08-18,18,5.8,3.8 Elsa,2024-10-18,14,6.1,3.8
    Elsa,2024-09-17,16.5,6,3.9
    Fern,2023-03-01,22,4,3 Fern,2023-04-30,29,4,3 Fern,2023-06-30,26,4,3 Fern,2023-08-30,22,4,3
    Fern,2023-10-30,18,4,3 Fern,2023-12-30,13,4,3 Fern,2024-04-21,27,5.1,3.6
    Fern,2024-06-20,25,5.2,3.7 Fern,2024-08-19,22,5.4,3.8 Fern,2024-10-18,18.5,5.6,3.9
    Gwen,2024-01-19,25,4,3 Gwen,2024-03-19,27,4,3 Gwen,2024-05-18,21,4,3 Gwen,2024-07-17,14,4,3
    """
  by_milk = """
    Rank  Cow     Calved      Days  Tests  Milk kg   Fat kg   Protein kg   % of herd  Status
       1  Bella   2024-06-01   140      3   9394.8~   362.0~       291.1~        128  PROJECTED
       2  Daisy   2023-11-20   305      6   9322.0    343.7        279.7         127  complete
       3  Fern    2024-03-13   220      4   6602.8~   354.6~       247.7~         90  PROJECTED
       4  Elsa    2023-12-19   305      7   6474.3    356.6        246.5          88  complete (not dried off yet)
       5  Gwen    2024-01-10   240      4   4994.5    199.8        149.8          68  complete (dried off early)
       -  Clover  2024-09-20    29      1        -        -            -           -  not ranked: UNFINISHED, BARELY TESTED

    ~ A forecast to day 305, from her last test and the herd's curve.

    """
  by_fat = """
    Rank  Cow     Calved      Days  Tests  Milk kg   Fat kg   Protein kg   % of herd  Status
       1  Bella   2024-06-01   140      3   9394.8~   362.0~       291.1~        112  PROJECTED
       2  Elsa    2023-12-19   305      7   6474.3    356.6        246.5         110  complete (not dried off yet)
       3  Fern    2024-03-13   220      4   6602.8~   354.6~       247.7~        110  PROJECTED
       4  Daisy   2023-11-20   305      6   9322.0    343.7        279.7         106  complete
       5  Gwen    2024-01-10   240      4   4994.5    199.8        149.8          62  complete (dried off early)
       -  Clover  2024-09-20    29      1        -        -            -           -  not ranked: UNFINISHED, BARELY TESTED

    ~ A forecast to day 305, from her last test and the herd's curve.

    """
  with_rows(lactations, tests.replace(" ", "\n"), () => {
    expect run_command("--rank milk l t") == CommandResult { stdout: by_milk }
    expect run_command("--rank fat l t") == CommandResult { stdout: by_fat }
  })
}

test "cows that aren't listed still shape the curve, and day 60 is soon enough" with scenarios {
  var herd = five_cows("2022-01-01", cow => {
    tested(cow, [1, 61, 122], "30,4,3", "2022-01-01")
      + tested(cow, [183, 244, 305], "15,4,3", "2022-01-01")
  })

  herd.lactations += "Iris,2024-01-01,\nHazel,2024-01-01,\n"
  herd.tests += tested("Iris", [10, 35, 59]) + tested("Hazel", [10, 35, 60])
  for (cow, dried_off) in [
    ("Kate", "2023-12-15"),
    ("Jade", "2023-12-15"),
    ("Lily", "2024-01-05"),
    ("May", "2023-11-16"),
  ] {
    herd.lactations += "{cow},2023-05-01,{dried_off}\n"
    herd.tests += tested(cow, [1, 61, 122, 183], calved: "2023-05-01")
  }

  stdout = """
    Rank  Cow    Calved      Days  Tests  Milk kg   Fat kg   Protein kg   % of herd  Status
       1  Lily   2023-05-01   250      4   5000.0    200.0        150.0         110  complete (dried off early)
       2  Kate   2023-05-01   229      4   4580.0    183.2        137.4         101  complete (dried off early)
       2  Jade   2023-05-01   229      4   4580.0    183.2        137.4         101  complete (dried off early)
       4  Hazel  2024-01-01    60      3   4570.0~   182.8~       137.1~        101  PROJECTED
       5  May    2023-05-01   200      4   4000.0    160.0        120.0          88  complete (dried off early)
       -  Iris   2024-01-01    59      3        -        -            -           -  not ranked: UNFINISHED

    ~ A forecast to day 305, from her last test and the herd's curve.
    Cows not listed, with no record for over 120 days: 5.

    """
  with_rows(herd.lactations, herd.tests, () => {
    expect run_command("--rank milk l t") == CommandResult { stdout }
  })
}

test "earlier lactations shape the curve, and any other mark stops a projection" with scenarios {
  var herd = five_cows("2023-01-01", cow => {
    tested(cow, [1, 61, 122, 183, 244, 305], calved: "2023-01-01")
  })

  herd.lactations += "A,2024-01-01,\nB,2024-01-01,\nC,2024-01-01,\nD,2024-01-01,\nE,2024-01-01,\n"
  herd.lactations += "Opal,2023-05-01,"
  herd.tests += [
    tested("A", [10, 40, 70], "30,4,3"),
    tested("B", [10, 70], "30,4,3") + tested("B", [40], "0,4,3"),
    tested("C", [10, 70], "30,4,3"),
    tested("E", [10, 40]) + tested("E", [70], "24,4,3"),
    tested("Opal", [5, 65, 125, 185, 245], calved: "2023-05-01") + "Opal,2024-03-05,45,4,3",
  ].join("")
  stdout = """
    Rank  Cow   Calved      Days  Tests  Milk kg   Fat kg   Protein kg   % of herd  Status
       1  A     2024-01-01    70      3   9150.0~   366.0~       274.5~        113  PROJECTED
       2  E     2024-01-01    70      3   7102.0~   284.1~       213.1~         87  PROJECTED
       -  B     2024-01-01    70      3        -        -            -           -  not ranked: UNFINISHED, UNLIKELY TEST
       -  C     2024-01-01    70      2        -        -            -           -  not ranked: UNFINISHED, BARELY TESTED
       -  D     2024-01-01     -      0        -        -            -           -  not ranked: UNFINISHED, UNTESTED
       -  Opal  2023-05-01   305      5        -        -            -           -  not ranked: MAY HAVE CALVED

    ~ A forecast to day 305, from her last test and the herd's curve.

    """
  with_rows(herd.lactations, herd.tests, () => {
    expect run_command("--rank milk l t") == CommandResult { stdout }
  })
}

test "a curve of 4 lactations projects nobody, and the ranking says so" with scenarios {
  cows = [("A", 20), ("B", 21), ("C", 22), ("D", 24)]
  var herd = steady_cows("2024-01-01", [1, 61, 122, 183, 244, 305], cows)
  herd.lactations += "Early,2024-01-01,2024-10-30\nTypo,2024-01-01,2024-10-31\nNell,2024-07-01,"
  herd.tests += tested("Early", [1, 61, 122, 183, 244], "25,4,3")
  herd.tests += tested("Typo", [1, 61, 183, 244, 305]) + tested("Typo", [122], "200,4,3")
  herd.tests += tested("Nell", [3, 63, 123], "30,4,3", "2024-07-01")
  stdout = """
    Rank  Cow    Calved      Days  Tests  Milk kg   Fat kg   Protein kg   % of herd  Status
       1  Early  2024-01-01   304      5   7600.0    304.0        228.0         111  complete (dried off early)
       2  D      2024-01-01   305      6   7320.0    292.8        219.6         107  complete
       3  C      2024-01-01   305      6   6710.0    268.4        201.3          98  complete
       4  B      2024-01-01   305      6   6405.0    256.2        192.2          94  complete
       5  A      2024-01-01   305      6   6100.0    244.0        183.0          89  complete
       -  Typo   2024-01-01   305      6        -        -            -           -  not ranked: UNLIKELY TEST
       -  Nell   2024-07-01   123      3        -        -            -           -  not ranked: UNFINISHED

    Too few complete 305-day lactations to project from: 4 of 5.

    """
  with_rows(herd.lactations, herd.tests, () => {
    expect run_command("--rank protein l t") == CommandResult { stdout }
  })
}

test "a projection that's exactly halfway between two figures goes up" with scenarios {
  // These cows give 20 2/3 kg on day 60, which nanograms can't hold, and exactly 249 times as much
  // on all the days after it. So Ada gets 309 times 30.05 kg, which is 9,285.45.
  var herd = five_cows("2023-01-01", cow => {
    tested(cow, [58], "20,4,3", "2023-01-01")
      + tested(cow, [61, 122, 183, 244, 304], "21,4,3", "2023-01-01")
      + tested(cow, [305], "22,4,3", "2023-01-01")
  })

  herd.lactations += "Ada,2024-01-01,"
  herd.tests += tested("Ada", [20, 40, 60], "30.05,4,3")
  with_rows(herd.lactations, herd.tests, () => {
    expect run_command("--rank milk l t").stdout.contains(" 9285.5~ ")
  })
}

test "a cow whose last test has a blank is projected" with scenarios {
  var herd = five_cows("2024-01-01", cow => {
    tested(cow, [40, 100, 160, 205], "30,4,3")
      + tested(cow, [130], if cow == "A" { "30,," } else { "30,4,3" })
      + tested(cow, [255], "20,4,3")
      + tested(cow, [305], "10,4,3")
  })

  herd.lactations += "Juno,2024-07-24,"
  herd.tests += tested("Juno", [10, 40, 70], "40,4,3", "2024-07-24") + "Juno,2024-10-31,36,,3"
  stdout = """
    Rank  Cow   Calved      Days  Tests  Milk kg   Fat kg   Protein kg   % of herd  Status
       1  Juno  2024-07-24   100      4  10106.0~   434.1~       303.2~        126  PROJECTED
       2  A     2024-01-01   305      7   8140.0    325.6        244.2          95  complete
       2  B     2024-01-01   305      7   8140.0    325.6        244.2          95  complete
       2  C     2024-01-01   305      7   8140.0    325.6        244.2          95  complete
       2  D     2024-01-01   305      7   8140.0    325.6        244.2          95  complete
       2  E     2024-01-01   305      7   8140.0    325.6        244.2          95  complete

    ~ A forecast to day 305, from her last test and the herd's curve.

    """
  with_rows(herd.lactations, herd.tests, () => {
    expect run_command("--rank fat l t") == CommandResult { stdout }
  })
}

test "a cow whose milk fell by over a third at her last test isn't projected" with scenarios {
  cows = [("Anna", 20), ("Bess", 22), ("Cora", 24), ("Dot", 26), ("Eve", 28)]
  var herd = steady_cows("2024-01-01", [65, 125, 185, 245, 305], cows)
  herd.lactations += "Fern,2024-07-29,\nGwen,2024-07-29,\nHazel,2024-07-29,\nIris,2024-07-29,"
  herd.tests += [
    monthly("Fern", "2024-07-29", ["40", "40", "40", "12"]),
    monthly("Gwen", "2024-07-29", ["30", "30", "30", "20"]),
    monthly("Hazel", "2024-07-29", ["30", "30", "30", "19.999"]),
    monthly("Iris", "2024-07-29", ["40", "40", "12", "40"]),
  ].join("")
  stdout = """
    Rank  Cow    Calved      Days  Tests  Milk kg   Fat kg   Protein kg   % of herd  Status
       1  Iris   2024-07-29    95      4  11360.0~   454.4~       340.8~        145  PROJECTED
       2  Eve    2024-01-01   305      5   8540.0    341.6        256.2         109  complete
       3  Dot    2024-01-01   305      5   7930.0    317.2        237.9         101  complete
       4  Cora   2024-01-01   305      5   7320.0    292.8        219.6          93  complete
       5  Gwen   2024-07-29    95      4   6895.0~   275.8~       206.9~         88  PROJECTED
       6  Bess   2024-01-01   305      5   6710.0    268.4        201.3          86  complete
       7  Anna   2024-01-01   305      5   6100.0    244.0        183.0          78  complete
       -  Fern   2024-07-29    95      4        -        -            -           -  not ranked: UNFINISHED, SHARP DROP
       -  Hazel  2024-07-29    95      4        -        -            -           -  not ranked: UNFINISHED, SHARP DROP

    ~ A forecast to day 305, from her last test and the herd's curve.
    {sharp_drop_note}

    """
  with_rows(herd.lactations, herd.tests, () => {
    expect run_command("--rank fat l t") == CommandResult { stdout }
    expect not run_command("l t").stdout.contains("SHARP DROP")
  })
}

test "after a sick day, a spoiled last sample is projected from that day's weights" with scenarios {
  cows = [("Anna", 20), ("Bess", 22), ("Cora", 24), ("Dot", 26), ("Eve", 28)]
  var herd = steady_cows("2024-01-01", [65, 125, 185, 245, 305], cows)
  herd.lactations += "Iris,2024-07-29,\n"
  herd.tests += monthly("Iris", "2024-07-29", ["40", "40", "12"]) + "Iris,2024-10-31,40,,\n"
  stdout = """
    Rank  Cow   Calved      Days  Tests  Milk kg   Fat kg   Protein kg   % of herd  Status
       1  Iris  2024-07-29    95      4  11360.0~   201.8~       151.4~        142  PROJECTED
       2  Eve   2024-01-01   305      5   8540.0    341.6        256.2         107  complete
       3  Dot   2024-01-01   305      5   7930.0    317.2        237.9          99  complete
       4  Cora  2024-01-01   305      5   7320.0    292.8        219.6          92  complete
       5  Bess  2024-01-01   305      5   6710.0    268.4        201.3          84  complete
       6  Anna  2024-01-01   305      5   6100.0    244.0        183.0          76  complete

    ~ A forecast to day 305, from her last test and the herd's curve.

    """
  with_rows(herd.lactations, herd.tests, () => {
    expect run_command("--rank milk l t") == CommandResult { stdout }
  })
}

test "a sharp drop is named whatever the curve's size, if she'd otherwise qualify" with scenarios {
  lactations = """
    Anna,2024-01-01,2024-10-31
    Joy,2024-07-29,2024-10-31
    Kay,2024-09-27,
    Fern,2024-07-29,
    """
  tests = [
    tested("Anna", [65, 125, 185, 245, 305]),
    monthly("Joy", "2024-07-29", ["40", "40", "40", "12"]),
    tested("Kay", [5, 20], "40,4,3", "2024-09-27") + "Kay,2024-10-31,12,4,3\n",
    monthly("Fern", "2024-07-29", ["40", "40", "40", "12"]),
  ].join("")
  stdout = """
    Rank  Cow   Calved      Days  Tests  Milk kg   Fat kg   Protein kg   % of herd  Status
       1  Anna  2024-01-01   305      5   6100.0    244.0        183.0         129  complete
       2  Joy   2024-07-29    95      4   3366.0    134.6        101.0          71  complete (dried off early)
       -  Kay   2024-09-27    35      3        -        -            -           -  not ranked: UNFINISHED
       -  Fern  2024-07-29    95      4        -        -            -           -  not ranked: UNFINISHED, SHARP DROP

    {sharp_drop_note}

    """
  with_rows(lactations, tests, () => {
    expect run_command("--rank milk l t") == CommandResult { stdout }
  })
}

test "each unranked cow has her own reason" with scenarios {
  tests = monthly("Fern", "2024-07-29", ["40", "40", "40", "12"])
    + monthly("Gwen", "2024-07-29", ["30", "30", "30", "30"])
  stdout = """
    Rank  Cow   Calved      Days  Tests  Milk kg   Fat kg   Protein kg   % of herd  Status
       -  Fern  2024-07-29    95      4        -        -            -           -  not ranked: UNFINISHED, SHARP DROP
       -  Gwen  2024-07-29    95      4        -        -            -           -  not ranked: UNFINISHED

    SHARP DROP: her milk fell by over a third at her last test. Wait for the next.
    Too few complete 305-day lactations to project from: 0 of 5.
    Cows not listed, with no record for over 120 days: 1.

    """
  with_rows("Fern,2024-07-29,\nGwen,2024-07-29,\nUna,2020-01-01,\n", tests, () => {
    expect run_command("--rank protein l t") == CommandResult { stdout }
  })
}

test "the line on sharp drops comes before those on the curve and unlisted cows" with scenarios {
  tests = monthly("Fern", "2024-07-29", ["40", "40", "40", "12"])
    + monthly("Gwen", "2024-07-29", ["30", "30", "30", "20"])
  notes = """
    {sharp_drop_note}
    Too few complete 305-day lactations to project from: 0 of 5.
    Cows not listed, with no record for over 120 days: 1.

    """
  with_rows("Fern,2024-07-29,\nGwen,2024-07-29,\nUna,2020-01-01,", tests, () => {
    expect run_command("--rank protein l t").stdout.ends_with("\n\n{notes}")
  })
}
