import server/scenarios { CommandResult, run_command, start_command, write_file }
import ./end_to_end/helpers {
  five_cows, monthly, ranking_column, sample_lactations, sample_tests, steady_cows, tested,
  tests_header, with_files, with_rows,
}

// Only this file can name `main`, so the tests in end_to_end/ start it through here.
pub fn run_on_machine(files: [(Str, [u8])], scene: fn()) {
  scenarios.run(main, autostart: false, files: files, scene)
}

test "zeros written for a missed test star the totals" with scenarios {
  tests = tested("Bella", [5, 65, 185, 245, 305]) + tested("Bella", [125], "0,0,0")
  stdout = """
    Cow    Calved      Dried off   Days  Tests  Milk kg   Fat kg   Protein kg   Status
    Bella  2024-01-01  2024-10-31   305      6   4900.0*   196.0*       147.0*  UNLIKELY TEST

    * Don't judge a cow by a starred total.
    UNLIKELY TEST  A test has a 0 or an unlikely number. Correct it. Leave a spoiled sample blank.

    """
  with_rows("Bella,2024-01-01,2024-10-31", tests, () => {
    expect run_command("l t") == CommandResult { stdout }
  })
}

test "a slip in any one number stars all three totals" with scenarios {
  var lactations = "", tests = ""
  for (cow, numbers) in [
    ("Bella", "200,4,3"),
    ("Clover", "20,0.04,3"),
    ("Daisy", "20,4,0"),
    ("Fern", "20,4,3"),
  ] {
    lactations += "{cow},2024-01-01,2024-10-31\n"
    tests += tested(cow, [5, 65, 185, 245, 305]) + tested(cow, [125], numbers)
  }

  stdout = """
    Cow     Calved      Dried off   Days  Tests  Milk kg   Fat kg   Protein kg   Status
    Bella   2024-01-01  2024-10-31   305      6  16900.0*   676.0*       507.0*  UNLIKELY TEST
    Clover  2024-01-01  2024-10-31   305      6   6100.0*   196.5*       183.0*  UNLIKELY TEST
    Daisy   2024-01-01  2024-10-31   305      6   6100.0*   244.0*       147.0*  UNLIKELY TEST
    Fern    2024-01-01  2024-10-31   305      6   6100.0    244.0        183.0   complete

    * Don't judge a cow by a starred total.
    UNLIKELY TEST  A test has a 0 or an unlikely number. Correct it. Leave a spoiled sample blank.

    """
  with_rows(lactations, tests, () => { expect run_command("l t") == CommandResult { stdout } })
}

test "a number on a bound is likely, and one just past it isn't" with scenarios {
  var lactations = "", tests = ""
  for (cow, numbers) in [
    ("Ada", "1,1,1"),
    ("Bea", "100,15,15"),
    ("Cleo", "0.999,4,3"),
    ("Dot", "100.001,4,3"),
    ("Eve", "20,15.001,3"),
    ("Flo", "20,4,15.001"),
    ("Gem", "20,4,0.999"),
  ] {
    lactations += "{cow},2024-01-01,2024-03-05\n"
    tests += tested(cow, [5, 65]) + tested(cow, [35], numbers)
  }

  stdout = """
    Cow   Calved      Dried off   Days  Tests  Milk kg   Fat kg   Protein kg   Status
    Ada   2024-01-01  2024-03-05    65      3    730.0     28.3         21.3   complete (dried off early)
    Bea   2024-01-01  2024-03-05    65      3   3700.0    478.0        471.0   complete (dried off early)
    Cleo  2024-01-01  2024-03-05    65      3    730.0*    29.2*        21.9*  UNLIKELY TEST
    Dot   2024-01-01  2024-03-05    65      3   3700.0*   148.0*       111.0*  UNLIKELY TEST
    Eve   2024-01-01  2024-03-05    65      3   1300.0*   118.0*        39.0*  UNLIKELY TEST
    Flo   2024-01-01  2024-03-05    65      3   1300.0*    52.0*       111.0*  UNLIKELY TEST
    Gem   2024-01-01  2024-03-05    65      3   1300.0*    52.0*        27.0*  UNLIKELY TEST

    * Don't judge a cow by a starred total.
    UNLIKELY TEST  A test has a 0 or an unlikely number. Correct it. Leave a spoiled sample blank.

    """
  with_rows(lactations, tests, () => { expect run_command("l t") == CommandResult { stdout } })
}

test "an unlikely test after day 305 matters only if it shapes the totals" with scenarios {
  lactations = """
    Bella,2024-01-01,2024-12-15
    Clover,2024-01-01,2024-12-15
    Daisy,2024-01-01,2024-12-15
    """
  tests = [
    tested("Bella", [5, 65, 125, 185, 245, 300, 340]) + tested("Bella", [310], "0,0,0"),
    tested("Clover", [5, 65, 125, 185, 245, 300, 310]) + tested("Clover", [340], "0,0,0"),
    tested("Daisy", [5, 65, 125, 185, 245, 305]) + tested("Daisy", [335], "0,0,0"),
  ].join("")
  stdout = """
    Cow     Calved      Dried off   Days  Tests  Milk kg   Fat kg   Protein kg   Status
    Bella   2024-01-01  2024-12-15   305      6   6070.0*   242.8*       182.1*  UNLIKELY TEST
    Clover  2024-01-01  2024-12-15   305      6   6100.0    244.0        183.0   complete
    Daisy   2024-01-01  2024-12-15   305      6   6100.0    244.0        183.0   complete

    * Don't judge a cow by a starred total.
    UNLIKELY TEST  A test has a 0 or an unlikely number. Correct it. Leave a spoiled sample blank.

    """
  with_rows(lactations, tests, () => { expect run_command("l t") == CommandResult { stdout } })
}

test "an unlikely test that's left out stars nothing" with scenarios {
  tests = tested("Bella", [5, 65, 125, 185, 245]) + tested("Bella", [275], "0,0,0")
  stdout = """
    Cow    Calved      Dried off   Days  Tests  Milk kg   Fat kg   Protein kg   Status
    Bella  2024-01-01  2024-09-11   255      5   5100.0    204.0        153.0   complete (dried off early)

    """
  stderr = "t:7: left out the test of cow Bella on 2024-10-01: she was dry then\n"
  with_rows("Bella,2024-01-01,2024-09-11", tests, () => {
    expect run_command("l t") == CommandResult { exit_code: 1, stdout, stderr }
  })
}

test "a gap near day 305 that could hide a dry period stars the totals" with scenarios {
  tests = tested("Bella", [5, 65, 125, 185, 245]) + tested("Bella", [310], "35,4,3")
  stdout = """
    Cow    Calved      Dried off  Days  Tests  Milk kg   Fat kg   Protein kg   Status
    Bella  2024-01-01  -           305      5   6522.3*   260.9*       195.7*  MAY HAVE CALVED

    * Don't judge a cow by a starred total.
    MAY HAVE CALVED  A gap in her tests near day 305 could hide a dry period. Check her dates.

    """
  with_rows("Bella,2024-01-01,", tests, () => {
    expect run_command("l t") == CommandResult { stdout }
  })
}

test "such a gap has 40 days or more, and no dry-off date or later calving" with scenarios {
  lactations = """
    Ada,2024-01-01,
    Bea,2024-01-01,
    Cleo,2024-01-01,
    Dot,2024-01-01,2024-11-25
    Eve,2024-01-01,
    Eve,2025-02-03,
    Flo,2024-01-01,
    """
  tests = [
    tested("Ada", [5, 65, 125, 185, 245, 280, 320]),
    tested("Bea", [5, 65, 125, 185, 245, 280, 321]),
    tested("Cleo", [5, 65, 125, 185, 245, 264, 305]),
    tested("Dot", [5, 65, 125, 185, 245, 280, 321]),
    tested("Eve", [5, 65, 125, 185, 245, 280, 321]),
    tested("Flo", [5, 65, 125, 185, 245, 275, 305, 365]),
  ].join("")
  stdout = """
    Cow   Calved      Dried off   Days  Tests  Milk kg   Fat kg   Protein kg   Status
    Ada   2024-01-01  -            305      6   6100.0    244.0        183.0   complete (not dried off yet)
    Bea   2024-01-01  -            305      6   6100.0*   244.0*       183.0*  MAY HAVE CALVED
    Cleo  2024-01-01  -            305      7   6100.0*   244.0*       183.0*  MAY HAVE CALVED
    Dot   2024-01-01  2024-11-25   305      6   6100.0    244.0        183.0   complete
    Eve   2024-01-01  -            305      6   6100.0    244.0        183.0   complete
    Eve   2025-02-03  -              -      0        -        -            -   UNFINISHED, UNTESTED
    Flo   2024-01-01  -            305      7   6100.0    244.0        183.0   complete (not dried off yet)

    * Don't judge a cow by a starred total.
    UNFINISHED       Not dried off yet. The totals are partial, and stop at her last test.
    UNTESTED         There are no tests, so there are no totals.
    MAY HAVE CALVED  A gap in her tests near day 305 could hide a dry period. Check her dates.

    """
  with_rows(lactations, tests, () => { expect run_command("l t") == CommandResult { stdout } })
}

test "several marks are in the same order in the status and the legend" with scenarios {
  tests = tested("Bella", [5, 125, 185, 245, 335]) + tested("Bella", [65], "20,0,3")
  stdout = """
    Cow    Calved      Dried off  Days  Tests  Milk kg   Fat kg   Protein kg   Status
    Bella  2024-01-01  -           305      5   6100.0*   196.0*       183.0*  BARELY TESTED, UNLIKELY TEST, MAY HAVE CALVED

    * Don't judge a cow by a starred total.
    BARELY TESTED    Too few tests or good samples: under 3, or over 70 days without one.
    UNLIKELY TEST    A test has a 0 or an unlikely number. Correct it. Leave a spoiled sample blank.
    MAY HAVE CALVED  A gap in her tests near day 305 could hide a dry period. Check her dates.

    """
  with_rows("Bella,2024-01-01,", tests, () => {
    expect run_command("l t") == CommandResult { stdout }
  })
}

test "today is the local date" with scenarios {
  with_rows("Ann,2027-03-01,", "", () => {
    expect run_command("l t").exit_code == 0
    expect run_command("TZ=HST10 l t").stderr
      .starts_with("l:2: calved: 2027-03-01 is in the future")
  })
}

test "a missing file or operand" with scenarios {
  with_rows("", "", () => {
    expect run_command("l x")
      == CommandResult { exit_code: 2, stderr: "lactation: \"x\": no such file or folder\n" }
    expect run_command("l").exit_code == 2
  })
}

test "a reader that goes away ends the tool with 141" with scenarios {
  with_rows("", "", () => {
    process = start_command("l t")
    process.close_output()
    expect process.wait_for_exit(1m) == 141
  })
}

test "each column gives its own order, and a marked latest lactation isn't ranked" with scenarios {
  lactations = """
    Ada,2023-01-01,2023-11-01
    Ada,2024-01-01,
    Bea,2024-01-01,2024-04-09
    Cleo,2024-01-01,2024-04-09
    Dot,2024-01-01,2024-04-09
    """
  tests = [
    tested("Ada", [5, 35], "50,4,3"),
    tested("Bea", [5, 35, 65], "30,3,3"),
    tested("Cleo", [5, 35, 65], "20,6,3"),
    tested("Dot", [5, 35, 65], "25,4,4"),
  ].join("")
  (column, cows) =
    each(("milk", "Bea Dot Cleo Ada"), ("fat", "Cleo Dot Bea Ada"), ("protein", "Dot Bea Cleo Ada"))
  with_rows(lactations, tests, () => {
    expect ranking_column("--rank {column} l t", 0) == "1 2 3 -"
    expect ranking_column("--rank {column} l t", 1) == cows
  })
}

test "equal printed figures share a rank, and keep the report's order" with scenarios {
  var lactations = "", tests = ""

  // Over 10 days, Ada's and Cleo's milk both come to 200.0 kg, and Dot's to 200.1.
  for (cow, milk) in [("Ada", "19.995"), ("Bea", "19"), ("Cleo", "20.004"), ("Dot", "20.005")] {
    lactations += "{cow},2024-01-01,2024-01-10\n"
    tests += tested(cow, [1, 5, 10], "{milk},4,3")
  }

  with_rows(lactations, tests, () => {
    expect ranking_column("--rank milk l t", 0) == "1 2 2 4"
    expect ranking_column("--rank milk l t", 1) == "Dot Ada Cleo Bea"
  })
}

test "a ranking has the report's messages and exit codes" with scenarios {
  (extra_test, exit_code) =
    each(("", 0), ("\nEve,2025-03-01,20,4,3", 1), ("\nAnn,2025-03-01,-20,4,3", 2))
  with_rows(sample_lactations, sample_tests + extra_test, () => {
    result = run_command("--rank fat l t")
    expect result.exit_code == exit_code
    expect result.stderr == run_command("l t").stderr
    expect result.stdout.is_empty() == (exit_code == 2)
  })
}

test "only milk, fat and protein can be ranked" with scenarios {
  with_rows("Bella,2024-01-01,2024-10-31", tested("Bella", [1, 61, 122, 183, 244, 305]), () => {
    result = run_command(each("--rank cream l t", "--rank Milk l t", "--rank l t", "l t --rank"))
    expect result.exit_code == 2 and result.stdout == ""
  })
}

test "a percentage that's exactly on a half goes up" with scenarios {
  // Ada's 63 kg come in thirds, which nanograms can't hold. Bea's 49 kg are 87.5% of the mean.
  tests = [
    tested("Ada", [1], "8,4,3") + tested("Ada", [4], "9,4,3") + tested("Ada", [7], "10,4,3"),
    tested("Bea", [1, 4, 7], "7,4,3"),
  ].join("")
  with_rows("Ada,2024-01-01,2024-01-07\nBea,2024-01-01,2024-01-07", tests, () => {
    expect ranking_column("--rank {each("milk", "fat", "protein")} l t", 8) == "113 88"
  })
}

test "percentages come from the unrounded totals" with scenarios {
  // Their fat is 0.12 kg and 0.06 kg, which are both printed as 0.1.
  tests = tested("Ada", [1, 2, 3], "1,4,3") + tested("Bea", [1, 2, 3], "1,2,3")
  with_rows("Ada,2024-01-01,2024-01-03\nBea,2024-01-01,2024-01-03", tests, () => {
    expect ranking_column("--rank fat l t", 0) == "1 1"
    expect ranking_column("--rank fat l t", 8) == "133 67"
  })
}

test "with no tests, every cow is listed and none is ranked" with scenarios {
  stdout = """
    Rank  Cow   Calved      Days  Tests  Milk kg   Fat kg   Protein kg   % of herd  Status
       -  Una   2020-01-01     -      0        -        -            -           -  not ranked: UNTESTED
       -  Vera  2024-01-01     -      0        -        -            -           -  not ranked: UNFINISHED, UNTESTED

    """
  with_rows("Una,2020-01-01,2020-10-31\nVera,2024-01-01,", "", () => {
    expect run_command("--rank fat l t") == CommandResult { stdout }
  })
}

test "a cow is listed for 120 days after a calving, a dry-off or any test" with scenarios {
  lactations = """
    Pearl,2024-02-05,2024-07-03
    Queen,2024-02-04,2024-07-02
    Rose,2023-01-01,2023-05-30
    Sage,2024-07-03,
    Tess,2024-07-02,
    """
  tests = [
    tested("Pearl", [1, 61, 122], calved: "2024-02-05"),
    tested("Queen", [1, 61, 122], calved: "2024-02-04"),
    tested("Rose", [1, 61, 122], calved: "2023-01-01") + "Rose,2024-10-31,30,4,3",
  ].join("")
  stdout = """
    Rank  Cow    Calved      Days  Tests  Milk kg   Fat kg   Protein kg   % of herd  Status
       1  Pearl  2024-02-05   150      3   3000.0    120.0         90.0         100  complete (dried off early)
       -  Rose   2023-01-01   150      3        -        -            -           -  not ranked: MILK WHILE DRY
       -  Sage   2024-07-03     -      0        -        -            -           -  not ranked: UNFINISHED, UNTESTED

    Cows not listed, with no record for over 120 days: 2.

    """
  stderr = "t:11: left out the test of cow Rose on 2024-10-31: she was dry then\n"
  with_rows(lactations, tests, () => {
    expect run_command("--rank milk l t") == CommandResult { exit_code: 1, stdout, stderr }
  })
}

test "a test that's left out can be the newest, and can keep its cow listed" with scenarios {
  lactations = "Ada,2024-01-01,2024-01-10\nBea,2024-01-01,2024-01-10"
  tests = tested("Stranger", [221]) + tested("Ada", [100], "0,0,0") + tested("Bea", [101], "0,0,0")
  with_rows(lactations, tests, () => { expect ranking_column("--rank milk l t", 1) == "Bea" })
}

test "a ranking may have no rows" with scenarios {
  stdout = """
    Rank  Cow  Calved  Days  Tests  Milk kg   Fat kg   Protein kg   % of herd  Status

    Cows not listed, with no record for over 120 days: 1.

    """
  with_rows("Ada,2024-01-01,", tested("Stranger", [122]), () => {
    expect run_command("--rank milk l t").stdout == stdout
  })
}

test "cows that are still milking are projected, and ranked with the others" with scenarios {
  lactations = """
    Bella,2023-05-01,2024-03-05
    Bella,2024-06-01,
    Clover,2023-09-01,2024-07-01
    Clover,2024-09-20,
    Daisy,2023-11-20,2024-10-04
    Elsa,2023-12-19,
    Fern,2023-03-01,2023-12-30
    Fern,2024-03-13,
    Gwen,2024-01-10,2024-09-05
    """
  tests = """
    Bella,2023-05-01,28,4.6,3 Bella,2023-06-30,36,3.7,3 Bella,2023-08-30,32,3.8,3
    Bella,2023-10-30,27,4,3 Bella,2023-12-30,22,4.3,3 Bella,2024-02-29,17,4.6,3
    Bella,2024-06-20,35.5,4.1,3.2 Bella,2024-08-19,38.2,3.6,3 Bella,2024-10-18,33.4,3.7,3.1
    Clover,2023-09-01,24,4.5,3.3 Clover,2023-10-31,30,3.9,3.3 Clover,2023-12-31,27,4,3.3
    Clover,2024-03-01,23,4.2,3.3 Clover,2024-05-01,19,4.4,3.3 Clover,2024-07-01,15,4.7,3.3
    Clover,2024-10-18,31,4.2,3.2
    Daisy,2023-11-20,30,4.2,3 Daisy,2024-01-19,40,3.4,3 Daisy,2024-03-20,35,3.5,3
    Daisy,2024-05-20,30,3.7,3 Daisy,2024-07-20,24,3.9,3 Daisy,2024-09-19,18,4.2,3
    Elsa,2023-12-19,20,5.8,3.8 Elsa,2024-02-17,26,5.2,3.8 Elsa,2024-04-18,24,5.3,3.8
    Elsa,2024-06-18,21,5.5,3.8 Elsa,2024-08-18,18,5.8,3.8 Elsa,2024-10-18,14,6.1,3.8
    Elsa,2024-09-17,16.5,6,3.9
    Fern,2023-03-01,22,4,3 Fern,2023-04-30,29,4,3 Fern,2023-06-30,26,4,3 Fern,2023-08-30,22,4,3
    Fern,2023-10-30,18,4,3 Fern,2023-12-30,13,4,3 Fern,2024-04-21,27,5.1,3.6
    Fern,2024-06-20,25,5.2,3.7 Fern,2024-08-19,22,5.4,3.8 Fern,2024-10-18,18.5,5.6,3.9
    Gwen,2024-01-19,25,4,3 Gwen,2024-03-19,27,4,3 Gwen,2024-05-18,21,4,3 Gwen,2024-07-17,14,4,3
    """
  by_milk = """
    Rank  Cow     Calved      Days  Tests  Milk kg   Fat kg   Protein kg   % of herd  Status
       1  Bella   2024-06-01   140      3   9394.8~   362.0~       291.1~        128  PROJECTED
       2  Daisy   2023-11-20   305      6   9322.0    343.7        279.7         127  complete
       3  Fern    2024-03-13   220      4   6602.8~   354.6~       247.7~         90  PROJECTED
       4  Elsa    2023-12-19   305      7   6474.3    356.6        246.5          88  complete (not dried off yet)
       5  Gwen    2024-01-10   240      4   4994.5    199.8        149.8          68  complete (dried off early)
       -  Clover  2024-09-20    29      1        -        -            -           -  not ranked: UNFINISHED, BARELY TESTED

    ~ A forecast to day 305, from her last test and the herd's curve.

    """
  by_fat = """
    Rank  Cow     Calved      Days  Tests  Milk kg   Fat kg   Protein kg   % of herd  Status
       1  Bella   2024-06-01   140      3   9394.8~   362.0~       291.1~        112  PROJECTED
       2  Elsa    2023-12-19   305      7   6474.3    356.6        246.5         110  complete (not dried off yet)
       3  Fern    2024-03-13   220      4   6602.8~   354.6~       247.7~        110  PROJECTED
       4  Daisy   2023-11-20   305      6   9322.0    343.7        279.7         106  complete
       5  Gwen    2024-01-10   240      4   4994.5    199.8        149.8          62  complete (dried off early)
       -  Clover  2024-09-20    29      1        -        -            -           -  not ranked: UNFINISHED, BARELY TESTED

    ~ A forecast to day 305, from her last test and the herd's curve.

    """
  with_rows(lactations, tests.replace(" ", "\n"), () => {
    expect run_command("--rank milk l t") == CommandResult { stdout: by_milk }
    expect run_command("--rank fat l t") == CommandResult { stdout: by_fat }
  })
}

test "cows that aren't listed still shape the curve, and day 60 is soon enough" with scenarios {
  var herd = five_cows("2022-01-01", cow => {
    tested(cow, [1, 61, 122], "30,4,3", "2022-01-01")
      + tested(cow, [183, 244, 305], "15,4,3", "2022-01-01")
  })

  herd.lactations += "Iris,2024-01-01,\nHazel,2024-01-01,\n"
  herd.tests += tested("Iris", [10, 35, 59]) + tested("Hazel", [10, 35, 60])
  for (cow, dried_off) in [
    ("Kate", "2023-12-15"),
    ("Jade", "2023-12-15"),
    ("Lily", "2024-01-05"),
    ("May", "2023-11-16"),
  ] {
    herd.lactations += "{cow},2023-05-01,{dried_off}\n"
    herd.tests += tested(cow, [1, 61, 122, 183], calved: "2023-05-01")
  }

  stdout = """
    Rank  Cow    Calved      Days  Tests  Milk kg   Fat kg   Protein kg   % of herd  Status
       1  Lily   2023-05-01   250      4   5000.0    200.0        150.0         110  complete (dried off early)
       2  Kate   2023-05-01   229      4   4580.0    183.2        137.4         101  complete (dried off early)
       2  Jade   2023-05-01   229      4   4580.0    183.2        137.4         101  complete (dried off early)
       4  Hazel  2024-01-01    60      3   4570.0~   182.8~       137.1~        101  PROJECTED
       5  May    2023-05-01   200      4   4000.0    160.0        120.0          88  complete (dried off early)
       -  Iris   2024-01-01    59      3        -        -            -           -  not ranked: UNFINISHED

    ~ A forecast to day 305, from her last test and the herd's curve.
    Cows not listed, with no record for over 120 days: 5.

    """
  with_rows(herd.lactations, herd.tests, () => {
    expect run_command("--rank milk l t") == CommandResult { stdout }
  })
}

test "a curve of 4 lactations projects nobody, and the ranking says so" with scenarios {
  cows = [("A", 20), ("B", 21), ("C", 22), ("D", 24)]
  var herd = steady_cows("2024-01-01", [1, 61, 122, 183, 244, 305], cows)
  herd.lactations += "Early,2024-01-01,2024-10-30\nTypo,2024-01-01,2024-10-31\nNell,2024-07-01,"
  herd.tests += tested("Early", [1, 61, 122, 183, 244], "25,4,3")
  herd.tests += tested("Typo", [1, 61, 183, 244, 305]) + tested("Typo", [122], "200,4,3")
  herd.tests += tested("Nell", [3, 63, 123], "30,4,3", "2024-07-01")
  stdout = """
    Rank  Cow    Calved      Days  Tests  Milk kg   Fat kg   Protein kg   % of herd  Status
       1  Early  2024-01-01   304      5   7600.0    304.0        228.0         111  complete (dried off early)
       2  D      2024-01-01   305      6   7320.0    292.8        219.6         107  complete
       3  C      2024-01-01   305      6   6710.0    268.4        201.3          98  complete
       4  B      2024-01-01   305      6   6405.0    256.2        192.2          94  complete
       5  A      2024-01-01   305      6   6100.0    244.0        183.0          89  complete
       -  Typo   2024-01-01   305      6        -        -            -           -  not ranked: UNLIKELY TEST
       -  Nell   2024-07-01   123      3        -        -            -           -  not ranked: UNFINISHED

    Too few complete 305-day lactations to project from: 4 of 5.

    """
  with_rows(herd.lactations, herd.tests, () => {
    expect run_command("--rank protein l t") == CommandResult { stdout }
  })
}

test "earlier lactations shape the curve, and any other mark stops a projection" with scenarios {
  var herd = five_cows("2023-01-01", cow => {
    tested(cow, [1, 61, 122, 183, 244, 305], calved: "2023-01-01")
  })

  herd.lactations += "A,2024-01-01,\nB,2024-01-01,\nC,2024-01-01,\nD,2024-01-01,\nE,2024-01-01,\n"
  herd.lactations += "Opal,2023-05-01,"
  herd.tests += [
    tested("A", [10, 40, 70], "30,4,3"),
    tested("B", [10, 70], "30,4,3") + tested("B", [40], "0,4,3"),
    tested("C", [10, 70], "30,4,3"),
    tested("E", [10, 40]) + tested("E", [70], "24,4,3"),
    tested("Opal", [5, 65, 125, 185, 245], calved: "2023-05-01") + "Opal,2024-03-05,45,4,3",
  ].join("")
  stdout = """
    Rank  Cow   Calved      Days  Tests  Milk kg   Fat kg   Protein kg   % of herd  Status
       1  A     2024-01-01    70      3   9150.0~   366.0~       274.5~        113  PROJECTED
       2  E     2024-01-01    70      3   7102.0~   284.1~       213.1~         87  PROJECTED
       -  B     2024-01-01    70      3        -        -            -           -  not ranked: UNFINISHED, UNLIKELY TEST
       -  C     2024-01-01    70      2        -        -            -           -  not ranked: UNFINISHED, BARELY TESTED
       -  D     2024-01-01     -      0        -        -            -           -  not ranked: UNFINISHED, UNTESTED
       -  Opal  2023-05-01   305      5        -        -            -           -  not ranked: MAY HAVE CALVED

    ~ A forecast to day 305, from her last test and the herd's curve.

    """
  with_rows(herd.lactations, herd.tests, () => {
    expect run_command("--rank milk l t") == CommandResult { stdout }
  })
}

test "a projection that's exactly halfway between two figures goes up" with scenarios {
  // These cows give 20 2/3 kg on day 60, which nanograms can't hold, and exactly 249 times as much
  // on all the days after it. So Ada gets 309 times 30.05 kg, which is 9,285.45.
  var herd = five_cows("2023-01-01", cow => {
    tested(cow, [58], "20,4,3", "2023-01-01")
      + tested(cow, [61, 122, 183, 244, 304], "21,4,3", "2023-01-01")
      + tested(cow, [305], "22,4,3", "2023-01-01")
  })

  herd.lactations += "Ada,2024-01-01,"
  herd.tests += tested("Ada", [20, 40, 60], "30.05,4,3")
  with_rows(herd.lactations, herd.tests, () => {
    expect run_command("--rank milk l t").stdout.contains(" 9285.5~ ")
  })
}

test "the numbers beside a blank are checked, and 0 is a number" with scenarios {
  tests = """
    Fern,2024-01-10,20,4,3
    Fern,2024-02-09,200,,
    Fern,2024-03-10,20,4,3
    Fern,2024-04-09,20,4,3
    Gwen,2024-01-10,20,4,3
    Gwen,2024-02-09,20,0,
    Gwen,2024-03-10,20,4,3
    Gwen,2024-04-09,20,4,3
    """
  stdout = """
    Cow   Calved      Dried off   Days  Tests  Milk kg   Fat kg   Protein kg   Status
    Fern  2024-01-01  2024-04-09   100      4   7400.0*    80.0*        60.0*  UNLIKELY TEST
    Gwen  2024-01-01  2024-04-09   100      4   2000.0*    56.0*        60.0*  UNLIKELY TEST

    * Don't judge a cow by a starred total.
    UNLIKELY TEST  A test has a 0 or an unlikely number. Correct it. Leave a spoiled sample blank.

    """
  with_rows("Fern,2024-01-01,2024-04-09\nGwen,2024-01-01,2024-04-09", tests, () => {
    expect run_command("l t") == CommandResult { stdout }
  })
}

test "a spoiled sample on a dry day is left out like any other test" with scenarios {
  tests = """
    Hazel,2024-01-10,20,4,3
    Hazel,2024-02-09,20,4,3
    Hazel,2024-03-10,20,4,3
    Hazel,2024-04-19,12,,
    """
  stdout = """
    Cow    Calved      Dried off   Days  Tests  Milk kg   Fat kg   Protein kg   Status
    Hazel  2024-01-01  2024-04-09   100      3   2000.0*    80.0*        60.0*  MILK WHILE DRY

    * Don't judge a cow by a starred total.
    MILK WHILE DRY  A test found milk while she was dry. A date is wrong, or a calving is missing.

    """
  stderr = "t:5: left out the test of cow Hazel on 2024-04-19: she was dry then\n"
  with_rows("Hazel,2024-01-01,2024-04-09", tests, () => {
    expect run_command("l t") == CommandResult { exit_code: 1, stdout, stderr }
  })
}

test "a cow whose last test has a blank is projected" with scenarios {
  var herd = five_cows("2024-01-01", cow => {
    tested(cow, [40, 100, 160, 205], "30,4,3")
      + tested(cow, [130], if cow == "A" { "30,," } else { "30,4,3" })
      + tested(cow, [255], "20,4,3")
      + tested(cow, [305], "10,4,3")
  })

  herd.lactations += "Juno,2024-07-24,"
  herd.tests += tested("Juno", [10, 40, 70], "40,4,3", "2024-07-24") + "Juno,2024-10-31,36,,3"
  stdout = """
    Rank  Cow   Calved      Days  Tests  Milk kg   Fat kg   Protein kg   % of herd  Status
       1  Juno  2024-07-24   100      4  10106.0~   434.1~       303.2~        126  PROJECTED
       2  A     2024-01-01   305      7   8140.0    325.6        244.2          95  complete
       2  B     2024-01-01   305      7   8140.0    325.6        244.2          95  complete
       2  C     2024-01-01   305      7   8140.0    325.6        244.2          95  complete
       2  D     2024-01-01   305      7   8140.0    325.6        244.2          95  complete
       2  E     2024-01-01   305      7   8140.0    325.6        244.2          95  complete

    ~ A forecast to day 305, from her last test and the herd's curve.

    """
  with_rows(herd.lactations, herd.tests, () => {
    expect run_command("--rank fat l t") == CommandResult { stdout }
  })
}

test "a total with too few numbers is never shown as complete, or ranked" with scenarios {
  lactations = "Ada,2024-01-01,2024-04-09\nBea,2024-01-01,2024-04-09"
  tests = tested("Ada", [10, 40, 70, 100], "20,,3")
    + tested("Bea", [10], "20,4,3")
    + tested("Bea", [40, 70, 100], "20,4,")
  report = """
    Cow  Calved      Dried off   Days  Tests  Milk kg   Fat kg   Protein kg   Status
    Ada  2024-01-01  2024-04-09   100      4   2000.0*       -         60.0*  BARELY TESTED
    Bea  2024-01-01  2024-04-09   100      4   2000.0*    80.0*        60.0*  BARELY TESTED

    * Don't judge a cow by a starred total.
    BARELY TESTED  Too few tests or good samples: under 3, or over 70 days without one.

    """
  with_rows(lactations, tests, () => {
    expect run_command("l t") == CommandResult { stdout: report }
    expect ranking_column("--rank {each("milk", "fat", "protein")} l t", 0) == "- -"
  })
}

const sharp_drop_note =
  "SHARP DROP: her milk fell by over a third at her last test. Wait for the next."

test "a cow whose milk fell by over a third at her last test isn't projected" with scenarios {
  cows = [("Anna", 20), ("Bess", 22), ("Cora", 24), ("Dot", 26), ("Eve", 28)]
  var herd = steady_cows("2024-01-01", [65, 125, 185, 245, 305], cows)
  herd.lactations += "Fern,2024-07-29,\nGwen,2024-07-29,\nHazel,2024-07-29,\nIris,2024-07-29,"
  herd.tests += [
    monthly("Fern", "2024-07-29", ["40", "40", "40", "12"]),
    monthly("Gwen", "2024-07-29", ["30", "30", "30", "20"]),
    monthly("Hazel", "2024-07-29", ["30", "30", "30", "19.999"]),
    monthly("Iris", "2024-07-29", ["40", "40", "12", "40"]),
  ].join("")
  stdout = """
    Rank  Cow    Calved      Days  Tests  Milk kg   Fat kg   Protein kg   % of herd  Status
       1  Iris   2024-07-29    95      4  11360.0~   454.4~       340.8~        145  PROJECTED
       2  Eve    2024-01-01   305      5   8540.0    341.6        256.2         109  complete
       3  Dot    2024-01-01   305      5   7930.0    317.2        237.9         101  complete
       4  Cora   2024-01-01   305      5   7320.0    292.8        219.6          93  complete
       5  Gwen   2024-07-29    95      4   6895.0~   275.8~       206.9~         88  PROJECTED
       6  Bess   2024-01-01   305      5   6710.0    268.4        201.3          86  complete
       7  Anna   2024-01-01   305      5   6100.0    244.0        183.0          78  complete
       -  Fern   2024-07-29    95      4        -        -            -           -  not ranked: UNFINISHED, SHARP DROP
       -  Hazel  2024-07-29    95      4        -        -            -           -  not ranked: UNFINISHED, SHARP DROP

    ~ A forecast to day 305, from her last test and the herd's curve.
    {sharp_drop_note}

    """
  with_rows(herd.lactations, herd.tests, () => {
    expect run_command("--rank fat l t") == CommandResult { stdout }
    expect not run_command("l t").stdout.contains("SHARP DROP")
  })
}

test "a sharp drop is named whatever the curve's size, if she'd otherwise qualify" with scenarios {
  lactations = """
    Anna,2024-01-01,2024-10-31
    Joy,2024-07-29,2024-10-31
    Kay,2024-09-27,
    Fern,2024-07-29,
    """
  tests = [
    tested("Anna", [65, 125, 185, 245, 305]),
    monthly("Joy", "2024-07-29", ["40", "40", "40", "12"]),
    tested("Kay", [5, 20], "40,4,3", "2024-09-27") + "Kay,2024-10-31,12,4,3\n",
    monthly("Fern", "2024-07-29", ["40", "40", "40", "12"]),
  ].join("")
  stdout = """
    Rank  Cow   Calved      Days  Tests  Milk kg   Fat kg   Protein kg   % of herd  Status
       1  Anna  2024-01-01   305      5   6100.0    244.0        183.0         129  complete
       2  Joy   2024-07-29    95      4   3366.0    134.6        101.0          71  complete (dried off early)
       -  Kay   2024-09-27    35      3        -        -            -           -  not ranked: UNFINISHED
       -  Fern  2024-07-29    95      4        -        -            -           -  not ranked: UNFINISHED, SHARP DROP

    {sharp_drop_note}

    """
  with_rows(lactations, tests, () => {
    expect run_command("--rank milk l t") == CommandResult { stdout }
  })
}

test "the line on sharp drops comes before those on the curve and unlisted cows" with scenarios {
  tests = monthly("Fern", "2024-07-29", ["40", "40", "40", "12"])
    + monthly("Gwen", "2024-07-29", ["30", "30", "30", "20"])
  notes = """
    {sharp_drop_note}
    Too few complete 305-day lactations to project from: 0 of 5.
    Cows not listed, with no record for over 120 days: 1.

    """
  with_rows("Fern,2024-07-29,\nGwen,2024-07-29,\nUna,2020-01-01,", tests, () => {
    expect run_command("--rank protein l t").stdout.ends_with("\n\n{notes}")
  })
}

test "a calving date that's typed too late stars its own lactation too" with scenarios {
  tests = tested("Bella", [65, 125, 185, 245, 305], "30,4,3")
    + tested("Bella", [5, 35, 65, 95, 125, 155, 185, 215, 245, 275, 305], "30,4,3", "2025-01-01")
  stdout = """
    Cow    Calved      Dried off   Days  Tests  Milk kg   Fat kg   Protein kg   Status
    Bella  2024-01-01  2024-10-31   305      5   9150.0*   366.0*       274.5*  MILK WHILE DRY
    Bella  2025-03-01  2025-11-01   246      9   7380.0*   295.2*       221.4*  MILK WHILE DRY

    * Don't judge a cow by a starred total.
    MILK WHILE DRY  A test found milk while she was dry. A date is wrong, or a calving is missing.

    """
  stderr = """
    t:7: left out the test of cow Bella on 2025-01-05: she was dry then
    t:8: left out the test of cow Bella on 2025-02-04: she was dry then

    """
  with_rows("Bella,2024-01-01,2024-10-31\nBella,2025-03-01,2025-11-01", tests, () => {
    expect run_command("l t") == CommandResult { exit_code: 1, stdout, stderr }
  })
}

test "any milk 1 to 40 days before her first calving keeps her from being ranked" with scenarios {
  var lactations = "", tests = ""
  for (cow, date, milk) in [
    ("Anna", "2024-01-21", "25"),
    ("Bess", "2024-01-20", "25"),
    ("Cora", "2024-02-29", "0"),
    ("Dot", "2024-02-29", "0.5"),
  ] {
    lactations += "{cow},2024-03-01,2024-06-08\n"
    tests += "{cow},{date},{milk},4,3\n" + tested(cow, [10, 50, 90], calved: "2024-03-01")
  }

  stdout = """
    Rank  Cow   Calved      Days  Tests  Milk kg   Fat kg   Protein kg   % of herd  Status
       1  Bess  2024-03-01   100      3   2000.0     80.0         60.0         100  complete (dried off early)
       1  Cora  2024-03-01   100      3   2000.0     80.0         60.0         100  complete (dried off early)
       -  Anna  2024-03-01   100      3        -        -            -           -  not ranked: MILK WHILE DRY
       -  Dot   2024-03-01   100      3        -        -            -           -  not ranked: MILK WHILE DRY

    """
  with_rows(lactations, tests, () => {
    result = run_command("--rank milk l t")
    expect result.stdout == stdout
    expect result.exit_code == 1 and result.stderr.lines().size == 4
  })
}

test "the legend allows for spoiled samples, and says to leave them blank" with scenarios {
  lactations_file = """
    cow,calved,dried_off,note
    Bella,2024-01-01,2024-04-09,"calf, cow, udder, feet"
    Daisy,2024-01-01,2024-04-09,"a 2"" cut"

    """
  tests = [
    tested("Bella", [10, 40, 100]) + tested("Bella", [70], "40,0,0"),
    tested("Daisy", [10, 100]) + tested("Daisy", [40, 70], "20,,"),
  ].join("")
  stdout = """
    Cow    Calved      Dried off   Days  Tests  Milk kg   Fat kg   Protein kg   Status
    Bella  2024-01-01  2024-04-09   100      4   2600.0*    56.0*        42.0*  UNLIKELY TEST
    Daisy  2024-01-01  2024-04-09   100      4   2000.0*    80.0*        60.0*  BARELY TESTED

    * Don't judge a cow by a starred total.
    BARELY TESTED  Too few tests or good samples: under 3, or over 70 days without one.
    UNLIKELY TEST  A test has a 0 or an unlikely number. Correct it. Leave a spoiled sample blank.

    """
  with_files(lactations_file, tests_header + tests, () => {
    expect run_command("l t") == CommandResult { stdout }
  })
}

table Sample | cells: Str {
  good       | "4,3"
  blank      | ","
  zeros      | "0,0"
}

type LikelyMilk = Int where 1 <= it <= 100

// She's weighed every month, so only her samples can bring a mark.
test "a mark for spoiled samples names them, and its advice costs her no milk" (
  months: [(LikelyMilk, Sample); 11],
) with scenarios {
  var tests = ""
  for i, (milk, sample) in months {
    tests += tested("Ann", [5 + 30 * i], "{milk},{sample.cells}")
  }

  with_rows("Ann,2024-01-01,2024-10-31", tests, () => {
    before = run_command("l t").stdout
    for line in before.lines() {
      if line.starts_with("BARELY TESTED") { expect line.contains("samples") }
      if line.starts_with("UNLIKELY TEST") {
        expect line.contains("blank") and not line.contains("remove")
      }
    }

    write_file("t", tests_header + tests.replace(",0,0\n", ",,\n"))
    after = run_command("l t").stdout
    expect not after.contains("UNLIKELY TEST")
    expect first_milk_figure(after) == first_milk_figure(before)
  })
}

fn first_milk_figure(report: Str) -> Text { report.lines()[1].words().list()[5].trim_suffix("*") }
