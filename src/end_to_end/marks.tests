// Which lactations get a mark, and how the status and the legend show it.
import server/scenarios { CommandResult, run_command, write_file }
import ./helpers { ranking_column, tested, tests_header, with_files, with_rows }

test "several marks are in the same order in the status and the legend" with scenarios {
  tests = tested("Bella", [5, 125, 185, 245, 335]) + tested("Bella", [65], "20,0,3")
  stdout = """
    Cow    Calved      Dried off  Days  Tests  Milk kg   Fat kg   Protein kg   Status
    Bella  2024-01-01  -           305      5   6100.0*   196.0*       183.0*  BARELY TESTED, UNLIKELY TEST, MAY HAVE CALVED

    * Don't judge a cow by a starred total.
    BARELY TESTED    Too few tests or good samples: under 3, or over 70 days without one.
    UNLIKELY TEST    A test has a 0 or an unlikely number. Correct it. Leave a spoiled sample blank.
    MAY HAVE CALVED  A gap in her tests near day 305 could hide a dry period. Check her dates.

    """
  with_rows("Bella,2024-01-01,", tests, () => {
    expect run_command("l t") == CommandResult { stdout }
  })
}

test "partial totals are starred, and so are the others beside a missing fat total" with scenarios {
  lactations = "Bella,2025-01-01,\nClover,2024-01-01,2024-04-09\nBella,2024-01-01,\n"
  tests = tested("Bella", [10, 40, 70], "30,4,3")
    + tested("Bella", [10, 40, 70], "40,4,3", "2025-01-01")
    + tested("Clover", [10, 40, 70, 100], "20,,3")
  stdout = """
    Cow     Calved      Dried off   Days  Tests  Milk kg   Fat kg   Protein kg   Status
    Bella   2024-01-01  -             70      3   2100.0*    84.0*        63.0*  NO DRY-OFF DATE
    Bella   2025-01-01  -             70      3   2800.0*   112.0*        84.0*  UNFINISHED
    Clover  2024-01-01  2024-04-09   100      4   2000.0*       -         60.0*  BARELY TESTED

    * Don't judge a cow by a starred total.
    UNFINISHED       Not dried off yet. The totals are partial, and stop at her last test.
    NO DRY-OFF DATE  She has calved again. The totals are partial, and stop at her last test.
    BARELY TESTED    Too few tests or good samples: under 3, or over 70 days without one.

    """
  with_rows(lactations, tests, () => { expect run_command("l t") == CommandResult { stdout } })
}

test "a total with too few numbers is never shown as complete, or ranked" with scenarios {
  lactations = "Ada,2024-01-01,2024-04-09\nBea,2024-01-01,2024-04-09"
  tests = tested("Ada", [10, 40, 70, 100], "20,,3")
    + tested("Bea", [10], "20,4,3")
    + tested("Bea", [40, 70, 100], "20,4,")
  report = """
    Cow  Calved      Dried off   Days  Tests  Milk kg   Fat kg   Protein kg   Status
    Ada  2024-01-01  2024-04-09   100      4   2000.0*       -         60.0*  BARELY TESTED
    Bea  2024-01-01  2024-04-09   100      4   2000.0*    80.0*        60.0*  BARELY TESTED

    * Don't judge a cow by a starred total.
    BARELY TESTED  Too few tests or good samples: under 3, or over 70 days without one.

    """
  with_rows(lactations, tests, () => {
    expect run_command("l t") == CommandResult { stdout: report }
    expect ranking_column("--rank {each("milk", "fat", "protein")} l t", 0) == "- -"
  })
}

test "a spoiled sample on a dry day is left out like any other test" with scenarios {
  tests = """
    Hazel,2024-01-10,20,4,3
    Hazel,2024-02-09,20,4,3
    Hazel,2024-03-10,20,4,3
    Hazel,2024-04-19,12,,
    """
  stdout = """
    Cow    Calved      Dried off   Days  Tests  Milk kg   Fat kg   Protein kg   Status
    Hazel  2024-01-01  2024-04-09   100      3   2000.0*    80.0*        60.0*  MILK WHILE DRY

    * Don't judge a cow by a starred total.
    MILK WHILE DRY  A test found milk while she was dry. A date is wrong, or a calving is missing.

    """
  stderr = "t:5: left out the test of cow Hazel on 2024-04-19: she was dry then\n"
  with_rows("Hazel,2024-01-01,2024-04-09", tests, () => {
    expect run_command("l t") == CommandResult { exit_code: 1, stdout, stderr }
  })
}

test "a calving date that's typed too late stars its own lactation too" with scenarios {
  tests = tested("Bella", [65, 125, 185, 245, 305], "30,4,3")
    + tested("Bella", [5, 35, 65, 95, 125, 155, 185, 215, 245, 275, 305], "30,4,3", "2025-01-01")
  stdout = """
    Cow    Calved      Dried off   Days  Tests  Milk kg   Fat kg   Protein kg   Status
    Bella  2024-01-01  2024-10-31   305      5   9150.0*   366.0*       274.5*  MILK WHILE DRY
    Bella  2025-03-01  2025-11-01   246      9   7380.0*   295.2*       221.4*  MILK WHILE DRY

    * Don't judge a cow by a starred total.
    MILK WHILE DRY  A test found milk while she was dry. A date is wrong, or a calving is missing.

    """
  stderr = """
    t:7: left out the test of cow Bella on 2025-01-05: she was dry then
    t:8: left out the test of cow Bella on 2025-02-04: she was dry then

    """
  with_rows("Bella,2024-01-01,2024-10-31\nBella,2025-03-01,2025-11-01", tests, () => {
    expect run_command("l t") == CommandResult { exit_code: 1, stdout, stderr }
  })
}

test "any milk 1 to 40 days before her first calving keeps her from being ranked" with scenarios {
  var lactations = "", tests = ""
  for (cow, date, milk) in [
    ("Anna", "2024-01-21", "25"),
    ("Bess", "2024-01-20", "25"),
    ("Cora", "2024-02-29", "0"),
    ("Dot", "2024-02-29", "0.5"),
  ] {
    lactations += "{cow},2024-03-01,2024-06-08\n"
    tests += "{cow},{date},{milk},4,3\n" + tested(cow, [10, 50, 90], calved: "2024-03-01")
  }

  stdout = """
    Rank  Cow   Calved      Days  Tests  Milk kg   Fat kg   Protein kg   % of herd  Status
       1  Bess  2024-03-01   100      3   2000.0     80.0         60.0         100  complete (dried off early)
       1  Cora  2024-03-01   100      3   2000.0     80.0         60.0         100  complete (dried off early)
       -  Anna  2024-03-01   100      3        -        -            -           -  not ranked: MILK WHILE DRY
       -  Dot   2024-03-01   100      3        -        -            -           -  not ranked: MILK WHILE DRY

    """
  with_rows(lactations, tests, () => {
    result = run_command("--rank milk l t")
    expect result.stdout == stdout
    expect result.exit_code == 1 and result.stderr.lines().size == 4
  })
}

test "zeros written for a missed test star the totals" with scenarios {
  tests = tested("Bella", [5, 65, 185, 245, 305]) + tested("Bella", [125], "0,0,0")
  stdout = """
    Cow    Calved      Dried off   Days  Tests  Milk kg   Fat kg   Protein kg   Status
    Bella  2024-01-01  2024-10-31   305      6   4900.0*   196.0*       147.0*  UNLIKELY TEST

    * Don't judge a cow by a starred total.
    UNLIKELY TEST  A test has a 0 or an unlikely number. Correct it. Leave a spoiled sample blank.

    """
  with_rows("Bella,2024-01-01,2024-10-31", tests, () => {
    expect run_command("l t") == CommandResult { stdout }
  })
}

test "a slip in any one number stars all three totals" with scenarios {
  var lactations = "", tests = ""
  for (cow, numbers) in [
    ("Bella", "200,4,3"),
    ("Clover", "20,0.04,3"),
    ("Daisy", "20,4,0"),
    ("Fern", "20,4,3"),
  ] {
    lactations += "{cow},2024-01-01,2024-10-31\n"
    tests += tested(cow, [5, 65, 185, 245, 305]) + tested(cow, [125], numbers)
  }

  stdout = """
    Cow     Calved      Dried off   Days  Tests  Milk kg   Fat kg   Protein kg   Status
    Bella   2024-01-01  2024-10-31   305      6  16900.0*   676.0*       507.0*  UNLIKELY TEST
    Clover  2024-01-01  2024-10-31   305      6   6100.0*   196.5*       183.0*  UNLIKELY TEST
    Daisy   2024-01-01  2024-10-31   305      6   6100.0*   244.0*       147.0*  UNLIKELY TEST
    Fern    2024-01-01  2024-10-31   305      6   6100.0    244.0        183.0   complete

    * Don't judge a cow by a starred total.
    UNLIKELY TEST  A test has a 0 or an unlikely number. Correct it. Leave a spoiled sample blank.

    """
  with_rows(lactations, tests, () => { expect run_command("l t") == CommandResult { stdout } })
}

test "a number on a bound is likely, and one just past it isn't" with scenarios {
  var lactations = "", tests = ""
  for (cow, numbers) in [
    ("Ada", "1,1,1"),
    ("Bea", "100,15,15"),
    ("Cleo", "0.999,4,3"),
    ("Dot", "100.001,4,3"),
    ("Eve", "20,15.001,3"),
    ("Flo", "20,4,15.001"),
    ("Gem", "20,4,0.999"),
  ] {
    lactations += "{cow},2024-01-01,2024-03-05\n"
    tests += tested(cow, [5, 65]) + tested(cow, [35], numbers)
  }

  stdout = """
    Cow   Calved      Dried off   Days  Tests  Milk kg   Fat kg   Protein kg   Status
    Ada   2024-01-01  2024-03-05    65      3    730.0     28.3         21.3   complete (dried off early)
    Bea   2024-01-01  2024-03-05    65      3   3700.0    478.0        471.0   complete (dried off early)
    Cleo  2024-01-01  2024-03-05    65      3    730.0*    29.2*        21.9*  UNLIKELY TEST
    Dot   2024-01-01  2024-03-05    65      3   3700.0*   148.0*       111.0*  UNLIKELY TEST
    Eve   2024-01-01  2024-03-05    65      3   1300.0*   118.0*        39.0*  UNLIKELY TEST
    Flo   2024-01-01  2024-03-05    65      3   1300.0*    52.0*       111.0*  UNLIKELY TEST
    Gem   2024-01-01  2024-03-05    65      3   1300.0*    52.0*        27.0*  UNLIKELY TEST

    * Don't judge a cow by a starred total.
    UNLIKELY TEST  A test has a 0 or an unlikely number. Correct it. Leave a spoiled sample blank.

    """
  with_rows(lactations, tests, () => { expect run_command("l t") == CommandResult { stdout } })
}

test "the numbers beside a blank are checked, and 0 is a number" with scenarios {
  tests = """
    Fern,2024-01-10,20,4,3
    Fern,2024-02-09,200,,
    Fern,2024-03-10,20,4,3
    Fern,2024-04-09,20,4,3
    Gwen,2024-01-10,20,4,3
    Gwen,2024-02-09,20,0,
    Gwen,2024-03-10,20,4,3
    Gwen,2024-04-09,20,4,3
    """
  stdout = """
    Cow   Calved      Dried off   Days  Tests  Milk kg   Fat kg   Protein kg   Status
    Fern  2024-01-01  2024-04-09   100      4   7400.0*    80.0*        60.0*  UNLIKELY TEST
    Gwen  2024-01-01  2024-04-09   100      4   2000.0*    56.0*        60.0*  UNLIKELY TEST

    * Don't judge a cow by a starred total.
    UNLIKELY TEST  A test has a 0 or an unlikely number. Correct it. Leave a spoiled sample blank.

    """
  with_rows("Fern,2024-01-01,2024-04-09\nGwen,2024-01-01,2024-04-09", tests, () => {
    expect run_command("l t") == CommandResult { stdout }
  })
}

test "an unlikely test after day 305 matters only if it shapes the totals" with scenarios {
  lactations = """
    Bella,2024-01-01,2024-12-15
    Clover,2024-01-01,2024-12-15
    Daisy,2024-01-01,2024-12-15
    """
  tests = [
    tested("Bella", [5, 65, 125, 185, 245, 300, 340]) + tested("Bella", [310], "0,0,0"),
    tested("Clover", [5, 65, 125, 185, 245, 300, 310]) + tested("Clover", [340], "0,0,0"),
    tested("Daisy", [5, 65, 125, 185, 245, 305]) + tested("Daisy", [335], "0,0,0"),
  ].join("")
  stdout = """
    Cow     Calved      Dried off   Days  Tests  Milk kg   Fat kg   Protein kg   Status
    Bella   2024-01-01  2024-12-15   305      6   6070.0*   242.8*       182.1*  UNLIKELY TEST
    Clover  2024-01-01  2024-12-15   305      6   6100.0    244.0        183.0   complete
    Daisy   2024-01-01  2024-12-15   305      6   6100.0    244.0        183.0   complete

    * Don't judge a cow by a starred total.
    UNLIKELY TEST  A test has a 0 or an unlikely number. Correct it. Leave a spoiled sample blank.

    """
  with_rows(lactations, tests, () => { expect run_command("l t") == CommandResult { stdout } })
}

test "an unlikely test that's left out stars nothing" with scenarios {
  tests = tested("Bella", [5, 65, 125, 185, 245]) + tested("Bella", [275], "0,0,0")
  stdout = """
    Cow    Calved      Dried off   Days  Tests  Milk kg   Fat kg   Protein kg   Status
    Bella  2024-01-01  2024-09-11   255      5   5100.0    204.0        153.0   complete (dried off early)

    """
  stderr = "t:7: left out the test of cow Bella on 2024-10-01: she was dry then\n"
  with_rows("Bella,2024-01-01,2024-09-11", tests, () => {
    expect run_command("l t") == CommandResult { exit_code: 1, stdout, stderr }
  })
}

test "a gap near day 305 that could hide a dry period stars the totals" with scenarios {
  tests = tested("Bella", [5, 65, 125, 185, 245]) + tested("Bella", [310], "35,4,3")
  stdout = """
    Cow    Calved      Dried off  Days  Tests  Milk kg   Fat kg   Protein kg   Status
    Bella  2024-01-01  -           305      5   6522.3*   260.9*       195.7*  MAY HAVE CALVED

    * Don't judge a cow by a starred total.
    MAY HAVE CALVED  A gap in her tests near day 305 could hide a dry period. Check her dates.

    """
  with_rows("Bella,2024-01-01,", tests, () => {
    expect run_command("l t") == CommandResult { stdout }
  })
}

test "such a gap has 40 days or more, and no dry-off date or later calving" with scenarios {
  lactations = """
    Ada,2024-01-01,
    Bea,2024-01-01,
    Cleo,2024-01-01,
    Dot,2024-01-01,2024-11-25
    Eve,2024-01-01,
    Eve,2025-02-03,
    Flo,2024-01-01,
    """
  tests = [
    tested("Ada", [5, 65, 125, 185, 245, 280, 320]),
    tested("Bea", [5, 65, 125, 185, 245, 280, 321]),
    tested("Cleo", [5, 65, 125, 185, 245, 264, 305]),
    tested("Dot", [5, 65, 125, 185, 245, 280, 321]),
    tested("Eve", [5, 65, 125, 185, 245, 280, 321]),
    tested("Flo", [5, 65, 125, 185, 245, 275, 305, 365]),
  ].join("")
  stdout = """
    Cow   Calved      Dried off   Days  Tests  Milk kg   Fat kg   Protein kg   Status
    Ada   2024-01-01  -            305      6   6100.0    244.0        183.0   complete (not dried off yet)
    Bea   2024-01-01  -            305      6   6100.0*   244.0*       183.0*  MAY HAVE CALVED
    Cleo  2024-01-01  -            305      7   6100.0*   244.0*       183.0*  MAY HAVE CALVED
    Dot   2024-01-01  2024-11-25   305      6   6100.0    244.0        183.0   complete
    Eve   2024-01-01  -            305      6   6100.0    244.0        183.0   complete
    Eve   2025-02-03  -              -      0        -        -            -   UNFINISHED, UNTESTED
    Flo   2024-01-01  -            305      7   6100.0    244.0        183.0   complete (not dried off yet)

    * Don't judge a cow by a starred total.
    UNFINISHED       Not dried off yet. The totals are partial, and stop at her last test.
    UNTESTED         There are no tests, so there are no totals.
    MAY HAVE CALVED  A gap in her tests near day 305 could hide a dry period. Check her dates.

    """
  with_rows(lactations, tests, () => { expect run_command("l t") == CommandResult { stdout } })
}

test "the legend allows for spoiled samples, and says to leave them blank" with scenarios {
  lactations_file = """
    cow,calved,dried_off,note
    Bella,2024-01-01,2024-04-09,"calf, cow, udder, feet"
    Daisy,2024-01-01,2024-04-09,"a 2"" cut"

    """
  tests = [
    tested("Bella", [10, 40, 100]) + tested("Bella", [70], "40,0,0"),
    tested("Daisy", [10, 100]) + tested("Daisy", [40, 70], "20,,"),
  ].join("")
  stdout = """
    Cow    Calved      Dried off   Days  Tests  Milk kg   Fat kg   Protein kg   Status
    Bella  2024-01-01  2024-04-09   100      4   2600.0*    56.0*        42.0*  UNLIKELY TEST
    Daisy  2024-01-01  2024-04-09   100      4   2000.0*    80.0*        60.0*  BARELY TESTED

    * Don't judge a cow by a starred total.
    BARELY TESTED  Too few tests or good samples: under 3, or over 70 days without one.
    UNLIKELY TEST  A test has a 0 or an unlikely number. Correct it. Leave a spoiled sample blank.

    """
  with_files(lactations_file, tests_header + tests, () => {
    expect run_command("l t") == CommandResult { stdout }
  })
}

table Sample | cells: Str {
  good       | "4,3"
  blank      | ","
  zeros      | "0,0"
}

type LikelyMilk = Int where 1 <= it <= 100

fn first_milk_figure(report: Str) -> Text { report.lines()[1].words().list()[5].trim_suffix("*") }

// She's weighed every month, so only her samples can bring a mark.
test "a mark for spoiled samples names them, and its advice costs her no milk" (
  months: [(LikelyMilk, Sample); 11],
) with scenarios {
  var tests = ""
  for i, (milk, sample) in months {
    tests += tested("Ann", [5 + 30 * i], "{milk},{sample.cells}")
  }

  with_rows("Ann,2024-01-01,2024-10-31", tests, () => {
    before = run_command("l t").stdout
    for line in before.lines() {
      if line.starts_with("BARELY TESTED") { expect line.contains("samples") }
      if line.starts_with("UNLIKELY TEST") {
        expect line.contains("blank") and not line.contains("remove")
      }
    }

    write_file("t", tests_header + tests.replace(",0,0\n", ",,\n"))
    after = run_command("l t").stdout
    expect not after.contains("UNLIKELY TEST")
    expect first_milk_figure(after) == first_milk_figure(before)
  })
}
