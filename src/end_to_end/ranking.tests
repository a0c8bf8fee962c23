// A ranking's order and percentages, and who is listed in it.
import server/scenarios { CommandResult, run_command }
import ./helpers { ranking_column, tested, with_rows }

test "each column gives its own order, and a marked latest lactation isn't ranked" with scenarios {
  lactations = """
    Ada,2023-01-01,2023-11-01
    Ada,2024-01-01,
    Bea,2024-01-01,2024-04-09
    Cleo,2024-01-01,2024-04-09
    Dot,2024-01-01,2024-04-09
    """
  tests = [
    tested("Ada", [5, 35], "50,4,3"),
    tested("Bea", [5, 35, 65], "30,3,3"),
    tested("Cleo", [5, 35, 65], "20,6,3"),
    tested("Dot", [5, 35, 65], "25,4,4"),
  ].join("")
  (column, cows) =
    each(("milk", "Bea Dot Cleo Ada"), ("fat", "Cleo Dot Bea Ada"), ("protein", "Dot Bea Cleo Ada"))
  with_rows(lactations, tests, () => {
    expect ranking_column("--rank {column} l t", 0) == "1 2 3 -"
    expect ranking_column("--rank {column} l t", 1) == cows
  })
}

test "equal printed figures share a rank, and keep the report's order" with scenarios {
  var lactations = "", tests = ""

  // Over 10 days, Ada's and Cleo's milk both come to 200.0 kg, and Dot's to 200.1.
  for (cow, milk) in [("Ada", "19.995"), ("Bea", "19"), ("Cleo", "20.004"), ("Dot", "20.005")] {
    lactations += "{cow},2024-01-01,2024-01-10\n"
    tests += tested(cow, [1, 5, 10], "{milk},4,3")
  }

  with_rows(lactations, tests, () => {
    expect ranking_column("--rank milk l t", 0) == "1 2 2 4"
    expect ranking_column("--rank milk l t", 1) == "Dot Ada Cleo Bea"
  })
}

test "a percentage that's exactly on a half goes up" with scenarios {
  // Ada's 63 kg come in thirds, which nanograms can't hold. Bea's 49 kg are 87.5% of the mean.
  tests = [
    tested("Ada", [1], "8,4,3") + tested("Ada", [4], "9,4,3") + tested("Ada", [7], "10,4,3"),
    tested("Bea", [1, 4, 7], "7,4,3"),
  ].join("")
  with_rows("Ada,2024-01-01,2024-01-07\nBea,2024-01-01,2024-01-07", tests, () => {
    expect ranking_column("--rank {each("milk", "fat", "protein")} l t", 8) == "113 88"
  })
}

test "percentages come from the unrounded totals" with scenarios {
  // Their fat is 0.12 kg and 0.06 kg, which are both printed as 0.1.
  tests = tested("Ada", [1, 2, 3], "1,4,3") + tested("Bea", [1, 2, 3], "1,2,3")
  with_rows("Ada,2024-01-01,2024-01-03\nBea,2024-01-01,2024-01-03", tests, () => {
    expect ranking_column("--rank fat l t", 0) == "1 1"
    expect ranking_column("--rank fat l t", 8) == "133 67"
  })
}

test "a cow is listed for 120 days after a calving, a dry-off or any test" with scenarios {
  lactations = """
    Pearl,2024-02-05,2024-07-03
    Queen,2024-02-04,2024-07-02
    Rose,2023-01-01,2023-05-30
    Sage,2024-07-03,
    Tess,2024-07-02,
    """
  tests = [
    tested("Pearl", [1, 61, 122], calved: "2024-02-05"),
    tested("Queen", [1, 61, 122], calved: "2024-02-04"),
    tested("Rose", [1, 61, 122], calved: "2023-01-01") + "Rose,2024-10-31,30,4,3",
  ].join("")
  stdout = """
    Rank  Cow    Calved      Days  Tests  Milk kg   Fat kg   Protein kg   % of herd  Status
       1  Pearl  2024-02-05   150      3   3000.0    120.0         90.0         100  complete (dried off early)
       -  Rose   2023-01-01   150      3        -        -            -           -  not ranked: MILK WHILE DRY
       -  Sage   2024-07-03     -      0        -        -            -           -  not ranked: UNFINISHED, UNTESTED

    Cows not listed, with no record for over 120 days: 2.

    """
  stderr = "t:11: left out the test of cow Rose on 2024-10-31: she was dry then\n"
  with_rows(lactations, tests, () => {
    expect run_command("--rank milk l t") == CommandResult { exit_code: 1, stdout, stderr }
  })
}

test "a test that's left out can be the newest, and can keep its cow listed" with scenarios {
  lactations = "Ada,2024-01-01,2024-01-10\nBea,2024-01-01,2024-01-10"
  tests = tested("Stranger", [221]) + tested("Ada", [100], "0,0,0") + tested("Bea", [101], "0,0,0")
  with_rows(lactations, tests, () => { expect ranking_column("--rank milk l t", 1) == "Bea" })
}

test "with no tests, every cow is listed and none is ranked" with scenarios {
  stdout = """
    Rank  Cow   Calved      Days  Tests  Milk kg   Fat kg   Protein kg   % of herd  Status
       -  Una   2020-01-01     -      0        -        -            -           -  not ranked: UNTESTED
       -  Vera  2024-01-01     -      0        -        -            -           -  not ranked: UNFINISHED, UNTESTED

    """
  with_rows("Una,2020-01-01,2020-10-31\nVera,2024-01-01,", "", () => {
    expect run_command("--rank fat l t") == CommandResult { stdout }
  })
}

test "a ranking may have no rows" with scenarios {
  stdout = """
    Rank  Cow  Calved  Days  Tests  Milk kg   Fat kg   Protein kg   % of herd  Status

    Cows not listed, with no record for over 120 days: 1.

    """
  with_rows("Ada,2024-01-01,", tested("Stranger", [122]), () => {
    expect run_command("--rank milk l t").stdout == stdout
  })
}
