// Which files and rows are accepted, refused or left out, and what the user is told.
import server/scenarios { CommandResult, run_command, write_file }
import ./helpers {
  lactations_header, sample_lactations, sample_tests, tested, tests_header, with_files, with_rows,
}

const line_break_refusal = "a cell can't have a line break. Remove it, or the stray quote."

// What a run gives when this is the only problem in the files.
fn refused(problem: Str) -> CommandResult {
  CommandResult { exit_code: 2, stderr: "{problem}\nlactation: no totals, because of 1 problem\n" }
}

test "a spreadsheet's exports are read, with their blank rows and odd spaces" with scenarios {
  lactations_file = "\u{feff},,\r\n Dried_Off ,COW,Calved\r\n2024-04-09,Bella\u{a0},2024-01-01\r\n"
  tests_file = "Date,Protein_Pct,Cow,note,Fat_Pct,Milk_kg\r\n"
    + "2024-01-10,3, Bella ,\"lame, left\",4,20\r\n"
    + "\" \",\"\"\r\n"
    + "2024-02-09,3,Bella,,4,20\r\n"
    + "2024-03-10,\u{a0},Bella,\"a 2\"\" cut\",\u{3000},40\r\n"
    + "2024-04-09,3,Bella,,4,20\r\n"
  stdout = """
    Cow    Calved      Dried off   Days  Tests  Milk kg   Fat kg   Protein kg   Status
    Bella  2024-01-01  2024-04-09   100      4   2600.0     80.0         60.0   complete (dried off early)

    """
  with_files(lactations_file, tests_file, () => {
    expect run_command("l t") == CommandResult { stdout }
  })
}

test "a name has to match exactly, apart from spaces around it" with scenarios {
  with_rows("007,2025-01-01,", " 007 ,2025-01-10,20,4,3\n7,2025-01-20,90,4,3", () => {
    result = run_command("l t")
    expect result.exit_code == 1
    expect result.stdout.contains(" 200.0* ")
    expect result.stderr
      == "t:3: left out the test of cow 7 on 2025-01-20: she isn't in the lactations file\n"
  })
}

test "a test under a mistyped name is left out, and marks nothing" with scenarios {
  tests = tested("007", [10, 40, 100]) + tested("7", [70], "40,4,3")
  stdout = """
    Cow  Calved      Dried off   Days  Tests  Milk kg   Fat kg   Protein kg   Status
    007  2024-01-01  2024-04-09   100      3   2000.0     80.0         60.0   complete (dried off early)

    """
  stderr = "t:5: left out the test of cow 7 on 2024-03-10: she isn't in the lactations file\n"
  with_rows("007,2024-01-01,2024-04-09\n", tests, () => {
    expect run_command("l t") == CommandResult { exit_code: 1, stdout, stderr }
  })
}

test "any kind of space around a name is ignored" with scenarios {
  space = each(" ", "\t", "\u{a0}", "\u{202f}", "\u{3000}")
  lactations = sample_lactations.replace("Cat,2026", "Cat{space},2026")
  tests = sample_tests.replace("Bea", "{space}Bea")
  with_rows(sample_lactations, sample_tests, () => {
    expected = run_command("l t")
    write_file("l", "cow,{space}calved{space},dried_off\n{lactations}")
    write_file("t", tests_header + tests)
    expect run_command("l t") == expected
  })
}

test "a test that's left out is named, and the totals are still printed" with scenarios {
  with_rows("Ann,2025-01-01,2025-01-10", "Ann,2025-01-05,20,4,3\nAnn,2025-01-11,90,4,3", () => {
    result = run_command("l t")
    expect result.exit_code == 1
    expect result.stdout.contains(" 200.0*     8.0*         6.0*  BARELY TESTED, MILK WHILE DRY\n")
    expect result.stderr == "t:3: left out the test of cow Ann on 2025-01-11: she was dry then\n"
  })
}

test "bad records are all listed, and no totals are printed" with scenarios {
  stderr = """
    l:3: cow Ann has the same calving on line 2
    t:2: milk_kg: must be 0 to 1000
    lactation: no totals, because of 2 problems

    """
  with_rows("Ann,2025-01-01,\nAnn,2025-01-01,", "Ann,2025-01-05,-20,4,3", () => {
    expect run_command("l t") == CommandResult { exit_code: 2, stderr }
  })
}

test "one bad row in either file stops the report" with scenarios {
  (calving, test, problem) = each(
    ("\nDot,2025-01-02,2025-01-01", "", "l:7: she's dried off before she calved"),
    ("", "\nAnn,2025-03-01,-20,4,3", "t:15: milk_kg: must be 0 to 1000"),
  )
  with_rows(sample_lactations + calving, sample_tests + test, () => {
    expect run_command("l t") == refused(problem)
  })
}

test "a blank milk weight is refused" with scenarios {
  tests = """
    Iris,2024-01-10,20,4,3
    Iris,2024-02-09,,4,3
    Iris,2024-03-10,20,4,3
    Iris,2024-04-09,20,4,3
    """
  stderr = """
    t:3: milk_kg: is empty, but must be a number with at most 3 decimal places
    lactation: no totals, because of 1 problem

    """
  with_rows("Iris,2024-01-01,2024-04-09", tests, () => {
    expect run_command("l t") == CommandResult { exit_code: 2, stderr }
  })
}

test "two tests on one date are refused, even if they agree" with scenarios {
  with_rows("Bella,2024-01-01,2024-04-09\n", tested("Bella", [10, 40, 70, 40]), () => {
    expect run_command("l t") == refused("t:5: cow Bella has a test on the same date on line 3")
  })
}

test "a dry-off on the day of her next calving is refused" with scenarios {
  lactations = "Bella,2024-01-01,2025-01-01\nBella,2025-01-01,\n"
  with_rows(lactations, tested("Bella", [10, 40, 70]), () => {
    expect run_command("l t")
      == refused("l:2: cow Bella has to be dried off before her next calving, on line 3")
  })
}

test "ditto marks are refused, however the rows between them are written" with scenarios {
  with_times = """
    cow,date,milk_kg,fat_pct,protein_pct,note
    B,2024-01-10 00:00:00,20,4,3,lame
    B,2024-02-09 00:00:00,20,4,3,"
    B,2024-03-10 00:00:00,40,4,3,"
    B,2024-04-09 00:00:00,20,4,3,

    """
  with_short_row = """
    cow,date,milk_kg,fat_pct,protein_pct,note,vet
    B,2024-01-10,20,4,3,lame,Jo
    B,2024-02-09,20,4,3,"
    B,2024-03-10,40,4,3,",Jo
    B,2024-04-09,20,4,3,,

    """
  tests_file = each(with_times, with_short_row)
  with_files(lactations_header + "B,2024-01-01,2024-04-09", tests_file, () => {
    expect run_command("l t") == refused("t:3: {line_break_refusal}")
  })
}

test "a note of two lines is refused for its line break, whatever it says" with scenarios {
  note = "\"Vet checked:\n{each("calf, cow, udder, feet", "all well")}\""
  lactations_file = "cow,calved,dried_off,note\nB,2024-01-01,2024-04-09,{note}\n"
  with_files(lactations_file, tests_header + tested("B", [10, 40, 70, 100]), () => {
    expect run_command("l t") == refused("l:2: {line_break_refusal}")
  })
}

test "a lone CR in a cell is a line break, even in a blank row" with scenarios {
  tests = tested("Bella", [10, 40, 70]) + ",,\"\r\",,\n"
  with_rows("Bella,2024-01-01,2024-04-09\n", tests, () => {
    expect run_command("l t") == refused("t:5: {line_break_refusal}")
  })
}

test "line breaks are listed among the other bad rows, in order of line" with scenarios {
  stderr = """
    t:2: milk_kg: must be 0 to 1000
    t:3: {line_break_refusal}
    t:5: cow: can't be blank
    lactation: no totals, because of 3 problems

    """
  with_rows("", "B,2024-01-10,-1,4,3\n\"B\n\",2024-01-11,20,4,3\n,2024-01-12,20,4,3", () => {
    expect run_command("l t") == CommandResult { exit_code: 2, stderr }
  })
}
