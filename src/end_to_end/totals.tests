// The report's totals, worked out by hand.
import server/scenarios { CommandResult, run_command }
import ./helpers { sample_lactations, sample_tests, with_rows }

test "a herd's report, worked out by hand" with scenarios {
  stdout = """
    Cow  Calved      Dried off   Days  Tests  Milk kg   Fat kg   Protein kg   Status
    Ann  2025-01-01  2025-11-30   305      5   6085.0    244.0        182.6   complete
    Ann  2026-02-01  -             10      1    400.0*    14.0*        12.0*  UNFINISHED, BARELY TESTED
    Bea  2025-01-01  2025-01-30    30      3    300.0     15.0         12.0   complete (dried off early)
    Cat  2025-01-01  -             30      3    900.0*    36.0*        27.0*  NO DRY-OFF DATE
    Cat  2026-01-01  2026-10-01     -      0        -        -            -   UNTESTED

    * Don't judge a cow by a starred total.
    UNFINISHED       Not dried off yet. The totals are partial, and stop at her last test.
    NO DRY-OFF DATE  She has calved again. The totals are partial, and stop at her last test.
    UNTESTED         There are no tests, so there are no totals.
    BARELY TESTED    Too few tests or good samples: under 3, or over 70 days without one.

    """
  with_rows(sample_lactations, sample_tests, () => {
    expect run_command("l t") == CommandResult { stdout }
  })
}

test "a cow that's tested past day 305 has a full total before she's dried off" with scenarios {
  with_rows("Ann,2025-01-01,", sample_tests.lines()[..6].join("\n"), () => {
    expect run_command("l t").stdout.ends_with("182.6   complete (not dried off yet)\n")
  })
}

test "the fat and protein lines pass over a spoiled sample, whose milk is used" with scenarios {
  tests = """
    Bella,2024-01-10,30,4,3
    Bella,2024-02-09,40,,
    Bella,2024-03-10,20,3,3
    Bella,2024-04-09,20,3,3
    """
  stdout = """
    Cow    Calved      Dried off   Days  Tests  Milk kg   Fat kg   Protein kg   Status
    Bella  2024-01-01  2024-04-09   100      4   2845.0     83.7         71.9   complete (dried off early)

    """
  with_rows("Bella,2024-01-01,2024-04-09", tests, () => {
    expect run_command("l t") == CommandResult { stdout }
  })
}

test "the fat and protein lines are level outside their own first and last numbers" with scenarios {
  tests = """
    Clover,2024-01-10,20,,3
    Clover,2024-02-09,30,4,3
    Clover,2024-03-10,30,5,4
    Clover,2024-04-09,20,5,3
    Clover,2024-05-09,10,6,\u{20}
    """
  stdout = """
    Cow     Calved      Dried off   Days  Tests  Milk kg   Fat kg   Protein kg   Status
    Clover  2024-01-01  2024-05-09   130      5   3045.0    149.7        105.0   complete (dried off early)

    """
  with_rows("Clover,2024-01-01,2024-05-09", tests, () => {
    expect run_command("l t") == CommandResult { stdout }
  })
}

test "a spoiled last test still counts in an unfinished lactation's days" with scenarios {
  tests = """
    Daisy,2024-01-10,30,4,3
    Daisy,2024-02-09,30,4,3
    Daisy,2024-03-10,25,4,3
    Daisy,2024-04-09,20,,
    """
  stdout = """
    Cow    Calved      Dried off  Days  Tests  Milk kg   Fat kg   Protein kg   Status
    Daisy  2024-01-01  -           100      4   2695.0*   110.9*        83.2*  UNFINISHED

    * Don't judge a cow by a starred total.
    UNFINISHED  Not dried off yet. The totals are partial, and stop at her last test.

    """
  with_rows("Daisy,2024-01-01,", tests, () => {
    expect run_command("l t") == CommandResult { stdout }
  })
}

test "the fat line passes over a blank after day 305" with scenarios {
  tests = """
    Elsa,2023-07-20,20,4,3
    Elsa,2023-09-18,20,4,3
    Elsa,2023-11-17,20,4,3
    Elsa,2024-01-16,20,4,3
    Elsa,2024-03-16,20,4,3
    Elsa,2024-04-15,14,,3
    Elsa,2024-05-15,10,5,5
    """
  stdout = """
    Cow   Calved      Dried off   Days  Tests  Milk kg   Fat kg   Protein kg   Status
    Elsa  2023-06-01  2024-05-25   305      5   6076.0    243.4        182.3   complete

    """
  with_rows("Elsa,2023-06-01,2024-05-25", tests, () => {
    expect run_command("l t") == CommandResult { stdout }
  })
}
