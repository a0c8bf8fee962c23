// The command's arguments, clock and exit codes. What it prints is tested in end_to_end/.
import server/scenarios { CommandResult, run_command, start_command }
import ./end_to_end/helpers { sample_lactations, sample_tests, tested, with_rows }

// Only this file can name `main`, so the tests in end_to_end/ start it through here.
pub fn run_on_machine(files: [(Str, [u8])], scene: fn()) {
  scenarios.run(main, autostart: false, files: files, scene)
}

test "a missing file or operand" with scenarios {
  with_rows("", "", () => {
    expect run_command("l x")
      == CommandResult { exit_code: 2, stderr: "lactation: \"x\": no such file or folder\n" }
    expect run_command("l").exit_code == 2
  })
}

test "only milk, fat and protein can be ranked" with scenarios {
  with_rows("Bella,2024-01-01,2024-10-31", tested("Bella", [1, 61, 122, 183, 244, 305]), () => {
    result = run_command(each("--rank cream l t", "--rank Milk l t", "--rank l t", "l t --rank"))
    expect result.exit_code == 2 and result.stdout == ""
  })
}

test "today is the local date" with scenarios {
  with_rows("Ann,2027-03-01,", "", () => {
    expect run_command("l t").exit_code == 0
    expect run_command("TZ=HST10 l t").stderr
      .starts_with("l:2: calved: 2027-03-01 is in the future")
  })
}

test "a ranking has the report's messages and exit codes" with scenarios {
  (extra_test, exit_code) =
    each(("", 0), ("\nEve,2025-03-01,20,4,3", 1), ("\nAnn,2025-03-01,-20,4,3", 2))
  with_rows(sample_lactations, sample_tests + extra_test, () => {
    result = run_command("--rank fat l t")
    expect result.exit_code == exit_code
    expect result.stderr == run_command("l t").stderr
    expect result.stdout.is_empty() == (exit_code == 2)
  })
}

test "a reader that goes away ends the tool with 141" with scenarios {
  with_rows("", "", () => {
    process = start_command("l t")
    process.close_output()
    expect process.wait_for_exit(1m) == 141
  })
}
