// lactation [--rank milk|fat|protein] LACTATIONS TESTS
//
// Reads a herd's calving dates, dry-off dates and test days, and prints its 305-day totals, or
// ranks its cows by them.
import cli
import io
import system
import time { Date }
import zone
import ./herd { Cow }
import ./lactation { Component }
import ./ranking
import ./ranking_report
import ./records { Problem, TestResult }
import ./report

// Estimates each lactation's milk, fat and protein over its first 305 days.
data Options {
  lactations: cli.File,  // a CSV file with the columns cow, calved, dried_off
  tests: cli.File,       // a CSV file with the columns cow, date, milk_kg, fat_pct, protein_pct
  rank: Component?,      // rank each cow's latest lactation, in place of the report
}

Options is cli.Cli {
  lactations as "LACTATIONS", tests as "TESTS", rank as "--rank"
}

const exit_tests_left_out = 1
const exit_bad_input = 2
const exit_output_lost = 3

fn complain(exit_code: u8, message: Str) -> u8 {
  io.report(exit_code, "lactation: {system.unquoted_line(message)}")
}

fn list_problems(problems: [Problem], options: Options) {
  for problem in problems {
    file = match problem.source {
      :lactations => options.lactations.path()
      :tests => options.tests.path()
    }

    Log.line(system.unquoted_line("{file}:{problem.line}: {problem.message}"))
  }
}

fn local_date() -> Date { zone.local(system.time_zone()).to_local(Clock.now()).date }

fn output_for(cows: [Cow], results: [TestResult], rank: Component?) -> Text {
  claim if rank is none { result == report.as_table(cows) }
  claim if rank is some(chosen) {
    result == ranking_report.as_table(ranking.of(cows, results, chosen))
  }

  component = rank else return report.as_table(cows)
  ranking_report.as_table(ranking.of(cows, results, component))
}

fn run(options: Options) -> u8 {
  // The herd is made of all the records that were read.
  claim before herd.assemble(calvings, results, _) {
    any records.read_calvings(_, _, _) returned rows { rows == calvings }
      and any records.read_tests(_, _, _) returned rows { rows == results }
  }

  // There's no report if a problem was already on the list, or if records contradict each other.
  claim before io.with_stdout(_) {
    any herd.assemble(calvings, results, problems) returned _ {
      problems.is_empty() and herd.records_agree(calvings, results)
    }
  }

  // Exit codes 0 and 1 mean that the whole report or ranking was printed, and the left-out tests
  // listed.
  claim if succeeds and result <= 1 {
    any herd.assemble(_, results, _) returned assembled {
      io.printed() == output_for(assembled.cows, results, options.rank).bytes
        and (result == 0) == assembled.left_out.is_empty()
        and list_problems(assembled.left_out, options) called
    }
  }

  today = local_date()
  var problems = List<Problem>()
  calvings = records.read_calvings(io.read_text(options.lactations.path()), today, edit problems)
  results = records.read_tests(io.read_text(options.tests.path()), today, edit problems)
  assembled = herd.assemble(calvings, results, edit problems)
  if not problems.is_empty() {
    problems.sort_by(problem => (Int(problem.source), problem.line))
    list_problems(problems, options)
    return complain(
      exit_bad_input,
      "no totals, because of {problems.size.with_noun("problem", "problems")}",
    )
  }

  output = output_for(assembled.cows, results, options.rank)
  io.with_stdout(add => add(output)) catch e {
    return complain(exit_output_lost, "the output is incomplete: {e}")
  }

  // These come last, so that a long report doesn't scroll them out of sight.
  list_problems(assembled.left_out, options)
  if assembled.left_out.is_empty() { 0 } else { exit_tests_left_out }
}

fn main() -> u8 {
  // Once the files are named, exit codes 0 and 1 come only from `run`, and mean what it claims.
  claim if result <= 1 and run called { run returned result }

  options = cli.read<Options>("lactation") catch e { return cli.report(e) }
  run(options) catch e { complain(exit_bad_input, "{e}") }
}
