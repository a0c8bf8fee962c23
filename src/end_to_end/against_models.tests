// Whole reports and rankings of generated herds, compared with the slow models.
import random
import server/scenarios { run_command }
import ./helpers { with_rows }
import ./model { Case, Story }
import ./ranking_model
import ../lactation { Component }

type Life = List<Story> where it.size <= 4

fn compare_with_model(ann: [Story], bea: [Story], seed: u64) {
  var case = Case {}, rng = random.new(seed)
  case.add_cow("Ann", ann)
  case.add_cow("Bea", bea)
  rng.shuffle(edit case.tests)

  // One of Ann's rows has to stay first, since that's what puts her first in the report.
  rng.shuffle(edit case.lactations[..ann.size])
  rng.shuffle(edit case.lactations[min(ann.size, 1)..])
  with_rows(case.lactations.join("\n"), case.tests.join("\n"), () => {
    result = run_command("l t")
    (table, legend) = result.stdout.cut_text("\n\n")
    expect table.lines()[1..].map(line => line.words().list().join(" ")) == case.report
    for label in [
      "UNFINISHED", "NO DRY-OFF DATE", "UNTESTED", "BARELY TESTED", "MILK WHILE DRY",
      "UNLIKELY TEST", "MAY HAVE CALVED",
    ] {
      expect (legend else "").contains("\n{label}  ") == table.contains(label)
    }

    expect result.stderr.lines().size == case.tests_left_out
    expect result.exit_code == if case.tests_left_out == 0 { 0 } else { 1 }
  })
}

fn compare_ranking_with_model(case: Case, column: Component) {
  with_rows(case.lactations.join("\n"), case.tests.join("\n"), () => {
    lines = run_command("--rank {column.name} l t").stdout
      .lines()[1..]
      .map(line => line.words().list().join(" "))
    expect lines == ranking_model.lines(case, Int(column))
  })
}

test "the report matches the model" (ann: Life, bea: Life, seed: u64) with scenarios {
  compare_with_model(ann.map(model.without_blanks), bea.map(model.without_blanks), seed)
}

test "the report matches the model with spoiled samples" (ann: Life, bea: Life, seed: u64)
    with scenarios {
  compare_with_model(ann, bea, seed)
}

// Few drawn lactations get as far as day 305 without a long gap, so these have a head start.
test "the report matches the model around day 305" (ann: Life, bea: Life, seed: u64)
    with scenarios {
  compare_with_model(
    ann.map(model.without_blanks).map(model.from_day_300),
    bea.map(model.without_blanks).map(model.from_day_300),
    seed,
  )
}

test "the report matches the model with spoiled samples around day 305" (
  ann: Life,
  bea: Life,
  seed: u64,
) with scenarios {
  compare_with_model(ann.map(model.from_day_300), bea.map(model.from_day_300), seed)
}

test "the ranking matches the model" (seed: u64, column: Component) with scenarios {
  compare_ranking_with_model(ranking_model.random_herd(seed, false), column)
}

test "the ranking matches the model with spoiled samples" (seed: u64, column: Component)
    with scenarios {
  compare_ranking_with_model(ranking_model.random_herd(seed, true), column)
}
