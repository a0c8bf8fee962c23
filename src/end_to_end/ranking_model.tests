// A slow model of the ranking, in exact fractions. It calls none of the program's code.
import big { Integer }
import random
import time { Date }
import ./model { Case, Story, Summary, Visit }

// About half of these herds have enough lactations for a curve. Some have only round numbers, and
// some cows have a twin, so that there are ties.
pub fn random_herd(seed: u64, has_blanks: Bool) -> Case {
  var rng = random.new(seed), case = Case {}, stories = List<Story>()
  step = if rng.below(2) == 0 { 1 } else { 1000 }
  for cow in 0..rng.below(16) {
    if cow == 0 or rng.below(6) > 0 {
      stories = List.filled_by(rng.below(3), _ => random_story(edit rng, step, has_blanks, true))
      stories.push(random_story(edit rng, step, has_blanks, false))
    }

    // Her last record is near the newest, or else near the limit for being listed.
    var alone = Case {}
    alone.add_cow("cow", stories)
    days_ago = if rng.below(3) == 0 { 119 + rng.below(4) } else { rng.below(2) }
    first_eve = 10_000 - days_ago - (dates_in(alone.lactations + alone.tests).max() else 0)
    case.add_cow("cow{cow}", stories, first_eve)
  }

  rng.shuffle(edit case.tests)
  case
}

fn random_story(edit rng: random.Rng, step: Int, has_blanks: Bool, is_past: Bool) -> Story {
  count = if is_past { 8 + rng.below(4) } else { rng.below(10) }
  longest_gap = if is_past or rng.below(3) > 0 { 50 } else { 10 }
  percent_blank = if has_blanks and rng.below(if is_past { 3 } else { 1 }) == 0 { 15 } else { 0 }
  Story {
    visits: List.filled_by(count, _ => Visit {
      days_skipped: 14 + rng.below(longest_gap),
      milk: rng.below(50_000 / step) * step,
      fat: if rng.below(100) < percent_blank { none } else { rng.below(6000 / step) * step },
      protein: if rng.below(100) < percent_blank { none } else { rng.below(4000 / step) * step },
    }),
    days_after_last_visit: rng.below(75),
    is_dry_off_recorded: rng.below(10) < if is_past { 9 } else { 3 },
    dry_days: rng.below(60),
    is_tested_while_dry: rng.below(10) == 0,
    typing: if rng.below(8) == 0 { :careless } else { :careful },
  }
}

fn dates_in(rows: [Text]) -> List<Int> {
  rows.flat_map(
    row => row.split(',').filter_map(cell => Date.parse(cell).map(date => Int(date.day_number())))
  )
}

fn is_listed(name: Str, case: Case) -> Bool {
  newest = dates_in(case.tests).max() else return true
  own_rows = (case.lactations + case.tests).filter(row => row.starts_with("{name},"))
  not dates_in(own_rows).all(date => newest - date > 120)
}

data Fraction { top: Integer, bottom: Integer }

fn Fraction.new(top: Int, bottom: Int = 1) -> Fraction {
  Fraction { top: Integer.from_int(top), bottom: Integer.from_int(bottom) }
}

// Most terms share a denominator with the sum so far, which then needn't grow.
fn Fraction.plus(self, other: Fraction) -> Fraction {
  if @bottom.div_rem_floor(other.bottom) is some(division) and division.remainder.is_zero() {
    return Fraction { top: @top.add(other.top.mul(division.quotient)), bottom: @bottom }
  }

  Fraction {
    top: @top.mul(other.bottom).add(other.top.mul(@bottom)),
    bottom: @bottom.mul(other.bottom),
  }
}

fn Fraction.times(self, other: Fraction) -> Fraction {
  Fraction { top: @top.mul(other.top), bottom: @bottom.mul(other.bottom) }
}

fn Fraction.over(self, other: Fraction) -> Fraction {
  @times(Fraction { top: other.bottom, bottom: other.top })
}

fn Fraction.rounded(self) -> Int {
  @top.div_rounded(@bottom, :half_up)?.to_int() else panic("it fits")
}

fn sum_of(fractions: [Fraction]) -> Fraction {
  var sum = Fraction(0)
  for fraction in fractions { sum = sum.plus(fraction) }
  sum
}

// The weights are in hundred-millionths of a kilogram.
fn yield_on(summary: Summary, column: Int, day: Int) -> Fraction {
  days = summary.lines[column].days
  weights = summary.lines[column].weights
  before = days.find_last_where(each => each <= day) else 0
  after = days.find_where(each => each >= day) else (days.size - 1)
  if before == after { return Fraction(weights[before]) }
  Fraction(
    weights[before] * (days[after] - day) + weights[after] * (day - days[before]),
    days[after] - days[before],
  )
}

fn given(summaries: [Summary], column: Int, first_day: Int, last_day: Int) -> Fraction {
  var sum = Fraction(0)
  for summary in summaries {
    for day in first_day..=last_day { sum = sum.plus(yield_on(summary, column, day)) }
  }

  sum
}

fn total(summary: Summary, column: Int, curve: [Summary]) -> Fraction {
  day = summary.counted
  so_far = given([summary], column, 1, day)
  if is_complete(summary) { return so_far }
  ratio = given(curve, column, day + 1, 305).over(given(curve, column, day, day))
  so_far.plus(yield_on(summary, column, day).times(ratio))
}

fn tenths(total: Fraction) -> Int { total.over(Fraction(10_000_000)).rounded() }

fn is_complete(summary: Summary) -> Bool { summary.status.starts_with("complete") }

fn is_far_enough(summary: Summary) -> Bool {
  summary.status == "UNFINISHED" and summary.test_days.any(day => day >= 60)
}

fn dropped_sharply(summary: Summary) -> Bool {
  newest_first = summary.lines[0].weights.reversed()
  is_far_enough(summary) and newest_first[0] < (newest_first[1] * 2).ceil_div(3)
}

fn could_be_projected(summary: Summary) -> Bool {
  is_far_enough(summary) and not dropped_sharply(summary)
}

fn description(summary: Summary) -> Text {
  "{summary.name} {summary.words[1]} {summary.words[3]} {summary.words[4]}"
}

// Returns the words of each line below the headings. Column 0 is milk, 1 is fat and 2 is protein.
pub fn lines(case: Case, column: Int) -> List<Text> {
  var latest = Map<Text, Summary>()
  for summary in case.summaries { latest[summary.name] = summary }
  listed = latest.values().filter(each => is_listed(each.name, case))
  curve = case.summaries.filter(each => is_complete(each) and each.counted == 305)
  ranked =
    listed.filter(each => is_complete(each) or (could_be_projected(each) and curve.size >= 5))

  var rows = ranked_rows(ranked, column, curve), notes = List<Text>()
  for each in listed {
    if not ranked.has(each) {
      status = if dropped_sharply(each) { "UNFINISHED, SHARP DROP" } else { each.status }
      rows.push("- {description(each)} - - - - not ranked: {status}")
    }
  }

  if not ranked.all(is_complete) {
    notes.push("~ A forecast to day 305, from her last test and the herd's curve.")
  }

  if listed.any(dropped_sharply) {
    notes.push("SHARP DROP: her milk fell by over a third at her last test. Wait for the next.")
  }

  if curve.size < 5 and listed.any(could_be_projected) {
    notes.push("Too few complete 305-day lactations to project from: {curve.size} of 5.")
  }

  if listed.size < latest.size {
    notes.push("Cows not listed, with no record for over 120 days: {latest.size - listed.size}.")
  }

  if not notes.is_empty() { rows.push("") }
  rows + notes
}

fn ranked_rows(ranked: [Summary], column: Int, curve: [Summary]) -> List<Text> {
  chosen = ranked.map(each => total(each, column, curve))
  var rows = List<Text>()
  for rank in 1..=ranked.size {
    for i, summary in ranked {
      if chosen.count(other => tenths(other) > tenths(chosen[i])) != rank - 1 { continue }
      tilde = if is_complete(summary) { "" } else { "~" }
      figures = [0, 1, 2]
        .map(each => tenths(total(summary, each, curve)))
        .map(figure => "{figure / 10}.{figure % 10}{tilde}")
      percent = chosen[i].times(Fraction(100 * ranked.size)).over(sum_of(chosen)).rounded()
      status = if is_complete(summary) { summary.status } else { "PROJECTED" }
      rows.push("{rank} {description(summary)} {figures.join(" ")} {percent} {status}")
    }
  }

  rows
}
