// Lays out a ranking, with one row for each listed cow.
import unicode
import ./curve { cutoff_day }
import ./marks
import ./projection { min_curve_size }
import ./ranking { Entry, Place, Ranking, max_days_without_record }
import ./report { date_text, days_cell, status }
import ./rounding { kilograms }

const headings: List<Text> = [
  "Rank", "Cow", "Calved", "Days", "Tests", "Milk kg ", "Fat kg ", "Protein kg ", "% of herd",
  "Status",
]

// The tilde keeps a forecast from passing for a complete total.
fn total_cell(nanograms: Int, is_projected: Bool) -> Text {
  claim result.ends_with("~") == is_projected
  claim result[..result.size - 1] == "{kilograms(nanograms)}"

  tilde = if is_projected { "~" } else { " " }
  "{kilograms(nanograms)}{tilde}"
}

fn ranked_row(place: Place) -> List<Text> {
  spec entry = place.score.entry
  spec is_marked = not marks.of(entry.lactation).is_empty()
  claim result.size == 10 and result[0] == "{place.rank}" and result[1] == entry.name
  claim result[5] == total_cell(place.score.total(:milk).most, is_marked)
  claim result[6] == total_cell(place.score.total(:fat).most, is_marked)
  claim result[7] == total_cell(place.score.total(:protein).most, is_marked)

  // Only a lactation with no mark is called complete.
  claim if is_marked { result[9] == "PROJECTED" } else { result[9].starts_with("complete") }

  score = place.score
  lactation = score.entry.lactation
  [
    "{place.rank}",
    score.entry.name,
    date_text(lactation.dates.calved),
    days_cell(lactation),
    "{lactation.tests_counted()}",
    total_cell(score.milk.most, score.is_projected),
    total_cell(score.fat.most, score.is_projected),
    total_cell(score.protein.most, score.is_projected),
    "{place.percent}",
    if score.is_projected { "PROJECTED" } else { status(lactation, marks.of(lactation)) },
  ]
}

fn unranked_row(entry: Entry) -> List<Text> {
  claim result.size == 10 and result[0] == "-" and result[1] == entry.name
  claim result[5] == "- " and result[6] == "- " and result[7] == "- " and result[8] == "-"
  claim result[9].starts_with("not ranked: ")

  lactation = entry.lactation
  drop = if projection.has_sharp_drop(lactation) { ", SHARP DROP" } else { "" }
  [
    "-",
    entry.name,
    date_text(lactation.dates.calved),
    days_cell(lactation),
    "{lactation.tests_counted()}",
    "- ",
    "- ",
    "- ",
    "-",
    "not ranked: {status(lactation, marks.of(lactation))}{drop}",
  ]
}

fn footnotes(ranking: Ranking) -> Text {
  var lines = ""
  if ranking.ranked.any(place => place.score.is_projected) {
    lines += "~ A forecast to day {cutoff_day}, from her last test and the herd's curve.\n"
  }

  if ranking.unranked.any(entry => projection.has_sharp_drop(entry.lactation)) {
    lines += "SHARP DROP: her milk fell by over a third at her last test. Wait for the next.\n"
  }

  // Only the curve's size can keep a lactation that qualifies from being ranked.
  if ranking.unranked.any(entry => projection.qualifies(entry.lactation)) {
    lines += "Too few complete {cutoff_day}-day lactations to project from: "
      + "{ranking.curve_size} of {min_curve_size}.\n"
  }

  if ranking.cows_not_listed > 0 {
    lines += "Cows not listed, with no record for over {max_days_without_record} days: "
      + "{ranking.cows_not_listed}.\n"
  }

  if lines.is_empty() { "" } else { "\n{lines}" }
}

fn lined_up(rows: [List<Text>]) -> Text {
  unicode.format_table(rows, [:right, :left, :left, :right, :right, :right, :right, :right, :right])
}

fn table_rows(ranking: Ranking) -> List<List<Text>> {
  claim result.size == 1 + ranking.ranked.size + ranking.unranked.size
  claim every i, place in ranking.ranked { result[1 + i] == ranked_row(place) }
  claim every i, entry in ranking.unranked {
    result[1 + ranking.ranked.size + i] == unranked_row(entry)
  }

  [headings] + ranking.ranked.map(ranked_row) + ranking.unranked.map(unranked_row)
}

pub fn as_table(ranking: Ranking) -> Text {
  claim result.starts_with(lined_up(table_rows(ranking)))

  lined_up(table_rows(ranking)) + footnotes(ranking)
}
