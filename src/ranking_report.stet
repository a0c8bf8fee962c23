// Lays out a ranking, with one row for each listed cow.
import unicode
import ./curve { cutoff_day }
import ./marks
import ./projection { min_curve_size }
import ./ranking { Entry, Place, Ranking, max_days_without_record }
import ./report { date_text, days_cell, kilograms, status }

const headings: List<Text> = [
  "Rank", "Cow", "Calved", "Days", "Tests", "Milk kg ", "Fat kg ", "Protein kg ", "% of herd",
  "Status",
]

// The tilde keeps a forecast from passing for a complete total.
fn total_cell(nanograms: Int, is_projected: Bool) -> Text {
  tilde = if is_projected { "~" } else { " " }
  "{kilograms(nanograms)}{tilde}"
}

fn ranked_row(place: Place) -> List<Text> {
  score = place.score
  lactation = score.entry.lactation
  [
    "{place.rank}",
    score.entry.name,
    date_text(lactation.dates.calved),
    days_cell(lactation),
    "{lactation.tests_counted()}",
    total_cell(score.milk.most, score.is_projected),
    total_cell(score.fat.most, score.is_projected),
    total_cell(score.protein.most, score.is_projected),
    "{place.percent}",
    if score.is_projected { "PROJECTED" } else { status(lactation, marks.of(lactation)) },
  ]
}

fn unranked_row(entry: Entry) -> List<Text> {
  lactation = entry.lactation
  [
    "-",
    entry.name,
    date_text(lactation.dates.calved),
    days_cell(lactation),
    "{lactation.tests_counted()}",
    "- ",
    "- ",
    "- ",
    "-",
    "not ranked: {status(lactation, marks.of(lactation))}",
  ]
}

fn footnotes(ranking: Ranking) -> Text {
  var lines = ""
  if ranking.ranked.any(place => place.score.is_projected) {
    lines += "~ A forecast to day {cutoff_day}, from her last test and the herd's curve.\n"
  }

  // Only the curve's size can keep a lactation that qualifies from being ranked.
  if ranking.unranked.any(entry => projection.qualifies(entry.lactation)) {
    lines += "Too few complete {cutoff_day}-day lactations to project from: "
      + "{ranking.curve_size} of {min_curve_size}.\n"
  }

  if ranking.cows_not_listed > 0 {
    lines += "Cows not listed, with no record for over {max_days_without_record} days: "
      + "{ranking.cows_not_listed}.\n"
  }

  if lines.is_empty() { "" } else { "\n{lines}" }
}

pub fn as_table(ranking: Ranking) -> Text {
  unicode.format_table(
    [headings] + ranking.ranked.map(ranked_row) + ranking.unranked.map(unranked_row),
    [:right, :left, :left, :right, :right, :right, :right, :right, :right],
  ) + footnotes(ranking)
}
