// Lays out a ranking, with one row for each listed cow.
import unicode
import ./marks
import ./ranking { Entry, Place, Ranking, max_days_without_record }
import ./report { date_text, days_cell, status, total_cell }

const headings: List<Text> = [
  "Rank", "Cow", "Calved", "Days", "Tests", "Milk kg ", "Fat kg ", "Protein kg ", "% of herd",
  "Status",
]

fn ranked_row(place: Place) -> List<Text> {
  score = place.score
  lactation = score.entry.lactation
  [
    "{place.rank}",
    score.entry.name,
    date_text(lactation.dates.calved),
    days_cell(lactation),
    "{lactation.tests_counted()}",
    total_cell(score.milk.most, false),
    total_cell(score.fat.most, false),
    total_cell(score.protein.most, false),
    "{place.percent}",
    status(lactation, marks.of(lactation)),
  ]
}

fn unranked_row(entry: Entry) -> List<Text> {
  lactation = entry.lactation
  [
    "-",
    entry.name,
    date_text(lactation.dates.calved),
    days_cell(lactation),
    "{lactation.tests_counted()}",
    "- ",
    "- ",
    "- ",
    "-",
    "not ranked: {status(lactation, marks.of(lactation))}",
  ]
}

fn footnotes(ranking: Ranking) -> Text {
  var lines = ""
  if ranking.cows_not_listed > 0 {
    lines += "Cows not listed, with no record for over {max_days_without_record} days: "
      + "{ranking.cows_not_listed}.\n"
  }

  if lines.is_empty() { "" } else { "\n{lines}" }
}

pub fn as_table(ranking: Ranking) -> Text {
  unicode.format_table(
    [headings] + ranking.ranked.map(ranked_row) + ranking.unranked.map(unranked_row),
    [:right, :left, :left, :right, :right, :right, :right, :right, :right],
  ) + footnotes(ranking)
}
