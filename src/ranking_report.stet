// Lays out a ranking, with one row for each listed cow.
import unicode
import ./cells { Sign, total_headings }
import ./curve { cutoff_day }
import ./marks
import ./ranking { Entry, Place, Ranking, Unranked, max_days_without_record }
import ./standing { min_curve_size }

const headings: List<Text> =
  ["Rank", "Cow", "Calved", "Days", "Tests"] + total_headings + ["% of herd", "Status"]

// A cow with no place has a dash for her rank, her totals and her percentage.
fn table_row(entry: Entry, place: read Place?, take status: Text) -> List<Text> {
  sign: Sign = if place?.score.is_projected else false { :projected } else { :plain }
  [
    place.map(each => "{each.rank}") else "-",
    entry.name,
    cells.calved(entry.lactation),
    cells.days(entry.lactation),
    cells.tests(entry.lactation),
    cells.total(place?.score.milk.most, sign),
    cells.total(place?.score.fat.most, sign),
    cells.total(place?.score.protein.most, sign),
    place.map(each => "{each.percent}") else "-",
    status,
  ]
}

fn ranked_row(place: Place) -> List<Text> {
  spec entry = place.score.entry
  spec is_marked = not marks.of(entry.lactation).is_empty()
  spec due = if is_marked { Sign.projected } else { Sign.plain }
  claim result.size == 10 and result[0] == "{place.rank}" and result[1] == entry.name
  claim result[5] == cells.total(place.score.total(:milk).most, due)
  claim result[6] == cells.total(place.score.total(:fat).most, due)
  claim result[7] == cells.total(place.score.total(:protein).most, due)

  // Only a lactation with no mark is called complete.
  claim if is_marked { result[9] == "PROJECTED" } else { result[9].starts_with("complete") }

  score = place.score
  status = if score.is_projected { "PROJECTED" } else { status_in_report(score.entry) }
  table_row(score.entry, place, status)
}

fn unranked_row(cow: Unranked) -> List<Text> {
  claim result.size == 10 and result[0] == "-" and result[1] == cow.entry.name
  claim result[5] == "- " and result[6] == "- " and result[7] == "- " and result[8] == "-"
  claim result[9].starts_with("not ranked: ")

  table_row(cow.entry, none, "not ranked: {why_unranked(cow)}")
}

fn why_unranked(cow: Unranked) -> Text {
  match cow.reason {
    :sharp_drop => "UNFINISHED, SHARP DROP"
    :other_mark | :too_early | :small_curve => status_in_report(cow.entry)
  }
}

fn status_in_report(entry: Entry) -> Text {
  cells.status(entry.lactation, marks.of(entry.lactation))
}

fn footnotes(ranking: Ranking) -> Text {
  var lines = ""
  if ranking.ranked.any(place => place.score.is_projected) {
    lines += "~ A forecast to day {cutoff_day}, from her last test and the herd's curve.\n"
  }

  if ranking.unranked.any(cow => cow.reason is :sharp_drop) {
    lines += "SHARP DROP: her milk fell by over a third at her last test. Wait for the next.\n"
  }

  if ranking.unranked.any(cow => cow.reason is :small_curve) {
    lines += "Too few complete {cutoff_day}-day lactations to project from: "
      + "{ranking.curve_size} of {min_curve_size}.\n"
  }

  if ranking.cows_not_listed > 0 {
    lines += "Cows not listed, with no record for over {max_days_without_record} days: "
      + "{ranking.cows_not_listed}.\n"
  }

  if lines.is_empty() { "" } else { "\n{lines}" }
}

fn lined_up(rows: [List<Text>]) -> Text {
  unicode.format_table(rows, [:right, :left, :left, :right, :right, :right, :right, :right, :right])
}

fn table_rows(ranking: Ranking) -> List<List<Text>> {
  claim result.size == 1 + ranking.ranked.size + ranking.unranked.size
  claim every i, place in ranking.ranked { result[1 + i] == ranked_row(place) }
  claim every i, cow in ranking.unranked {
    result[1 + ranking.ranked.size + i] == unranked_row(cow)
  }

  [headings] + ranking.ranked.map(ranked_row) + ranking.unranked.map(unranked_row)
}

pub fn as_table(ranking: Ranking) -> Text {
  claim result.starts_with(lined_up(table_rows(ranking)))

  lined_up(table_rows(ranking)) + footnotes(ranking)
}
