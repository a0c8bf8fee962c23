// Ranks each cow's latest lactation against the rest of the herd's.
import ./estimate { Estimate }
import ./herd { Cow }
import ./lactation { Component, Lactation }
import ./marks
import ./projection { HerdCurve }
import ./records { TestResult }
import ./report { kilograms }

pub const max_days_without_record = 120

// A cow with her latest lactation.
pub data Entry { name: Text, lactation: Lactation }

// An entry with the totals that it's ranked on.
pub data Score {
  entry: Entry,
  is_projected: Bool,
  milk: Estimate,
  fat: Estimate,
  protein: Estimate,
}

pub fn Score.total(self, component: Component) -> Estimate {
  match component {
    :milk => @milk
    :fat => @fat
    :protein => @protein
  }
}

// The total as it's printed, in tenths of a kilogram. Cows that look level have to rank level.
fn Score.figure(self, component: Component) -> Int { kilograms(@total(component).most).units }

pub data Place { rank: Int, percent: i128, score: Score }

pub data Ranking {
  ranked: List<Place>,
  unranked: List<Entry>,
  curve_size: Int,
  cows_not_listed: Int,
}

// `results` is the whole tests file, with the tests that were left out of the lactations.
pub fn of(cows: [Cow], results: [TestResult], component: Component) -> Ranking {
  entries = listed(cows, results)
  herd_curve = HerdCurve(cows)
  Ranking {
    ranked: places(entries.filter_map(entry => score_of(entry, herd_curve)), component),
    unranked: entries.filter(entry => not is_ranked(entry.lactation, herd_curve)),
    curve_size: herd_curve.size,
    cows_not_listed: cows.size - entries.size,
  }
}

// Leaves out the cows that seem to have left the herd.
fn listed(cows: [Cow], results: [TestResult]) -> List<Entry> {
  newest = results.map(each => each.test.date).max() else return cows.map(latest_entry)
  since = newest - max_days_without_record
  tested = Set.of(results.filter(each => each.test.date >= since).map(each => copy each.cow))
  cows.filter(cow => tested.has(cow.name) or has_calved_or_dried_off(cow, since)).map(latest_entry)
}

fn has_calved_or_dried_off(cow: Cow, since: Int) -> Bool {
  cow.lactations.any(each => {
    each.dates.calved >= since or (each.dates.dried_off is some(last) and last >= since)
  })
}

fn latest_entry(cow: Cow) -> Entry {
  Entry { name: cow.name, lactation: cow.lactations.last() else panic("each cow has a calving") }
}

fn is_ranked(lactation: Lactation, herd_curve: HerdCurve) -> Bool {
  marks.of(lactation).is_empty() or herd_curve.can_project(lactation)
}

fn score_of(entry: Entry, herd_curve: HerdCurve) -> Score? {
  if not is_ranked(entry.lactation, herd_curve) { return none }
  Score {
    entry,
    is_projected: herd_curve.can_project(entry.lactation),
    milk: total_to_rank(entry.lactation, herd_curve, :milk),
    fat: total_to_rank(entry.lactation, herd_curve, :fat),
    protein: total_to_rank(entry.lactation, herd_curve, :protein),
  }
}

fn total_to_rank(lactation: Lactation, herd_curve: HerdCurve, component: Component) -> Estimate {
  require is_ranked(lactation, herd_curve)

  if herd_curve.can_project(lactation) { return herd_curve.project(lactation, component) }
  estimate.so_far(lactation, component)
}

// Cows with equal figures share a rank, and stay in the order that they came in.
fn places(scores: [Score], component: Component) -> List<Place> {
  least_sum = scores.sum(score => i128(score.total(component).least))
  in_order = scores.sorted_by(score => -score.figure(component))
  in_order.map(score => {
    ahead = in_order.partition_point(other => other.figure(component) > score.figure(component))
    percent = score.total(component).percent_of_mean(least_sum, scores.size)
    Place { rank: ahead + 1, percent, score }
  })
}
