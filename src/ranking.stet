// Ranks each cow's latest lactation against the rest of the herd's.
import ./estimate { Estimate }
import ./herd { Cow }
import ./lactation { Component, Lactation }
import ./marks
import ./records { TestResult }
import ./report { kilograms }

pub const max_days_without_record = 120

// A cow with her latest lactation.
pub data Entry { name: Text, lactation: Lactation }

// An entry with the totals that it's ranked on.
pub data Score { entry: Entry, milk: Estimate, fat: Estimate, protein: Estimate }

pub fn Score.total(self, component: Component) -> Estimate {
  match component {
    :milk => @milk
    :fat => @fat
    :protein => @protein
  }
}

// The total as it's printed, in tenths of a kilogram. Cows that look level have to rank level.
fn Score.figure(self, component: Component) -> Int { kilograms(@total(component).most).units }

pub data Place { rank: Int, percent: i128, score: Score }

pub data Ranking { ranked: List<Place>, unranked: List<Entry>, cows_not_listed: Int }

// `results` is the whole tests file, with the tests that were left out of the lactations.
pub fn of(cows: [Cow], results: [TestResult], component: Component) -> Ranking {
  entries = listed(cows, results)
  Ranking {
    ranked: places(entries.filter_map(score_of), component),
    unranked: entries.filter(entry => not is_ranked(entry.lactation)),
    cows_not_listed: cows.size - entries.size,
  }
}

// Leaves out the cows that seem to have left the herd.
fn listed(cows: [Cow], results: [TestResult]) -> List<Entry> {
  newest = results.map(each => each.test.date).max() else return cows.map(latest_entry)
  since = newest - max_days_without_record
  tested = Set.of(results.filter(each => each.test.date >= since).map(each => copy each.cow))
  cows.filter(cow => tested.has(cow.name) or has_calved_or_dried_off(cow, since)).map(latest_entry)
}

fn has_calved_or_dried_off(cow: Cow, since: Int) -> Bool {
  cow.lactations.any(each => {
    each.dates.calved >= since or (each.dates.dried_off is some(last) and last >= since)
  })
}

fn latest_entry(cow: Cow) -> Entry {
  Entry { name: cow.name, lactation: cow.lactations.last() else panic("each cow has a calving") }
}

fn is_ranked(lactation: Lactation) -> Bool { marks.of(lactation).is_empty() }

fn score_of(entry: Entry) -> Score? {
  if not is_ranked(entry.lactation) { return none }
  Score {
    entry,
    milk: estimate.so_far(entry.lactation, :milk),
    fat: estimate.so_far(entry.lactation, :fat),
    protein: estimate.so_far(entry.lactation, :protein),
  }
}

// Cows with equal figures share a rank, and stay in the order that they came in.
fn places(scores: [Score], component: Component) -> List<Place> {
  least_sum = scores.sum(score => i128(score.total(component).least))
  in_order = scores.sorted_by(score => -score.figure(component))
  in_order.map(score => {
    ahead = in_order.partition_point(other => other.figure(component) > score.figure(component))
    percent = score.total(component).percent_of_mean(least_sum, scores.size)
    Place { rank: ahead + 1, percent, score }
  })
}
