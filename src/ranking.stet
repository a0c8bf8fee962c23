// Ranks each cow's latest lactation against the rest of the herd's.
import ./estimate { Estimate }
import ./herd { Cow }
import ./lactation { Component, Lactation }
import ./marks
import ./projection { HerdCurve }
import ./records { TestResult }
import ./rounding { kilograms }
import ./standing { Reason }

pub const max_days_without_record = 120

// A cow with her latest lactation.
pub data Entry { name: Text, lactation: Lactation }

// An entry with the totals that it's ranked on.
pub type Score {
  pub readonly entry: Entry,
  pub readonly is_projected: Bool,
  pub readonly milk: Estimate,
  pub readonly fat: Estimate,
  pub readonly protein: Estimate,
}
  // A cow is ranked only on a complete total, or on a projection that's known to be one.
  claim marks.of(@entry.lactation) == if @is_projected { [:unfinished] } else { [] }
  claim is_fair(@milk, @entry.lactation.total(:milk), @is_projected)
    and is_fair(@fat, @entry.lactation.total(:fat), @is_projected)
    and is_fair(@protein, @entry.lactation.total(:protein), @is_projected)

  // No cow is ranked on a projection from a sharp drop.
  claim if @is_projected { keeps_two_thirds(@entry.lactation) }

// Whether her last test has at least two thirds of the milk of the one before it.
spec fn keeps_two_thirds(lactation: Lactation) -> Bool {
  tests = lactation.tests
  tests.size >= 2 and 3 * tests[tests.size - 1].milk.units >= 2 * tests[tests.size - 2].milk.units
}

// Only a projection differs from what she has given, and it's never less.
spec fn is_fair(total: Estimate, given: Int?, is_projected: Bool) -> Bool {
  given is some(nanograms)
    and if is_projected { total.most >= nanograms } else { total.most == nanograms }
}

pub fn Score.total(self, component: Component) -> Estimate {
  claim is_fair(result, @entry.lactation.total(component), @is_projected)

  match component {
    :milk => @milk
    :fat => @fat
    :protein => @protein
  }
}

spec fn tenths(score: Score, component: Component) -> Int {
  (score.total(component).most + 50_000_000_000).floor_div(100_000_000_000)
}

// The total as it's printed, in tenths of a kilogram. Cows that look level have to rank level.
fn Score.figure(self, component: Component) -> Int {
  claim result == tenths(self, component)

  kilograms(@total(component).most).units
}

pub data Place { rank: Int, percent: i128, score: Score }
pub data Unranked { entry: Entry, reason: Reason }

pub data Ranking {
  ranked: List<Place>,
  unranked: List<Unranked>,
  curve_size: Int,
  cows_not_listed: Int,
}

// Whether each entry is ranked if it can be, and is otherwise among the unranked, in order.
spec fn is_ranking_of(
  ranking: Ranking,
  entries: [Entry],
  herd_curve: HerdCurve,
  component: Component,
) -> Bool {
  are_places_of(ranking.ranked, entries.filter_map(each => score_of(each, herd_curve)), component)
    and are_unranked_of(ranking.unranked, entries, herd_curve.size)
}

// `results` is the whole tests file, with the tests that were left out of the lactations.
pub fn of(cows: [Cow], results: [TestResult], component: Component) -> Ranking {
  claim is_ranking_of(result, listed(cows, results), HerdCurve(cows), component)

  entries = listed(cows, results)
  herd_curve = HerdCurve(cows)
  Ranking {
    ranked: places(entries.filter_map(entry => score_of(entry, herd_curve)), component),
    unranked: unranked_cows(entries, herd_curve.size),
    curve_size: herd_curve.size,
    cows_not_listed: cows.size - entries.size,
  }
}

// Whether no test in the file is over 120 days after this date.
spec fn is_recent(date: Int, results: [TestResult]) -> Bool {
  every each in results { each.test.date - date <= 120 }
}

spec fn has_recent_record(cow: Cow, results: [TestResult]) -> Bool {
  (any each in results { each.cow == cow.name and is_recent(each.test.date, results) })
    or any each in cow.lactations {
      is_recent(each.dates.calved, results)
        or (each.dates.dried_off is some(last) and is_recent(last, results))
    }
}

// Leaves out the cows that seem to have left the herd.
fn listed(cows: [Cow], results: [TestResult]) -> List<Entry> {
  claim result
    == cows.filter(cow => results.is_empty() or has_recent_record(cow, results)).map(latest_entry)

  newest = results.map(each => each.test.date).max() else return cows.map(latest_entry)
  since = newest - max_days_without_record

  // A date within 120 days of the newest test is within 120 days of every test, or after it.
  prove every date: Int { is_recent(date, results) == (date >= since) }
  tested = Set.of(results.filter(each => each.test.date >= since).map(each => copy each.cow))
  prove every cow in cows {
    tested.has(cow.name) == any each in results { each.cow == cow.name and each.test.date >= since }
  }

  prove every cow in cows {
    has_recent_record(cow, results) == (tested.has(cow.name) or has_calved_or_dried_off(cow, since))
  }

  cows.filter(cow => tested.has(cow.name) or has_calved_or_dried_off(cow, since)).map(latest_entry)
}

fn has_calved_or_dried_off(cow: Cow, since: Int) -> Bool {
  cow.lactations.any(each => {
    each.dates.calved >= since or (each.dates.dried_off is some(last) and last >= since)
  })
}

fn latest_entry(cow: Cow) -> Entry {
  claim result.name == cow.name and cow.lactations.has(result.lactation)
  claim every each in cow.lactations { each.dates.calved <= result.lactation.dates.calved }

  Entry { name: cow.name, lactation: cow.lactations.last() else never }
}

// Whether these are just the entries that can't be ranked, in order, each with her own reason.
spec fn are_unranked_of(cows: [Unranked], entries: [Entry], curve_size: Size) -> Bool {
  cows.map(cow => cow.entry)
      == entries.filter(each => standing.of(each.lactation, curve_size) is :unranked(_))
    and every cow in cows {
      standing.of(cow.entry.lactation, curve_size) == :unranked(cow.reason)
    }
}

fn unranked_cows(entries: [Entry], curve_size: Size) -> List<Unranked> {
  claim are_unranked_of(result, entries, curve_size)

  var cows = List<Unranked>()
  for entry in entries {
    if standing.of(entry.lactation, curve_size) is :unranked(reason) {
      cows.push(Unranked { entry, reason })
    }
  }

  cows
}

fn score_of(entry: Entry, herd_curve: HerdCurve) -> Score? {
  claim (result is none) == (standing.of(entry.lactation, herd_curve.size) is :unranked(_))
  claim if result is some(score) { score.entry == entry }
  claim if result is some(score) and score.is_projected {
    every component: Component {
      score.total(component) == herd_curve.project(entry.lactation, component)
    }
  }

  lactation = entry.lactation
  match standing.of(lactation, herd_curve.size) {
    :complete => Score {
      entry,
      is_projected: false,
      milk: estimate.so_far(lactation, :milk),
      fat: estimate.so_far(lactation, :fat),
      protein: estimate.so_far(lactation, :protein),
    }
    :projected => Score {
      entry,
      is_projected: true,
      milk: herd_curve.project(lactation, :milk),
      fat: herd_curve.project(lactation, :fat),
      protein: herd_curve.project(lactation, :protein),
    }
    :unranked(_) => none
  }
}

spec fn is_descending(scores: [Score], component: Component) -> Bool {
  every j, later in scores {
    every i in 0..j { tenths(scores[i], component) >= tenths(later, component) }
  }
}

// Whether the places have just these scores, highest first. Equal figures share a rank, and stay in
// the order that they came in.
spec fn are_places_of(places: [Place], scores: [Score], component: Component) -> Bool {
  in_order = places.map(place => place.score)
  keeps_ties(in_order, scores, (a, b) => tenths(a, component) > tenths(b, component))
    and is_descending(in_order, component)
    and every place in places {
      place.rank
        == 1 + scores.count(other => tenths(other, component) > tenths(place.score, component))
    }
}

fn places(scores: [Score], component: Component) -> List<Place> {
  claim are_places_of(result, scores, component)

  least_sum = scores.sum(score => i128(score.total(component).least))
  in_order = highest_first(scores, component)
  var found = List<Place>()
  for i, score in in_order {
    invariant identical(found.map(place => place.score), in_order[..i])

    ahead = count_above(in_order, score.figure(component), component)
    prove ahead == scores.count(other => tenths(other, component) > tenths(score, component))
    percent = score.total(component).percent_of_mean(least_sum, scores.size)
    found.push(Place { rank: ahead + 1, percent, score })
  }

  found
}

fn highest_first(scores: [Score], component: Component) -> List<Score> {
  claim keeps_ties(result, scores, (a, b) => tenths(a, component) > tenths(b, component))
  claim is_descending(result, component)

  scores.sorted_by(score => -score.figure(component))
}

fn count_above(in_order: [Score], figure: Int, component: Component) -> Int {
  proved require is_descending(in_order, component)
  claim result == in_order.count(score => tenths(score, component) > figure)

  ahead = in_order.partition_point(score => score.figure(component) > figure)
  prove every score in in_order[..ahead] { tenths(score, component) > figure }
  prove every score in in_order[ahead..] { tenths(score, component) <= figure }
  ahead
}
