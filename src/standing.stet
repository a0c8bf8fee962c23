// Decides whether a cow is ranked on a lactation, and if she isn't, why not.
import ./lactation { Lactation }
import ./marks

const first_day_to_project_from = 60
pub const min_curve_size = 5

pub type Standing = complete | projected | unranked(Reason)

// Why a lactation that has a mark can't be projected. The first that applies is the one given.
pub type Reason =
  | other_mark   // UNFINISHED isn't its only mark.
  | too_early    // Its last test is before day 60.
  | sharp_drop   // Its last test, on which a forecast would rest, may be of a sick day.
  | small_curve  // The herd's curve has too few lactations.

// `curve_size` is the number of lactations in the herd's curve.
pub fn of(lactation: Lactation, curve_size: Size) -> Standing {
  spec found = marks.of(lactation)
  spec is_due = found == [:unfinished] and is_tested_from_day_60(lactation)
  claim (result == :complete) == found.is_empty()
  claim (result == :projected) == (is_due and not lost_over_a_third(lactation) and curve_size >= 5)
  claim if result is :unranked(reason) {
    match reason {
      :other_mark => found != [:unfinished]
      :too_early => found == [:unfinished] and not is_tested_from_day_60(lactation)
      :sharp_drop => is_due and lost_over_a_third(lactation)
      :small_curve => is_due and not lost_over_a_third(lactation) and curve_size < 5
    }
  }

  own_marks = marks.of(lactation)
  if own_marks.is_empty() { return :complete }
  if own_marks != [:unfinished] { return :unranked(:other_mark) }
  if is_too_early(lactation) { return :unranked(:too_early) }
  if has_sharp_drop(lactation) { return :unranked(:sharp_drop) }
  if curve_size < min_curve_size { return :unranked(:small_curve) }
  :projected
}

// An unfinished lactation's days are counted up to its last test.
fn is_too_early(lactation: Lactation) -> Bool {
  lactation.days_counted() is some(last_test_day) and last_test_day < first_day_to_project_from
}

fn has_sharp_drop(lactation: Lactation) -> Bool {
  [.., previous, last] = lactation.tests else return false
  last.milk * 3 < previous.milk * 2
}

spec fn is_tested_from_day_60(lactation: Lactation) -> Bool {
  any test in lactation.tests { test.date >= lactation.dates.calved + 59 }
}

spec fn lost_over_a_third(lactation: Lactation) -> Bool {
  milk = lactation.tests.map(test => test.milk.units)
  milk.size >= 2 and 3 * (milk[milk.size - 2] - milk[milk.size - 1]) > milk[milk.size - 2]
}
