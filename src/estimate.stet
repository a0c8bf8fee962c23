// Totals that are known to within the rounding of their daily yields.
import ./lactation { Component, Lactation }

// The total that exact fractions would give lies between these two, in nanograms. `most` is the one
// that's printed, as in the report.
pub data Estimate { least: Int, most: Int }

// Returns the report's total. Each of its days was rounded up by less than a nanogram.
pub fn so_far(lactation: Lactation, component: Component) -> Estimate {
  require lactation.is_tested_for(component)
  claim result.most == lactation.total(component)
  claim lactation.days_counted() is some(days) and result.least == result.most - days

  total = lactation.total(component) else never
  days = lactation.days_counted() else never
  Estimate { least: total - days, most: total }
}

// Returns this total as a whole percentage of the mean of `count` totals, given the least that they
// can add up to. Dividing the most by the least keeps an exact half from slipping under, so it goes
// up as it would by hand.
pub fn Estimate.percent_of_mean(self, least_sum: i128, count: Size) -> i128 {
  require least_sum > 0
  claim if @most >= 0 {
    (2 * result - 1) * least_sum <= 200 * @most * count < (2 * result + 1) * least_sum
  }

  (i128(@most) * count * 100).div_round(least_sum, :half_up) else never
}
