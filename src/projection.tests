import time { DayNumber }
import ./fixtures { kilogram, lactation_with, test_days }
import ./lactation { TestDay }
import ./records { Calving, Problem, TestResult }

// She calves on date 1, as in `lactation_with`.
fn cow_with(tests: [TestDay], dried_off: DayNumber? = none) -> Cow {
  var problems = List<Problem>()
  calving = Calving { line: 1, cow: "Ann", calved: 1, dried_off }
  results = tests.map(test => TestResult { line: 1, cow: "Ann", test })
  herd.assemble([calving], results, edit problems).cows[0]
}

// From day 101 on, she gives half the milk and the same weight of fat.
fn halving_cow() -> Cow {
  cow_with(test_days([50, 100]) + test_days([101, 170, 240, 305], 10, 8), 305)
}

fn halving_curve() -> HerdCurve { HerdCurve(List.filled(5, halving_cow())) }

fn Estimate.is_close_around(self, nanograms: Int) -> Bool {
  @least <= nanograms <= @most and @most - @least < 10_000
}

test "each of milk, fat and protein follows its own curve" {
  herd_curve = halving_curve()
  lactation = lactation_with(test_days([20, 50, 80], 30))
  expect herd_curve.project(lactation, :milk).is_close_around((100 * 30 + 205 * 15) * kilogram)
  expect herd_curve.project(lactation, :fat).is_close_around(366 * kilogram)
  expect herd_curve.project(lactation, :protein).is_close_around(18_225 * kilogram / 100)
}

test "the curve adds up weights, so a heavier milker counts for more" {
  herd_curve = HerdCurve(
    List.filled(4, halving_cow()) + [cow_with(test_days([61, 122, 183, 244, 305], 80), 305)]
  )
  expect herd_curve.project(lactation_with(test_days([20, 50, 100])), :milk)
    .is_close_around((100 * 20 + 205 * 15) * kilogram)
}

test "a test on day 304 leaves one day to forecast" {
  lactation = lactation_with(test_days([61, 122, 183, 244, 304]))
  expect halving_curve().project(lactation, :milk).is_close_around(305 * 20 * kilogram)
}

test "only unmarked lactations with all 305 days shape the curve" {
  days: List<DayNumber> = [61, 122, 183, 244, 280]
  expect HerdCurve([cow_with(test_days(days), 305), cow_with(test_days(days + [310]))]).size == 2
  expect HerdCurve([
    cow_with(test_days(days), 304),
    cow_with(test_days(days)),
    cow_with(test_days(days + [330])),
    cow_with(test_days(days, 200), 305),
    cow_with(test_days(days[1..]), 305),
    cow_with(test_days(days + [306]), 305),
    cow_with([], 305),
  ]).size == 0
}

test "a lactation with too few fat numbers doesn't shape the curve" {
  expect HerdCurve([cow_with(test_days([61, 122, 183, 244, 305], 20, none), 305)]).size == 0
}

test "the steepest curve and the heaviest test fit, in a large herd" {
  rising = cow_with(test_days([60], 1, 1) + test_days([61, 122, 183, 244, 305], 100, 15), 305)
  herd_curve = HerdCurve(List.filled(1000, rising))
  fat = herd_curve.project(lactation_with(test_days([10, 30, 60], 100, 15)), :fat)
  exact = (60 + 245 * 1500) * 15 * kilogram
  expect fat.least <= exact <= fat.most < exact + kilogram / 1000
}

test "a last test with a blank is projected from its own day, at her line's weight" {
  herd_curve = HerdCurve(
    List.filled(5, cow_with(test_days([50, 100]) + test_days([101, 170, 240, 305], 10), 305))
  )
  lactation = lactation_with(test_days([20, 50, 80], 25) + test_days([101], 25, none))
  expect herd_curve.project(lactation, :fat).is_close_around(305 * kilogram)

  // Her fat stays at 1 kg a day, though her milk has doubled.
  doubled = lactation_with(test_days([20, 50, 100], 25) + test_days([101], 50, none))
  expect herd_curve.project(doubled, :milk).is_close_around((100 * 25 + 205 * 50) * kilogram)
  expect herd_curve.project(doubled, :fat).is_close_around(305 * kilogram)
}
