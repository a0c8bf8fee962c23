import ./fixtures { lactation_with, test_days }
import ./lactation { TestDay }

// She's still milking, and the herd's curve is just large enough.
fn standing_with(tests: [TestDay]) -> Standing { of(lactation_with(tests), 5) }

test "a projection takes a test on day 60, no other mark, and 5 lactations in the curve" {
  expect standing_with(test_days([10, 30, 60])) == :projected
  expect standing_with(test_days([10, 30, 59])) == :unranked(:too_early)
  expect standing_with(test_days([30, 60])) == :unranked(:other_mark)
  expect standing_with(test_days([10, 30, 60], 200)) == :unranked(:other_mark)
  expect of(lactation_with(test_days([10, 30, 60]), dried_off: 70), 5) == :complete
  expect of(lactation_with(test_days([10, 30, 60])), 4) == :unranked(:small_curve)
}

test "a lactation with too few fat numbers isn't projected" {
  tests = test_days([10, 30], 20, each(4, none)) + test_days([60], 20, none)
  expect standing_with(tests) == :unranked(:other_mark)
}

test "a sharp drop is in the milk of her last two tests, blank or not, and needs no other mark" {
  well = test_days([10, 20, 30], 40)
  sick = test_days([60], 12, each(4, none))
  expect standing_with(well + sick) == :unranked(:sharp_drop)
  expect standing_with(test_days([10, 20, 30], 12) + test_days([40], 40, none) + sick)
    == :unranked(:sharp_drop)
  expect standing_with(test_days([10, 20], 40) + test_days([30], 18) + sick) == :projected
  expect standing_with(well + test_days([59], 12)) == :unranked(:too_early)
  expect standing_with(well + test_days([60], 0.5)) == :unranked(:other_mark)
  expect standing_with(test_days([30], 40) + sick) == :unranked(:other_mark)
  expect standing_with(sick) == :unranked(:other_mark)
}
