import time { DayNumber }
import ./fixtures { lactation_with, test_day, test_days }

// She has a sound test on each of these days, apart from `no_milk_on`.
fn marks_for(
  days: [DayNumber],
  dried_off: DayNumber? = none,
  next_calving: DayNumber? = none,
  no_milk_on: DayNumber? = none,
) -> List<Mark> {
  tests = days.map(date => test_day(date, if date == no_milk_on { 0 } else { 20 }))
  of(lactation_with(tests, dried_off, next_calving))
}

// These follow sound tests on days 50, 110, 170, 230 and 290, and she's dried off on day 400.
fn marks_with(late: [TestDay]) -> List<Mark> {
  of(lactation_with(test_days([50, 110, 170, 230, 290]) + late, dried_off: 400))
}

// She has a good sample on each of these days. She's weighed every 10 days as well, with fat,
// protein or both left blank.
fn marks_for_samples(
  days: [DayNumber],
  dried_off: DayNumber?,
  last_weighed: DayNumber,
  blanks: (Percent?, Percent?),
) -> List<Mark> {
  var tests = test_days(days)
  for date in 10..=last_weighed by 10 {
    if not days.has(date) { tests.push(test_day(date, 20, blanks.0, blanks.1)) }
  }

  of(lactation_with(tests, dried_off))
}

test "a lactation is finished by dry-off, or by a test on day 305 or later" {
  expect marks_for([30, 90, 150, 210, 270, 304]) == [:unfinished]
  expect marks_for([30, 90, 150, 210, 270, each(305, 306)], next_calving: each(none, 400)) == []
  expect marks_for([30, 90, 150], dried_off: 160) == []
}

test "a cow that calved again with no dry-off date has a partial total" {
  expect marks_for([30, 90, 150], next_calving: 400) == [:no_dry_off]
}

test "a lactation needs three tests" {
  expect marks_for([], dried_off: 60) == [:untested]
  expect marks_for([]) == [:unfinished, :untested]
  expect marks_for([20, 50]) == [:unfinished, :barely_tested]
  expect marks_for([20, 50], dried_off: 60) == [:barely_tested]
  expect marks_for([20, 50, 60], dried_off: 60) == []
  expect marks_for([310, 340, 370]) == [:barely_tested]
}

test "70 days without a test pass and 71 don't, at the start, in the middle and at the end" {
  expect marks_for([71, 80, 90], dried_off: 90) == []
  expect marks_for([72, 80, 90], dried_off: 90) == [:barely_tested]
  expect marks_for([10, 81, 90], dried_off: 90) == []
  expect marks_for([10, 82, 90], dried_off: 90) == [:barely_tested]
  expect marks_for([10, 20, 30], dried_off: 100) == []
  expect marks_for([10, 20, 30], dried_off: 101) == [:barely_tested]
}

test "a gap after day 305 matters only if its line reaches back into the total" {
  expect marks_for([30, 90, 150, 210, 270, 304, 400]) == [:barely_tested, :may_have_calved]
  expect marks_for([30, 90, 150, 210, 270, 305, 400]) == []
  expect marks_for([30, 90, 150, 210, 270], dried_off: 500) == []
}

test "70 days without a test pass and 71 don't, across day 305 and up to it" {
  expect marks_for([30, 90, 150, 210, 270, 304, 375]) == [:may_have_calved]
  expect marks_for([30, 90, 150, 210, 270, 304, 376]) == [:barely_tested, :may_have_calved]
  expect marks_for([30, 90, 150, 210, 270, 304, 375], dried_off: 500) == []
  expect marks_for([30, 90, 150, 210, 270, 304, 376], dried_off: 500) == [:barely_tested]
  expect marks_for([30, 90, 150, 210, 235], dried_off: 500) == []
  expect marks_for([30, 90, 150, 210, 234], dried_off: 500) == [:barely_tested]
}

test "milk in the dry period casts doubt on the dry-off date" {
  expect marks_for([10, 20, 30, 41], dried_off: 40) == [:milk_while_dry]
  expect marks_for([10, 20, 30, 41], dried_off: 40, no_milk_on: 41) == []
  expect marks_for([10, 20, 30, 100], dried_off: 40, next_calving: 100) == []
}

test "an unlikely test counts through the first one on day 305 or later" {
  early: List<DayNumber> = [30, 90, 150, 210, 270]
  expect marks_for(early, dried_off: 280, no_milk_on: each(30, 150, 270)) == [:unlikely_test]
  expect marks_for(early + [304, 306, 307], no_milk_on: each(304, 306)) == [:unlikely_test]
  expect marks_for(early + [304, 306, 307], no_milk_on: 307) == []
  expect marks_for(early + [305, 306], no_milk_on: 305) == [:unlikely_test]
  expect marks_for(early + [305, 306], no_milk_on: 306) == []
  expect marks_for([310, 340], no_milk_on: 310) == [:barely_tested, :unlikely_test]
  expect marks_for([310, 340], no_milk_on: 340) == [:barely_tested]
}

test "an unlikely test in her next lactation doesn't count in this one" {
  expect marks_for([10, 20, 30, 100], dried_off: 40, next_calving: 100, no_milk_on: 100) == []
}

test "39 days without a test at day 305 pass and 40 don't, wherever they begin" {
  last: DayNumber = each(265, 280, 304)
  days: List<DayNumber> = [30, 90, 150, 210, 240, last]
  expect marks_for(days + [last + 40]) == []
  expect marks_for(days + [last + 41]) == [:may_have_calved]
  expect marks_for(days + [last + 41], dried_off: 400) == []
  expect marks_for(days + [last + 41], next_calving: 400) == []
}

test "a gap that's over before day 305 isn't taken for a dry period" {
  expect marks_for([30, 90, 150, 210, 240, 304, 305]) == []
}

test "a blank isn't unlikely, but the numbers beside it can be" {
  date: DayNumber = each(300, 305, 310)
  expect marks_with([test_day(date, 20, none, none)]) == []
  expect marks_with([test_day(date, each(0, 200), none, none)]) == [:unlikely_test]
  expect marks_with([test_day(date, 20, 0, none)]) == [:unlikely_test]
  expect marks_with([test_day(date, 20, none, 0)]) == [:unlikely_test]
}

test "past a blank at day 305, just the numbers that its line reaches are checked" {
  no_fat = test_day(each(305, 310), 20, none, 3)
  expect marks_with([no_fat, test_day(340, 20, 40, 3)]) == [:unlikely_test]
  expect marks_with([no_fat, test_day(340, 200, 4, 3)]) == [:unlikely_test]
  expect marks_with([no_fat, test_day(340, 20, 4, 30)]) == []
  expect marks_with([no_fat, test_day(320, 200, none, 30), test_day(340, 20, 4, 3)]) == []
  expect marks_with([no_fat, test_day(320, 20, 4, 3), test_day(340, 200, 40, 30)]) == []

  no_protein = test_day(no_fat.date, 20, 4, none)
  expect marks_with([no_protein, test_day(340, 20, 4, 30)]) == [:unlikely_test]
  expect marks_with([no_protein, test_day(340, 20, 40, 3)]) == []
}

test "fat and protein each need three numbers, and no long gap, however often she's weighed" {
  blanks: (Percent?, Percent?) = each((none, 3), (4, none), (none, none))
  expect marks_for_samples([], 60, 60, blanks) == [:barely_tested]
  expect marks_for_samples([20, 50], 60, 60, blanks) == [:barely_tested]
  expect marks_for_samples([20, 40, 50], 60, 60, blanks) == []
  expect marks_for_samples([71, 80, 90], 90, 90, blanks) == []
  expect marks_for_samples([72, 80, 90], 90, 90, blanks) == [:barely_tested]
  expect marks_for_samples([10, 81, 90], 90, 90, blanks) == []
  expect marks_for_samples([10, 82, 90], 90, 90, blanks) == [:barely_tested]
  expect marks_for_samples([10, 20, 30], none, 100, blanks) == [:unfinished]
  expect marks_for_samples([10, 20, 29], none, 100, blanks) == [:unfinished, :barely_tested]

  early: List<DayNumber> = [30, 90, 150, 210]
  expect marks_for_samples(early + [235], none, 400, blanks) == []
  expect marks_for_samples(early + [234], none, 400, blanks) == [:barely_tested]
  expect marks_for_samples(early + [270, 341], none, 400, blanks) == []
  expect marks_for_samples(early + [270, 342], none, 400, blanks) == [:barely_tested]
}
