// One lactation: which tests belong to it, which of its days are counted, and its totals.
import time { DayNumber }
import ./curve { CountedDay, Curve, Day, Nanograms, Point, cutoff_day }

must not panic

// No cow comes near this limit, which keeps the exact arithmetic in range.
pub type Kilograms = Decimal(3) where 0 <= it <= 1000
pub type Percent = Decimal(3) where 0 <= it <= 100

pub type Component = milk | fat | protein

// Fat or protein is none where it was left blank, because the sample was spoiled.
pub data TestDay { date: DayNumber, milk: Kilograms, fat: Percent?, protein: Percent? }

pub fn TestDay.has(self, component: Component) -> Bool {
  // Only a blank is passed over, so 0 is still a number.
  claim result
    or (component is :fat and @fat is none)
    or (component is :protein and @protein is none)

  match component {
    :milk => true
    :fat => @fat is not none
    :protein => @protein is not none
  }
}

// A blank has no weight, not even 0.
pub fn TestDay.weight(self, component: Component) -> Nanograms {
  proved require @has(component)
  claim if component is :milk { result == @milk.units * 1_000_000_000 }
  claim if component is :fat {
    @fat is some(fat) and result * 100_000 == @weight_of_milk() * fat.units
  }

  claim if component is :protein {
    @protein is some(protein) and result * 100_000 == @weight_of_milk() * protein.units
  }

  // A unit of milk is a gram, and a thousandth of a percent of that is 10,000 nanograms.
  match component {
    :milk => @milk.units * 1_000_000_000
    :fat => @milk.units * (@fat else never).units * 10_000
    :protein => @milk.units * (@protein else never).units * 10_000
  }
}

spec fn TestDay.weight_of_milk(self) -> Int { @milk.units * 1_000_000_000 }

pub spec fn is_in_date_order(tests: [TestDay]) -> Bool {
  every j in 0..tests.size {
    every i in 0..j { tests[i].date < tests[j].date }
  }
}

pub data Dates { calved: DayNumber, dried_off: DayNumber?, next_calving: DayNumber? }

// Whether the date is from this calving up to her next one, which takes in the dry period.
pub fn Dates.covers(self, date: DayNumber) -> Bool {
  @calved <= date and not (@next_calving is some(next) and next <= date)
}

// The dry-off date is the last day that she's milked.
pub fn Dates.is_milked_on(self, date: DayNumber) -> Bool {
  claim result
    == (@calved <= date <= (@dried_off else date) and date < (@next_calving else (date + 1)))

  @covers(date) and not (@dried_off is some(last) and last < date)
}

pub fn Dates.is_dry_on(self, date: DayNumber) -> Bool {
  claim result
    == ((@dried_off else date) < date and @calved <= date < (@next_calving else (date + 1)))

  @covers(date) and not @is_milked_on(date)
}

const max_days_before_calving = 40

fn Dates.is_shortly_before_calving(self, date: DayNumber) -> Bool {
  1 <= @calved - date <= max_days_before_calving
}

// What came before a calving.
pub type History = first_calving | after(Dates)

// Whether the records say that she gave no milk on this date, which is before that calving.
fn History.rules_out_milk_on(self, date: DayNumber) -> Bool {
  match self {
    :first_calving => true
    :after(previous) => previous.is_dry_on(date)
  }
}

// Milk in the dry period suggests that the dry-off date is too early. Milk shortly before the
// calving, when there should have been none, suggests that the calving date is too late.
fn Dates.is_doubted_by_milk_on(self, date: DayNumber, history: History) -> Bool {
  @is_dry_on(date) or (@is_shortly_before_calving(date) and history.rules_out_milk_on(date))
}

pub type Lactation {
  pub readonly dates: Dates,
  pub readonly tests: List<TestDay>,

  // A test found milk on either side of this lactation: in the dry period after it, or in the 40
  // days before it, when she was dry or had never calved. So one test can set this on two
  // lactations, and it's in the `tests` of neither.
  pub readonly gave_milk_while_dry: Bool,
}
  claim is_in_date_order(@tests)

  // No test is from a dry period, or from the other side of one.
  claim every test in @tests { @dates.calved <= test.date }
  claim if @dates.dried_off is some(last) {
    every test in @tests { test.date <= last }
  }
  claim if @dates.next_calving is some(next) {
    every test in @tests { test.date < next }
  }

// Picks this lactation's tests out of all of the cow's.
pub fn Lactation.new(dates: Dates, history: History, cow_tests: [TestDay]) -> Lactation {
  proved require is_in_date_order(cow_tests)
  claim result.dates == dates
  claim result.tests == cow_tests.filter(test => dates.is_milked_on(test.date))
  claim result.gave_milk_while_dry == any test in cow_tests {
    test.milk > 0
      and ((dates.dried_off is some(last) and last < test.date and dates.covers(test.date))
        or (1 <= dates.calved - test.date <= 40
          and if history is :after(previous) { previous.is_dry_on(test.date) }))
  }

  Lactation {
    dates,
    tests: cow_tests.filter(test => dates.is_milked_on(test.date)),
    gave_milk_while_dry: cow_tests.any(test => {
      test.milk > 0 and dates.is_doubted_by_milk_on(test.date, history)
    }),
  }
}

fn Lactation.day_of(self, date: DayNumber) -> Day {
  require @dates.calved <= date

  date - @dates.calved + 1
}

// Every test has milk, so by default they're all counted.
pub fn Lactation.tests_counted(self, component: Component = :milk) -> Int {
  claim result == @tests.count(test => test.has(component) and test.date <= @dates.calved + 304)

  @tests.count(test => test.has(component) and @day_of(test.date) <= cutoff_day)
}

// Returns the position of her first test on day 305 or later that has a number for the component.
pub fn Lactation.test_reaching_cutoff(self, component: Component) -> Size? {
  @tests.find_where(test => test.has(component) and @day_of(test.date) >= cutoff_day)
}

// Returns none if she was never tested. With no dry-off date, counting stops at her last test,
// since she may have been dry on any day after it.
pub fn Lactation.days_counted(self) -> CountedDay? {
  claim (result is none) == @tests.is_empty()
  claim if result is some(days) {
    last_known = @dates.dried_off else @tests[@tests.size - 1].date
    days == min(last_known - @dates.calved + 1, 305)
  }

  // No dry day is counted.
  claim if result is some(days) and @dates.dried_off is some(last) {
    @dates.calved + days - 1 <= last
  }

  last_test = try @tests.last()
  min(@day_of(@dates.dried_off else last_test.date), cutoff_day)
}

pub fn Lactation.is_tested_for(self, component: Component) -> Bool {
  @tests.any(test => test.has(component))
}

// Returns the tests that this component's line is drawn through, passing over the blanks.
pub fn Lactation.tests_for(self, component: Component) -> List<TestDay> {
  claim result == @tests.filter(test => test.has(component))
  claim is_in_date_order(result)
  claim if component is :milk { result == @tests }

  // Blanks are rare, so one copy is cheaper than growing a new list.
  var tests = copy @tests
  tests.retain(test => test.has(component))
  tests
}

pub fn Lactation.curve(self, component: Component) -> Curve {
  require @is_tested_for(component)
  claim result.points.size == @tests_for(component).size
  claim every i, test in @tests_for(component) {
    result.points[i].day == test.date - @dates.calved + 1
      and result.points[i].weight == test.weight(component)
  }

  tests = @tests_for(component)
  Curve(tests.map(test => Point { day: @day_of(test.date), weight: test.weight(component) }))
}

// Returns the total in nanograms, or none if no test has a number for it.
pub fn Lactation.total(self, component: Component) -> Int? {
  claim (result is none) == not @is_tested_for(component)
  claim if result is some(total) and @days_counted() is some(days) {
    line = @curve(component)
    total == range_list(1, days + 1).sum(day => line.yield_on(day))
  }

  if not @is_tested_for(component) { return none }
  days = try @days_counted()
  @curve(component).total_through(days)
}

// No fat or protein, blank or not, can change the milk total.
pub proof fn milk_ignores_samples(a: Lactation, b: Lactation) {
  require a.dates == b.dates and a.tests.size == b.tests.size
  require every i, test in a.tests {
    test.date == b.tests[i].date and test.milk == b.tests[i].milk
  }

  claim a.total(:milk) == b.total(:milk) and a.days_counted() == b.days_counted()
}
