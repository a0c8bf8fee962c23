// The line through one lactation's test days, for one of milk, fat and protein.
must not panic

pub const cutoff_day = 305

// A day of a lactation. The calving date is day 1, and no two dates are further apart than this.
pub type Day = Int where 1 <= it <= 4_000_000
pub type CountedDay = Int where 1 <= it <= cutoff_day

// One day's yield, of up to a tonne. The unit is so small that a test's percentages convert to it
// exactly, and that rounding each day's yield adds less than a microgram to a total.
pub type Nanograms = Int where 0 <= it <= 1_000_000_000_000_000

pub data Point { day: Day, weight: Nanograms }

pub type Curve { pub readonly points: List<Point> }
  claim @points.size > 0 and is_rising(@points)

pub spec fn is_rising(points: [Point]) -> Bool {
  every j in 0..points.size {
    every i in 0..j { points[i].day < points[j].day }
  }
}

pub fn Curve.new(take points: List<Point>) -> Curve {
  proved require points.size > 0 and is_rising(points)
  claim result.points == old points

  Curve { points }
}

// Whether `weight` is the height on `day` of the straight line between two points, rounded up.
spec fn is_on_line(weight: Int, day: Int, from: Point, to: Point) -> Bool {
  span = to.day - from.day
  weighted = from.weight * (to.day - day) + to.weight * (day - from.day)
  (weight - 1) * span < weighted <= weight * span
}

fn interpolate(from: Point, to: Point, day: CountedDay) -> Nanograms {
  require from.day < day <= to.day
  claim is_on_line(result, day, from, to)
  claim min(from.weight, to.weight) <= result <= max(from.weight, to.weight)

  // Rounding up keeps a total that's exactly halfway between two printed figures from slipping
  // under the half, so it's printed as it would be if worked out by hand.
  from.weight + ((to.weight - from.weight) * (day - from.day)).ceil_div(to.day - from.day)
}

// The line is level before the first test and after the last.
pub fn Curve.yield_on(self, day: CountedDay) -> Nanograms {
  claim if day <= @points[0].day { result == @points[0].weight }
  claim if day > @points[@points.size - 1].day { result == @points[@points.size - 1].weight }
  claim every i in 1..@points.size {
    if @points[i - 1].day < day <= @points[i].day {
      is_on_line(result, day, @points[i - 1], @points[i])
    }
  }

  // No day is credited with more than her best test, or less than her worst.
  claim any point in @points { result <= point.weight }
  claim any point in @points { result >= point.weight }

  next = @points.find_where(point => point.day >= day) else return @points[@points.size - 1].weight
  if next == 0 { @points[0].weight } else { interpolate(@points[next - 1], @points[next], day) }
}

// Returns the nanograms given from day 1 through `last_day`.
pub fn Curve.total_through(self, last_day: CountedDay) -> Int {
  claim result == range_list(1, last_day + 1).sum(day => @yield_on(day))

  var total = 0
  for day in 1..last_day + 1 { total += @yield_on(day) }

  total
}
