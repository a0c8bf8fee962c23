// Rounds a total to the figure that's printed, which is also the one that a cow is ranked on.

pub type Total = Decimal(1)

const nanograms_per_tenth = 100_000_000_000

// Rounds to the nearest tenth of a kilogram, and a half up.
pub fn kilograms(nanograms: Int) -> Total {
  claim -50_000_000_000 < result.units * 100_000_000_000 - nanograms <= 50_000_000_000

  Total.units((nanograms + nanograms_per_tenth / 2).floor_div(nanograms_per_tenth))
}

test "a total is rounded to a tenth of a kilogram" {
  expect "{kilograms(0)}" == "0.0"
  expect "{kilograms(12_249_999_999_999)}" == "12.2"
  expect "{kilograms(12_250_000_000_000)}" == "12.3"
}
