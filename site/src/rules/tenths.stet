// A figure that's shown is its true value to the nearest tenth, with halves going away from zero.
// It's worked out in whole numbers, since a float can fall just short of a half.

pub type Tenths = Decimal(1)

pub fn of_ratio(top: Int, bottom: Int) -> Tenths {
  require bottom > 0
  claim result.is_rounded_from(top, bottom)

  Tenths.from_ratio(top, bottom, :half_up) else panic("a figure is a few dozen steps at most")
}

// This is the square root of `top` / `bottom`.
pub fn of_root(top: Int, bottom: Int) -> Tenths {
  require top >= 0, bottom > 0
  claim result.is_rounded_from_root(top, bottom)

  twentieths = (400 * top / bottom).isqrt()
  Tenths.units((twentieths + 1) / 2)
}

// The value's size is from half a tenth below the figure's, to just under half a tenth above it.
pub spec fn Tenths.is_rounded_from(self, top: Int, bottom: Int) -> Bool {
  (low, high) = (2 * @units.abs() - 1, 2 * @units.abs() + 1)
  low * bottom <= 20 * top.abs() < high * bottom and (@units == 0 or (@units > 0) == (top > 0))
}

// This says the same of a square root, with each side squared.
pub spec fn Tenths.is_rounded_from_root(self, top: Int, bottom: Int) -> Bool {
  (low, high) = (max(2 * @units - 1, 0), 2 * @units + 1)
  @units >= 0 and low * low * bottom <= 400 * top < high * high * bottom
}

expect [39, -39, 38, -1, 0].map(top => "{of_ratio(top, 20)}")
  == ["2.0", "-2.0", "1.9", "-0.1", "0.0"]

expect [0, 8, 9, 800].map(top => "{of_root(top, 400)}") == ["0.0", "0.1", "0.2", "1.4"]
