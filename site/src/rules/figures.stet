// The rules give each figure exactly, as a Ratio or a Root of whole numbers, and a caller asks for
// the form that it needs:
// - `rounded` is for words. It's the nearest tenth, with halves going away from zero.
// - `to_float` is for drawing and sorting. It's never printed, since a float can fall just short of
//   a half.

pub type Tenths = Decimal(1)

pub data Ratio { top: Int, bottom: Int } where bottom > 0

pub fn Ratio.rounded(self) -> Tenths {
  claim result.is_rounded_from(@top, @bottom)

  Tenths.from_ratio(@top, @bottom, :half_up) else panic("a figure is a few dozen steps at most")
}

pub fn Ratio.to_float(self) -> F64 {
  claim if @top >= 0 { result >= 0.0 }  // So it's never NaN, and can be sorted.

  F64(@top) / F64(@bottom)
}

// This is the square root of `square`.
pub data Root { square: Ratio } where square.top >= 0

pub fn Root.rounded(self) -> Tenths {
  claim result.is_rounded_from_root(@square.top, @square.bottom)

  twentieths = (400 * @square.top / @square.bottom).isqrt()
  Tenths.units((twentieths + 1) / 2)
}

pub fn Root.to_float(self) -> F64 { @square.to_float().sqrt() }

// This is exact, since it squares both sides and multiplies out their divisors.
pub fn Root.is_under(self, limit: Ratio) -> Bool {
  limit.top > 0
    and @square.top * limit.bottom * limit.bottom < limit.top * limit.top * @square.bottom
}

// The value's size is from half a tenth below the figure's, to just under half a tenth above it.
pub spec fn Tenths.is_rounded_from(self, top: Int, bottom: Int) -> Bool {
  (low, high) = (2 * @units.abs() - 1, 2 * @units.abs() + 1)
  low * bottom <= 20 * top.abs() < high * bottom and (@units == 0 or (@units > 0) == (top > 0))
}

// This says the same of a square root, with each side squared.
pub spec fn Tenths.is_rounded_from_root(self, top: Int, bottom: Int) -> Bool {
  (low, high) = (max(2 * @units - 1, 0), 2 * @units + 1)
  @units >= 0 and low * low * bottom <= 400 * top < high * high * bottom
}

expect [39, -39, 38, -1, 0].map(top => "{Ratio { top, bottom: 20 }.rounded()}")
  == ["2.0", "-2.0", "1.9", "-0.1", "0.0"]

expect [0, 8, 9, 800].map(top => "{Root { square: Ratio { top, bottom: 400 } }.rounded()}")
  == ["0.0", "0.1", "0.2", "1.4"]
