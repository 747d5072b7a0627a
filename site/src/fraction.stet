// Exact fractions, which every speed and ratio on the page is made of.
import json { Json }

// Two numbers of this size can be multiplied, and two such products added, without overflow.
pub const limit = 1_000_000_000

pub type Top = Int where -limit <= it <= limit
pub type Bottom = Int where 1 <= it <= limit

pub type Fraction { pub readonly top: Top, pub readonly bottom: Bottom }
pub Fraction is Json

pub fn whole(number: Top) -> Fraction { Fraction { top: number, bottom: 1 } }

// Returns top / bottom in its lowest terms, or none if even those are too large.
pub fn reduced(top: Int, bottom: Int) -> Fraction? {
  require top > Int.min_value(), bottom > 0
  claim if result is some(value) { value.top * bottom == top * value.bottom }
  claim if -limit <= top <= limit and bottom <= limit { result is not none }

  common = top.gcd(bottom)
  Fraction { top: try Top.of(top / common), bottom: try Bottom.of(bottom / common) }
}

pub fn Fraction.times(self, other: Fraction) -> Fraction? {
  claim if result is some(product) {
    product.top * @bottom * other.bottom == @top * other.top * product.bottom
  }

  reduced(@top * other.top, @bottom * other.bottom)
}

pub fn Fraction.plus(self, other: Fraction) -> Fraction? {
  claim if result is some(sum) {
    sum.top * @bottom * other.bottom == (@top * other.bottom + other.top * @bottom) * sum.bottom
  }

  reduced(@top * other.bottom + other.top * @bottom, @bottom * other.bottom)
}

pub fn Fraction.negated(self) -> Fraction { Fraction { top: -@top, bottom: @bottom } }
pub fn Fraction.abs(self) -> Fraction { Fraction { top: @top.abs(), bottom: @bottom } }

pub fn Fraction.equals(self, other: Fraction) -> Bool { @top * other.bottom == other.top * @bottom }

// This is for drawing and for choosing tooth counts. No answer is marked with it.
pub fn Fraction.to_float(self) -> F64 { F64(@top) / F64(@bottom) }

// Writes the fraction as a mixed number, such as "133 1/3".
pub fn Fraction.written(self) -> Text {
  sign = if @top < 0 { "-" } else { "" }
  (units, rest) = (@top.abs() / @bottom, @top.abs() % @bottom)
  if rest == 0 { return "{sign}{units}" }
  if units == 0 { "{sign}{rest}/{@bottom}" } else { "{sign}{units} {rest}/{@bottom}" }
}
