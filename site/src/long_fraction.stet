// Exact fractions of any length, which are never negative. What's typed is worked out in these,
// since a calculator's digits don't fit in a Fraction.
import big { Nat }
import ./fraction { Fraction }

// It isn't reduced, so it grows with the text that it came from.
pub type LongFraction { pub readonly top: Nat, pub readonly bottom: Nat }
  claim @bottom.value() > 0

// Returns the number that has these digits, with the last `places` of them after the point.
pub fn decimal(digits: Nat, places: Size) -> LongFraction {
  claim result.top == digits and result.bottom.value() == big.power(10, places)

  LongFraction { top: digits, bottom: Nat.from_u64(10).pow(places) }
}

// Leaves out the sign.
pub fn size_of(value: Fraction) -> LongFraction {
  claim result.top.value() == value.top.abs() and result.bottom.value() == value.bottom

  LongFraction { top: Nat.from_u64(u64(value.top.abs())), bottom: Nat.from_u64(u64(value.bottom)) }
}

pub fn LongFraction.plus(self, other: LongFraction) -> LongFraction {
  claim result.top.value()
    == @top.value() * other.bottom.value() + other.top.value() * @bottom.value()
  claim result.bottom.value() == @bottom.value() * other.bottom.value()

  LongFraction {
    top: @top.mul(other.bottom).add(other.top.mul(@bottom)),
    bottom: @bottom.mul(other.bottom),
  }
}

// Returns none if that would go below zero.
pub fn LongFraction.minus(self, other: LongFraction) -> LongFraction? {
  spec exact_top = @top.value() * other.bottom.value() - other.top.value() * @bottom.value()
  claim (result is none) == (exact_top < 0)
  claim if result is some(difference) {
    difference.top.value() == exact_top
      and difference.bottom.value() == @bottom.value() * other.bottom.value()
  }

  LongFraction {
    top: try @top.mul(other.bottom).checked_sub(other.top.mul(@bottom)),
    bottom: @bottom.mul(other.bottom),
  }
}

pub fn LongFraction.times(self, other: LongFraction) -> LongFraction {
  claim result.top.value() == @top.value() * other.top.value()
  claim result.bottom.value() == @bottom.value() * other.bottom.value()

  LongFraction { top: @top.mul(other.top), bottom: @bottom.mul(other.bottom) }
}

pub fn LongFraction.over(self, other: LongFraction) -> LongFraction? {
  claim (result is none) == (other.top.value() == 0)

  // Multiplying by `other` undoes it.
  claim if result is some(quotient) {
    quotient.top.value() * other.top.value() * @bottom.value()
      == @top.value() * quotient.bottom.value() * other.bottom.value()
  }

  if other.top.is_zero() { return none }
  LongFraction { top: @top.mul(other.bottom), bottom: @bottom.mul(other.top) }
}

pub fn LongFraction.is_zero(self) -> Bool {
  claim result == (@top.value() == 0)

  @top.is_zero()
}

pub fn LongFraction.is_below_one(self) -> Bool {
  claim result == (@top.value() < @bottom.value())

  @top.compare(@bottom) < 0
}

pub fn LongFraction.is_below(self, other: LongFraction) -> Bool {
  claim result == (@top.value() * other.bottom.value() < other.top.value() * @bottom.value())

  @top.mul(other.bottom).compare(other.top.mul(@bottom)) < 0
}

// How far this is from the size of `target`.
pub fn LongFraction.distance_from(self, target: Fraction) -> LongFraction {
  claim result.top.value()
    == (@top.value() * target.bottom - target.top.abs() * @bottom.value()).abs()
  claim result.bottom.value() == @bottom.value() * target.bottom

  other = size_of(target)
  (mine, theirs) = (@top.mul(other.bottom).to_integer(), other.top.mul(@bottom).to_integer())
  LongFraction { top: mine.sub(theirs).magnitude, bottom: @bottom.mul(other.bottom) }
}

// Returns the same number if it fits in a Fraction, and otherwise a simple one that's near it, such
// as 426 2/3 for 426.6666667. It's none if the number is too large.
pub fn LongFraction.shortened(self) -> Fraction? {
  claim if result is some(short) { short.top >= 0 and @distance_from(short).is_below_one() }

  short = @in_lowest_terms() else try @nearest_simple()
  if short.top >= 0 and @distance_from(short).is_below_one() { short } else { none }
}

fn LongFraction.in_lowest_terms(self) -> Fraction? {
  common = @top.gcd(@bottom)
  top = try @top.div_rem(common)?.quotient.to_integer().to_int()
  bottom = try @bottom.div_rem(common)?.quotient.to_integer().to_int()
  fraction.reduced(top, bottom)
}

fn LongFraction.nearest_simple(self) -> Fraction? {
  value = try @top.to_integer().divide_to_float(@bottom.to_integer())
  candidates = List.filled_by(100, at => at + 1).filter_map(bottom => {
    fraction.reduced(try (value * F64(bottom)).round().to_int(), bottom)
  })

  candidates.min_by(candidate => (candidate.to_float() - value).abs())
}
