// Decides whether a typed speed is the right one, is close to it, or is wrong.
import big { Nat }
import ./fraction { Fraction }
import ./long_fraction { LongFraction }

// Someone who gives a speed that's `close`, as 133.3 is to 133 1/3, has read the gears correctly.
pub type Closeness = exact | close | wrong

// `places` is how many digits were typed after the point. Only a plain number has any.
pub fn closeness(typed: LongFraction, places: Size?, speed: Fraction) -> Closeness {
  spec is_exact = typed.top.value() * speed.bottom == speed.top.abs() * typed.bottom.value()
  claim (result == :exact) == is_exact
  claim (result == :close) == (not is_exact and is_close_enough(typed, places, speed))

  distance = typed.distance_from(speed)
  if distance.is_zero() { return :exact }
  if not distance.is_below_one() { return :wrong }

  one_percent = long_fraction.size_of(speed).times(one_in_place(2))
  is_rounded = places is some(count) and distance.is_below(one_in_place(count))
  if is_rounded or distance.is_below(one_percent) { :close } else { :wrong }
}

fn one_in_place(places: Size) -> LongFraction { long_fraction.decimal(Nat.from_u64(1), places) }

// Whether `typed` is out by less than 1 rpm, and either by less than 1% or by less than one in its
// last place. Only a plain number has `places`.
pub spec fn is_close_enough(typed: LongFraction, places: Size?, speed: Fraction) -> Bool {
  // These three are over the same denominator.
  one_rpm = typed.bottom.value() * speed.bottom
  right = speed.top.abs() * typed.bottom.value()
  gap = (typed.top.value() * speed.bottom - right).abs()
  gap < one_rpm
    and (100 * gap < right or (places is some(count) and gap * big.power(10, count) < one_rpm))
}
