import ./fraction { reduced, whole }

fn number(digits: Str, places: Size = 0) -> LongFraction {
  decimal(Nat.parse_decimal(digits) else panic("those aren't digits"), places)
}

expect number("5", places: 1).plus(number("3")).shortened()?.written() == "3 1/2"
expect number("3").over(number("12"))?.shortened() == reduced(1, 4)
expect number("3").over(number("0")) is none

test "a distance is the same from either side, and leaves out the target's sign" {
  target = whole(each(8, -8))
  for digits in ["75", "85"] {
    expect number(digits, places: 1).distance_from(target).shortened() == reduced(1, 2)
  }
}

test "dividing undoes multiplying" (a: i8, b: i8, c: u8) {
  if b == 0 { return }
  (start, factor) = (reduced(a, Int(c) + 1) else panic("it fits"), size_of(whole(b)))
  expect size_of(start).times(factor).over(factor)?.shortened() == start.abs()
}

test "a number that fits in a Fraction is kept exactly" (
  top: fraction.Top,
  bottom: fraction.Bottom,
) {
  value = reduced(top, bottom) else panic("it fits")
  padding = number("123456789012345678901234567890", places: 7)
  expect size_of(value).times(padding).over(padding)?.shortened() == value.abs()
}

test "any number of decimals can be shortened" (units: u32, decimals: u64) {
  expect number("{units % 1_000_000_000}{decimals}", places: "{decimals}".size).shortened()
    is not none
}

expect number("4266666667", places: 7).shortened()?.written() == "426 2/3"
expect number("9999999999999999999999", places: 20).shortened()?.written() == "100"
expect number("1", places: 100).shortened()?.written() == "0"
expect number("1000000002").shortened() is none
