expect reduced(1200, 9)?.written() == "133 1/3"
expect reduced(-6, 8)?.written() == "-3/4"
expect reduced(0, 7)?.written() == "0"
expect reduced(40, 8) == whole(5)

expect reduced(1, 2)?.plus(whole(3))?.written() == "3 1/2"
expect whole(3).over(whole(-12)) == reduced(-1, 4)
expect whole(3).over(whole(0)) is none
expect whole(limit).times(whole(2)) is none

test "a fraction is kept in its lowest terms" (top: Top, bottom: Bottom) {
  value = reduced(top, bottom) else panic("it fits")
  expect value.top.gcd(value.bottom) == 1
}

test "dividing undoes multiplying" (a: i8, b: i8, c: u8) {
  if b == 0 { return }
  start = reduced(a, Int(c) + 1) else panic("it fits")
  expect start.times(whole(b))?.over(whole(b)) == start
}
