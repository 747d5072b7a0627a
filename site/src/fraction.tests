expect reduced(1200, 9)?.written() == "133 1/3"
expect reduced(-6, 8)?.written() == "-3/4"
expect reduced(0, 7)?.written() == "0"
expect reduced(40, 8) == whole(5)

expect reduced(1, 2)?.plus(whole(3))?.written() == "3 1/2"
expect whole(limit).times(whole(2)) is none

test "a fraction is kept in its lowest terms" (top: Top, bottom: Bottom) {
  value = reduced(top, bottom) else panic("it fits")
  expect value.top.gcd(value.bottom) == 1
}
