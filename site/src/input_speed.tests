test "each whole number from 60 to 3000 is read, with or without its comma, and no other is" {
  for number in 0..=3100 {
    thousands = "{number / 1000},{(number % 1000).zero_pad(3)}"
    for text in ["{number}", " {number} ", if number < 1000 { "{number}" } else { thousands }] {
      if 60 <= number <= 3000 {
        expect read_input_speed(text) == number
      } else {
        expect read_input_speed(text) fails NotAnInputSpeed {}
      }
    }
  }
}

expect read_input_speed(each("", "  ")) is none

test "signs, decimals, working, words and stray commas are refused" {
  text = each(
    "-540",
    "+540",
    "540.5",
    "540.0",
    "1.000",
    "1e3",
    "1200/2",
    "1 000",
    "1_000",
    "fast",
    "Any",
    "540 rpm",
    "60,5",
    "22,00",
    "0,540",
    ",540",
    "540,",
    "1,,000",
    ",",
    "99999999999999999999999",
  )
  expect read_input_speed(text) fails NotAnInputSpeed {}
}
