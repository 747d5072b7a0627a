fn read(text: Str) -> Text { read_speed(text).written() }

expect read(" 450 RPM ") == "450"
expect read("1,200") == "1200"
expect read("37.5") == "37 1/2"
expect read(".5") == "1/2"
expect read("400/3") == "133 1/3"
expect read("133 1/3") == "133 1/3"
expect read("133 1/3 * 3") == "400"
expect read("600 × 20/30 x 15 ÷ 45") == "133 1/3"
expect read("840 * 24/(24 + 60)") == "240"
expect read("840 / (1 + 60/24)") == "240"

test "a slip is refused, and never guessed at" {
  text = each(
    "",
    "fast",
    "37,5",
    "1 200",
    "1 200/3",
    "1.2.3",
    "1.2,3",
    "600 *",
    "(600",
    "600)",
    ".",
    "½",
  )
  expect read_speed(text) fails Unreadable.malformed
}

expect read_speed("-400") fails Unreadable.signed
expect read_speed("4/0") fails Unreadable.too_large
expect read_speed("99999999999999999999") fails Unreadable.too_large
expect read_speed("100000 * 100000") fails Unreadable.too_large
expect read_speed("(".repeat(5000)) fails Unreadable.too_large

test "a speed reads back as it's written" (top: fraction.Top, bottom: fraction.Bottom) {
  speed = fraction.reduced(top.abs(), bottom) else panic("it fits")
  expect read_speed(speed.written()) == speed
}

test "no mixture of symbols panics" (keys: List<u8>, anything: Text) {
  symbols = ["0", "7", "999999", " ", ".", ",", "/", "×", "+", "(", ")", "é"]
  _ = read_speed(keys.map(key => symbols[Int(key) % symbols.size]).join("")) catch _ {}
  _ = read_speed(anything) catch _ {}
}
