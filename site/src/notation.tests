import ./fraction { Fraction }

// Returns the value of a text that fits in a Fraction.
pub fn value_of(text: Str) -> Fraction {
  typed = read_speed(text)
  value = typed.shortened() else panic("it's too large")
  expect typed.distance_from(value).is_zero()
  value
}

fn read(text: Str) -> Text { value_of(text).written() }

expect read(" 450 RPM ") == "450"
expect read("1,200") == "1200"
expect read("37.5") == "37 1/2"
expect read(".5") == "1/2"
expect read("400/3") == "133 1/3"
expect read("133 1/3") == "133 1/3"
expect read("133 1 / 3") == "133 1/3"
expect read("600 * 20 / 30 / 4") == "100"
expect read("600*20/30/4") == "100"
expect read("133 1/3 * 3") == "400"
expect read("600 × 20/30 x 15 ÷ 45") == "133 1/3"
expect read("840 * 24/(24 + 60)") == "240"
expect read("840 / (1 + 60/24)") == "240"

test "a slip is refused, and never guessed at" {
  text = each(
    "",
    "fast",
    "37,5",
    "1 200",
    "1 200/3",
    "1.2.3",
    "1.2,3",
    "600 *",
    "(600",
    "600)",
    ".",
    "½",
  )
  expect read_speed(text) fails Advice.malformed
}

expect read_speed("-400") fails Advice.signed
expect read_speed("−400") fails Advice.signed
expect read_speed("600 * -2/3") fails Advice.signed
expect read_speed("30 - 96 + 900") fails Advice.signed
expect read_speed("4/0") fails Advice.too_large
expect read_speed("(".repeat(5000)) fails Advice.too_large

test "a fraction is only bare if it follows ÷ or a spaced slash, and its own slash isn't spaced" {
  for text in ["600 ÷ 30/20", "600÷30 /20", "600 / 30/ 20", "600 / (30)/20", "600 / 30 /"] {
    expect read_speed(text) fails Advice.bare_fraction
  }

  for text in ["600 / 30 / 20", "600÷30 / 20", "600/ 30/20", "600 /30/20", "600/30÷20"] {
    expect read(text) == "1"
  }

  expect read_speed("600 / 30 / ") fails Advice.malformed
}

test "a speed reads back as it's written" (top: fraction.Top, bottom: fraction.Bottom) {
  speed = fraction.reduced(top.abs(), bottom) else panic("it fits")
  expect value_of(speed.written()) == speed
}

// Products of fractions, each of which is written in one of the ways that are accepted, to add and
// subtract.
data Factor { top: u8, bottom: u8, divides: Bool, is_mixed: Bool } where top > 0 and bottom > 0
type Product = List<Factor> where it.size <= 2
type Terms = List<(Operator, Product)> where 1 <= it.size <= 3

table Operator | symbol: Str | sign: Int {
  plus         | " + "       | 1
  hyphen       | " - "       | -1
  minus        | "−"         | -1
}

test "working is worth what plain arithmetic says, unless it goes below zero" (terms: Terms) {
  var text = "4", top = i128(4), bottom = i128(1), has_gone_below_zero = false
  for (operator, product) in terms {
    var term = "1.5", term_top = 3, term_bottom = 2
    for factor in product {
      (a, b) = (factor.top, factor.bottom)
      written = if factor.is_mixed { "{a / b} {a % b}/{b}" } else { "({a}/{b})" }
      term += if factor.divides { " ÷ {written}" } else { " × {written}" }
      term_top *= if factor.divides { b } else { a }
      term_bottom *= if factor.divides { a } else { b }
    }

    text += "{operator.symbol}{term}"
    (top, bottom) = (top * term_bottom + operator.sign * term_top * bottom, bottom * term_bottom)
    if top < 0 { has_gone_below_zero = true }
  }

  if has_gone_below_zero {
    expect read_speed(text) fails Advice.signed
    return
  }

  typed = read_speed(text)
  (plain_top, plain_bottom) = (natural(top), natural(bottom))
  expect typed.top.mul(plain_bottom) == plain_top.mul(typed.bottom)
}

fn natural(number: i128) -> Nat { Nat.parse_decimal("{number}") else panic("it's negative") }

// The ways that people write a number.
pub table Custom | thousands: Str | point: Str {
  plain          | ""             | "."
  english        | ","            | "."
  comma          | ""             | ","
  continental    | "."            | ","
  spaced         | " "            | ","
}

// Writes `digits`, of which the last `places` come after the point.
pub fn Custom.write(self, digits: Int, places: Int = 0) -> Text {
  units = (digits / 10.pow(places)).with_commas().replace(",", @thousands)
  if places == 0 {
    units
  } else {
    "{units}{@point}{(digits % 10.pow(places)).zero_pad(places)}"
  }
}
