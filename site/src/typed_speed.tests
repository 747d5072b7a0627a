import ./fraction { whole }
import ./notation { longest, value_of }

expect rpm_to_mark("99999999999999999999", whole(400)) fails Advice.too_large
expect rpm_to_mark("100000 * 100000", whole(400)) fails Advice.too_large

test "no mixture of symbols panics" (keys: List<u8>, anything: Text) {
  symbols = ["0", "7", "999999", " ", ".", ",", "/", "×", "+", "-", "−", "(", ")", "é"]
  _ = rpm_to_mark(keys.map(key => symbols[Int(key) % symbols.size]).join(""), whole(7)) catch _ {}
  _ = rpm_to_mark(anything, whole(7)) catch _ {}
}

pub fn handed_in(text: Str, speed: Str) -> Text {
  rpm_to_mark(text, value_of(speed).negated())?.written() else "ask again"
}

test handed_in {
  "400/3", "133 1/3" => "133 1/3"
  "133", "133 1/3"   => "ask again"
  "134", "133 1/3"   => "ask again"
  "132", "133 1/3"   => "132"
  "401", "400"       => "401"
  "399", "400"       => "399"
  "1,200", "400"     => "1200"
  "37.5", "375"      => "37 1/2"
}

// At a slow shaft, 1 rpm is a large share of the speed.
test handed_in {
  "319.5", "320"      => "ask again"
  "7.92", "8"         => "7 23/25"
  "7.921", "8"        => "ask again"
  "7.9", "8"          => "7 9/10"
  "4 RPM", "4 1/6"    => "ask again"
  "4.", "4 1/6"       => "ask again"
  "4.20", "4 1/6"     => "ask again"
  "4.10", "4 1/6"     => "4 1/10"
  "4.0", "4 1/6"      => "4"
  "4.5", "4 1/6"      => "4 1/2"
  "60/15", "4 1/6"    => "4"
  "2 * 2", "4 1/6"    => "4"
  "3 19/27", "4 1/6"  => "3 19/27"
  "3 71/243", "4 1/6" => "3 71/243"
  "7,111", "8"        => "7111"
  "7-1/2", "8"        => "6 1/2"
}

type Slow = Int where 1 <= it <= 2000
type Parts = Int where 1 <= it <= 243

test "at any speed, a decimal is close just if it's rounded, or within both 1% and 1 rpm" (
  top: Slow,
  bottom: Parts,
) {
  speed = fraction.reduced(top, bottom) else panic("it fits")
  for places in 0..=3 {
    scale = 10.pow(places)
    (down, up) = ((top * scale).floor_div(bottom), (top * scale).ceil_div(bottom))

    // These are the edges of each rule.
    for edge in [down, down * 99 / 100, down * 101 / 100, down - scale, down + scale] {
      for digits in max(edge - 1, 0)..edge + 3 {
        (typed, gap) = (fraction.reduced(digits, scale), (digits * bottom - top * scale).abs())
        is_within = 100 * gap < top * scale and gap < bottom * scale
        expect rpm_to_mark("{digits}/{scale}", speed)
          == if gap > 0 and is_within { none } else { typed }

        text = Custom.plain.write(digits, places: places)
        if gap > 0 and (is_within or digits == down or digits == up) {
          expect (text, rpm_to_mark(text, speed)) == (text, none)
        } else if gap > 0 and places == 3 and (digits * bottom - top).abs() < bottom {
          // This would be right or close if its point set off thousands.
          expect rpm_to_mark(text, speed) fails Advice.separators
        } else {
          expect (text, rpm_to_mark(text, speed)) == (text, typed)
        }
      }
    }
  }
}

test "a wrong speed that's too long to save is still handed in as wrong" (top: Slow, bottom: u8) {
  speed = fraction.reduced(top, Int(bottom) % 50 + 1) else panic("it fits")
  for share in ["1.01{"0".repeat(30)}1", "0.98{"9".repeat(30)}"] {
    expect rpm_to_mark("{speed.written()} * {share}", speed)?.equals(speed) == false
  }
}

expect handed_in("0.0098{"0".repeat(30)}1", "1/100") fails Advice.too_large

test "a calculator's digits are a near miss, however many there are" {
  digits = "341.{"3".repeat(each(1..=longest - 4))}"
  expect handed_in(digits, "341 1/3") == "ask again"
}

test handed_in {
  "266.6666667 * 24/40 * 54/18 * 32/45", "341 1/3"      => "ask again"
  "720 * 0.47407407407407407407407407407407", "341 1/3" => "ask again"
  "400.99999999999999999999", "400"                     => "ask again"
  "401.00000000000000000001", "400"                     => "401"
  "426.66666666666666666667", "341 1/3"                 => "426 2/3"
  "37.500000000000000000000", "37 1/2"                  => "37 1/2"
  "1800*72*64*60*54*48/(54*60*64*72*48)", "1800"        => "1800"
}

test handed_in {
  "1200 * (1 - 30/96)", "825" => "825"
  "1200 − 300 − 75", "825"    => "825"
  "1200 - 300 + 75", "825"    => "975"
  "266-2/3", "265 1/3"        => "265 1/3"
  "266-2/3", "400"            => "265 1/3"
}

expect handed_in("320 - 1/3", "320") == "ask again"

// This is the name of the advice if the text is sent back.
pub fn outcome(text: Str, speed: Str) -> Text {
  handed_in(text, speed) catch advice { Text(advice.name) }
}

pub table Custom | thousands: Str | point: Str {
  plain          | ""             | "."
  english        | ","            | "."
  comma          | ""             | ","
  continental    | "."            | ","
  spaced         | " "            | ","
}

// Writes `digits`, of which the last `places` come after the point.
pub fn Custom.write(self, digits: Int, places: Int = 0) -> Text {
  units = (digits / 10.pow(places)).with_commas().replace(",", @thousands)
  if places == 0 {
    units
  } else {
    "{units}{@point}{(digits % 10.pow(places)).zero_pad(places)}"
  }
}
