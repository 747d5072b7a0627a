import ./fraction { whole }
import ./notation { longest, value_of }

expect rpm_to_mark("99999999999999999999", whole(400)) fails Advice.too_large
expect rpm_to_mark("100000 * 100000", whole(400)) fails Advice.too_large

test "no mixture of symbols panics" (keys: List<u8>, anything: Text) {
  symbols = ["0", "7", "999999", " ", ".", ",", "/", "×", "+", "-", "−", "(", ")", "é"]
  _ = rpm_to_mark(keys.map(key => symbols[Int(key) % symbols.size]).join(""), whole(7)) catch _ {}
  _ = rpm_to_mark(anything, whole(7)) catch _ {}
}

test is_unfinished {
  " "              => true
  "no idea"        => true
  "-900 * 16/"     => true
  "900 * /30"      => true
  "900 * ?/30"     => true
  "900 * 16 ÷ rpm" => true
  "266 2"          => true
  "1 200"          => false
  "37,5"           => false
  "+320"           => false
  "320 approx"     => false
  "900 * ½"        => false
}

test "text that can be read is never taken to be unfinished" (keys: List<u8>, anything: Text) {
  symbols = ["7", "12", "3", "1", " ", " ", ".5", "/", "÷", "x", "+", "−", "(", ")", "rpm"]
  typed = keys.map(key => symbols[Int(key) % symbols.size])
  for text in List.filled_by(typed.size, end => typed[..=end].join("")) + [anything] {
    if is_unfinished(text) { expect read_speed(text) fails _ }
  }
}

fn handed_in(text: Str, speed: Str) -> Text {
  rpm_to_mark(text, value_of(speed).negated())?.written() else "ask again"
}

test handed_in {
  "400/3", "133 1/3" => "133 1/3"
  "133", "133 1/3"   => "ask again"
  "134", "133 1/3"   => "ask again"
  "132", "133 1/3"   => "132"
  "401", "400"       => "401"
  "399", "400"       => "399"
  "1,200", "400"     => "1200"
  "37.5", "375"      => "37 1/2"
}

// At a slow shaft, 1 rpm is a large share of the speed.
test handed_in {
  "319.5", "320"      => "ask again"
  "7.92", "8"         => "7 23/25"
  "7.921", "8"        => "ask again"
  "7.9", "8"          => "7 9/10"
  "4 RPM", "4 1/6"    => "ask again"
  "4.", "4 1/6"       => "ask again"
  "4.20", "4 1/6"     => "ask again"
  "4.10", "4 1/6"     => "4 1/10"
  "4.0", "4 1/6"      => "4"
  "4.5", "4 1/6"      => "4 1/2"
  "60/15", "4 1/6"    => "4"
  "2 * 2", "4 1/6"    => "4"
  "3 19/27", "4 1/6"  => "3 19/27"
  "3 71/243", "4 1/6" => "3 71/243"
  "7,111", "8"        => "7111"
  "7-1/2", "8"        => "6 1/2"
}

type Slow = Int where 1 <= it <= 2000
type Parts = Int where 1 <= it <= 243

test "at any speed, a decimal is close just if it's rounded, or within both 1% and 1 rpm" (
  top: Slow,
  bottom: Parts,
) {
  speed = fraction.reduced(top, bottom) else panic("it fits")
  for places in 0..=3 {
    scale = 10.pow(places)
    (down, up) = ((top * scale).floor_div(bottom), (top * scale).ceil_div(bottom))

    // These are the edges of each rule.
    for edge in [down, down * 99 / 100, down * 101 / 100, down - scale, down + scale] {
      for digits in max(edge - 1, 0)..edge + 3 {
        (typed, gap) = (fraction.reduced(digits, scale), (digits * bottom - top * scale).abs())
        is_within = 100 * gap < top * scale and gap < bottom * scale
        expect rpm_to_mark("{digits}/{scale}", speed)
          == if gap > 0 and is_within { none } else { typed }

        text = Custom.plain.write(digits, places: places)
        if gap > 0 and (is_within or digits == down or digits == up) {
          expect (text, rpm_to_mark(text, speed)) == (text, none)
        } else if gap > 0 and places == 3 and (digits * bottom - top).abs() < bottom {
          // This would be right or close if its point set off thousands.
          expect rpm_to_mark(text, speed) fails Advice.separators
        } else {
          expect (text, rpm_to_mark(text, speed)) == (text, typed)
        }
      }
    }
  }
}

test "a wrong speed that's too long to save is still handed in as wrong" (top: Slow, bottom: u8) {
  speed = fraction.reduced(top, Int(bottom) % 50 + 1) else panic("it fits")
  for share in ["1.01{"0".repeat(30)}1", "0.98{"9".repeat(30)}"] {
    expect rpm_to_mark("{speed.written()} * {share}", speed)?.equals(speed) == false
  }
}

expect handed_in("0.0098{"0".repeat(30)}1", "1/100") fails Advice.too_large

test "a calculator's digits are a near miss, however many there are" {
  digits = "341.{"3".repeat(each(1..=longest - 4))}"
  expect handed_in(digits, "341 1/3") == "ask again"
}

test handed_in {
  "266.6666667 * 24/40 * 54/18 * 32/45", "341 1/3"      => "ask again"
  "720 * 0.47407407407407407407407407407407", "341 1/3" => "ask again"
  "400.99999999999999999999", "400"                     => "ask again"
  "401.00000000000000000001", "400"                     => "401"
  "426.66666666666666666667", "341 1/3"                 => "426 2/3"
  "37.500000000000000000000", "37 1/2"                  => "37 1/2"
  "1800*72*64*60*54*48/(54*60*64*72*48)", "1800"        => "1800"
}

test "a right speed that can be read in two ways is sent back, and not marked wrong" {
  (text, speed) = each(
    ("341,333", "341 1/3"),
    ("600 * 0,625", "375"),
    ("1.200", "1200"),
    ("1 000/3", "333 1/3"),
    ("600 ÷ 30/20", "400"),
    ("600 / 30/20", "400"),
  )
  expect handed_in(text, speed) fails _
}

test handed_in {
  "1200 * (1 - 30/96)", "825" => "825"
  "1200 − 300 − 75", "825"    => "825"
  "1200 - 300 + 75", "825"    => "975"
  "266-2/3", "265 1/3"        => "265 1/3"
  "266-2/3", "400"            => "265 1/3"
}

test "a mixed number with a hyphen is sent back with advice about that" {
  (text, speed) = each(("266-2/3", "266 2/3"), ("341-1/3", "341 1/3"), ("1.066-2/3", "1066 2/3"))
  expect handed_in(text, speed) fails Advice.hyphen
}

expect handed_in("320 - 1/3", "320") == "ask again"

// This is the name of the advice if the text is sent back.
fn outcome(text: Str, speed: Str) -> Text {
  handed_in(text, speed) catch advice { Text(advice.name) }
}

test outcome {
  "2100/108*36", "700"            => "700"
  "233 100/300 * 3", "700"        => "700"
  "2  100/108*36 rpm", "700"      => "separators"
  "2 100/108/2*72", "700"         => "separators"
  "2 100 / 108/2*72", "700"       => "separators"
  "2 100/108*36.01", "700"        => "separators"
  "2 100/108*0,360*100", "700"    => "separators"
  "2 100/300 * 1 100/200", "10.5" => "separators"
  "2 100/108*30", "700"           => "87 7/9"
  "2 1/3", "7"                    => "2 1/3"
  "2 1000/3000", "7"              => "2 1/3"
  "2-100/300", "7"                => "1 2/3"
  "900 ÷ (45/16)", "320"          => "320"
  "14400/15/3", "320"             => "320"
  "900 ÷ 45 ÷ 16", "320"          => "bare_fraction"
  "900/45/16.01", "320"           => "bare_fraction"
  "900/30/16/45/30", "320"        => "bare_fraction"
  "1800/2/45/16", "320"           => "bare_fraction"
  "1200/(30 + 66)/30", "375"      => "bare_fraction"
  "1200 - 1200/96/30", "825"      => "bare_fraction"
  "266-2/3/40/24", "160"          => "hyphen"
  "900/16/45", "320"              => "1 1/4"
  "(900/45)/16", "320"            => "1 1/4"
  "133 1/3/2", "266 2/3"          => "66 2/3"
}

test "a text of the greatest length is tried on other readings" {
  expect outcome("900/45/16{"*1".repeat(54)}*01", "320") == "bare_fraction"
}

test "a wrong speed is marked, unless there are too many ways to read it" {
  expect handed_in("900{"-1/2".repeat(8)}", "320") == "896"
  expect handed_in("900{"-1/2".repeat(each(9, 29))}", "320") fails Advice.too_large
  expect handed_in("900{"-1/2".repeat(29)}", "885 1/2") == "885 1/2"
  expect outcome("900{"/1".repeat(12)}", "320") == "900"
  expect outcome("900{"/1".repeat(each(13, 58))}", "320") == "too_large"
  expect outcome("320{"/1".repeat(58)}", "320") == "320"
  expect outcome("9{"+1 100/200".repeat(8)}", "320") == "21"
  expect outcome("9{"+1 100/200".repeat(9)}", "320") == "too_large"
  expect outcome("9{"+1 100/200-1/2".repeat(4)}", "320") == "13"
  expect outcome("9/1/1{"+1 100/200-1/2".repeat(4)}", "320") == "too_large"
}

table Custom  | thousands: Str | point: Str {
  plain       | ""             | "."
  english     | ","            | "."
  comma       | ""             | ","
  continental | "."            | ","
  spaced      | " "            | ","
}

// Writes `digits`, of which the last `places` come after the point.
fn Custom.write(self, digits: Int, places: Int = 0) -> Text {
  units = (digits / 10.pow(places)).with_commas().replace(",", @thousands)
  if places == 0 {
    units
  } else {
    "{units}{@point}{(digits % 10.pow(places)).zero_pad(places)}"
  }
}

type Rpm = Int where 40 <= it <= 1800
type Teeth = Int where 15 <= it <= 72

test "someone who has the speed right is never marked wrong for how they write it" (
  input: Rpm,
  driver: Teeth,
  driven: Teeth,
) {
  speed = fraction.reduced(input * driver, driven) else panic("it fits")
  for custom in Custom.all {
    going_in = custom.write(input)
    exact = [
      "{custom.write(speed.top)}/{speed.bottom}",
      "{going_in} * {driver}/{driven}",
      "{going_in} / {driven} * {driver}",
      "{going_in} ÷ ({driven}/{driver})",
      "{going_in} * ({driver + driven}/{driven} - 1)",
      "{going_in} * (100 − {100 * driven - driver}/{driven})",
    ]
    var others: List<Text> = ["{going_in} ÷ {driven}/{driver}", "{going_in} / {driven}/{driver}"]
    for places in 0..=4 {
      others.push(custom.write(speed.top * 10.pow(places) / speed.bottom, places: places))
    }

    if driver * 1000 % driven == 0 {
      others.push("{going_in} * {custom.write(driver * 1000 / driven, places: 3)}")
    }

    for text in exact + others {
      rpm = rpm_to_mark(text, speed) catch _ { none }
      expect (text, rpm else speed) == (text, speed)
      if custom is :plain | :english and exact.has(text) { expect rpm is not none }
    }
  }
}

// A hyphen may join a mixed number, in working that has a real subtraction too.
test "someone who has the speed right is never marked wrong for a hyphen in a mixed number" (
  units: Rpm,
  sun: Teeth,
  ring: Teeth,
) {
  for (top, bottom) in [(1, 2), (1, 3), (2, 3)] {
    going_in = fraction.reduced(units * bottom + top, bottom) else panic("it fits")
    speed = fraction.reduced(ring, sun + ring)?.times(going_in) else panic("it fits")
    for custom in Custom.all {
      for hyphen in ["-", "−", " - "] {
        mixed = "{custom.write(units)}{hyphen}{top}/{bottom}"
        expect handed_in(mixed, going_in.written()) fails _
        for text in [
          "{mixed} * {ring}/{sun + ring}",
          "{mixed} * (1{hyphen}{sun}/{sun + ring})",
          "{mixed} - {mixed} * {sun}/{sun + ring}",
        ] {
          rpm = rpm_to_mark(text, speed) catch _ { none }
          expect (text, rpm else speed) == (text, speed)
        }
      }
    }
  }
}

// What working multiplies or divides by. `spaced` is written as 2 100/300 is.
type Thousands = Int where 1 <= it <= 3
type Hundreds = Int where 100 <= it <= 999
type Operand = teeth(Teeth) | sum(Teeth, Teeth) | mixed(Teeth) | spaced(Thousands, Hundreds)
type Slash = Int where 0 <= it <= 5
data Piece { divides: Bool, operand: Operand, slash: Slash }
type Pieces = List<Piece> where it.size <= 4

const slashes = ["/", " / ", " /", "/ ", "÷", " ÷ "]

fn Piece.written(self) -> Text {
  slash = slashes[@slash]
  operand = match @operand {
    :teeth(teeth) => "{teeth}"
    :sum(sun, ring) => "({sun} + {ring})"
    :mixed(units) => "{units} 2{slash}3"
    :spaced(thousands, rest) => "{thousands} {rest}{slash}{rest + 8}"
  }

  "{if @divides { slash } else { " * " }}{operand}"
}

// Whether it divides, and by what, in a form that can only be read in one way.
type Plain = (Bool, Text)

fn Piece.meanings(self) -> List<List<Plain>> {
  match @operand {
    :teeth(teeth) => [[(@divides, "{teeth}")]]
    :sum(sun, ring) => [[(@divides, "{sun + ring}")]]
    :mixed(units) => [[(@divides, "({3 * units + 2}/3)")]]
    :spaced(thousands, rest) => [
      [(@divides, "({thousands} + {rest}/{rest + 8})")],
      [(@divides, "{thousands * 1000 + rest}"), (true, "{rest + 8}")],
    ]
  }
}

// Each choice of fractions to divide by, written out with brackets.
fn bracketings(parts: [Plain]) -> List<Text> {
  (divides, first) = parts.first() else return [""]
  var all = bracketings(parts[1..]).map(rest => "{if divides { "/" } else { "*" }}{first}{rest}")
  if divides and parts.get(1) is some((true, second)) {
    all += bracketings(parts[2..]).map(rest => "/({first}/{second}){rest}")
  }

  all
}

// The first of these is the page's own reading.
fn meanings_of(pieces: [Piece]) -> List<Text> {
  var rows: List<List<Plain>> = [[]]
  for piece in pieces {
    rows = rows.flat_map(row => piece.meanings().map(it => row + it))
  }

  rows.flat_map(row => bracketings(row)).map(working => "900{working}")
}

test "working is sent back if it could mean the right speed, and is marked wrong if it couldn't" (
  pieces: Pieces,
) {
  text = "900{pieces.map(piece => piece.written()).join("")}"
  meanings = meanings_of(pieces)

  // The right speed may be anything that was meant, or may have a piece the other way up.
  var answers = copy meanings
  for at, piece in pieces {
    var others = copy pieces
    others[at].divides = not piece.divides
    answers += meanings_of(others)
  }

  // Some text is sent back whatever the speed is.
  _ = read_speed(text) catch refusal {
    expect refusal == :bare_fraction and not is_unfinished(text)
    return
  }

  for answer in answers {
    speed = read_speed(answer).shortened() else continue
    if closeness_of(answer, speed) != :exact or not (0.02 <= speed.to_float() <= 5000.0) {
      continue
    }

    found = outcome(text, speed.written())
    expected: List<Text> = if closeness_of(meanings[0], speed) == :exact {
      [speed.written()]
    } else if closeness_of(meanings[0], speed) == :close {
      ["ask again"]
    } else if meanings.any(it => closeness_of(it, speed) != :wrong) {
      ["separators", "bare_fraction"]
    } else {
      [read_speed(meanings[0]).shortened()?.written() else "too_large"]
    }

    expect (text, answer, found, expected.has(found)) == (text, answer, found, true)
  }
}
