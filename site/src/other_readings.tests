import ./notation { Custom }
import ./typed_speed { outcome, rpm_to_mark }
import ./unfinished { is_unfinished }

test outcome {
  // Commas and points.
  "341,333", "341 1/3"            => "separators"
  "600 * 0,625", "375"            => "separators"
  "1.200", "1200"                 => "separators"

  // Spaces between thousands.
  "1 000/3", "333 1/3"            => "separators"
  "2100/108*36", "700"            => "700"
  "233 100/300 * 3", "700"        => "700"
  "2  100/108*36 rpm", "700"      => "separators"
  "2 100/108/2*72", "700"         => "separators"
  "2 100 / 108/2*72", "700"       => "separators"
  "2 100/108*36.01", "700"        => "separators"
  "2 100/108*0,360*100", "700"    => "separators"
  "2 100/300 * 1 100/200", "10.5" => "separators"
  "2 100/108*30", "700"           => "87 7/9"
  "2 1/3", "7"                    => "2 1/3"
  "2 1000/3000", "7"              => "2 1/3"
  "2-100/300", "7"                => "1 2/3"

  // Dividing by a fraction.
  "600 ÷ 30/20", "400"            => "bare_fraction"
  "600 / 30/20", "400"            => "bare_fraction"
  "900 ÷ (45/16)", "320"          => "320"
  "14400/15/3", "320"             => "320"
  "900 ÷ 45 ÷ 16", "320"          => "bare_fraction"
  "900/45/16.01", "320"           => "bare_fraction"
  "900/30/16/45/30", "320"        => "bare_fraction"
  "1800/2/45/16", "320"           => "bare_fraction"
  "1200/(30 + 66)/30", "375"      => "bare_fraction"
  "1200 - 1200/96/30", "825"      => "bare_fraction"
  "900/16/45", "320"              => "1 1/4"
  "(900/45)/16", "320"            => "1 1/4"
  "133 1/3/2", "266 2/3"          => "66 2/3"

  // Hyphens, which may subtract or may join a mixed number.
  "1200 * (1 - 30/96)", "825"     => "825"
  "1200 − 300 − 75", "825"        => "825"
  "1200 - 300 + 75", "825"        => "975"
  "266-2/3", "265 1/3"            => "265 1/3"
  "266-2/3", "400"                => "265 1/3"
  "266-2/3", "266 2/3"            => "hyphen"
  "341-1/3", "341 1/3"            => "hyphen"
  "1.066-2/3", "1066 2/3"         => "hyphen"
  "266-2/3/40/24", "160"          => "hyphen"
  "320 - 1/3", "320"              => "close"
}

test "a text of the greatest length is tried on other readings" {
  expect outcome("900/45/16{"*1".repeat(54)}*01", "320") == "bare_fraction"
}

test "a wrong speed is marked, unless there are too many ways to read it" {
  expect outcome("900{"-1/2".repeat(8)}", "320") == "896"
  expect outcome("900{"-1/2".repeat(each(9, 29))}", "320") == "too_large"
  expect outcome("900{"-1/2".repeat(29)}", "885 1/2") == "885 1/2"
  expect outcome("900{"/1".repeat(12)}", "320") == "900"
  expect outcome("900{"/1".repeat(each(13, 58))}", "320") == "too_large"
  expect outcome("320{"/1".repeat(58)}", "320") == "320"
  expect outcome("9{"+1 100/200".repeat(8)}", "320") == "21"
  expect outcome("9{"+1 100/200".repeat(9)}", "320") == "too_large"
  expect outcome("9{"+1 100/200-1/2".repeat(4)}", "320") == "13"
  expect outcome("9/1/1{"+1 100/200-1/2".repeat(4)}", "320") == "too_large"
}

type Rpm = Int where 40 <= it <= 1800
type Teeth = Int where 15 <= it <= 72

test "someone who has the speed right is never marked wrong for how they write it" (
  input: Rpm,
  driver: Teeth,
  driven: Teeth,
) {
  speed = fraction.reduced(input * driver, driven) else panic("it fits")
  for custom in Custom.all {
    going_in = custom.write(input)
    exact = [
      "{custom.write(speed.top)}/{speed.bottom}",
      "{going_in} * {driver}/{driven}",
      "{going_in} / {driven} * {driver}",
      "{going_in} ÷ ({driven}/{driver})",
      "{going_in} * ({driver + driven}/{driven} - 1)",
      "{going_in} * (100 − {100 * driven - driver}/{driven})",
    ]
    var others: List<Text> = ["{going_in} ÷ {driven}/{driver}", "{going_in} / {driven}/{driver}"]
    for places in 0..=4 {
      others.push(custom.write(speed.top * 10.pow(places) / speed.bottom, places: places))
    }

    if driver * 1000 % driven == 0 {
      others.push("{going_in} * {custom.write(driver * 1000 / driven, places: 3)}")
    }

    for text in exact + others {
      rpm = some(rpm_to_mark(text, speed)) catch _ { none }
      expect (text, rpm else speed) == (text, speed)
      if custom is :plain | :english and exact.has(text) { expect rpm is not none }
    }
  }
}

// A hyphen may join a mixed number, in working that has a real subtraction too.
test "someone who has the speed right is never marked wrong for a hyphen in a mixed number" (
  units: Rpm,
  sun: Teeth,
  ring: Teeth,
) {
  for (top, bottom) in [(1, 2), (1, 3), (2, 3)] {
    going_in = fraction.reduced(units * bottom + top, bottom) else panic("it fits")
    speed = fraction.reduced(ring, sun + ring)?.times(going_in) else panic("it fits")
    for custom in Custom.all {
      for hyphen in ["-", "−", " - "] {
        mixed = "{custom.write(units)}{hyphen}{top}/{bottom}"
        expect Advice.from_name(outcome(mixed, going_in.written())) is some(it) and it != :close
        for text in [
          "{mixed} * {ring}/{sun + ring}",
          "{mixed} * (1{hyphen}{sun}/{sun + ring})",
          "{mixed} - {mixed} * {sun}/{sun + ring}",
        ] {
          rpm = some(rpm_to_mark(text, speed)) catch _ { none }
          expect (text, rpm else speed) == (text, speed)
        }
      }
    }
  }
}

// What working multiplies or divides by. `spaced` is written as 2 100/300 is.
type Thousands = Int where 1 <= it <= 3
type Hundreds = Int where 100 <= it <= 999
type Operand = teeth(Teeth) | sum(Teeth, Teeth) | mixed(Teeth) | spaced(Thousands, Hundreds)
type Slash = Int where 0 <= it <= 5
data Piece { divides: Bool, operand: Operand, slash: Slash }
type Pieces = List<Piece> where it.size <= 4

const slashes = ["/", " / ", " /", "/ ", "÷", " ÷ "]

fn Piece.written(self) -> Text {
  slash = slashes[@slash]
  operand = match @operand {
    :teeth(teeth) => "{teeth}"
    :sum(sun, ring) => "({sun} + {ring})"
    :mixed(units) => "{units} 2{slash}3"
    :spaced(thousands, rest) => "{thousands} {rest}{slash}{rest + 8}"
  }

  "{if @divides { slash } else { " * " }}{operand}"
}

// Whether it divides, and by what, in a form that can only be read in one way.
type Plain = (Bool, Text)

fn Piece.meanings(self) -> List<List<Plain>> {
  match @operand {
    :teeth(teeth) => [[(@divides, "{teeth}")]]
    :sum(sun, ring) => [[(@divides, "{sun + ring}")]]
    :mixed(units) => [[(@divides, "({3 * units + 2}/3)")]]
    :spaced(thousands, rest) => [
      [(@divides, "({thousands} + {rest}/{rest + 8})")],
      [(@divides, "{thousands * 1000 + rest}"), (true, "{rest + 8}")],
    ]
  }
}

// Each choice of fractions to divide by, written out with brackets.
fn bracketings(parts: [Plain]) -> List<Text> {
  (divides, first) = parts.first() else return [""]
  var all = bracketings(parts[1..]).map(rest => "{if divides { "/" } else { "*" }}{first}{rest}")
  if divides and parts.get(1) is some((true, second)) {
    all += bracketings(parts[2..]).map(rest => "/({first}/{second}){rest}")
  }

  all
}

// The first of these is the page's own reading.
fn meanings_of(pieces: [Piece]) -> List<Text> {
  var rows: List<List<Plain>> = [[]]
  for piece in pieces {
    rows = rows.flat_map(row => piece.meanings().map(it => row + it))
  }

  rows.flat_map(row => bracketings(row)).map(working => "900{working}")
}

test "working is sent back if it could mean the right speed, and is marked wrong if it couldn't" (
  pieces: Pieces,
) {
  text = "900{pieces.map(piece => piece.written()).join("")}"
  meanings = meanings_of(pieces)

  // The right speed may be anything that was meant, or may have a piece the other way up.
  var answers = copy meanings
  for at, piece in pieces {
    var others = copy pieces
    others[at].divides = not piece.divides
    answers += meanings_of(others)
  }

  // Some text is sent back whatever the speed is.
  _ = read_speed(text) catch refusal {
    expect refusal == :bare_fraction and not is_unfinished(text)
    return
  }

  for answer in answers {
    speed = read_speed(answer).shortened() else continue
    if closeness_of(answer, speed) != :exact or not (0.02 <= speed.to_float() <= 5000.0) {
      continue
    }

    found = outcome(text, speed.written())
    expected: List<Text> = if closeness_of(meanings[0], speed) == :exact {
      [speed.written()]
    } else if closeness_of(meanings[0], speed) == :close {
      ["close"]
    } else if meanings.any(it => closeness_of(it, speed) != :wrong) {
      ["separators", "bare_fraction"]
    } else {
      [read_speed(meanings[0]).shortened()?.written() else "too_large"]
    }

    expect (text, answer, found, expected.has(found)) == (text, answer, found, true)
  }
}
