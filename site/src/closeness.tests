import ./advice { Advice }
import ./generator { generate }
import ./input_speed { InputSpeed }
import ./notation { Custom, longest }
import ./samples { every_order }
import ./typed_speed { outcome, rpm_to_mark }

test outcome {
  "400/3", "133 1/3"                               => "133 1/3"
  "133", "133 1/3"                                 => "close"
  "134", "133 1/3"                                 => "close"
  "132", "133 1/3"                                 => "132"
  "401", "400"                                     => "401"
  "399", "400"                                     => "399"
  "1,200", "400"                                   => "1200"
  "37.5", "375"                                    => "37 1/2"

  // At a slow shaft, 1 rpm is a large share of the speed.
  "319.5", "320"                                   => "close"
  "7.92", "8"                                      => "7 23/25"
  "7.921", "8"                                     => "close"
  "7.9", "8"                                       => "7 9/10"
  "4 RPM", "4 1/6"                                 => "close"
  "4.", "4 1/6"                                    => "close"
  "4.20", "4 1/6"                                  => "close"
  "4.10", "4 1/6"                                  => "4 1/10"
  "4.0", "4 1/6"                                   => "4"
  "4.5", "4 1/6"                                   => "4 1/2"
  "60/15", "4 1/6"                                 => "4"
  "2 * 2", "4 1/6"                                 => "4"
  "3 19/27", "4 1/6"                               => "3 19/27"
  "3 71/243", "4 1/6"                              => "3 71/243"
  "7,111", "8"                                     => "7111"
  "7-1/2", "8"                                     => "6 1/2"

  // Long digits and long working are taken exactly.
  "266.6666667 * 24/40 * 54/18 * 32/45", "341 1/3" => "close"
  "720 * 0.47407407407407407407407407407407", "341 1/3" => "close"
  "400.99999999999999999999", "400"                => "close"
  "401.00000000000000000001", "400"                => "401"
  "426.66666666666666666667", "341 1/3"            => "426 2/3"
  "37.500000000000000000000", "37 1/2"             => "37 1/2"
  "1800*72*64*60*54*48/(54*60*64*72*48)", "1800"   => "1800"
}

test "a calculator's digits are a near miss, however many there are" {
  digits = "341.{"3".repeat(each(1..=longest - 4))}"
  expect outcome(digits, "341 1/3") == "close"
}

type Slow = Int where 1 <= it <= 2000
type Parts = Int where 1 <= it <= 243

test "at any speed, a decimal is close just if it's rounded, or within both 1% and 1 rpm" (
  top: Slow,
  bottom: Parts,
) {
  speed = fraction.reduced(top, bottom) else panic("it fits")
  for places in 0..=3 {
    scale = 10.pow(places)
    (down, up) = ((top * scale).floor_div(bottom), (top * scale).ceil_div(bottom))

    // These are the edges of each rule.
    for edge in [down, down * 99 / 100, down * 101 / 100, down - scale, down + scale] {
      for digits in max(edge - 1, 0)..edge + 3 {
        typed = fraction.reduced(digits, scale) else panic("it fits")
        gap = (digits * bottom - top * scale).abs()
        is_within = 100 * gap < top * scale and gap < bottom * scale
        if gap > 0 and is_within {
          expect rpm_to_mark("{digits}/{scale}", speed) fails Advice.close
        } else {
          expect rpm_to_mark("{digits}/{scale}", speed) == typed
        }

        text = Custom.plain.write(digits, places: places)
        if gap > 0 and (is_within or digits == down or digits == up) {
          expect rpm_to_mark(text, speed) fails Advice.close
        } else if gap > 0 and places == 3 and (digits * bottom - top).abs() < bottom {
          // This would be right or close if its point set off thousands.
          expect rpm_to_mark(text, speed) fails Advice.separators
        } else {
          expect (text, rpm_to_mark(text, speed)) == (text, typed)
        }
      }
    }
  }
}

// Working that leaves a step out, or turns one upside down, has misread the gears.
test "at a slow input, a usual slip is marked wrong at each later shaft, unless it's within 1%" {
  rpm: InputSpeed = each(60, 100)
  for order in every_order().filter(it => it is :lesson(_, _)) {
    for seed in 0..20 {
      train = generate(order, seed, speed: rpm)
      for at, step in train.steps {
        ratio = F64(step.ratio().top) / F64(step.ratio().bottom)
        undone = "{step.ratio().bottom}/{step.ratio().top}"
        for (slip, share) in [(undone, 1.0 / ratio), ("{undone} * {undone}", 1.0 / ratio / ratio)] {
          if (share - 1.0).abs() < 0.01 { continue }
          for speed in train.speeds[at + 1..] {
            typed = "{speed.abs().written()} * {slip}"
            expect (typed, rpm_to_mark(typed, speed).equals(speed.abs())) == (typed, false)
          }
        }
      }
    }
  }
}
