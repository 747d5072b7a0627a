// Decides whether a typed speed is handed in to be marked, or is sent back with advice.
import ./advice { Advice }
import ./closeness { closeness, is_close_enough }
import ./fraction { Fraction }
import ./notation { decimal_places, read_speed }
import ./other_readings { advice_on_writing, is_exact_but_for_hyphens }

// Returns what to hand in for a shaft that turns at `speed`, or none if the text is close, as 133.3
// is to 133 1/3. Someone who says that has read the gears correctly, so the page asks for the exact
// speed before it marks anything.
pub fn rpm_to_mark(text: Str, speed: Fraction) -> Fraction? {
  claim if read_speed(text) returns typed {
    if typed.distance_from(speed).is_zero() {
      succeeds and result is some(rpm) and rpm.equals(speed.abs())
    } else if is_close_enough(typed, decimal_places(text), speed) {
      fails or result is none
    } else {
      fails or (result is some(rpm) and not rpm.equals(speed.abs()))
    }
  }

  typed = read_speed(text)
  found = closeness(typed, decimal_places(text), speed)
  if found == :exact { return speed.abs() }
  if found == :close {
    if is_exact_but_for_hyphens(text, speed) { fail Advice.hyphen }

    return none
  }

  if advice_on_writing(text, speed) is some(advice) { fail advice }

  // Below 1/50 rpm, shortening a wrong speed's digits could make it right.
  rpm = typed.shortened() else fail Advice.too_large
  if rpm.equals(speed.abs()) { fail Advice.too_large }
  rpm
}
