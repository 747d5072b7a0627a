// Decides whether a typed speed is handed in to be marked, or is sent back with advice.
import ./advice { Advice }
import ./closeness { closeness, is_close_enough }
import ./fraction { Fraction }
import ./notation { decimal_places, read_speed }
import ./other_readings { advice_on_writing, is_exact_but_for_hyphens }

// Returns what to hand in for a shaft that turns at `speed`, or fails with the advice to send the
// text back with.
pub fn rpm_to_mark(text: Str, speed: Fraction) -> Fraction {
  claim if read_speed(text) returns typed {
    if typed.distance_from(speed).is_zero() {
      succeeds and result.equals(speed.abs())
    } else if is_close_enough(typed, decimal_places(text), speed) {
      fails
    } else {
      fails or not result.equals(speed.abs())
    }
  }

  claim if fails :close {
    read_speed(text) returns typed and is_close_enough(typed, decimal_places(text), speed)
  }

  typed = read_speed(text)
  match closeness(typed, decimal_places(text), speed) {
    :exact => speed.abs()
    :close => {
      // 782-2/9 is read as a subtraction, which is close to 782 2/9. But whoever wrote it has given
      // the exact fraction already, so asking for one wouldn't help.
      if is_exact_but_for_hyphens(text, speed) { fail Advice.hyphen }
      fail Advice.close
    }
    :wrong => {
      if advice_on_writing(text, speed) is some(advice) { fail advice }

      // Below 1/50 rpm, shortening a wrong speed's digits could make it right.
      rpm = typed.shortened() else fail Advice.too_large
      if rpm.equals(speed.abs()) { fail Advice.too_large }
      rpm
    }
  }
}
