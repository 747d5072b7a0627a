// The speed that the learner may set for shaft A, in place of those that the drill picks.
import ./fraction
import ./train { Train }

pub const slowest = 60
pub const fastest = 3000

pub type InputSpeed = Int where slowest <= it <= fastest

// Whether A turns at exactly this speed, either way round.
pub fn has_input_speed(train: Train, rpm: InputSpeed) -> Bool {
  claim result == (train.speeds[0].top.abs() == rpm * train.speeds[0].bottom)

  train.speeds[0].abs().equals(fraction.whole(rpm))
}

pub data NotAnInputSpeed {}

// Reads a speed such as 2200 or 2,200. A blank is none, which lets the drill pick.
pub fn read_input_speed(text: Str) -> InputSpeed? {
  if text.is_blank() { return none }

  typed = text.trim()
  number = typed.replace(",", "").parse_digits(10) else fail NotAnInputSpeed {}
  rpm = InputSpeed.of(number) else fail NotAnInputSpeed {}

  // A comma may only set off thousands, so that 60,5 is never taken for 605.
  if typed.has(',') and typed != rpm.with_commas() { fail NotAnInputSpeed {} }
  rpm
}
