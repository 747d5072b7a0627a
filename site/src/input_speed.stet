// The speed that the learner may set for shaft A, in place of those that the drill picks.
import ./fraction
import ./train { Train }

pub const slowest = 60
pub const fastest = 3000

pub type InputSpeed = Int where slowest <= it <= fastest

// Whether A turns at exactly this speed, either way round.
pub fn has_input_speed(train: Train, rpm: InputSpeed) -> Bool {
  claim result == (train.speeds[0].top.abs() == rpm * train.speeds[0].bottom)

  train.speeds[0].abs().equals(fraction.whole(rpm))
}
