import ./fraction { whole }

fn marks(direction: Direction?, rpm: Fraction?) -> (Bool, Bool) {
  result = mark(Answer { direction, rpm }, whole(-400))
  (result.direction, result.ratio)
}

expect marks(:anticlockwise, whole(400)) == (true, true)
expect marks(:clockwise, whole(400)) == (false, true)
expect marks(:anticlockwise, whole(900)) == (true, false)
expect marks(none, whole(400)) == (false, true)
expect marks(none, none) == (false, false)

test "only a near miss counts as rounded" {
  speed = fraction.reduced(-400, 3) else panic("it fits")
  expect is_rounded(whole(133), speed) and is_rounded(whole(134), speed)
  expect not is_rounded(whole(132), speed) and not is_rounded(speed.abs(), speed)
  expect not is_rounded(whole(401), whole(400))
}
