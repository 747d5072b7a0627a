import ./fraction { whole }

fn marks(direction: Direction?, rpm: Fraction?) -> (Bool, Bool) {
  result = mark(Answer { direction, rpm }, whole(-400))
  (result.direction, result.ratio)
}

expect marks(:anticlockwise, whole(400)) == (true, true)
expect marks(:clockwise, whole(400)) == (false, true)
expect marks(:anticlockwise, whole(900)) == (true, false)
expect marks(none, whole(400)) == (false, true)
expect marks(none, none) == (false, false)
