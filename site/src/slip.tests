import ./fraction { whole }
import ./samples { pair, tractor_in, train_at }
import ./step { Member, Planetary }

// B turns at 720 rpm, C at 360 and D at 100.
fn slip(at: Int, rpm: fraction.Top) -> Slip? {
  set = Planetary { sun: 20, planet: 16, held: :ring }
  train = train_at(1080, [:external(20, 30), :external(16, 32), :planetary(set)])
  slip_behind(train, at, whole(rpm))
}

expect slip(0, 1620) == Slip.upside_down
expect slip(1, 720) == Slip.passed_through
expect slip(1, 675) == Slip.wrong_driver
expect slip(2, 450) == Slip.planets_counted
expect slip(2, 77) is none

test "a set is worked out as if its carrier were held" {
  (held, rpm) = each((Member.ring, 300), (:sun, 1200))
  set = Planetary { sun: 30, planet: 15, held }
  train = train_at(600, [:planetary(set)])
  expect slip_behind(train, 0, whole(rpm)) == Slip.carrier_forgotten
}

test "another route's speed is named, and only at its own change" {
  train = tractor_in(:second, :low)
  expect explain_slip(train, 0, whole(500)) == "That's the speed in R, but the collar is in 2nd."
  expect explain_slip(train, 0, whole(1200)) == Text(Slip.passed_through.explanation)

  // This is C's speed in 1st, but the range had nothing to do with it.
  expect explain_slip(train, 1, whole(200)) is none
}

test "a wrong route is named ahead of a ratio that's upside down" {
  change = Change { slow: pair(20, 40), fast: pair(40, 20), engaged: :low }
  train = train_at(600, [:change(change)])
  expect slip_behind(train, 0, whole(1200)) == Slip.upside_down
  expect explain_slip(train, 0, whole(1200))
    == "That's the speed in High, but the collar is in Low."
}
