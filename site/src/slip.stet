// Works out what the learner probably did at the faulty step, from the speed that they gave.
import ./change { Change, Position }
import ./fraction { Fraction }
import ./gearbox { with_collar_at }
import ./train { Train, speed_after }

pub table Slip      | explanation: Str {
  upside_down       | "That's the ratio upside down."
  passed_through    | "That's the speed going in, but this step changes it."
  wrong_driver      | "That uses the wrong gear on the shared shaft. The second one does the driving."
  carrier_forgotten | "That's the ratio for a carrier that's held, but this carrier turns."
  planets_counted   | "That counts the planets' teeth, which drop out as an idler's do."
}

// Returns none if no usual mistake gives exactly `rpm` after step `at`. A wrong route comes first.
pub fn explain_slip(train: Train, at: Int, rpm: Fraction) -> Text? {
  if train.steps[at] is :change(change)
      and route_behind(change, train.speeds[at], rpm) is some(read) {
    return "That's the speed in {read.title}, but the collar is in {change.engaged.title}."
  }

  Text((try slip_behind(train, at, rpm)).explanation)
}

fn route_behind(change: Change, input: Fraction, rpm: Fraction) -> Position? {
  change.positions().first_where(other => {
    other != change.engaged
      and speed_after(with_collar_at(change, other), input) is some(speed)
      and speed.abs().equals(rpm)
  })
}

fn slip_behind(train: Train, at: Int, rpm: Fraction) -> Slip? {
  input = train.speeds[at].abs()
  (slip, _, _) = try mistaken_ratios(train, at).first_where(((_, top, bottom)) => {
    fraction.reduced(top, bottom)?.times(input) is some(speed) and speed.equals(rpm)
  })

  slip
}

fn mistaken_ratios(train: Train, at: Int) -> List<(Slip, Int, Int)> {
  ratio = train.steps[at].ratio()
  var ratios: List<(Slip, Int, Int)> = [
    (:upside_down, ratio.bottom, ratio.top),
    (:passed_through, 1, 1),
  ]
  match train.steps[at] {
    :external(_, driven) => if at > 0 and train.steps[at - 1].last_gear() is some(first_gear) {
      ratios.push((:wrong_driver, first_gear, driven))
    }
    :planetary(set) => {
      if set.held == :ring { ratios.push((:carrier_forgotten, set.sun, set.ring())) }
      if set.held == :sun { ratios.push((:carrier_forgotten, set.ring(), set.sun)) }
      ratios.push((:planets_counted, ratio.top, set.planet))
    }
    else => {}
  }

  ratios
}
