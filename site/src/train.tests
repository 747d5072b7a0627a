import ./change { Position }
import ./samples { range_in, set_holding, tractor_in, train_at, with_reverse }

fn speeds(rpm: fraction.Top, steps: [Step]) -> List<Text> {
  train_at(rpm, steps).speeds.map(speed => speed.written())
}

test "an idler changes the direction, and drops out of the ratio" {
  expect speeds(600, [:external(20, 30)]) == ["600", "-400"]
  expect speeds(600, [:external(20, 45), :idler(45, 30)]) == ["600", "-266 2/3", "400"]
}

test "the ratios on each side of a shared shaft multiply" {
  expect speeds(-900, [:external(15, 45), :external(20, 50)]) == ["-900", "300", "-120"]
}

test "a ring turns the same way as its pinion" {
  expect speeds(800, [:internal(18, 72), :internal(60, 16)]) == ["800", "200", "750"]
}

test "a set with a sun of 24 and a ring of 60 has a ratio for each member that's held" {
  expect speeds(840, [set_holding(:ring)]) == ["840", "240"]
  expect speeds(840, [set_holding(:carrier)]) == ["840", "-336"]
  expect speeds(840, [set_holding(:sun)]) == ["840", "600"]
}

test "a gear change drives through the route that its collar is at" {
  (gear, range, expected) = each(
    (Position.first, Position.low, "1200, -600, 200"),
    (:first, :high, "1200, -600, 1000"),
    (:second, :low, "1200, -1050, 350"),
    (:second, :high, "1200, -1050, 1750"),
    (:reverse, :low, "1200, 500, -166 2/3"),
    (:reverse, :high, "1200, 500, -833 1/3"),
  )
  expect tractor_in(gear, range).speeds.map(speed => speed.written()).join(", ") == expected
}

fn is_refused(steps: [Step]) -> Bool { Train.driven_at(fraction.whole(600), steps) is none }

test "an idler has to be the outside gear that the step before it drove" {
  expect not is_refused([:external(20, 30), :idler(30, 40), :idler(40, 16)])
  expect is_refused([:idler(30, 40)])
  expect is_refused([:external(20, 30), :idler(20, 40)])
  expect is_refused([:external(20, 30), :idler(30, 40), :idler(30, 16)])
  expect is_refused([:internal(60, 30), :idler(30, 40)])
  expect is_refused([set_holding(:ring), :idler(24, 40)])
  expect is_refused([:change(range_in(:low)), :idler(48, 40)])
}

test "gears that would jam are refused" {
  expect is_refused([:internal(30, 30)])
  expect is_refused([:change(with_reverse(20, 20, 38, :first))])
  expect is_refused([:planetary(Planetary { sun: 12, planet: 96, held: :ring })])
}

expect Train.driven_at(fraction.whole(600), []) is none
expect Train.driven_at(fraction.whole(0), [:external(20, 30)]) is none
expect shaft_name(0) == "A" and shaft_name(6) == "G"
