import ./arrangement { Arrangement }
import ./generator { generate }
import ./input_speed { InputSpeed }
import ./recipe { Count, Order }
import ./samples { pair, range_in, tractor_in, train_at, with_reverse }
import ./typed_speed { rpm_to_mark }

test "two levers give every pair of their positions, and a train with none has just itself" {
  trains = every_dealt_position(tractor_in(:second, :low))
  expect trains.map(train => train.speeds[2].written())
    == ["200", "1000", "350", "1750", "-166 2/3", "-833 1/3"]
  expect can_be_dealt(tractor_in(:second, :low))

  plain = train_at(600, [:external(20, 20)])
  expect every_position(plain) == some([plain]) and can_be_dealt(plain)
}

test "a lever moves its own collar, and no other" {
  expect shifted(tractor_in(:second, :low), 0, :reverse) == tractor_in(:reverse, :low)
  expect shifted(tractor_in(:second, :low), 1, :high) == tractor_in(:second, :high)
}

test "an R that gives 1st's speed the other way can't be dealt, wherever the collar is" {
  change = with_reverse(16, 20, 32, each(Position.first, :second, :reverse))
  expect change.can_be_made() and not can_be_dealt(train_at(1200, [:change(change)]))
}

test "two levers whose ratios make up for each other can't be dealt" {
  gears = Change { slow: pair(16, 48), fast: pair(40, 24), engaged: :first }
  expect not can_be_dealt(train_at(1200, [:change(gears), :change(range_in(:low))]))
}

test "routes have to be 1 rpm apart where they meet, and still be at the output" {
  // These routes are 3/8 of the input's speed apart.
  change = Step.change(Change { slow: pair(20, 40), fast: pair(28, 32), engaged: :first })
  expect can_be_dealt(train_at(8, [change, :external(16, 48)]))
  expect not can_be_dealt(train_at(7, [change, :external(16, 48)]))
  expect not can_be_dealt(train_at(2, [change, :external(48, 16)]))
}

test "a wrong route's speed is marked wrong at every later shaft, even if it's rounded" (
  number: Count,
  seed: u32,
  rpm: InputSpeed,
) {
  for speed in [none, some(InputSpeed(60)), some(rpm)] {
    expect_wrong_routes_marked(generate(:lesson(:gear_changes, number), seed, speed: speed))
  }
}

test "a wrong route is marked wrong in practice at 60 rpm, where other steps bring routes together" {
  focus = each(Arrangement.gear_change, :reverse_gear)
  for seed in 0..100 {
    expect_wrong_routes_marked(generate(:among(focus, :gear_changes), seed, speed: 60))
  }
}

test "a wrong route is marked wrong for seeds whose first 30 proposals are too close at 60 rpm" {
  (order, seed) = each(
    (Order.among(:reverse_gear, :gear_changes), 772),
    (:among(:reverse_gear, :gear_changes), 2829),
    (:lesson(:gear_changes, 3), 388),
    (:lesson(:gear_changes, 3), 2203),
  )
  expect_wrong_routes_marked(generate(order, seed, speed: 60))
}

fn expect_wrong_routes_marked(train: Train) {
  for misread in every_dealt_position(train) {
    for shaft, speed in train.speeds {
      if misread.steps[..shaft] == train.steps[..shaft] { continue }
      wrong = misread.speeds[shaft].abs()
      for typed in [wrong.written(), "{wrong.top / wrong.bottom}", wrong.to_float().to_fixed(0)] {
        expect not rpm_to_mark(typed, speed).equals(speed.abs())
      }
    }
  }
}
