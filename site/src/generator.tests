import codec
import sha256
import ./arrangement { arrangements_in }
import ./gearbox { every_dealt_position }
import ./samples { every_order, sample_trains }
import ./scene { scene_of }
import ./typed_speed { rpm_to_mark }

test "any order and seed give a train that follows its recipe" (order: Order, seed: Int) {
  var rng = random.new(seed)
  expect arrangements_in(generate(order, seed).steps) == recipe_for(order, edit rng).arrangements
}

test "an idler drives with the teeth that it was driven by" {
  for train in sample_trains(10) {
    for at, step in train.steps {
      if step is :idler(driver, _) {
        expect train.steps[at - 1] is :external(_, _) | :idler(_, _)
        expect train.steps[at - 1].last_gear() == driver
      }
    }
  }
}

test "in every position, speeds are easy to write, and no two shafts have the same one" {
  for train in sample_trains(30).flat_map(it => every_dealt_position(it)) {
    expect Set.of(train.speeds.map(speed => speed.abs())).size == train.speeds.size
    for speed in train.speeds {
      expect speed.bottom <= 3 and 40.0 <= speed.abs().to_float() <= 5000.0
    }
  }
}

// The first proposal for this seed has a pinion that turns at 23,040 rpm.
expect generate(:among(:ring_driving, :rings), 1067).speeds.all(it => it.abs().to_float() <= 5000.0)

test "at any set speed, A turns at it, and each shaft's speed is marked right as it's written" (
  order: Order,
  seed: u32,
  rpm: InputSpeed,
) {
  train = generate(order, seed, speed: rpm)
  expect train.speeds[0].abs().written() == "{rpm}"
  expect arrangements_in(train.steps) == arrangements_in(generate(order, seed).steps)
  for speed in train.speeds {
    expect rpm_to_mark(speed.abs().written(), speed) == speed.abs()
  }
}

// 2999 is a prime, so it gives the longest fractions.
test "at the ends of the range, every order can be dealt, and laid out in every position" {
  rpm: InputSpeed = each(60, 2999, 3000)
  for order in every_order() {
    for seed in 0..5 {
      for train in every_dealt_position(generate(order, seed, speed: rpm)) {
        expect train.speeds[0].abs().written() == "{rpm}" and scene_of(train).shafts.size <= 7
        expect Set.of(train.speeds.map(speed => speed.abs())).size == train.speeds.size
      }
    }
  }
}

test "at a set speed, A turns each way about equally often, and the gears still vary" {
  rpm: InputSpeed = each(60, 2200, 2999)
  trains = List.filled_by(200, seed => generate(:alone(:pair), seed, speed: rpm))
  expect 80 <= trains.count(train => train.speeds[0].top > 0) <= 120
  expect Set.of(trains.map(train => train.steps[0])).size >= 60
}

test "a row of four gears at 2200 rpm has the speeds that were worked out by hand" {
  train = generate(:lesson(:idlers, 0), 1, speed: 2200)
  expect train.steps == [Step.external(16, 30), :idler(30, 32), :idler(32, 45)]
  expect train.speeds.map(it => it.written()) == ["2200", "-1173 1/3", "1100", "-782 2/9"]
}

fn digest_of(orders: [Order], speed: InputSpeed? = none) -> Text {
  var digest = sha256.Sha256()
  trains = orders.flat_map(order => List.filled_by(20, seed => generate(order, seed, speed: speed)))
  for train in trains {
    digest.add("\n{train.speeds[0].written()}")
    for at, arrangement in arrangements_in(train.steps) {
      ratio = train.steps[at].ratio()
      digest.add(" {arrangement.name} {ratio.top}/{ratio.bottom}")
      :change(change) = train.steps[at] else continue
      for route in change.positions().filter_map(position => change.route(position)) {
        digest.add(" {change.engaged.name} {route.driver} {route.idler else 0} {route.driven}")
      }
    }
  }

  codec.hex(digest.digest()[..8])
}

fn came_with_changes(order: Order) -> Bool {
  order is :lesson(:gear_changes, _) | :among(_, :gear_changes)
    or (order is :alone(focus) | :among(focus, _) and focus.family == :change)
}

// A saved round is an order, a seed and its answers. If this fails, those answers would be marked
// against a gearbox that the learner never saw, so save the train itself before you change it.
test "each order and seed give the gearbox that they always have" {
  expect digest_of(every_order().filter(order => not came_with_changes(order)))
    == "a1e95f39db4b1455"
  expect digest_of(every_order().filter(came_with_changes)) == "03e56013f24415c0"
}

test "each order, seed and set speed give the gearbox that they always have" {
  expect digest_of(every_order(), speed: 60) == "3f001f16b944ef90"
  expect digest_of(every_order(), speed: 2200) == "0eaeb4118215fc53"
}
