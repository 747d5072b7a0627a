import codec
import sha256
import ./arrangement { arrangements_in }
import ./recipe { Level }
import ./samples { every_order, sample_trains }
import ./scene { scene_of }
import ./typed_speed { rpm_to_mark }

test "any order and seed give a train that follows its recipe" (order: Order, seed: Int) {
  var rng = random.new(seed)
  expect arrangements_in(generate(order, seed).steps) == recipe_for(order, edit rng)
}

test "an arrangement that's alone has nothing with it but the mesh that it needs" (seed: Int) {
  focus = each(Arrangement.all)
  found = arrangements_in(generate(:alone(focus), seed).steps)
  if focus is :idler | :shared_shaft {
    expect found == [:pair, focus]
  } else {
    expect found == [focus]
  }
}

test "an arrangement among others is there, with others" (
  focus: Arrangement,
  level: Level,
  seed: Int,
) {
  found = arrangements_in(generate(:among(focus, level), seed).steps)
  expect found.has(focus) and found.size >= 3
  expect found.any(other => other != focus and other != :pair)
}

test "rings and planetary sets wait for their levels" (number: recipe.Count, seed: Int) {
  for (level, families) in [(Level.idlers, 1), (:shafts, 1), (:rings, 2)] {
    found = arrangements_in(generate(:lesson(level, number), seed).steps)
    expect found.all(it => Int(it.family) < families)
  }
}

test "practice brings in nothing else that the learner hasn't come to" {
  (level, families) = each((Level.idlers, 1), (:shafts, 1), (:rings, 2))
  for focus in Arrangement.all {
    for seed in 0..20 {
      found = arrangements_in(generate(:among(focus, level), seed).steps)
      expect found.all(it => it == focus or Int(it.family) < families)
    }
  }
}

test "a gear change only comes early as the arrangement that's being practiced" (
  order: Order,
  seed: Int,
) {
  if order is :lesson(:gear_changes, _) { return }
  changes = arrangements_in(generate(order, seed).steps).filter(it => it.family == :change)
  expect changes == match order {
    :alone(focus) | :among(focus, _) if focus.family == :change => [focus]
    else => []
  }
}

test "practice at a gear change has every kind of lever, in each of its forward positions" {
  seen = Set.of(List.filled_by(60, seed => {
    [:change(change)] = generate(:alone(:gear_change), seed).steps else panic("it isn't alone")
    "{change.engaged.title} of {change.positions().size}"
  }))

  expect seen.map(it => copy it).sorted()
    == ["1st of 2", "1st of 3", "2nd of 2", "2nd of 3", "High of 2", "Low of 2"]
}

test "each level's gearboxes have what it's named for" (number: recipe.Count, seed: Int) {
  for level in Level.all {
    found = arrangements_in(generate(:lesson(level, number), seed).steps)
    expect match level {
      :idlers => found.has(:idler)
      :shafts => found.has(:shared_shaft)
      :rings => found.any(it => it.family == :internal)
      :planets => found.any(it => it.family == :planetary)
      :transmissions => found.size >= 4 and found.any(it => it.family == :planetary)
      :gear_changes => found.any(it => it.family == :change)
    }
  }
}

// Each change's positions, and the other steps' arrangements.
fn outline_of(train: Train) -> List<Text> {
  List.filled_by(train.steps.size, at => {
    :change(change) = train.steps[at] else return Text(arrangement_of(train.steps[at], at).name)
    change.positions().map(it => Text(it.title)).join(" ")
  })
}

test "the four gearboxes of Gear changes have their own levers, lap after lap" (
  lap: u8,
  seed: u32,
) {
  [one, two, three, four] = List.filled_by(
    4,
    at => outline_of(generate(:lesson(:gear_changes, 4 * Int(lap) + at), seed)),
  ) else panic("there are four")
  for (found, lever) in [(one, "1st 2nd"), (two, "1st 2nd R")] {
    expect found.size == 2 and found.count(it => it == lever) == 1
    expect found.count(it => Arrangement.from_name(it) is not none) == 1
  }

  expect three == ["1st 2nd R", "Low High"] and four == ["1st 2nd R", "Low High", "ring_held"]
}

test "a lever's positions are dealt about equally often, so R is in a third of those that have it" {
  number = each(0..4)
  var dealt = Map<(Position, Int), Int>()
  for seed in 0..300 {
    for step in generate(:lesson(:gear_changes, number), seed).steps {
      if step is :change(it) {
        dealt.get_or_insert((it.engaged, it.positions().size), 0) += 1
      }
    }
  }

  expect dealt.size == [2, 3, 5, 5][number]
  for key, count in dealt { expect (count - 300 / key.1).abs() < 30 }
}

test "a wrong route's speed is marked wrong at every later shaft, even if it's rounded" (
  number: recipe.Count,
  seed: u32,
  rpm: InputSpeed,
) {
  for speed in [none, some(InputSpeed(60)), some(rpm)] {
    expect_wrong_routes_marked(generate(:lesson(:gear_changes, number), seed, speed: speed))
  }
}

test "so it is in practice at the slowest input, where other steps bring the routes together" {
  focus = each(Arrangement.gear_change, :reverse_gear)
  for seed in 0..100 {
    expect_wrong_routes_marked(generate(:among(focus, :gear_changes), seed, speed: 60))
  }
}

test "and for seeds whose first 30 proposals are all too close at 60 rpm" {
  (order, seed) = each(
    (Order.among(:reverse_gear, :gear_changes), 772),
    (:among(:reverse_gear, :gear_changes), 2829),
    (:lesson(:gear_changes, 3), 388),
    (:lesson(:gear_changes, 3), 2203),
  )
  expect_wrong_routes_marked(generate(order, seed, speed: 60))
}

fn expect_wrong_routes_marked(train: Train) {
  for misread in every_position(train) else panic("one is locked") {
    for shaft, speed in train.speeds {
      if misread.steps[..shaft] == train.steps[..shaft] { continue }
      wrong = misread.speeds[shaft].abs()
      for typed in [wrong.written(), "{wrong.top / wrong.bottom}", wrong.to_float().to_fixed(0)] {
        expect rpm_to_mark(typed, speed) is some(rpm) and not rpm.equals(speed.abs())
      }
    }
  }
}

// Working that leaves a step out, or turns one upside down, has misread the gears.
test "at a slow input, a usual slip is marked wrong at each later shaft, unless it's within 1%" {
  rpm: InputSpeed = each(60, 100)
  for order in every_order().filter(it => it is :lesson(_, _)) {
    for seed in 0..20 {
      train = generate(order, seed, speed: rpm)
      for at, step in train.steps {
        ratio = F64(step.ratio().top) / F64(step.ratio().bottom)
        undone = "{step.ratio().bottom}/{step.ratio().top}"
        for (slip, share) in [(undone, 1.0 / ratio), ("{undone} * {undone}", 1.0 / ratio / ratio)] {
          if (share - 1.0).abs() < 0.01 { continue }
          for speed in train.speeds[at + 1..] {
            typed = "{speed.abs().written()} * {slip}"
            expect (typed, rpm_to_mark(typed, speed)?.equals(speed.abs())) == (typed, false)
          }
        }
      }
    }
  }
}

test "an idler drives with the teeth that it was driven by" {
  for train in sample_trains(10) {
    for at, step in train.steps {
      if step is :idler(driver, _) {
        expect train.steps[at - 1] is :external(_, _) | :idler(_, _)
        expect train.steps[at - 1].last_gear() == driver
      }
    }
  }
}

test "in every position, speeds are easy to write, and no two shafts have the same one" {
  for train in sample_trains(30).flat_map(it => every_position(it) else panic("one is locked")) {
    expect Set.of(train.speeds.map(speed => speed.abs())).size == train.speeds.size
    for speed in train.speeds {
      expect speed.bottom <= 3 and 40.0 <= speed.abs().to_float() <= 5000.0
    }
  }
}

// The first proposal for this seed has a pinion that turns at 23,040 rpm.
expect generate(:among(:ring_driving, :rings), 1067).speeds.all(it => it.abs().to_float() <= 5000.0)

test "at any set speed, A turns at it, and each shaft's speed is marked right as it's written" (
  order: Order,
  seed: u32,
  rpm: InputSpeed,
) {
  train = generate(order, seed, speed: rpm)
  expect train.speeds[0].abs().written() == "{rpm}"
  expect arrangements_in(train.steps) == arrangements_in(generate(order, seed).steps)
  for speed in train.speeds {
    expect rpm_to_mark(speed.abs().written(), speed) == speed.abs()
  }
}

// 2999 is a prime, so it gives the longest fractions.
test "at the ends of the range, every order can be dealt, and laid out in every position" {
  rpm: InputSpeed = each(60, 2999, 3000)
  for order in every_order() {
    for seed in 0..5 {
      for train in every_position(generate(order, seed, speed: rpm)) else panic("one is locked") {
        expect train.speeds[0].abs().written() == "{rpm}" and scene_of(train).shafts.size <= 7
        expect Set.of(train.speeds.map(speed => speed.abs())).size == train.speeds.size
      }
    }
  }
}

test "at a set speed, A turns each way about equally often, and the gears still vary" {
  rpm: InputSpeed = each(60, 2200, 2999)
  trains = List.filled_by(200, seed => generate(:alone(:pair), seed, speed: rpm))
  expect 80 <= trains.count(train => train.speeds[0].top > 0) <= 120
  expect Set.of(trains.map(train => train.steps[0])).size >= 60
}

test "a row of four gears at 2200 rpm has the speeds that were worked out by hand" {
  train = generate(:lesson(:idlers, 0), 1, speed: 2200)
  expect train.steps == [Step.external(16, 30), :idler(30, 32), :idler(32, 45)]
  expect train.speeds.map(it => it.written()) == ["2200", "-1173 1/3", "1100", "-782 2/9"]
}

fn digest_of(orders: [Order], speed: InputSpeed? = none) -> Text {
  var digest = sha256.Sha256()
  trains = orders.flat_map(order => List.filled_by(20, seed => generate(order, seed, speed: speed)))
  for train in trains {
    digest.add("\n{train.speeds[0].written()}")
    for at, arrangement in arrangements_in(train.steps) {
      ratio = train.steps[at].ratio()
      digest.add(" {arrangement.name} {ratio.top}/{ratio.bottom}")
      :change(change) = train.steps[at] else continue
      for route in change.positions().filter_map(position => change.route(position)) {
        digest.add(" {change.engaged.name} {route.driver} {route.idler else 0} {route.driven}")
      }
    }
  }

  codec.hex(digest.digest()[..8])
}

fn came_with_changes(order: Order) -> Bool {
  order is :lesson(:gear_changes, _) | :among(_, :gear_changes)
    or (order is :alone(focus) | :among(focus, _) and focus.family == :change)
}

// A saved round is an order, a seed and its answers. If this fails, those answers would be marked
// against a gearbox that the learner never saw, so save the train itself before you change it.
test "each order and seed give the gearbox that they always have" {
  expect digest_of(every_order().filter(order => not came_with_changes(order)))
    == "a1e95f39db4b1455"
  expect digest_of(every_order().filter(came_with_changes)) == "03e56013f24415c0"
}

test "and so do each order, seed and set speed" {
  expect digest_of(every_order(), speed: 60) == "3f001f16b944ef90"
  expect digest_of(every_order(), speed: 2200) == "0eaeb4118215fc53"
}
