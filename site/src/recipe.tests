import ./arrangement { arrangement_of, arrangements_in }
import ./change { Position }
import ./generator { generate }
import ./train { Train }
import ./wording

test "an arrangement that's alone has nothing with it but the mesh that it needs" (seed: Int) {
  focus = each(Arrangement.all)
  found = arrangements_in(generate(:alone(focus), seed).steps)
  if focus is :idler | :shared_shaft {
    expect found == [:pair, focus]
  } else {
    expect found == [focus]
  }
}

test "an arrangement among others is there, with others" (
  focus: Arrangement,
  level: Level,
  seed: Int,
) {
  found = arrangements_in(generate(:among(focus, level), seed).steps)
  expect found.has(focus) and found.size >= 3
  expect found.any(other => other != focus and other != :pair)
}

test "rings and planetary sets wait for their levels" (number: Count, seed: Int) {
  for (level, families) in [(Level.idlers, 1), (:shafts, 1), (:rings, 2)] {
    found = arrangements_in(generate(:lesson(level, number), seed).steps)
    expect found.all(it => Int(it.family) < families)
  }
}

test "practice brings in nothing else that the learner hasn't come to" {
  (level, families) = each((Level.idlers, 1), (:shafts, 1), (:rings, 2))
  for focus in Arrangement.all {
    for seed in 0..20 {
      found = arrangements_in(generate(:among(focus, level), seed).steps)
      expect found.all(it => it == focus or Int(it.family) < families)
    }
  }
}

test "a gear change only comes early as the arrangement that's being practiced" (
  order: Order,
  seed: Int,
) {
  if order is :lesson(:gear_changes, _) { return }
  changes = arrangements_in(generate(order, seed).steps).filter(it => it.family == :change)
  expect changes == match order {
    :alone(focus) | :among(focus, _) if focus.family == :change => [focus]
    else => []
  }
}

test "practice at a gear change has every kind of lever, in each of its forward positions" {
  seen = Set.of(List.filled_by(60, seed => {
    [:change(change)] = generate(:alone(:gear_change), seed).steps else panic("it isn't alone")
    "{change.engaged.title} of {change.positions().size}"
  }))

  expect seen.map(it => copy it).sorted()
    == ["1st of 2", "1st of 3", "2nd of 2", "2nd of 3", "High of 2", "Low of 2"]
}

test "each level's gearboxes have what it's named for" (number: Count, seed: Int) {
  for level in Level.all {
    found = arrangements_in(generate(:lesson(level, number), seed).steps)
    expect match level {
      :idlers => found.has(:idler)
      :shafts => found.has(:shared_shaft)
      :rings => found.any(it => it.family == :internal)
      :planets => found.any(it => it.family == :planetary)
      :transmissions => found.size >= 4 and found.any(it => it.family == :planetary)
      :gear_changes => found.any(it => it.family == :change)
    }
  }
}

// Each change's positions, and the other steps' arrangements.
fn outline_of(train: Train) -> List<Text> {
  List.filled_by(train.steps.size, at => {
    :change(change) = train.steps[at] else return Text(arrangement_of(train.steps[at], at).name)
    change.positions().map(it => Text(it.title)).join(" ")
  })
}

test "the four gearboxes of Gear changes have their own levers, lap after lap" (
  lap: u8,
  seed: u32,
) {
  [one, two, three, four] = List.filled_by(
    4,
    at => outline_of(generate(:lesson(:gear_changes, 4 * Int(lap) + at), seed)),
  ) else panic("there are four")
  for (found, lever) in [(one, "1st 2nd"), (two, "1st 2nd R")] {
    expect found.size == 2 and found.count(it => it == lever) == 1
    expect found.count(it => Arrangement.from_name(it) is not none) == 1
  }

  expect three == ["1st 2nd R", "Low High"] and four == ["1st 2nd R", "Low High", "ring_held"]
}

test "the second lap of Gear changes has these positions and workings, at 540 rpm with seed 9" {
  (number, positions, working) = each(
    (4, "2nd", "540 × 32/20 × 32/40 = 691 1/5 rpm"),
    (5, "R", "540 × 15/40 × 16/36 = 90 rpm"),
    (6, "R and High", "540 × 18/24 × 44/20 = 891 rpm"),
    (7, "R and High", "540 × 18/24 × 44/20 × 27/(27 + 63) = 267 3/10 rpm"),
  )
  train = generate(:lesson(:gear_changes, number), 9, speed: 540)
  parts = wording.whole_working(train)
  expect wording.positions(train) == positions
  expect "{parts.input} × {parts.ratios} = {parts.output}" == working
}

test "a lever's positions are dealt about equally often, so R is in a third of those that have it" {
  number = each(0..4)
  var dealt = Map<(Position, Int), Int>()
  for seed in 0..300 {
    for step in generate(:lesson(:gear_changes, number), seed).steps {
      if step is :change(it) {
        dealt.get_or_insert((it.engaged, it.positions().size), 0) += 1
      }
    }
  }

  expect dealt.size == [2, 3, 5, 5][number]
  for key, count in dealt { expect (count - 300 / key.1).abs() < 30 }
}
