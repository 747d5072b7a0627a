import ./arrangement { arrangement_of }
import ./generator { generate }
import ./marking { direction_of }
import ./notation { value_of }
import ./samples { sample_trains, set_holding, tractor_in }

expect ratio(set_holding(:ring)) == "24/(24 + 60)"
expect ratio(set_holding(:carrier)) == "24/60"
expect ratio(set_holding(:sun)) == "60/(24 + 60)"

test "the working that's shown would be marked right if it were typed" {
  for train in sample_trains(3) {
    for at in 0..train.steps.size {
      parts = working(train, at)
      (sum, total) = ("{parts.input} × {parts.ratios}", parts.output)
      expect value_of(sum) == train.speeds[at + 1].abs() and value_of(total) == value_of(sum)
    }
  }
}

test "counting the reversals gives the output's direction" {
  for train in sample_trains(3) {
    is_same_way = direction_of(train.speeds[0]) == direction_of(train.speeds[train.output_shaft()])
    expect reversals(train)
      .ends_with(if is_same_way { "with the input." } else { "against the input." })
  }
}

test "the whole working would be marked right if it were typed" {
  for train in sample_trains(3) {
    parts = whole_working(train)
    (sum, total) = ("{parts.input} × {parts.ratios}", parts.output)
    expect value_of(sum) == train.speeds[train.output_shaft()].abs()
    expect value_of(total) == value_of(sum)
  }
}

// The tooth count that a learner would read off the drawing for each word in a rule.
fn teeth_by_name(step: Step) -> List<(Str, Int)> {
  match step {
    :external(driver, driven) | :idler(driver, driven) => [
      ("the second one's teeth", driver),
      ("driver", driver),
      ("driven", driven),
    ]
    :internal(one, other) => [("pinion", min(one, other)), ("ring", max(one, other))]
    :planetary(set) => [("sun", set.sun), ("ring", set.sun + set.planet + set.planet)]
    :change(change) => [
      ("driver", change.engaged_route().driver),
      ("driven", change.engaged_route().driven),
    ]
  }
}

test "doing what an arrangement's rule says gives the next shaft's speed" {
  for train in sample_trains(2) {
    for at, step in train.steps {
      // An idler's rule is about two steps, and has no sum in it.
      if step is :idler(_, _) { continue }
      (_, some(rest)) = ratio_rule(arrangement_of(step, at)).cut_text("Multiply by ")
        else panic("the rule has no sum")
      var sum = Text(rest.cut('.').0.cut(',').0)
      for (name, teeth) in teeth_by_name(step) { sum = sum.replace(name, "{teeth}") }
      expect value_of("{train.speeds[at].abs().written()} × {sum}") == train.speeds[at + 1].abs()
    }
  }
}

expect ratio_rule(:pair).ends_with("The larger gear is the slower.")
expect ratio_rule(:idler).ends_with("divide going in and multiply coming out, so they cancel.")

test "an arrangement's rule says that it reverses exactly when it does" {
  for train in sample_trains(2) {
    for at, step in train.steps {
      rule = direction_rule(arrangement_of(step, at))
      does_reverse = direction_of(train.speeds[at]) != direction_of(train.speeds[at + 1])
      expect ["opposite", "reverses", "against"].any(word => rule.contains(word)) == does_reverse
      expect rule.contains("the same way") == not does_reverse
    }
  }
}

test "a planetary set's rule compares its output with the member that drives it" {
  (arrangement, ending) = each(
    (Arrangement.ring_held, "round the ring, and take the carrier the same way as the sun."),
    (:carrier_held, "the ring turns against the sun."),
    (:sun_held, "round the sun, and take the carrier the same way as the ring."),
  )
  expect direction_rule(arrangement).ends_with(ending)
}

test "an arrangement's title and description say which part drives, and which is held" {
  (arrangement, title, ending) = each(
    (Arrangement.pair, "Plain mesh", "A gear of 30 teeth on A drives one of 48 on B."),
    (:idler, "Idler gear", "That same gear on B drives one of 36 on C."),
    (:shared_shaft, "Shared shaft", "A gear of 24 teeth on B drives one of 45 on C."),
    (:ring_driven, "Pinion drives a ring", "A pinion of 20 teeth on A drives a ring of 64 on B."),
    (:ring_driving, "Ring drives a pinion", "A ring of 64 teeth on A drives a pinion of 20 on B."),
    (:ring_held, "Planetary, ring held", "sun on A, its carrier on B and its ring held."),
    (:carrier_held, "Planetary, carrier held", "sun on A, its ring on B and its carrier held."),
    (:sun_held, "Planetary, sun held", "ring on A, its carrier on B and its sun held."),
  )
  expect arrangement.title == title
  expect description(generate(:alone(arrangement), 1)).ends_with(ending)
}

test "a change's description gives every route, and says which gear is locked" {
  expect description(tractor_in(:second, :low))
    == [
      "A gear train. A gear change has 3 routes from A to B.",
      "A gear of 20 teeth on A drives a loose one of 40 on B.",
      "A gear of 28 teeth on A drives a loose one of 32 on B, and the collar locks that one to B.",
      "A gear of 15 teeth on A drives a loose one of 36 on B through an idler of 20.",
      "A gear change has 2 routes from B to C.",
      "A gear of 16 teeth on B drives a loose one of 48 on C, and the collar locks that one to C.",
      "A gear of 40 teeth on B drives a loose one of 24 on C.",
    ].join(" ")
}
