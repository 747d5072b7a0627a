import ./change { Position }
import ./generator { generate }
import ./part { Shape }
import ./recipe { Order }
import ./samples { sample_trains }

// How many teeth past the first one a part is, on `heading` from its center.
fn teeth_round(part: Part, teeth: Int, heading: F64, minutes: F64) -> F64 {
  (heading - part.angle_at(minutes)) * F64(teeth) / 360.0
}

// Returns whether two parts mesh. If they do, it expects a tooth of one to be in a gap of the
// other, and if they don't, it expects them to be well apart.
pub fn expect_mesh_or_clearance(a: Part, b: Part, minutes: F64) -> Bool {
  between = b.center_at(minutes) - a.center_at(minutes)
  heading = between.angle()
  (clearance, offset) = match (a.shape, b.shape) {
    (:gear(m), :gear(n)) => (
      between.length() - F64(m + n),
      teeth_round(a, m, heading, minutes) + teeth_round(b, n, heading + 180.0, minutes),
    )
    (:ring(m), :gear(n)) => (
      F64(m - n) - between.length(),
      teeth_round(a, m, heading, minutes) - teeth_round(b, n, heading, minutes),
    )
    (:gear(_), :ring(_)) => return expect_mesh_or_clearance(b, a, minutes)
    else => return false
  }

  if clearance > 8.0 { return false }
  expect clearance.abs() < 0.001
  expect (offset.floor_mod(1.0) - 0.5).abs() < 0.001
  true
}

test "the gears that should mesh do so at every moment, and no others touch" {
  minutes = each(0.0, 0.000_137, 0.021_7, 3.3)
  for train in sample_trains(12) {
    var meshes = 0
    for plane in scene_of(train).planes {
      for at, part in plane.parts {
        for other in plane.parts[..at] {
          if expect_mesh_or_clearance(part, other, minutes) { meshes += 1 }
        }
      }
    }

    expect meshes == train.steps.sum(step => match step {
      :planetary(_) => 6
      :change(change) => if change.reverse is none { 2 } else { 4 }
      else => 1
    })
  }
}

test "each part turns at its shaft's exact speed, about that shaft" {
  for train in sample_trains(4) {
    scene = scene_of(train)
    expect scene.shafts.size == train.speeds.size
    for part in scene.planes.flat_map(plane => copy plane.parts) {
      match part.mount {
        some(:shaft(shaft)) => {
          expect part.rpm == train.speeds[shaft]
          expect if part.route is none {
            part.axis == scene.shafts[shaft].from
              or part.axis == scene.shafts[shaft].to + Point { x: part.stand_off }
          } else {
            // A change's routes stand in a row along its shafts.
            part.axis.y == scene.shafts[shaft].from.y
          }
        }
        some(:loose) => expect part.axis.y == scene.shafts[part.steps[0] + 1].from.y
        some(:stub) => expect part.route == Position.reverse
        some(:casing) => expect part.rpm.top == 0
        none => expect part.orbit is not none
      }
    }
  }
}

test "spokes join every ring that turns to its shaft, and a ring that's held has none" {
  for train in sample_trains(2) {
    for plane in scene_of(train).planes {
      var wanted = List<(Shape, Mount?, Point)>()
      for part in plane.parts {
        if part.shape is :ring(teeth) and part.mount != Mount.casing {
          wanted.push((:spokes(teeth), part.mount, part.axis))
        }
      }

      spokes = plane.parts.filter(part => part.shape is :spokes(_))
      expect spokes.map(part => (part.shape, part.mount, part.axis)) == wanted
    }
  }
}

test "no shaft's letter lies on a gear" {
  for train in sample_trains(12) {
    scene = scene_of(train)
    for part in scene.planes.flat_map(plane => copy plane.parts) {
      for shaft in scene.shafts {
        expect (shaft.label - part.axis).length() > part.shape.outer_radius() + 12.0
      }
    }
  }
}

test "the circle round a faulty mesh is on the pitch circles of both of its gears" {
  for train in sample_trains(2) {
    scene = scene_of(train)
    for at, step in train.steps {
      engaged = if step is :change(change) { change.engaged } else { none }
      if step is :planetary(_) or engaged == Position.reverse { continue }
      (center, _) = scene.circle_round(at)
      for part in scene.planes.flat_map(plane => plane.parts.filter(it => it.steps.has(at))) {
        if part.shape is :gear(teeth) | :ring(teeth) and part.route == engaged {
          expect (center - part.axis).length().is_near(F64(teeth), 0.001)
        }
      }
    }
  }
}

test "any order and seed can be laid out, in the seven colors that there are" (
  order: Order,
  seed: u32,
) {
  expect scene_of(generate(order, seed)).shafts.size <= 7
}

test "the circle round a faulty planetary set takes in all of it" {
  for train in sample_trains(2) {
    scene = scene_of(train)
    for plane in scene.planes {
      :planetary(set) = train.steps[plane.first_step] else continue
      (center, radius) = scene.circle_round(plane.first_step)
      expect center == plane.exit and F64(set.ring()) < radius < F64(set.ring()) + 20.0
    }
  }
}

// A rod comes in at the front, so it seems to drive whatever it's drawn over.
test "a rod never ends over a gear that it doesn't drive" (order: Order, seed: u32) {
  scene = scene_of(generate(order, seed))
  for plane in scene.planes {
    end = scene.shafts[plane.first_step].to
    for part in plane.parts {
      if part.shape is :gear(_) and part.mount != Mount.shaft(plane.first_step) {
        expect (end - part.center_at(0.0)).length() > part.shape.outer_radius()
      }
    }
  }
}
