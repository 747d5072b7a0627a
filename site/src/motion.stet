// What it means for a part to move as its train does. The layout claims this of every part.
import ./change { Change }
import ./fraction { Fraction }
import ./part { Mount, Part, Shape }
import ./step { Member, Planetary, Step }
import ./train { Train }

pub spec fn moves_with(train: Train, part: Part) -> Bool {
  not part.steps.is_empty() and every at in part.steps {
    0 <= at < train.steps.size and plays_its_part(train, at, part)
  }
}

spec fn plays_its_part(train: Train, at: Int, part: Part) -> Bool {
  require 0 <= at < train.steps.size

  if train.steps[at] is :change(change) { return is_in_change(train, at, change, part) }
  match part.mount {
    some(mount) => part.orbit is none
      and belongs_on(mount, part.shape, train.steps[at], at)
      and is_speed_of(train, mount, part.rpm)
    none => train.steps[at] is :planetary(set) and is_planet(train, at, set, part)
  }
}

// Whether step `at` has a part of this shape fixed to this mount.
spec fn belongs_on(mount: Mount, shape: Shape, step: Step, at: Int) -> Bool {
  match step {
    :external(driver, driven) | :idler(driver, driven) =>
      shape is :gear(teeth) and is_on_its_shaft(mount, teeth, driver, driven, at)
    :internal(driver, driven) => shape is :gear(teeth) | :ring(teeth) | :spokes(teeth)
      and (shape is :gear(_)) == (teeth == min(driver, driven))
      and is_on_its_shaft(mount, teeth, driver, driven, at)
    :planetary(set) => match shape {
      :gear(teeth) => teeth == set.sun and holds(mount, :sun, set, at)
      :ring(teeth) | :spokes(teeth) =>
        teeth == set.sun + 2 * set.planet and holds(mount, :ring, set, at)
      :carrier(_) => holds(mount, :carrier, set, at)
      :collar => false
    }
    :change(_) => false
  }
}

spec fn is_on_its_shaft(mount: Mount, teeth: Int, driver: Int, driven: Int, at: Int) -> Bool {
  mount is :shaft(shaft)
    and ((shaft == at and teeth == driver) or (shaft == at + 1 and teeth == driven))
}

// The drive goes in at the sun, and comes out at the carrier. If one of those is held, the ring
// takes its place.
spec fn holds(mount: Mount, member: Member, set: Planetary, at: Int) -> Bool {
  match mount {
    :casing => member == set.held
    :loose | :stub => false
    :shaft(shaft) => member != set.held
      and shaft
        == if member == :sun or (member == :ring and set.held == :sun) { at } else { at + 1 }
  }
}

spec fn is_speed_of(train: Train, mount: Mount, rpm: Fraction) -> Bool {
  match mount {
    :shaft(shaft) => 0 <= shaft < train.speeds.size and identical(rpm, train.speeds[shaft])
    :casing => rpm.top == 0
    :loose | :stub => false
  }
}

// Each gear of each route keeps up with the driving shaft. The collar is at the engaged route,
// whose loose gear turns just as the driven shaft does.
spec fn is_in_change(train: Train, at: Int, change: Change, part: Part) -> Bool {
  require 0 <= at < train.steps.size

  (input, output) = (train.speeds[at], train.speeds[at + 1])
  part.orbit is none
    and part.route is some(position)
    and change.route(position) is some(route)
    and match part.mount {
      some(:shaft(shaft)) => if part.shape == :collar {
        shaft == at + 1 and position == change.engaged and identical(part.rpm, output)
      } else {
        shaft == at and part.shape == :gear(route.driver) and identical(part.rpm, input)
      }
      some(:stub) => route.idler is some(idler)
        and part.shape == :gear(idler)
        and meshes(-route.driver, input, idler, part.rpm)
      some(:loose) => part.shape == :gear(route.driven)
        and meshes(
          if route.idler is none { -route.driver } else { route.driver },
          input,
          route.driven,
          part.rpm,
        )
        and (position != change.engaged or part.rpm.equals(output))
      else => false
    }
}

// The teeth of two gears go by at the same rate. `teeth` is negative if they turn opposite ways.
pub spec fn meshes(teeth: Int, rpm: Fraction, other_teeth: Int, other_rpm: Fraction) -> Bool {
  teeth * rpm.top * other_rpm.bottom == other_teeth * other_rpm.top * rpm.bottom
}

// A planet's pin goes round with the carrier, and its teeth keep up with the sun's and the ring's.
spec fn is_planet(train: Train, at: Int, set: Planetary, part: Part) -> Bool {
  require 0 <= at < train.steps.size

  (input, output, still) = (train.speeds[at], train.speeds[at + 1], fraction.whole(0))
  (sun, carrier, ring) = match set.held {
    :ring => (input, output, still)
    :carrier => (input, still, output)
    :sun => (still, output, input)
  }

  part.shape == :gear(set.planet)
    and part.orbit is some(orbit)
    and identical(orbit.rpm, carrier)
    and keeps_up(-set.sun, sun, set.planet, part.rpm, carrier)
    and keeps_up(set.sun + 2 * set.planet, ring, set.planet, part.rpm, carrier)
}

// Seen from the carrier, the teeth of two gears go by at the same rate:
// teeth × (rpm − carrier) = other_teeth × (other_rpm − carrier). `teeth` is negative for a mesh
// that reverses.
pub spec fn keeps_up(
  teeth: Int,
  rpm: Fraction,
  other_teeth: Int,
  other_rpm: Fraction,
  carrier: Fraction,
) -> Bool {
  teeth * lead(rpm, carrier) * other_rpm.bottom
    == other_teeth * lead(other_rpm, carrier) * rpm.bottom
}

// rpm − carrier, times both of their denominators.
pub spec fn lead(rpm: Fraction, carrier: Fraction) -> Int {
  rpm.top * carrier.bottom - carrier.top * rpm.bottom
}

// A planet's speed is worked out from the sun's alone, and yet it can't jam against the ring.
pub proof fn planet_keeps_up_with_ring(
  set: Planetary,
  sun: Fraction,
  planet: Fraction,
  ring: Fraction,
  carrier: Fraction,
) {
  require keeps_up(-set.sun, sun, set.planet, planet, carrier)
  require keeps_up(-set.sun, sun, set.ring(), ring, carrier)
  claim keeps_up(set.ring(), ring, set.planet, planet, carrier)

  prove set.ring() * lead(ring, carrier) * planet.bottom * sun.bottom
    == set.planet * lead(planet, carrier) * ring.bottom * sun.bottom
}

// Two meshes through an idler act as one that doesn't reverse.
pub proof fn idler_drops_out(
  driver: Int,
  input: Fraction,
  idler: Int,
  idler_rpm: Fraction,
  driven: Int,
  output: Fraction,
) {
  require meshes(-driver, input, idler, idler_rpm), meshes(-idler, idler_rpm, driven, output)
  claim meshes(driver, input, driven, output)
}

// A gear in a mesh can only have one speed.
pub proof fn has_one_speed(
  driver: Int,
  input: Fraction,
  driven: Int,
  one: Fraction,
  other: Fraction,
) {
  require driven > 0, meshes(driver, input, driven, one), meshes(driver, input, driven, other)
  claim one.equals(other)

  scale = driven * input.bottom
  prove one.top * other.bottom * scale == other.top * one.bottom * scale
}
