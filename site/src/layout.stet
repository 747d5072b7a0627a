// Lays out the plane that a step begins. A gear change's is left to routes.stet.
import ./fraction { Fraction }
import ./motion { keeps_up, lead, moves_with, planet_keeps_up_with_ring }
import ./part { Mount, Orbit, Part, Point, Shape, polar, start_inside, start_outside }
import ./plane { Plane, on_shaft }
import ./routes { gear_change }
import ./step { Member, Planetary, Step, planet_count }
import ./train { Train }

// Returns the plane that begins with step `at`, with its input shaft at `entry`.
pub fn plane_at(train: Train, at: Int, entry: Point) -> Plane {
  claim result.runs_with(train)
  claim result.first_step == at and at < result.end_step <= train.steps.size

  match train.steps[at] {
    :external(driver, _) | :idler(driver, _) => run_of_gears(train, at, driver, entry)
    :internal(driver, driven) => ring_and_pinion(train, at, driver, driven, entry)
    :planetary(set) => planetary_set(train, at, set, entry)
    :change(change) => gear_change(train, at, change, entry)
  }
}

fn run_of_gears(train: Train, first_step: Int, driver: Int, entry: Point) -> Plane {
  proved require train.steps.get(first_step) is some(:external(teeth, _) | :idler(teeth, _))
    and teeth == driver
  claim result.runs_with(train)
  claim result.first_step == first_step and first_step < result.end_step <= train.steps.size

  var parts: List<Part> = [on_shaft(train, first_step, :gear(driver), entry, first_step)]
  for at in first_step..train.steps.size {
    invariant parts.size == at - first_step + 1 and every part in parts { moves_with(train, part) }
    invariant every offset, part in parts { part.mount == Mount.shaft(first_step + offset) }
    invariant if train.steps.get(at) is some(:idler(teeth, _)) {
      parts[parts.size - 1].shape == :gear(teeth)
    }

    (from, to) = match train.steps[at] {
      :external(from, to) if at == first_step => (from, to)
      :idler(from, to) => (from, to)
      else => break
    }

    if at > first_step { parts[parts.size - 1].steps.push(at) }
    last = parts[parts.size - 1]
    heading = free_heading(parts, from, to)
    gear = on_shaft(train, at + 1, :gear(to), last.axis + polar(F64(from + to), heading), at)
    parts.push(Part { ..gear, start: start_outside(to, from, last.start, heading) })
  }

  exit = parts[parts.size - 1].axis
  Plane { end_step: first_step + parts.size - 1, parts, entry, exit, first_step }
}

// Gears zigzag to the right, as steeply as they can. One that touched any gear but its driver would
// close a loop, and lock the train.
fn free_heading(placed: [Part], from: Int, to: Int) -> F64 {
  last = placed[placed.size - 1]
  toward_middle = if last.axis.y > 0.0 { -1.0 } else { 1.0 }
  for slope in [58.0, 40.0, 20.0, 0.0, -20.0, -40.0, -58.0] {
    center = last.axis + polar(F64(from + to), slope * toward_middle)
    is_clear = placed[..placed.size - 1].all(other => {
      (center - other.axis).length() > other.shape.outer_radius() + F64(to) + 22.0
    })

    if is_clear { return slope * toward_middle }
  }

  panic("there's no room for this gear")
}

fn ring_and_pinion(train: Train, at: Int, driver: Int, driven: Int, entry: Point) -> Plane {
  toward_middle = if entry.y > 0.0 { -90.0 } else { 90.0 }
  exit = entry + polar(F64((driver - driven).abs()), toward_middle)

  parts: List<Part> = if driver < driven {
    ring = on_shaft(train, at + 1, :ring(driven), exit, at)
    start = start_inside(driven, driver, 0.0, -toward_middle)
    [
      Part { ..ring, shape: :spokes(driven) },
      Part { ..ring, start },
      on_shaft(train, at, :gear(driver), entry, at),
    ]
  } else {
    ring = on_shaft(train, at, :ring(driver), entry, at)
    pinion = on_shaft(train, at + 1, :gear(driven), exit, at)
    start = start_inside(driven, driver, 0.0, toward_middle)
    [
      Part { ..pinion, start },
      ring,
      Part { ..ring, shape: :spokes(driver), start: toward_middle + 60.0 },
    ]
  }

  Plane { parts, entry, exit, first_step: at, end_step: at + 1 }
}

fn planetary_set(train: Train, at: Int, set: Planetary, entry: Point) -> Plane {
  proved require train.steps.get(at) == Step.planetary(set)
  claim result.runs_with(train)
  claim result.first_step == at and result.end_step == at + 1

  // A rod that ended in the middle would seem to drive the sun. So if it drives the ring, it stops
  // clear of the set, and the ring's spokes reach out to it as a fork, which starts upright.
  stand_off = if set.input() == :ring { F64(set.ring()) + 44.0 } else { 0.0 }
  axis = entry + Point { x: stand_off }

  sun = member(train, at, set, :sun, axis)
  carrier = member(train, at, set, :carrier, axis)
  planets = List.filled_by(planet_count, number => planet(set, number, sun, carrier))
  ring = Part {
    ..member(train, at, set, :ring, axis),
    start: start_inside(set.ring(), set.planet, planets[0].start, first_planet),
    stand_off,
  }

  prove keeps_up(-set.sun, sun.rpm, set.ring(), ring.rpm, carrier.rpm) by { cases set.held }
  prove every it in planets {
    keeps_up(set.ring(), ring.rpm, set.planet, it.rpm, carrier.rpm)
  } by {
    planet_keeps_up_with_ring(set, sun.rpm, it.rpm, ring.rpm, carrier.rpm)
  }

  spokes = Part { ..ring, shape: :spokes(set.ring()), start: first_planet + 60.0 }
  var parts: List<Part> = [carrier, ring, sun]
  parts.append(planets)
  if set.output() == :ring { parts.insert(0, spokes) }
  if set.input() == :ring { parts.push(Part { ..spokes, start: 90.0 }) }
  Plane { parts, entry, exit: axis, first_step: at, end_step: at + 1 }
}

fn member(train: Train, at: Int, set: Planetary, which: Member, axis: Point) -> Part {
  shape: Shape = match which {
    :sun => :gear(set.sun)
    :carrier => :carrier(set.sun + set.planet)
    :ring => :ring(set.ring())
  }

  if which == set.held {
    return Part { shape, mount: :casing, axis, rpm: fraction.whole(0), steps: [at] }
  }

  on_shaft(train, if which == set.input() { at } else { at + 1 }, shape, axis, at)
}

// No planet starts on the left, where the input shaft would cover it.
pub const first_planet = 0.0

fn planet(set: Planetary, number: Int, sun: Part, carrier: Part) -> Part {
  heading = first_planet + 360.0 * F64(number) / F64(planet_count)
  Part {
    shape: :gear(set.planet),
    mount: none,
    axis: sun.axis,
    rpm: planet_speed(set, sun.rpm, carrier.rpm) else panic("a speed is too large to hold"),
    start: start_outside(set.planet, set.sun, sun.start, heading),
    orbit: Orbit {
      radius: F64(set.sun + set.planet),
      start: heading,
      rpm: carrier.rpm,
      carrier: carrier.mount else panic("a carrier is always mounted"),
    },
    steps: sun.steps,
  }
}

// Seen from the carrier, a planet is an ordinary gear that the sun drives.
fn planet_speed(set: Planetary, sun: Fraction, carrier: Fraction) -> Fraction? {
  claim if result is some(rpm) { keeps_up(-set.sun, sun, set.planet, rpm, carrier) }

  sun_seen = try sun.plus(carrier.negated())
  ratio = try fraction.reduced(-set.sun, set.planet)
  planet_seen = try sun_seen.times(ratio)
  rpm = try carrier.plus(planet_seen)

  // The teeth keep up as the carrier sees them, and then the denominators are cleared.
  prove planet_seen.top * sun_seen.bottom * set.planet * ratio.bottom
    == -set.sun * sun_seen.top * planet_seen.bottom * ratio.bottom
  spec scale = sun_seen.bottom * planet_seen.bottom
  prove -set.sun * lead(sun, carrier) * rpm.bottom * scale
    == set.planet * lead(rpm, carrier) * sun.bottom * scale
  rpm
}
