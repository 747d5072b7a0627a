// An exploded view of a whole train. Its planes stand in a row from left to right, each one behind
// the last, and the shafts that they share run between them.
import ./layout { plane_at }
import ./part { Mount, Part, Point, polar }
import ./plane { Plane }
import ./train { Train }

// Seen from the side, a gear's face is narrower than it's tall.
pub const squash = 0.78

// The length of bare shaft between two planes.
const gap = 66.0

// How far an idler's letter is from its teeth.
pub const leader_length = 22.0

// A shaft shows as a rod, unless it only carries an idler. Its letter goes at `label`.
pub data Shaft { from: Point, to: Point, label: Point, is_idler: Bool = false }

pub data Bounds { left: F64, top: F64, right: F64, bottom: F64 }

pub data Scene { planes: List<Plane>, shafts: List<Shaft>, bounds: Bounds }

pub fn scene_of(train: Train) -> Scene {
  claim every plane in result.planes { plane.runs_with(train) }
  claim every step in 0..train.steps.size { is_laid_out(step, result.planes) }

  var planes = List<Plane>(), shafts = List<Shaft>()
  var exit = Point { y: 1.0 }, edge = 0.0, at = 0
  while at < train.steps.size {
    overhang = -bounds_of(plane_at(train, at, Point { y: exit.y }).parts).left
    plane = plane_at(train, at, Point { x: edge + gap + overhang, y: exit.y })
    shafts.push(Shaft {
      from: exit,
      to: plane.entry,
      label: Point { x: edge + gap / 2.0, y: exit.y },
    })

    for gear in 1..plane.end_step - at { shafts.push(idler_shaft(plane, gear)) }
    (exit, edge, at) = (plane.exit, bounds_of(plane.parts).right, plane.end_step)
    planes.push(plane)
  }

  end = Point { x: edge + gap, y: exit.y }
  shafts.push(Shaft { from: exit, to: end, label: Point { x: edge + gap * 0.6, y: exit.y } })

  gears = bounds_of(planes.flat_map(plane => copy plane.parts))
  top = shafts.map(shaft => shaft.label.y - 16.0).min() else gears.top
  bottom = shafts.map(shaft => shaft.label.y + 16.0).max() else gears.bottom
  bounds = Bounds {
    left: 0.0,
    top: min(gears.top, top),
    right: end.x,
    bottom: max(gears.bottom, bottom),
  }

  Scene { planes, shafts, bounds }
}

spec fn is_laid_out(step: Int, planes: [Plane]) -> Bool {
  any plane in planes { plane.first_step <= step < plane.end_step }
}

// An idler's letter goes beside it, wherever there's most room.
fn idler_shaft(plane: Plane, at: Int) -> Shaft {
  idler = plane.parts[at]
  reach = idler.shape.outer_radius() + leader_length
  places = List.filled_by(24, turn => idler.axis + polar(reach, 15.0 * F64(turn)))
  label = places.max_by(place => room_at(place, plane, at)) else panic("there are 24 places")
  Shaft { from: idler.axis, to: label, label, is_idler: true }
}

// How far a place is from the plane's other gears, and from the rods that go in and out of it.
fn room_at(place: Point, plane: Plane, idler: Int) -> F64 {
  rod_in = Point { x: min(place.x, plane.entry.x), y: plane.entry.y }
  rod_out = Point { x: max(place.x, plane.exit.x), y: plane.exit.y }
  var room = min((place - rod_in).length(), (place - rod_out).length())
  for at, gear in plane.parts {
    if at != idler {
      room = min(room, (place - gear.axis).length() - gear.shape.outer_radius())
    }
  }

  room
}

// Returns the center and radius of a circle round the place where a step's teeth meet. For a
// planetary set that's all of it. In a change it's on the engaged route, and in R round the idler.
pub fn Scene.circle_round(self, step: Int) -> (Point, F64) {
  parts = @planes.flat_map(plane => plane.parts.filter(part => part.steps.has(step)))
  engaged = parts.first_where(part => part.shape == :collar)?.route
  gears = parts.filter(part => part.shape is :gear(_) and part.route == engaged)
  if gears.first_where(gear => gear.mount == Mount.stub) is some(idler) {
    return (idler.axis, idler.shape.outer_radius() + 5.0)
  }

  :gear(teeth) = gears[0].shape else panic("it was chosen as a gear")

  heading = if parts.first_where(part => part.shape is :ring(_)) is some(ring) {
    if gears.size > 1 { return (ring.axis, ring.shape.outer_radius() + 7.0) }
    (gears[0].axis - ring.axis).angle()
  } else {
    (gears[1].axis - gears[0].axis).angle()
  }

  (gears[0].axis + polar(F64(teeth), heading), 13.0)
}

pub fn bounds_of(parts: [Part]) -> Bounds {
  first = parts[0].axis
  var bounds = Bounds { left: first.x, top: first.y, right: first.x, bottom: first.y }
  for part in parts {
    radius = part.shape.outer_radius()
    bounds = Bounds {
      left: min(bounds.left, part.axis.x - max(radius, part.stand_off + 6.0)),
      top: min(bounds.top, part.axis.y - radius),
      right: max(bounds.right, part.axis.x + radius),
      bottom: max(bounds.bottom, part.axis.y + radius),
    }
  }

  bounds
}
