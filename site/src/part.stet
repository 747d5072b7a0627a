// One rigid part of a gearbox, and where it is at any moment. A gear's pitch radius is its number
// of teeth, so that all teeth are the same size. Angles are in degrees, clockwise from the right.
import ./change { Position }
import ./fraction { Fraction }

pub data Point { x: F64 = 0.0, y: F64 = 0.0 }
pub Point is vector

pub fn polar(radius: F64, angle: F64) -> Point {
  Point { x: radius * angle.to_radians().cos(), y: radius * angle.to_radians().sin() }
}

pub fn Point.length(self) -> F64 { @x.hypot(@y) }
pub fn Point.angle(self) -> F64 { @y.atan2(@x).to_degrees() }

// How far a tooth stands out from the pitch circle, and how far a ring's rim does.
pub const tooth_height = 2.0
pub const rim_width = 9.0

// Spokes join a ring to its shaft, and a carrier is the plate that the planets are pinned to. A
// collar turns with its shaft, and locks the loose gear that it's up against.
pub type Shape =
  | gear(teeth: Int)
  | ring(teeth: Int)
  | spokes(ring: Int)
  | carrier(orbit: Int)
  | collar

pub fn Shape.outer_radius(self) -> F64 {
  match self {
    :gear(teeth) => F64(teeth) + tooth_height
    :ring(teeth) | :spokes(teeth) => F64(teeth) + rim_width
    :carrier(orbit) => F64(orbit) + 7.0
    :collar => 14.0
  }
}

// What a part is fixed to. In a gear change, a `loose` gear turns freely round the driven shaft,
// and R's idler round a `stub` of its own.
pub type Mount = shaft(Int) | casing | loose | stub

// A planet turns on a pin, which the carrier takes round the set's axis.
pub data Orbit { radius: F64, start: F64, rpm: Fraction, carrier: Mount }

pub data Part {
  shape: Shape,
  mount: Mount?,  // A planet has none.
  axis: Point,
  rpm: Fraction,
  start: F64 = 0.0,  // The angle of its first tooth before the train has moved.
  orbit: Orbit? = none,
  route: Position? = none,
  stand_off: F64 = 0.0,  // How far in front of the plane, and so to the left, it meets its shaft.
  steps: List<Int>,      // The steps that it takes part in.
}

// `minutes` is how long the gearbox has run at its real speed.
pub fn Part.angle_at(self, minutes: F64) -> F64 { turned(@start, @rpm, minutes) }

pub fn Part.center_at(self, minutes: F64) -> Point {
  orbit = @orbit else return @axis
  @axis + polar(orbit.radius, turned(orbit.start, orbit.rpm, minutes))
}

fn turned(start: F64, rpm: Fraction, minutes: F64) -> F64 {
  (start + 360.0 * rpm.to_float() * minutes).floor_mod(360.0)
}

// The starting angle at which a gear offers a gap to the tooth that it meets. It lies on `heading`
// from a gear of `other_teeth` that starts at `other_start`.
pub fn start_outside(teeth: Int, other_teeth: Int, other_start: F64, heading: F64) -> F64 {
  heading + 180.0 - (180.0 - (heading - other_start) * F64(other_teeth)) / F64(teeth)
}

// The same for a ring and a gear inside it, which touch on `heading` from both of their centers.
pub fn start_inside(teeth: Int, other_teeth: Int, other_start: F64, heading: F64) -> F64 {
  heading - (180.0 + (heading - other_start) * F64(other_teeth)) / F64(teeth)
}
