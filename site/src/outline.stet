// SVG paths for the parts, each centered on the origin with its first tooth pointing right. They're
// filled by the even-odd rule, so a shape inside another is a hole.
import ./part { Point, Shape, polar, rim_width, tooth_height }

pub fn outline(shape: Shape) -> Text {
  match shape {
    :gear(teeth) => toothed_edge(teeth, 1.0) + lightening_holes(F64(teeth))
    :ring(teeth) => circle(Point {}, shape.outer_radius()) + toothed_edge(teeth, -1.0)
    :spokes(ring) => List.filled_by(3, at => spoke(F64(ring), 120.0 * F64(at))).join("")
    :carrier(_) | :collar => circle(Point {}, shape.outer_radius())
  }
}

// One flank of a tooth from its root to its tip, as a height above the pitch circle and a distance
// from the tooth's middle. It's close to an involute, with a little backlash.
const flank = [(-2.5, 1.95), (-1.0, 1.7), (0.0, 1.45), (1.0, 1.1), (tooth_height, 0.62)]

// `outward` is 1 for teeth that point out, and -1 for a ring's.
fn toothed_edge(teeth: Int, outward: F64) -> Text {
  pitch_radius = F64(teeth)
  sides = flank.map(((height, width)) => (height, -width)) + flank.reversed()
  var corners = List<Text>()
  for tooth in 0..teeth {
    for (height, width) in sides {
      angle = 360.0 * F64(tooth) / pitch_radius + (width / pitch_radius).to_degrees()
      corners.push(written(polar(pitch_radius + outward * height, angle)))
    }
  }

  "M{corners.join("L")}Z"
}

// Holes make it easier to see a large gear turn.
fn lightening_holes(radius: F64) -> Text {
  if radius < 32.0 { return "" }
  List
    .filled_by(5, at => circle(polar(radius * 0.64, 36.0 + 72.0 * F64(at)), radius * 0.12))
    .join("")
}

fn spoke(radius: F64, angle: F64) -> Text {
  end = polar(radius + rim_width * 0.7, angle)
  (wide, narrow) = (polar(3.6, angle + 90.0), polar(2.0, angle + 90.0))
  root = polar(2.08, angle)
  corners = [Point {}, root + wide, end + narrow, end - narrow, root - wide]
  "M{corners.map(written).join("L")}Z"
}

// Spokes whose hub stands off from their ring make a fork. That isn't flat, so it's drawn afresh at
// each `angle`, as a path for each of its two arms.
pub fn fork_arms(ring: Int, stand_off: F64, angle: F64) -> List<Text> {
  hub = Point { x: -stand_off }
  [0.0, 180.0].map(turn => {
    end = polar(F64(ring) + rim_width * 0.6, angle + turn)
    across = (end - hub).angle() + 90.0
    (wide, narrow) = (polar(3.0, across), polar(2.0, across))
    "M{[hub + wide, end + narrow, end - narrow, hub - wide].map(written).join("L")}Z"
  })
}

fn circle(center: Point, radius: F64) -> Text {
  (left, right) = (center - Point { x: radius }, center + Point { x: radius })
  arc = "A{radius.to_fixed(2)} {radius.to_fixed(2)} 0 0 0 "
  "M{written(left)}{arc}{written(right)}{arc}{written(left)}Z"
}

fn written(point: Point) -> Text { "{point.x.to_fixed(2)} {point.y.to_fixed(2)}" }
