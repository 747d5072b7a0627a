// Draws a gear change: its routes, the two shafts that run through them, and the collar.
import ./drawing { PlaneParts, Rod, is_faded, paint }
import ./part { Part, Point, polar }
import ./plane { Plane }
import ./routes { routes_in }
import ./scene { Shaft }

// How far a collar's sleeve reaches along its shaft.
const sleeve = 22.0

pub view ChangeParts(plane: Plane, steps: List<Int>?, minutes: F64) {
  live routes = routes_in(plane)
  (driving, driven) = (plane.first_step, plane.end_step)

  // Each shaft goes in at the front of a gear and comes out behind it, so the last is painted
  // first.
  for at, route in reverse @routes key at {
    x = route.loose.axis.x
    from = if at > 0 {
      @routes[at - 1].loose.axis.x
    } else {
      x - route.loose.shape.outer_radius() - 8.0
    }

    <PlaneParts parts={route.gears} steps={steps} minutes={minutes}/>
    if at > 0 {
      <Rod shaft={stretch(from, x, plane.entry.y)} number={driving}/>
    }
    if route.collar is some(collar) {
      <Collar part={collar} steps={steps} minutes={minutes}/>
      <Rod shaft={stretch(from, x - sleeve, plane.exit.y)} number={driven}/>
    } else {
      <Rod shaft={stretch(from, x, plane.exit.y)} number={driven}/>
    }
  }
}

fn stretch(from: F64, to: F64, y: F64) -> Shaft {
  Shaft { from: Point { x: from, y }, to: Point { x: to, y }, label: Point {} }
}

// A sleeve on the driven shaft, with a flange whose dogs go into the loose gear.
view Collar(part: Part, steps: List<Int>?, minutes: F64) {
  <g
    class="collar {paint(part.mount)}"
    class.faded={is_faded(part, steps)}
    transform="translate({part.axis.x} {part.axis.y})"
  >
    <circle r={part.shape.outer_radius()}/>
    for dog in 0..6 {
      place = polar(11.2, part.angle_at(minutes) + 60.0 * F64(dog))
      <circle class="dog" cx={place.x} cy={place.y} r="1.5"/>
    }
    <path d="M{-sleeve} -8H0A8 8 0 0 1 0 8H{-sleeve}Z"/>
    <circle cx={-sleeve} r="10.5"/>
  </g>
}
