// Draws a gear change: its routes, the two shafts that run through them, and the collar.
import ./emphasis { Emphasis }
import ./part { Part, Point, polar }
import ./part_drawing { PlaneParts, Rod, is_faded, paint }
import ./plane { Plane }
import ./routes { RouteParts, routes_in }
import ./scene { bounds_of }

// How far a collar's sleeve reaches along its shaft.
const sleeve = 22.0

pub view ChangeParts(plane: Plane, emphasis: Emphasis, minutes: F64) {
  live routes = routes_in(plane)
  (driving, driven) = (plane.first_step, plane.end_step)

  // Each shaft goes in at the front of a gear and comes out behind it, so the last is painted
  // first.
  for at, route in reverse @routes key at {
    x = route.loose.axis.x
    from = if at > 0 {
      @routes[at - 1].loose.axis.x
    } else {
      x - route.loose.shape.outer_radius() - 8.0
    }

    if emphasis.names_routes and route.collar is some(collar) {
      <EngagedRoute route={route} collar={collar} minutes={minutes}/>
    } else {
      <PlaneParts parts={route.gears} steps={emphasis.steps} minutes={minutes}/>
    }
    if at > 0 {
      <Rod
        from={Point { x: from, y: plane.entry.y }}
        to={Point { x, y: plane.entry.y }}
        number={driving}
      />
    }
    if route.collar is some(collar) {
      <Collar part={collar} steps={emphasis.steps} minutes={minutes}/>
      <Rod
        from={Point { x: from, y: plane.exit.y }}
        to={Point { x: x - sleeve, y: plane.exit.y }}
        number={driven}
      />
    } else {
      <Rod
        from={Point { x: from, y: plane.exit.y }}
        to={Point { x, y: plane.exit.y }}
        number={driven}
      />
    }
  }
}

// It stands in a lit band, and its loose gear is painted like the shaft that it's locked to.
view EngagedRoute(route: RouteParts, collar: Part, minutes: F64) {
  live box = bounds_of(route.gears)
  live gears =
    route.gears.map(it => if it == route.loose { Part { ..it, mount: collar.mount } } else { it })

  <rect
    class="lit"
    x={@box.left - 6.0}
    y={@box.top - 3.0}
    width={@box.right - @box.left + 18.0}
    height={@box.bottom - @box.top + 6.0}
    rx="10"
  />
  <PlaneParts parts={@gears} steps={none} minutes={minutes}/>
}

// A sleeve on the driven shaft, with a flange whose dogs go into the loose gear.
view Collar(part: Part, steps: List<Int>?, minutes: F64) {
  <g
    class="collar {paint(part.mount)}"
    class.faded={is_faded(part, steps)}
    transform="translate({part.axis.x} {part.axis.y})"
  >
    <circle r={part.shape.outer_radius()}/>
    for dog in 0..6 {
      place = polar(11.2, part.angle_at(minutes) + 60.0 * F64(dog))
      <circle class="dog" cx={place.x} cy={place.y} r="1.5"/>
    }
    <path d="M{-sleeve} -8H0A8 8 0 0 1 0 8H{-sleeve}Z"/>
    <circle cx={-sleeve} r="10.5"/>
  </g>
}
