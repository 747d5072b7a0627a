// Lays out a gear change. Its two shafts run one above the other, and its routes stand along them.
import ./change { Change, Position, Route }
import ./fraction
import ./motion { has_one_speed, idler_drops_out, meshes, moves_with }
import ./part { Mount, Part, Point, start_outside, tooth_height }
import ./plane { Plane, on_shaft }
import ./train { Train }
import ./step

// The length of bare shaft between two routes.
const gap = 24.0

pub fn gear_change(train: Train, at: Int, change: Change, entry: Point) -> Plane {
  proved require train.steps.get(at) == step.Step.change(change)
  claim result.runs_with(train)
  claim result.first_step == at and result.end_step == at + 1

  across = Point { y: F64(if entry.y > 0.0 { -change.span() } else { change.span() }) }
  var parts = List<Part>(), axis = entry, edge: F64? = none
  for done, position in change.positions() {
    // Any route puts a gear on the driving shaft, and the engaged one puts the collar on the other.
    invariant done == 0 or any part in parts { part.mount == Mount.shaft(at) }
    invariant not change.positions()[..done].has(change.engaged)
      or any part in parts { part.mount == Mount.shaft(at + 1) }

    route = change.route(position) else panic("each position has a route")
    reach = F64(max(route.driver, route.driven)) + tooth_height
    if edge is some(x) { axis.x = x + gap + reach }
    edge = axis.x + reach

    parts.append(gears_of(train, at, position, route, axis, across))
    if position == change.engaged {
      parts.push(Part { ..on_shaft(train, at + 1, :collar, axis + across, at), route: position })
    }
  }

  Plane { parts, entry, exit: axis + across, first_step: at, end_step: at + 1 }
}

// The gear on the driving shaft, any idler, and the loose gear, which is `across` from the first.
fn gears_of(
  train: Train,
  at: Int,
  position: Position,
  route: Route,
  axis: Point,
  across: Point,
) -> List<Part> {
  proved require train.steps.get(at) is some(:change(change)) and change.route(position) == route
  claim every part in result { moves_with(train, part) }
  claim result.size >= 1 and result[0].mount == Mount.shaft(at)

  driver = Part { ..on_shaft(train, at, :gear(route.driver), axis, at), route: position }
  var gears: List<Part> = [driver]
  if route.idler is some(teeth) {
    idler = driven_by(driver, teeth, axis + idler_offset(route, teeth, across.y))
    gears.push(Part { ..idler, mount: :stub })
  }

  last = gears[gears.size - 1]
  loose = Part { ..driven_by(last, route.driven, axis + across), mount: :loose }
  proof if route.idler is some(teeth) {
    idler_drops_out(route.driver, driver.rpm, teeth, last.rpm, route.driven, loose.rpm)
  }

  // If this route is engaged, the driven shaft keeps up with the same teeth.
  spec teeth_in = if route.idler is none { -route.driver } else { route.driver }
  proof if train.steps[at] is :change(change) and change.engaged == position {
    has_one_speed(teeth_in, driver.rpm, route.driven, loose.rpm, train.speeds[at + 1])
  }

  gears.push(loose)
  gears
}

// Every route is in mesh, so a gear's speed comes from the one before it, wherever the collar is.
fn driven_by(driver: Part, teeth: step.Teeth, axis: Point) -> Part {
  claim driver.shape is :gear(from) and meshes(-from, driver.rpm, teeth, result.rpm)

  :gear(driver_teeth) = driver.shape else panic("only a gear can drive")
  rpm = fraction.reduced(-driver.rpm.top * driver_teeth, driver.rpm.bottom * teeth)
    else panic("a speed is too large to hold")
  start = start_outside(teeth, driver_teeth, driver.start, (axis - driver.axis).angle())
  Part { ..driver, shape: :gear(teeth), axis, rpm, start }
}

// The idler is where it touches both gears. R comes last, so there's room for it on the right.
fn idler_offset(route: Route, idler: Int, across: F64) -> Point {
  (from_driver, from_driven) = (F64(route.driver + idler), F64(idler + route.driven))
  y = (from_driver * from_driver - from_driven * from_driven + across * across) / (2.0 * across)
  Point { x: (from_driver * from_driver - y * y).sqrt(), y }
}

pub data RouteParts { position: Position, gears: List<Part>, loose: Part, collar: Part? }

// Sorts a plane's parts into its routes, from the input's side. Only a gear change has any.
pub fn routes_in(plane: Plane) -> List<RouteParts> {
  Position.all.filter_map(position => {
    parts = plane.parts.filter(part => part.route == position)
    RouteParts {
      position,
      gears: parts.filter(part => part.shape != :collar),
      loose: try parts.first_where(part => part.mount == Mount.loose),
      collar: parts.first_where(part => part.shape == :collar),
    }
  })
}
