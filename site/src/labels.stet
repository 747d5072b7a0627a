// The words on a drawing: tooth counts, the shafts' letters and directions, what's held, and
// the names of routes.
import ./emphasis { Emphasis }
import ./layout { first_planet }
import ./marking { direction_of }
import ./part { Part, Point, polar }
import ./plane { Plane }
import ./routes { routes_in }
import ./scene { Shaft, bounds_of, leader_length, squash }
import ./step { Planetary }
import ./train { Train, shaft_name }

// Labels face the reader, so they follow the squashed drawing but aren't squashed themselves.
view At(place: Point, children: view()) {
  <g transform="translate({(place.x * squash).to_fixed(2)} {place.y.to_fixed(2)})">
    <g class="label">children()</g>
  </g>
}

pub view PlaneLabels(train: Train, plane: Plane, minutes: F64) {
  if train.steps[plane.first_step] is :planetary(set) { <HeldLabel set={set} axis={plane.exit}/> }
  for at, part in plane.parts key at {
    // The planets are all alike, so only the first is labeled.
    if part.orbit is some(orbit) and orbit.start != first_planet { continue }
    match part.shape {
      :gear(teeth) => <ToothCount
        teeth={teeth}
        place={part.center_at(minutes) + beside_hub(part, plane)}
      />
      :ring(teeth) => <ToothCount teeth={teeth} place={part.axis + on_rim(part, plane)}/>
      else => {}
    }
  }
}

// A count goes below its gear's hub. In a change the counts keep away from the collar, and a
// loose gear's goes far enough out to clear it.
fn beside_hub(gear: Part, plane: Plane) -> Point {
  near = min(gear.shape.outer_radius() * 0.55, 12.0)
  if gear.route is none { return Point { y: near } }
  toward_driven = if plane.exit.y > plane.entry.y { 1.0 } else { -1.0 }
  match gear.mount {
    some(:loose) => Point { y: toward_driven * 24.0 }
    some(:stub) => Point { x: 8.0, y: -toward_driven * near }
    else => Point { y: -toward_driven * near }
  }
}

// A ring's count goes on the side away from its pinion, so that the two aren't mixed up.
fn on_rim(ring: Part, plane: Plane) -> Point {
  has_pinion_above = min(plane.entry.y, plane.exit.y) < ring.axis.y
  polar(ring.shape.outer_radius() - 1.0, if has_pinion_above { 90.0 } else { -90.0 })
}

view ToothCount(teeth: Int, place: Point) {
  <At place={place}>
    <g class="teeth">
      <rect x="-8" y="-5.25" width="16" height="10.5" rx="5.25"/>
      <text>"{teeth}"</text>
    </g>
  </At>
}

// A change's routes are named in a row above it.
pub view RouteNames(plane: Plane) {
  for route in routes_in(plane) key route.position {
    <At place={Point { x: route.loose.axis.x, y: bounds_of(plane.parts).top - 14.0 }}>
      <g class="route" class.engaged={route.collar is not none}>
        <rect x="-13" y="-5.75" width="26" height="11.5" rx="3"/>
        <text>{route.position.title}</text>
      </g>
    </At>
  }
}

// A line runs from the member that's held to the ground, as on an engineering drawing.
view HeldLabel(set: Planetary, axis: Point) {
  depth = match set.held {
    :sun => F64(set.sun) - 3.0
    :carrier => F64(set.sun + set.planet) + 2.0
    :ring => F64(set.ring()) + 6.0
  }

  ground = axis + Point { y: F64(set.ring()) + 14.0 }

  <g class="anchor">
    <line x1={axis.x * squash} y1={axis.y + depth} x2={axis.x * squash} y2={ground.y}/>
    <circle cx={axis.x * squash} cy={axis.y + depth} r="2"/>
    <At place={ground}>
      <path d="M-12 0H12M-8 0l-3 3M-3 0l-3 3M2 0l-3 3M7 0l-3 3M12 0l-3 3"/>
      <text y="9.5">"{set.held.name} held"</text>
    </At>
  </g>
}

pub view ShaftLabel(train: Train, number: Int, shaft: Shaft, emphasis: Emphasis) {
  <g class="shaft-label shaft-{number}">
    if shaft.is_idler {
      from = shaft.label
      to = from + polar(leader_length + 4.0, (shaft.from - from).angle())
      <line class="leader" x1={from.x * squash} y1={from.y} x2={to.x * squash} y2={to.y}/>
    }
    <At place={shaft.label}>
      if emphasis.known.has(number) {
        <g class="turn {direction_of(train.speeds[number]).name}">
          <path class="arc" d="M-11.3 -6.5A13 13 0 0 1 8.4 -10"/>
          <path class="head" d="M13 -4.6L5.2 -7.6L11.2 -13Z"/>
        </g>
      } else if emphasis.asked == number {
        <circle class="asked" r="12.5"/>
      }
      <circle class="badge" r="8"/>
      <text class="letter">{shaft_name(number)}</text>
      if number == 0 { <text class="note" y="17">"input"</text> }
      if number == train.output_shaft() { <text class="note" y="19">"output"</text> }
    </At>
  </g>
}
