// Draws the metal of a gearbox: its rods, gears, rings, carriers and spokes.
import ./outline { fork_arms, outline }
import ./part { Mount, Part, Point, polar }

// A length of shaft `number`.
pub view Rod(from: Point, to: Point, number: Int) {
  <g class="rod shaft-{number}">
    <line x1={from.x} y1={from.y} x2={to.x} y2={to.y}/>
    <line class="shine" x1={from.x} y1={from.y - 1.2} x2={to.x} y2={to.y - 1.2}/>
  </g>
}

// A part gets its thickness from copies of its outline, stacked behind its face. The gears' teeth
// are in each other's gaps, so all of their sides are painted before any of their faces.
pub view PlaneParts(parts: List<Part>, steps: List<Int>?, minutes: F64) {
  live toothed = parts.filter(part => part.shape is :gear(_) | :ring(_))
  live behind = parts[..parts.find(@toothed[0]) else 0].list()
  live in_front = parts[@behind.size + @toothed.size..].list()

  for at, part in @behind key at {
    <g transform="translate(4 0)">
      <Slice part={part} steps={steps} minutes={minutes} is_backing/>
    </g>
  }
  for depth in reverse 1..=6 {
    <g transform="translate({depth} 0)">
      for at, part in @toothed key at {
        <Slice part={part} steps={steps} minutes={minutes} is_side/>
      }
    </g>
  }
  for at, part in @toothed + @in_front key at {
    if part.shape is :spokes(ring) and part.stand_off > 0.0 {
      <Fork part={part} ring={ring} steps={steps} minutes={minutes}/>
    } else {
      <Slice part={part} steps={steps} minutes={minutes}/>
    }
  }
}

// The spokes that reach from a ring to a hub in front of it.
view Fork(part: Part, ring: Int, steps: List<Int>?, minutes: F64) {
  <g
    class="part face fork {paint(part.mount)}"
    class.faded={is_faded(part, steps)}
    transform="translate({part.axis.x} {part.axis.y})"
  >
    for at, path in fork_arms(ring, part.stand_off, part.angle_at(minutes)) key at {
      <path d={path}/>
    }
    <circle class="hub" cx={-part.stand_off} r="7"/>
  </g>
}

view Slice(
  part: Part,
  steps: List<Int>?,
  minutes: F64,
  is_side: Bool = false,
  is_backing: Bool = false,
) {
  live path = outline(part.shape)
  live center = part.center_at(minutes)

  <g
    class="part {paint(part.mount)}"
    class.side={is_side}
    class.backing={is_backing}
    class.face={not is_side and not is_backing}
    class.faded={is_faded(part, steps)}
    transform="translate({@center.x.to_fixed(2)} {@center.y.to_fixed(2)}) rotate({part.angle_at(minutes).to_fixed(2)})"
  >
    <path d={@path}/>
    if not is_side { <Markings part={part}/> }
  </g>
}

// The hub, and a dab of paint to follow round.
view Markings(part: Part) {
  match part.shape {
    :gear(teeth) => {
      <circle class="groove" r={F64(teeth) - 4.5}/>
      <circle class="dab" cx={F64(teeth) - 7.5} r="1.7"/>
      if part.orbit is some(orbit) {
        <circle class="pin {paint(orbit.carrier)}" r="4.6"/>
      } else if part.mount is some(:loose | :stub) {
        <circle class="bore" r="6.5"/>
        if part.mount == Mount.stub { <circle class="pin held" r="4"/> }
      } else {
        <circle class="hub" r="5.6"/>
      }
    }
    :ring(teeth) => for bolt in 0..12 {
      place = polar(F64(teeth) + 5.8, 30.0 * F64(bolt))
      <circle class={if bolt == 0 { "dab" } else { "bolt" }} cx={place.x} cy={place.y} r="1.4"/>
    }
    :spokes(_) => <circle class="hub" r="5.6"/>
    :carrier(_) | :collar => {}
  }
}

pub fn is_faded(part: Part, steps: List<Int>?) -> Bool {
  steps is some(shown) and not part.steps.any(step => shown.has(step))
}

// Everything that's fixed to one shaft has that shaft's color.
pub fn paint(mount: Mount?) -> HtmlName {
  match mount {
    some(:shaft(number)) => "shaft-{number}"
    some(:casing) => "held"
    some(:loose | :stub) => "loose"
    none => "planet"
  }
}
