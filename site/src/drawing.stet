// Draws a train as it's seen from the input end, and a little to one side.
import ./change_drawing { ChangeParts }
import ./emphasis { Emphasis }
import ./labels { PlaneLabels, RouteNames, ShaftLabel }
import ./part_drawing { PlaneParts, Rod }
import ./scene { Bounds, Scene, scene_of, squash }
import ./train { Train }
import ./wording

// `minutes` is how long the gearbox has run at its real speed.
pub view Drawing(train: Train, emphasis: Emphasis, minutes: F64) {
  live scene = scene_of(train)
  live frame = frame_round(@scene.bounds)
  live width = @frame.right - @frame.left
  live height = @frame.bottom - @frame.top

  <svg
    class="drawing"
    viewBox="{@frame.left} {@frame.top} {@width} {@height}"
    role="img"
    aria-label={wording.description(train, names_routes: emphasis.names_routes)}
    style.--label-size={max(@width / 520.0, @height / 270.0)}
    style.--width="{@width}px"
    style.--height="{@height}px"
  >
    <g transform="scale({squash} 1)">
      // The output is the furthest away, so it's painted first.
      <ShaftRod scene={@scene} number={train.output_shaft()}/>
      for plane in @scene.planes.reversed() key plane.first_step {
        if train.steps[plane.first_step] is :change(_) {
          <ChangeParts plane={plane} emphasis={emphasis} minutes={minutes}/>
        } else {
          <PlaneParts parts={plane.parts} steps={emphasis.steps} minutes={minutes}/>
        }
        <ShaftRod scene={@scene} number={plane.first_step}/>
      }
      if emphasis.faulty is some(step) { <FaultRing scene={@scene} step={step}/> }
    </g>
    for number, shaft in @scene.shafts key number {
      <ShaftLabel train={train} number={number} shaft={shaft} emphasis={emphasis}/>
    }
    for plane in @scene.planes key plane.first_step {
      <PlaneLabels train={train} plane={plane} minutes={minutes}/>
      if emphasis.names_routes { <RouteNames plane={plane}/> }
    }
  </svg>
}

// Leaves a margin for the labels, and keeps a small train from being blown up.
fn frame_round(bounds: Bounds) -> Bounds {
  (x, y) = ((bounds.left + bounds.right) / 2.0 * squash, (bounds.top + bounds.bottom) / 2.0)
  across = max((bounds.right - bounds.left) / 2.0 * squash + 14.0, 140.0)
  down = max((bounds.bottom - bounds.top) / 2.0 + 26.0, 85.0)
  Bounds { left: x - across, top: y - down, right: x + across, bottom: y + down }
}

view ShaftRod(scene: Scene, number: Int) {
  <Rod from={scene.shafts[number].from} to={scene.shafts[number].to} number={number}/>
}

view FaultRing(scene: Scene, step: Int) {
  (center, radius) = scene.circle_round(step)

  <g class="fault">
    <circle class="halo" cx={center.x} cy={center.y} r={radius}/>
    <circle cx={center.x} cy={center.y} r={radius}/>
  </g>
}
