// How far a gearbox is slowed down, so that the eye can follow it.
import ./gearbox { every_dealt_position }
import ./scene { scene_of }
import ./train { Train }

// How many times slower than usual each notch of the slider is.
const notches = [4.0, 2.0, 1.0, 0.5]

pub type Notch = Int where 0 <= it <= 3

pub const usual_notch: Notch = 2

// How many times slower than its real speed the gearbox is shown.
pub fn slowdown_at(train: Train, notch: Notch) -> F64 { usual_slowdown(train) * notches[notch] }

const watchable_rpm = 20.0

// Teeth that move by half their spacing in a frame seem to go backward. At the fastest notch and 60
// frames a second, this many a minute move by 0.4.
const watchable_teeth = 720.0

// Every shaft is slowed by the same round number, until the fastest is easy to follow, and so are
// the fastest teeth. It's the same in every position, so that a lever doesn't seem to slow the
// input.
fn usual_slowdown(train: Train) -> F64 {
  trains = every_dealt_position(train)
  var needed = 0.0
  for part in trains.flat_map(it => scene_of(it).planes).flat_map(plane => copy plane.parts) {
    rpm = part.rpm.abs().to_float()
    if part.mount is not none { needed = max(needed, rpm / watchable_rpm) }
    if part.shape is :gear(teeth) | :ring(teeth) {
      needed = max(needed, F64(teeth) * rpm / watchable_teeth)
    }
  }

  (needed / 10.0).ceil() * 10.0
}
