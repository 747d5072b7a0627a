// The gears that lie in one plane: a run of external gears, a ring and its pinion, or a planetary
// set. The drive comes in at the front, and leaves at the back. A gear change counts as one plane
// too, though its routes stand side by side.
import ./motion { moves_with }
import ./part { Part, Point, Shape }
import ./train { Train }

// The parts are listed from the back to the front, or in a gear change a route at a time.
pub data Plane { parts: List<Part>, entry: Point, exit: Point, first_step: Int, end_step: Int }

// Every part moves as the train does, and each shaft that the plane's steps join has a part on it.
pub spec fn Plane.runs_with(self, train: Train) -> Bool {
  every part in @parts { moves_with(train, part) } and every shaft in @first_step..=@end_step {
    any part in @parts { part.mount is some(:shaft(it)) and it == shaft }
  }
}

pub fn on_shaft(train: Train, shaft: Int, shape: Shape, axis: Point, step: Int) -> Part {
  Part { shape, mount: :shaft(shaft), axis, rpm: train.speeds[shaft], steps: [step] }
}
