import ./generator { generate }
import ./recipe { Order }

// The eye takes each tooth to have come from the nearest one in the frame before.
test "at 60 frames a second, no gear moves by half a tooth at any playback speed" (
  order: Order,
  seed: u32,
) {
  train = generate(order, seed)
  trains = every_dealt_position(train)
  for notch in 0..notches.size {
    frame = 1.0 / 60.0 / 60.0 / slowdown_at(train, notch)
    for part in trains.flat_map(it => scene_of(it).planes).flat_map(plane => copy plane.parts) {
      :gear(teeth) | :ring(teeth) = part.shape else continue
      degrees = (part.angle_at(frame) - part.angle_at(0.0) + 180.0).floor_mod(360.0) - 180.0
      expect degrees.abs() < 360.0 / F64(teeth) / 2.0
    }
  }
}
