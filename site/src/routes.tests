import ./samples { tractor_in }
import ./scene { expect_mesh_or_clearance, scene_of }

fn parts_of(train: Train) -> List<Part> {
  scene_of(train).planes.flat_map(plane => copy plane.parts)
}

test "in 2nd and Low, every gear runs at the speed that was worked out by hand" {
  gears = parts_of(tractor_in(:second, :low)).filter_map(part => {
    if part.shape is :gear(teeth) { "{teeth}: {part.rpm.written()}" } else { none }
  })

  expect gears == [
    "20: 1200", "40: -600", "28: 1200", "32: -1050", "15: 1200", "20: -900", "36: 500",
    "16: -1050", "48: 350", "40: -1050", "24: 1750",
  ]
}

test "each change has one collar, on the engaged loose gear, and no gear moves with a lever" {
  (gear, range) = (each(Position.first, :second, :reverse), each(Position.low, :high))
  parts = parts_of(tractor_in(gear, range))
  collars = parts.filter(part => part.shape == :collar)
  expect collars.map(collar => collar.route) == [some(gear), some(range)]
  for collar in collars {
    [locked] = parts.filter(it => it.mount == Mount.loose and it.axis == collar.axis)
      else panic("it isn't on one gear")
    expect locked.route == collar.route and locked.rpm == collar.rpm
  }

  expect parts.filter(it => it.shape != :collar).map(it => it.axis)
    == parts_of(tractor_in(:first, :low)).filter(it => it.shape != :collar).map(it => it.axis)
}

test "every route is always in mesh, and R's two gears only meet through its idler" {
  parts = parts_of(tractor_in(each(Position.first, :reverse), each(Position.low, :high)))
  minutes = each(0.0, 0.021_7)
  var meshes = 0
  for at, part in parts {
    meshes += parts[..at].count(other => expect_mesh_or_clearance(part, other, minutes))
  }

  expect meshes == 6
}

test "the circle round a faulty R takes in both of its idler's meshes" {
  train = tractor_in(:reverse, :low)
  (center, radius) = scene_of(train).circle_round(0)
  expect parts_of(train).filter(it => it.mount == Mount.stub).map(it => it.axis) == [center]
  expect 22.0 < radius < 30.0
}
