// The corners of the last straight-sided shape in a path.
fn corners(path: Str) -> List<Point> {
  edge = path.split('M').list().last_where(it => it.has('L')) else panic("nothing has corners")
  edge.replace("Z", "").split('L').list().map(corner => {
    (x, y) = corner.cut(' ')
    Point { x: x.to_float() else panic("no x"), y: y?.to_float() else panic("no y") }
  })
}

test "a gear is drawn with as many teeth as it has, and the first points right" {
  teeth = each(15, 32, 72)
  (shape, tip) = each((Shape.gear(teeth), F64(teeth) + 2.0), (Shape.ring(teeth), F64(teeth) - 2.0))
  tips = corners(outline(shape)).filter(corner => corner.length().is_near(tip, 0.02))
  expect tips.size == 2 * teeth
  expect tips[0].x > 0.0 and tips[0].y == -tips[1].y
}

test "a ring's spokes reach from its axis into its rim" {
  spokes = outline(:spokes(60)).split('Z').list().filter(path => not path.is_empty())
  expect spokes.size == 3
  for path in spokes {
    lengths = corners(path).map(corner => corner.length())
    expect lengths.min() == 0.0 and lengths.max() is some(reach) and 63.0 < reach < 69.0
  }
}
