import ./samples { pair, range_in, with_reverse }

test "each lever has its own positions, and the collar picks one of their routes" {
  gears = with_reverse(15, 20, 36, :second)
  expect gears.positions().map(it => Text(it.title)) == ["1st", "2nd", "R"]
  expect gears.engaged_route() == pair(28, 32) and gears.route(:high) is none
  expect Change { ..gears, reverse: none }.positions().map(it => Text(it.title)) == ["1st", "2nd"]

  range = range_in(:low)
  expect range.positions().map(it => Text(it.title)) == ["Low", "High"]
  expect range.engaged_route() == pair(16, 48) and range.route(:reverse) is none
  expect gears.can_be_made() and range.can_be_made()
}

test "the forward pairs span the same shafts, and the second is the faster" {
  (fast, fits) =
    each((pair(21, 39), true), (pair(28, 30), false), (pair(20, 40), false), (pair(19, 41), false))
  expect Change { slow: pair(20, 40), fast, engaged: :first }.can_be_made() == fits
}

test "R's gears clear each other by five teeth, and its idler reaches both" {
  expect with_reverse(20, 20, 35, :first).can_be_made()
  expect not with_reverse(20, 20, 36, :first).can_be_made()
  expect not with_reverse(20, 20, 38, :first).can_be_made()
  expect with_reverse(12, 15, 18, :first).can_be_made()
  expect not with_reverse(12, 14, 19, :first).can_be_made()
}

test "only R has an idler, and only a gear lever has R" {
  expect not with_reverse(15, none, 36, :first).can_be_made()
  expect not with_reverse(15, 20, 36, :low).can_be_made()
  expect not Change { ..range_in(:low), slow: Route { ..pair(16, 48), idler: 20 } }.can_be_made()
}
