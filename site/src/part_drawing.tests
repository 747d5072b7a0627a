import test_tabs { css, open_tab, wait }
import ./arrangement { Arrangement }
import ./driver { answer, open_alone, open_transmission, text_of }

with test_tabs

test "every part of a ring or a set is drawn, in the color of what it's fixed to" {
  // The parts on A, those on B, those that are held, and the planets. Spokes are a part.
  (arrangement, teeth, parts) = each(
    (Arrangement.ring_driven, "64 | 20", [1, 2, 0, 0]),
    (:ring_driving, "20 | 64", [2, 1, 0, 0]),
    (:ring_held, "66 | 30 | 18", [1, 1, 1, 3]),
    (:carrier_held, "60 | 18 | 21", [1, 2, 1, 3]),
    (:sun_held, "66 | 30 | 18", [2, 1, 1, 3]),
  )
  tab = open_alone(arrangement)
  expect text_of(tab, ".teeth") == teeth
  paints = ["shaft-0", "shaft-1", "held", "planet"]
  expect paints.map(paint => tab.count(css(".part.{paint}:not(.side)"))) == parts
}

test "each gear is drawn with its own teeth, and each shaft has a rod" {
  tab = open_tab("/")
  for shaft, teeth in [16, 30, 32, 45] {
    expect tab.attribute(css(".face.shaft-{shaft} > path"), "d") == outline(:gear(teeth))
  }

  // C only carries an idler.
  rods = open_transmission()
  expect List.filled_by(6, shaft => rods.count(css(".rod.shaft-{shaft}"))) == [1, 1, 0, 1, 1, 1]
}

const style_sheet: [u8] = embed "../style.css"

test "no two shafts are painted alike, or like a planet, a loose gear or what's held" {
  paints = List.filled_by(7, shaft => "shaft-{shaft}") + ["planet", "held", "loose"]
  colors = paints.map(paint => {
    (_, some(rest)) = style_sheet.cut_bytes(".{paint} \{ --paint: ") else panic("it has no color")
    rest.cut(';').0.utf8_lossy()
  })

  expect Set.of(colors).size == paints.size
}

test "a gear that's said to turn clockwise does so on the screen" {
  tab = open_tab("/")
  (dab, hub) = (css(".face.shaft-0 .dab"), css(".face.shaft-0 .hub"))
  answer(tab, :anticlockwise, "320")
  wait(500ms)

  // A's dab of paint began at three o'clock, and has gone about a sixth of a turn.
  expect tab.bounding_box(dab).x > tab.bounding_box(hub).x + 10.0
  expect tab.bounding_box(dab).y > tab.bounding_box(hub).y + 10.0
}

test "the planets are carried round inside a ring that's still" {
  tab = open_transmission()
  ring = tab.attribute(css(".face.held"), "transform")
  planet_label = tab.bounding_box(css(".teeth", text: "16"))
  first_pin = ":nth-child(1 of .face.planet) > .pin.shaft-1"
  pin = tab.bounding_box(css(first_pin))
  answer(tab, :clockwise, "341 1/3")
  wait(1s)
  expect tab.attribute(css(".face.held"), "transform") == ring

  // The labeled planet starts on the right, so going anticlockwise takes it up.
  expect tab.bounding_box(css(".teeth", text: "16")).y < planet_label.y - 10.0
  expect tab.bounding_box(css(first_pin)).y < pin.y - 10.0
}

test "the rod that drives a set's ring stops short of its held sun" {
  tab = open_alone(:sun_held)
  rod = tab.bounding_box(css(".rod.shaft-0"))
  expect rod.x + rod.width < tab.bounding_box(css(".face.held")).x
}

test "a fork joins that rod to the ring's rim, clear of the sun, and turns with the ring" {
  tab = open_alone(:sun_held)
  (rod, hub) = (tab.bounding_box(css(".rod.shaft-0")), tab.bounding_box(css(".fork .hub")))
  (sun, on_rim) = (tab.bounding_box(css(".face.held")), tab.bounding_box(css(".teeth", text: "66")))
  [lower, upper] = tab.bounding_boxes(css(".fork.shaft-0 path")) else panic("it has two arms")
  expect hub.x < rod.x + rod.width < hub.x + hub.width < sun.x - sun.width / 2.0
  expect lower.overlaps(hub) and upper.overlaps(hub)
  expect on_rim.y < upper.y < on_rim.y + on_rim.height and upper.overlaps(on_rim)
  expect lower.height.is_near(upper.height, 0.1) and lower.y > upper.y + sun.height

  // Clockwise takes the upper arm's tip to the right, and leaves the hub where it is.
  answer(tab, :clockwise, "825")
  wait(500ms)
  expect tab.bounding_boxes(css(".fork path"))[1].width > upper.width + 40.0
  expect tab.bounding_box(css(".fork .hub")).x == hub.x
}
