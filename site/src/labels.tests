import test_tabs { BoundingBox, BrowserTab, css, open_tab }
import ./arrangement { Arrangement }
import ./driver { answer, open_alone, open_transmission, saved_at, storage_key, text_of }
import ./generator { generate }
import ./recipe { Order }
import ./samples { every_order }
import ./scene { scene_of }

with test_tabs

fn middle(box: BoundingBox) -> Point {
  Point { x: box.x + box.width / 2.0, y: box.y + box.height / 2.0 }
}

fn place_of(tab: BrowserTab, target: Str) -> Point { middle(tab.bounding_box(target)) }

test "on the screen, each shaft's arrow points the way that it turns" {
  tab = open_tab("/")
  answer(tab, :anticlockwise, "320")

  // An arrow arches over its letter, so a clockwise one ends on the right.
  for shaft, is_clockwise in [true, false, true, false] {
    label = ".shaft-label.shaft-{shaft}"
    letter = place_of(tab, css("{label} .badge"))
    (arc, head) = (place_of(tab, css("{label} .arc")), place_of(tab, css("{label} .head")))
    expect arc.y < letter.y and head.y < letter.y
    expect if is_clockwise { head.x > letter.x + 5.0 } else { head.x < letter.x - 5.0 }
  }
}

test "the first shaft is called the input, and the last the output" {
  tab = open_tab("/")
  expect text_of(tab, ".note") == "input | output"
  expect text_of(tab, ".shaft-0 .note") == "input" and text_of(tab, ".shaft-3 .note") == "output"
}

test "a planetary set names the member that's held, and the line to the ground starts on it" {
  // The distances from the axis, in teeth, between which that member is in view.
  (arrangement, label, inner, outer) = each(
    (Arrangement.sun_held, "sun held", 0.0, 28.0),
    (:carrier_held, "carrier held", 20.0, 46.0),
    (:ring_held, "ring held", 68.0, 75.0),
  )
  tab = open_alone(arrangement)
  expect text_of(tab, ".anchor") == label

  axis = number_in(tab, ".rod.shaft-0 line:first-child", "y2")
  expect inner < number_in(tab, ".anchor circle", "cy") - axis < outer
}

fn number_in(tab: BrowserTab, selector: Str, attribute: Str) -> F64 {
  tab.attribute(css(selector), attribute)?.to_float() else panic("that isn't a number")
}

test "each tooth count is nearest to its own gear" {
  tab = open_tab("/")
  hubs = List.filled_by(4, shaft => place_of(tab, css(".face.shaft-{shaft} .hub")))
  for shaft, teeth in ["16", "30", "32", "45"] {
    count = place_of(tab, css(".teeth", text: teeth))
    expect hubs.min_by(hub => (hub - count).length()) == hubs[shaft]
  }
}

test "a ring's count is across the ring from its pinion's" {
  tab = open_alone(each(Arrangement.ring_driven, :ring_driving))
  (ring, pinion) =
    (place_of(tab, css(".teeth", text: "64")), place_of(tab, css(".teeth", text: "20")))
  axis = place_of(tab, css(".face:has(.bolt) path"))
  expect (ring.y < axis.y) != (pinion.y < axis.y)
  expect (ring - axis).length() > (pinion - axis).length()
}

test "the line from an idler's letter leads toward that idler" {
  tab = open_tab("/")
  for shaft in [1, 2] {
    hub = place_of(tab, css(".face.shaft-{shaft} .hub"))
    letter = place_of(tab, css(".shaft-label.shaft-{shaft} .badge"))
    line = place_of(tab, css(".shaft-label.shaft-{shaft} .leader"))
    expect (line - hub).length() < (letter - hub).length()
  }
}

// The size of each tooth count's type on the screen. Its pill is 10.5 high where that's 8.
pub fn count_sizes(tab: BrowserTab) -> List<F64> {
  tab.bounding_boxes(css(".teeth rect")).map(pill => pill.height * 8.0 / 10.5)
}

test "on a phone, a transmission's tooth counts are 11 px high, and the page stays put" {
  tab = open_transmission()
  tab.resize(390, 800)
  expect count_sizes(tab).size == 10 and count_sizes(tab).all(size => size >= 11.0)
  expect not tab.overflows_horizontally(css("html"))
}

test "at any width, every kind of gearbox has tooth counts that can be read, and none overlap" {
  set_time_limit(240s)

  // At 960 px the panel moves beside the drawing, and a short window leaves that least room.
  (width, height) = each((390, 800), (768, 1024), (960, 500), (1280, 800))
  tab = open_tab("/")
  tab.resize(width, height)
  for seed, order in every_order() {
    tab.store(:local, storage_key, saved_at(order, u32(seed)))
    expect (order, count_sizes(tab).filter(size => size < 11.0)) == (order, [])
    expect not tab.overflows_horizontally(css("html"))

    pills = tab.bounding_boxes(css(".teeth rect"))
    letters = tab.bounding_boxes(css(".shaft-label .badge"))
    collars = if tab.count(css(".collar")) > 0 { tab.bounding_boxes(css(".collar")) } else { [] }
    for at, pill in pills {
      expect (order, collars.count(collar => collar.overlaps(pill))) == (order, 0)
      expect (order, pills[..at].count(other => other.overlaps(pill))) == (order, 0)
      expect (order, letters.count(letter => touches(pill, letter))) == (order, 0)
    }
  }
}

// A pill's ends and a letter's badge are round, so the corners of their boxes may cross.
fn touches(pill: BoundingBox, badge: BoundingBox) -> Bool {
  between = middle(pill) - middle(badge)
  across = max(between.x.abs() - (pill.width - pill.height) / 2.0, 0.0)
  across.hypot(between.y) < (pill.height + badge.height) / 2.0
}

// At its largest, a count's pill is 24.8 by 16.3 on the drawing. A collar reaches 33.5 to the left.
test "whatever teeth a change is dealt, no count overlaps another or hides the collar" (seed: u32) {
  train = generate(each(Order.alone(:reverse_gear), :among(:reverse_gear, :gear_changes)), seed)
  plane = scene_of(train).planes.first_where(it => it.parts[0].route is not none)
    else panic("it has a change")
  places = plane.parts.filter(it => it.shape != :collar).map(it => it.axis + beside_hub(it, plane))
  collar = plane.parts.first_where(it => it.shape == :collar) else panic("it has a collar")
  radius = collar.shape.outer_radius() + 1.0
  for at, place in places {
    from_collar = place - collar.axis
    expect from_collar.y.abs() > radius + 8.15
      or (from_collar.x - radius) * squash > 12.4
      or (-from_collar.x - 33.5) * squash > 12.4

    for other in places[..at] {
      expect (place.x - other.x).abs() * squash > 24.8 or (place.y - other.y).abs() > 16.3
    }
  }
}
