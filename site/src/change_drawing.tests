import test_tabs { css }
import ./arrangement { Arrangement }
import ./driver { answer, in_second, open_saved, open_tractor, saved_at, text_of }
import ./generator { generate }

with test_tabs

test "every route is drawn, no loose gear has a shaft's color, and the collar is on the engaged one" {
  (focus, seed) = (each(Arrangement.gear_change, :reverse_gear), each(u32(1), 2, 3, 4))
  [:change(change)] = generate(:alone(focus), seed).steps else panic("it isn't alone")
  routes = change.positions().filter_map(position => change.route(position))
  tab = open_saved(saved_at(:alone(focus), seed))

  teeth =
    routes.flat_map(it => [some(it.driver), it.idler, some(it.driven)].filter_map(count => count))
  expect tab.texts(css(".teeth")) == teeth.map(count => "{count}")
  expect tab.count(css(".face.shaft-0")) == routes.size and tab.count(css(".face.shaft-1")) == 0
  expect tab.count(css(".face.loose")) == teeth.size - routes.size
  expect text_of(tab, ".shaft-label .letter") == "A | B"

  collar = tab.bounding_box(css(".collar.shaft-1"))
  bores = tab.bounding_boxes(css(".face.loose:not(:has(.pin)) .bore"))
    .sorted_by(bore => bore.x.to_int() else 0)
  expect bores.map(bore => bore.overlaps(collar))
    == change.positions().map(it => it == change.engaged)
  expect collar.width > 30.0 and collar.height > 25.0
}

test "the verdict names the routes, and lights up the engaged ones" {
  tab = open_tractor(in_second)
  answer(tab, :clockwise, "200")
  expect tab.count(css(".route, .lit, .position")) == 0 and tab.count(css(".face.loose")) == 6

  answer(tab, :anticlockwise, "600")
  expect text_of(tab, ".route") == "1st | 2nd | R | Low | High"
  expect text_of(tab, ".route.engaged") == "2nd | Low" and text_of(tab, ".position") == "2nd | Low"
  expect tab.count(css(".face.loose")) == 4 and tab.count(css(".face.shaft-2")) == 1
  expect tab.attribute(css(".drawing"), "aria-label") is some(description)
    and description.contains("2nd: A gear of 28 teeth on A")

  bands = tab.bounding_boxes(css(".lit"))
  lit = tab.bounding_boxes(css(".teeth rect")).map(pill => bands.any(band => band.overlaps(pill)))
  expect lit == tab.texts(css(".teeth")).map(count => count is "28" | "32" | "16" | "48")

  // Each name is over its own route.
  for (name, count) in [("2nd", "28"), ("R", "15"), ("High", "24")] {
    (above, below) =
      (tab.bounding_box(css(".route", text: name)), tab.bounding_box(css(".teeth", text: count)))
    expect above.y < below.y and above.x < below.x + below.width / 2.0 < above.x + above.width
  }
}
