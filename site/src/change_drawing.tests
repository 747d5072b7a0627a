import test_tabs { css }
import ./arrangement { Arrangement }
import ./driver { open_saved, saved_at, text_of }
import ./generator { generate }

with test_tabs

test "every route is drawn, no loose gear has a shaft's color, and the collar is on the engaged one" {
  (focus, seed) = (each(Arrangement.gear_change, :reverse_gear), each(u32(1), 2, 3, 4))
  [:change(change)] = generate(:alone(focus), seed).steps else panic("it isn't alone")
  routes = change.positions().filter_map(position => change.route(position))
  tab = open_saved(saved_at(:alone(focus), seed))

  teeth =
    routes.flat_map(it => [some(it.driver), it.idler, some(it.driven)].filter_map(count => count))
  expect tab.texts(css(".teeth")) == teeth.map(count => "{count}")
  expect tab.count(css(".face.shaft-0")) == routes.size and tab.count(css(".face.shaft-1")) == 0
  expect tab.count(css(".face.loose")) == teeth.size - routes.size
  expect text_of(tab, ".shaft-label .letter") == "A | B"

  collar = tab.bounding_box(css(".collar.shaft-1"))
  bores = tab.bounding_boxes(css(".face.loose:not(:has(.pin)) .bore"))
    .sorted_by(bore => bore.x.to_int() else 0)
  expect bores.map(bore => bore.overlaps(collar))
    == change.positions().map(it => it == change.engaged)
  expect collar.width > 30.0 and collar.height > 25.0
}
