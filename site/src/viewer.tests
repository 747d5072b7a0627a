import random { Rng }
import test_tabs { BoundingBox, BrowserTab, becomes_true, css, open_tab, role, wait }
import ./driver {
  answer, answer_correctly, in_second, open_saved, open_transmission, open_with_touch, saved_at,
  saved_drill, saved_transmission, text_of,
}
import ./labels { count_sizes }
import ./marking { Direction }
import ./recipe { Level }

with test_tabs

const hint = "Scroll sideways for the rest"

fn is_in_frame(tab: BrowserTab, box: BoundingBox) -> Bool {
  frame = tab.bounding_box(css(".zoomable-frame"))
  frame.x <= box.x
    and box.x + box.width <= frame.x + frame.width
    and frame.y <= box.y
    and box.y + box.height <= frame.y + frame.height
}

fn shows(tab: BrowserTab, selector: Str) -> Bool {
  is_in_frame(tab, tab.bounding_box(css(selector)))
}

fn swipe(tab: BrowserTab, from: F64, to: F64) {
  tab.finger_down(css("#stage"), from, 120.0)
  tab.finger_move(css("#stage"), to, 120.0)
  tab.finger_up()
  wait(200ms)
}

test "on a phone, a finger brings every tooth count into view, and the page doesn't move" {
  tab = open_with_touch(390, 800, saved: saved_transmission())
  expect shows(tab, ".shaft-0 .badge") and not shows(tab, ".shaft-5 .badge")

  var seen = Set<Int>()
  for _ in 0..3 {
    for at, pill in tab.bounding_boxes(css(".teeth rect")) {
      if is_in_frame(tab, pill) { seen.add(at) }
    }

    swipe(tab, 300.0, 80.0)
  }

  expect seen.size == 10 and shows(tab, ".shaft-5 .badge")
  expect not tab.overflows_horizontally(css("html"))
}

test "the drawing says that it scrolls, just when it does" {
  tab = open_transmission()
  expect not tab.is_visible(hint)
  tab.resize(390, 800)
  wait(100ms)
  expect tab.is_visible(hint)

  short = open_tab("/", browser: "another")
  short.resize(390, 800)
  wait(100ms)
  expect not short.is_visible(hint) and not short.overflows_horizontally(css("#scroller"))
}

test "the drawing scrolls to each shaft that a miss leads to, and then to the fault" {
  tab = open_with_touch(390, 800, saved: saved_transmission())
  answer(tab, :anticlockwise, "341 1/3")
  for (direction, speed) in [
    (Direction.clockwise, "266 2/3"),
    (:anticlockwise, "160"),
    (:anticlockwise, "480"),
    (:anticlockwise, "200"),
  ] {
    expect shows(tab, ".asked")
    answer(tab, direction, speed)
  }

  expect shows(tab, ".fault") and not shows(tab, ".shaft-0 .badge")
  tab.click("Next gearbox")
  expect shows(tab, ".shaft-0 .badge")
}

fn shows_middle_of(tab: BrowserTab, selector: Str) -> Bool {
  box = tab.bounding_box(css(selector))
  (x, y) = (box.x + box.width / 2.0, box.y + box.height / 2.0)
  is_in_frame(tab, BoundingBox { x, y, width: 0.0, height: 0.0 })
}

// Presses "I'm not sure", and looks for what that has led to.
fn expect_miss_in_view(tab: BrowserTab) {
  tab.click("I'm not sure")
  wait(1s)
  expect_news_in_view(tab)
}

fn expect_news_in_view(tab: BrowserTab) {
  if tab.is_visible("Next gearbox") {
    expect shows_middle_of(tab, ".fault")
  } else {
    expect shows(tab, ".shaft-label:has(.asked) .badge")
  }
}

test "once the drawing is zoomed in, a miss brings each shaft into view, and then the fault" {
  set_time_limit(120s)
  (seed, letter) = each((u32(10), "D"), (1, "C"))
  (width, height, presses) = each((390, 800, 1), (390, 800, 2), (1280, 720, 1), (1280, 720, 2))
  tab = open_saved(saved_at(:lesson(:transmissions, 0), seed))
  tab.set_frame_rate(4)
  tab.resize(width, height)
  for _ in 0..presses { tab.click("Zoom in") }
  wait(1s)
  expect_miss_in_view(tab)
  expect text_of(tab, "#prompt") == "Try halfway. How does {letter} turn?"
  while tab.is_visible("I'm not sure") { expect_miss_in_view(tab) }
}

// Looks about as a learner might, and may still be zooming when the answer comes.
fn look_about(tab: BrowserTab, edit rng: Rng) {
  tab.scroll_by(css("#scroller"), 600.0 * rng.float() - 300.0, 0.0)
  for _ in 0..rng.below(4) { tab.click("Zoom in") }
  if rng.chance(0.5) {
    tab.finger_down(css("#stage"), 180.0, 180.0)
    tab.finger_move(css("#stage"), 20.0 + 320.0 * rng.float(), 100.0 + 160.0 * rng.float())
    tab.finger_up()
  }
}

test "however the drawing has been zoomed and moved, each answer's shaft or step comes into view" {
  set_time_limit(120s)
  (level, width, height) = each(
    (Level.rings, 390, 800),
    (:transmissions, 390, 800),
    (:gear_changes, 390, 800),
    (:transmissions, 844, 390),
    (:gear_changes, 1280, 720),
  )
  seed = each(0..2)
  var rng = random.new(seed + width)
  saved = saved_at(:lesson(level, level.lesson_count() - 1), u32(seed))
  tab = open_with_touch(width, height, saved: saved)
  tab.set_frame_rate(4)

  // Each shaft from this one on is missed.
  first_wrong = 1 + rng.below(saved_drill(tab).round().train.output_shaft())
  while saved_drill(tab).round().stage() is :asking(question) {
    look_about(tab, edit rng)
    if question.shaft < first_wrong { answer_correctly(tab) } else { tab.click("I'm not sure") }
    wait(1s)
    expect_news_in_view(tab)
  }
}

fn is_zoomed_in(tab: BrowserTab) -> Bool {
  wait(1s)
  tab.count(css("#scroller.zoomed")) == 1
}

test "a close answer and a right one leave the drawing zoomed in, but the next gearbox doesn't" {
  tab = open_tab("/")
  tab.set_frame_rate(4)
  tab.click("Zoom in")
  answer(tab, :anticlockwise, "319.5")
  expect tab.has_text(role(:alert), "That's close") and is_zoomed_in(tab)
  answer(tab, :anticlockwise, "320")
  expect text_of(tab, "#prompt") == "Right on both counts" and is_zoomed_in(tab)
  tab.click("Next gearbox")
  expect not is_zoomed_in(tab)
}

test "moving the levers leaves the drawing zoomed in, even as the red circle goes and comes back" {
  set_time_limit(120s)
  tab = open_saved(saved_at(:lesson(:gear_changes, 2), in_second, speed: 3000))
  tab.set_frame_rate(4)
  answer(tab, :anticlockwise, "416 2/3")
  answer(tab, :clockwise, "1250")
  expect tab.has_text(css(".slip"), "That's the speed in R, but the collar is in 2nd.")

  tab.click("Zoom in")
  for (position, output, circles) in [
    ("R", "anticlockwise 416 2/3", 0),
    ("High", "anticlockwise 2083 1/3", 0),
    ("2nd", "clockwise 4375", 0),
    ("Low", "clockwise 875", 1),
  ] {
    tab.click(position)
    expect is_zoomed_in(tab) and text_of(tab, ".slowdown") == "1/220 of real speed"
    expect text_of(tab, ".stop:last-child .speed") == output and tab.count(css(".fault")) == circles
  }
}

test "once the drawing is zoomed in, a finger pans to the edge of what was in view" {
  tab = open_with_touch(390, 800, saved: saved_transmission())
  tab.click("Zoom in")
  wait(1s)
  expect not shows(tab, ".shaft-0 .badge") and not tab.is_visible(hint)
  swipe(tab, 60.0, 340.0)
  expect shows(tab, ".shaft-0 .badge")
}

test "the arrow keys scroll the drawing" {
  tab = open_with_touch(390, 800, saved: saved_transmission())
  tab.press_in(css("#scroller"), "right")
  expect becomes_true(5s, () => tab.bounding_box(css(".drawing")).x < 0.0)
}

test "a pinch zooms in on a drawing that scrolls" {
  tab = open_with_touch(390, 800, saved: saved_transmission())
  width = tab.bounding_box(css(".drawing")).width
  tab.finger_down(css("#stage"), 150.0, 120.0)
  tab.finger_down(css("#stage"), 210.0, 120.0, finger: 2)
  tab.finger_move(css("#stage"), 330.0, 120.0, finger: 2)
  expect tab.bounding_box(css(".drawing")).width > 2.0 * width
}

test "at 1024 px, a long train says that it scrolls, and a wheel brings in its output" {
  tab = open_transmission()
  tab.resize(1024, 768)
  wait(100ms)
  expect tab.is_visible(hint) and not shows(tab, ".shaft-5 .badge")
  tab.scroll_by(css("#scroller"), 400.0, 0.0)
  expect becomes_true(5s, () => shows(tab, ".shaft-5 .badge"))
}

test "at any width, each of the longest gearbox's counts can be read, and brought into view" {
  set_time_limit(120s)
  (width, seed) = each((390, u32(1)), (768, 2), (1024, 3), (1280, 4))
  tab = open_saved(saved_at(:lesson(:gear_changes, 3), seed))
  tab.resize(width, 800)
  wait(100ms)
  expect count_sizes(tab).size == 14 and count_sizes(tab).all(size => size >= 11.0)

  (pills, collars) = (tab.bounding_boxes(css(".teeth rect")), tab.bounding_boxes(css(".collar")))
  expect collars.size == 2
  for at, pill in pills {
    expect not pills[..at].any(it => it.overlaps(pill)) and not collars.any(it => it.overlaps(pill))
  }

  var seen = Set<Int>()
  for _ in 0..4 {
    covers = tab.bounding_boxes(css(".scroll-hint, .stage button"))
    for at, pill in tab.bounding_boxes(css(".teeth rect")) {
      if is_in_frame(tab, pill) and not covers.any(it => it.overlaps(pill)) { seen.add(at) }
    }

    tab.scroll_by(css("#scroller"), 200.0, 0.0)
    wait(200ms)
  }

  expect seen.size == 14 and not tab.overflows_horizontally(css("html"))
  answer_correctly(tab)
  expect not tab.overflows_horizontally(css("html"))
}
