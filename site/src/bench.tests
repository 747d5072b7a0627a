import test_tabs { BrowserTab, css, open_blank_tab, open_tab, wait }
import ./arrangement { Arrangement }
import ./driver { answer, answer_correctly, open_alone, text_of }

with test_tabs

// The angle at which a part is drawn. Its transform ends with "rotate(ANGLE)".
fn angle(tab: BrowserTab, selector: Str) -> F64 {
  transform = tab.attribute(css(selector), "transform") else panic("the part has no transform")
  (_, degrees) = transform.cut_last('(')
  degrees?.strip_suffix(")")?.to_float() else panic("the transform has another form")
}

// How far each part turns in a time too short for half a turn. Clockwise is positive.
pub fn turning(tab: BrowserTab, selectors: [Str], time: Duration) -> List<F64> {
  before = selectors.map(selector => angle(tab, selector))
  wait(time)
  List.filled_by(
    before.size,
    at => (angle(tab, selectors[at]) - before[at] + 180.0).floor_mod(360.0) - 180.0,
  )
}

const gears = [".face.shaft-0", ".face.shaft-1", ".face.shaft-2", ".face.shaft-3"]

test "the train stands still until the fault is found, and then runs at its exact speeds" {
  tab = open_tab("/")
  expect turning(tab, gears, 1s).all(it => it == 0.0)
  answer(tab, :clockwise, "320")
  expect turning(tab, gears, 1s).all(it => it == 0.0)
  expect tab.count(css(".fault")) == 0

  answer(tab, :clockwise, "480")
  expect tab.count(css(".fault")) == 1 and text_of(tab, ".slowdown") == "1/50 of real speed"
  wait(100ms)
  turned = turning(tab, gears, 1s)

  // At 900 rpm, a fiftieth of a second is 108 degrees, give or take a frame.
  expect turned[0].is_near(108.0, 2.0)
  for at, rpm in [900.0, -480.0, 450.0, -320.0] {
    expect turned[at].is_near(turned[0] * rpm / 900.0, 0.02)
  }
}

test "a planetary set's members and planets run at speeds that were worked out by hand" {
  // These are the slowdown, and then B's speed and the planets', with A at 1200 rpm.
  (arrangement, slowdown, output, planet) = each(
    (Arrangement.ring_held, 60.0, 375.0, 375.0 - (1200.0 - 375.0) * 30.0 / 18.0),
    (:sun_held, 110.0, 825.0, 825.0 + 825.0 * 30.0 / 18.0),
    (:carrier_held, 60.0, -360.0, -1200.0 * 18.0 / 21.0),
  )
  tab = open_alone(arrangement)
  answer_correctly(tab)
  wait(100ms)
  parts = [
    ":nth-child(1 of .face.shaft-0)",
    ".part.shaft-1:not(.side):not(:has(.hub))",
    ".part.held:not(.side)",
    ":nth-child(1 of .face.planet)",
  ]
  turned = turning(tab, parts, 500ms)

  expect turned[0].is_near(3600.0 / slowdown, 150.0 / slowdown)
  for at, rpm in [1200.0, output, 0.0, planet] {
    expect turned[at].is_near(turned[0] * rpm / 1200.0, 0.03)
  }
}

test "the train can be paused and slowed, and its turns are counted" {
  tab = open_tab("/")
  tab.set_frame_rate(12)
  answer(tab, :anticlockwise, "320")
  wait(10s)
  tab.click("Pause")
  expect text_of(tab, ".turns") == "3.0 turns | 1.6 turns | 1.5 turns | 1.1 turns"
  expect turning(tab, gears, 1s).all(it => it == 0.0)

  tab.type("Playback speed", "0")
  tab.click("Play")
  wait(250ms)
  expect text_of(tab, ".slowdown") == "1/200 of real speed"
  expect turning(tab, gears, 1s)[0].is_near(27.0, 1.0)
}

test "for someone who wants less motion, the train waits to be played" {
  tab = open_blank_tab()
  tab.set_reduced_motion(true)
  tab.visit("/")
  answer(tab, :anticlockwise, "320")
  expect turning(tab, gears, 1s).all(it => it == 0.0)
  tab.click("Play")
  expect turning(tab, gears, 1s)[0] > 90.0
}

test "after one gearbox has run, the next stands still" {
  tab = open_tab("/")
  answer(tab, :anticlockwise, "320")
  wait(1s)
  tab.click("Next gearbox")
  expect angle(tab, gears[0]) == 0.0 and turning(tab, gears, 1s).all(it => it == 0.0)
}

test "the train doesn't leap ahead when its tab has been hidden" {
  tab = open_tab("/")
  tab.set_frame_rate(12)
  answer(tab, :anticlockwise, "320")
  wait(10s)
  tab.hide()
  wait(10m)
  tab.show()
  wait(10s)
  tab.click("Pause")
  expect text_of(tab, ".stop:first-child .turns") == "6.0 turns"
}

test "at the fastest playback, a ring's teeth don't seem to go backward" {
  tab = open_alone(:sun_held)
  answer_correctly(tab)
  tab.type("Playback speed", "3")
  wait(100ms)

  // The ring has 66 teeth, and a quarter of a second has 15 frames.
  degrees = turning(tab, [":nth-child(1 of .face.shaft-0)"], 250ms)[0]
  expect 0.0 < degrees / 360.0 * 66.0 / 15.0 < 0.5
}
