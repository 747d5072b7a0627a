import test_tabs { BrowserTab, css, open_tab, wait }
import ./bench { turning }
import ./driver { answer, answer_correctly, in_second, open_tractor, storage_key, text_of }

with test_tabs

// The gearbox is in 2nd and Low, and was read as if it were in 1st.
fn open_verdict() -> BrowserTab {
  tab = open_tractor(in_second)
  answer(tab, :clockwise, "200")
  answer(tab, :anticlockwise, "600")
  tab
}

const marks = ".stop .right, .stop .wrong, .faulty, .fault"

test "there are levers only after a verdict, and only for gear changes" {
  tab = open_tractor(in_second)
  answer(tab, :clockwise, "200")
  expect tab.count(css(".levers")) == 0
  answer(tab, :anticlockwise, "600")
  expect text_of(tab, ".levers legend") == "Gear lever | Range lever"
  expect tab.is_checked("2nd") and tab.is_checked("Low")

  plain = open_tab("/", browser: "another")
  answer(plain, :anticlockwise, "320")
  expect plain.count(css(".levers, .positions")) == 0
}

test "the collars, arrows, speeds and ratios follow the levers" {
  tab = open_verdict()
  tab.click("R")
  tab.click("High")
  expect text_of(tab, ".stop .speed") == "clockwise 1200 | clockwise 500 | anticlockwise 833 1/3"
  expect text_of(tab, ".ratio") == "× 15/36 | × 40/24"
  expect text_of(tab, ".link-step small") == "same way | reverses"
  expect text_of(tab, ".route.engaged") == "R | High"
  expect tab.count(css(".shaft-1 .turn.clockwise, .shaft-2 .turn.anticlockwise")) == 2
  for (shaft, count) in [(1, "36"), (2, "24")] {
    (collar, pill) =
      (tab.bounding_box(css(".collar.shaft-{shaft}")), tab.bounding_box(css(".teeth", text: count)))
    expect collar.x < pill.x + pill.width / 2.0 < collar.x + collar.width
  }

  tab.click("1st")
  expect text_of(tab, ".stop .speed") == "clockwise 1200 | anticlockwise 600 | clockwise 1000"
}

test "the arrow keys move a lever, and leave the other alone" {
  tab = open_verdict()
  tab.press_in("2nd", "right")
  expect text_of(tab, ".route.engaged") == "R | Low" and tab.is_focused("R")
  tab.press("tab")
  tab.press("right")
  expect text_of(tab, ".route.engaged") == "R | High"
}

test "no position changes the verdict, the record or what's next, or is shown with the marks" {
  tab = open_verdict()
  (saved, words) = (tab.stored(:local, storage_key), text_of(tab, ".panel, .record, nav"))
  for position in ["R", "High", "1st", "Low", "High", "2nd"] {
    tab.click(position)
    expect tab.stored(:local, storage_key) == saved
      and text_of(tab, ".panel, .record, nav") == words
    expect tab.count(css(marks)) == 0 and tab.is_visible("Your marks are for 2nd and Low.")
  }

  tab.click("Low")
  expect tab.count(css(marks)) == 4 and text_of(tab, ".levers p") == ""
}

test "a reload puts the levers back, and so does the next gearbox" {
  tab = open_verdict()
  tab.click("R")
  tab.click("High")
  tab.reload()
  expect tab.is_checked("2nd")
    and tab.is_checked("Low")
    and text_of(tab, ".route.engaged") == "2nd | Low"

  tab.click("R")
  tab.click("Next gearbox")
  answer_correctly(tab)
  expect text_of(tab, ".positions") == "This verdict is about {text_of(tab, ".route.engaged")}."
}

test "each tab has its own levers, until one of them moves on" {
  (one, other) = (open_verdict(), open_tab("/"))
  one.click("R")
  other.click("High")
  expect text_of(one, ".route.engaged") == "R | Low"
    and text_of(other, ".route.engaged") == "2nd | High"
  other.click("Next gearbox")
  expect one.count(css(".levers")) == 0 and text_of(one, ".teeth") == text_of(other, ".teeth")
}

test "every gear runs at its own speed, loose or not, and follows the levers" {
  // The last route of each change is painted first: High, Low, and then R, 2nd and 1st.
  (gear, range, speeds) = each(
    (
      "2nd",
      "Low",
      [-1050.0, 1750.0, -1050.0, 350.0, 1200.0, -900.0, 500.0, 1200.0, -1050.0, 1200.0, -600.0],
    ),
    (
      "R",
      "High",
      [
        500.0,
        -2500.0 / 3.0,
        500.0,
        -500.0 / 3.0,
        1200.0,
        -900.0,
        500.0,
        1200.0,
        -1050.0,
        1200.0,
        -600.0,
      ],
    ),
  )
  tab = open_verdict()
  tab.click(gear)
  tab.click(range)
  wait(100ms)
  expect text_of(tab, ".slowdown") == "1/90 of real speed"
  faces = List.filled_by(11, at => ":nth-child({at + 1} of .face)")
  turned = turning(tab, faces.map(face => face[..]), 500ms)
  expect turned[4].is_near(40.0, 2.0)
  for at, rpm in speeds { expect turned[at].is_near(turned[4] * rpm / 1200.0, 0.03) }
}

test "the turns are counted afresh when a lever is moved" {
  tab = open_verdict()
  tab.set_frame_rate(12)
  wait(9s)
  tab.click("Pause")
  expect text_of(tab, ".stop:first-child .turns") == "2.0 turns"
  tab.click("High")
  expect text_of(tab, ".turns") == "0.0 turns | 0.0 turns | 0.0 turns"
}
