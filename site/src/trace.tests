import test_tabs { BrowserTab, css, open_tab }
import ./driver { answer, open_saved, open_transmission, saved_at, text_of }

with test_tabs

test "the trace closes in on the fault, and gives nothing away until then" {
  tab = open_tab("/")
  expect tab.texts(css(".stop .speed")) == ["clockwise 900", "", "", "?"]
  expect tab.count(css(".suspect")) == 0

  answer(tab, :clockwise, "320")
  expect tab.texts(css(".stop .speed")) == ["clockwise 900", "?", "", ""]
  expect tab.count(css(".suspect")) == 3

  answer(tab, :anticlockwise, "480")
  expect tab.texts(css(".stop .speed")) == ["clockwise 900", "anticlockwise 480", "?", ""]
  expect tab.count(css(".suspect")) == 2 and tab.count(css(".ratio")) == 0

  answer(tab, :clockwise, "400")
  expect text_of(tab, ".stop .speed")
    == "clockwise 900 | anticlockwise 480 | clockwise 450 | anticlockwise 320"
  expect text_of(tab, ".stop .right, .stop .wrong") == "right | wrong speed | wrong way"
  expect text_of(tab, ".ratio") == "× 16/30 | × 30/32 | × 32/45"
  expect text_of(tab, ".faulty .ratio") == "× 30/32"
}

test "the trace says when both parts were wrong, and names each step for a screen reader" {
  tab = open_transmission()
  tab.click("I'm not sure")
  expect text_of(tab, ".stop .wrong") == "both wrong"
  answer(tab, :clockwise, "1")
  answer(tab, :clockwise, "1")
  expect text_of(tab, ".link-step .sr-only")
    == "Planetary, ring held | Shared shaft | Idler gear | Ring drives a pinion | Shared shaft"
}

test "the arrows on the buttons and in the trace point the way that their words say" {
  tab = open_tab("/")
  answer(tab, :anticlockwise, "320")
  (input, output) = (arrow_in(tab, ".stop:first-child"), arrow_in(tab, ".stop:last-child"))

  // The clockwise arrow's arc starts on the right of its 24-unit box, and the other's on the left.
  expect input.starts_with("M21 12") and output.starts_with("M3 12")
  tab.click("Next gearbox")
  expect text_of(tab, ".way:first-of-type") == "Clockwise"
  expect arrow_in(tab, ".way:first-of-type") == input
    and arrow_in(tab, ".way:last-of-type") == output
}

fn arrow_in(tab: BrowserTab, selector: Str) -> Text {
  tab.attribute(css("{selector} svg path:first-child"), "d") else panic("there's no arrow")
}

test "seven shafts with long fractions fit at any width, and the page doesn't scroll sideways" {
  tab = open_saved(saved_at(:lesson(:transmissions, 2), 10, speed: 2999))
  answer(tab, :anticlockwise, "740 40/81")
  expect tab.texts(css(".stop .speed"))[3] == "anticlockwise 2014 58/405"
  for width in [320, 390, 870, 1024, 1320, 1440] {
    tab.resize(width, 800)
    for part in [".trace", "html"] {
      expect (width, part, tab.overflows_horizontally(css(part))) == (width, part, false)
    }
  }
}
