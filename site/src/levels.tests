import test_tabs { css, open_tab, wait }
import ./driver { answer, answer_correctly, open_level, text_of }

with test_tabs

test "two right answers finish the first level" {
  tab = open_tab("/")
  expect text_of(tab, ".hint summary") == "New: Plain mesh | New: Idler gear"
  answer(tab, :anticlockwise, "320")
  expect tab.count(css(".passed")) == 1
  tab.click("Next gearbox")
  expect text_of(tab, "[aria-pressed=true]") == "Idlers" and text_of(tab, ".hint summary") == ""

  answer_correctly(tab)
  tab.click("Next gearbox")
  expect text_of(tab, "[aria-pressed=true]") == "Shared shafts" and tab.count(css(".passed")) == 2
  expect text_of(tab, ".hint summary") == "New: Shared shaft"
}

test "a level can be chosen, but not to escape a miss or its practice" {
  tab = open_tab("/")
  answer(tab, :clockwise, "320")
  expect tab.is_disabled("Planetary sets")
  answer(tab, :clockwise, "480")

  tab.click("Planetary sets")
  expect text_of(tab, ".eyebrow") == "Planetary sets · 1 of 3"
  expect text_of(tab, ".anchor") == "ring held"
  answer_correctly(tab)
  tab.click("Next gearbox")
  expect text_of(tab, ".eyebrow") == "Plain mesh · alone" and tab.count(css(".teeth")) == 2
}

test "a right answer fills a pip of its own level" {
  tab = open_level(:rings, 1)
  answer_correctly(tab)
  expect tab.count(css(".passed")) == 1 and tab.count(css("[aria-pressed=true] .passed")) == 1
}

test "choosing a level again deals another gearbox" {
  tab = open_tab("/")
  tab.click("Transmissions")
  first = text_of(tab, ".teeth")
  wait(1s)
  tab.click("Transmissions")
  expect text_of(tab, ".teeth") != first
}

test "all six levels can be reached at any width, and the page doesn't scroll sideways" {
  width = each(320, 390, 768, 1024, 1280)
  tab = open_tab("/")
  tab.resize(width, 800)
  buttons = tab.bounding_boxes(css("nav button"))
  expect buttons.size == 6 and buttons.all(it => 0.0 <= it.x and it.x + it.width <= F64(width))
  tab.click("Gear changes")
  expect text_of(tab, ".eyebrow") == "Gear changes · 1 of 4"
  expect not tab.overflows_horizontally(css("html"))
}
