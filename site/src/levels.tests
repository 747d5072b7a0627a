import test_tabs { css, open_tab }
import ./driver { answer, answer_correctly, text_of }

with test_tabs

test "two right answers finish the first level" {
  tab = open_tab("/")
  expect text_of(tab, ".hint summary") == "New: Plain mesh | New: Idler gear"
  answer(tab, :anticlockwise, "320")
  expect tab.count(css(".passed")) == 1
  tab.click("Next gearbox")
  expect text_of(tab, "[aria-pressed=true]") == "Idlers" and text_of(tab, ".hint summary") == ""

  answer_correctly(tab)
  tab.click("Next gearbox")
  expect text_of(tab, "[aria-pressed=true]") == "Shared shafts" and tab.count(css(".passed")) == 2
  expect text_of(tab, ".hint summary") == "New: Shared shaft"
}

test "a level can be chosen, but not to escape a miss or its practice" {
  tab = open_tab("/")
  answer(tab, :clockwise, "320")
  expect tab.is_disabled("Planetary sets")
  answer(tab, :clockwise, "480")

  tab.click("Planetary sets")
  expect text_of(tab, ".eyebrow") == "Planetary sets · 1 of 3"
  expect text_of(tab, ".anchor") == "ring held"
  answer_correctly(tab)
  tab.click("Next gearbox")
  expect text_of(tab, ".eyebrow") == "Plain mesh · alone" and tab.count(css(".teeth")) == 2
}
