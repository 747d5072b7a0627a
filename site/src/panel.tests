import test_tabs { BrowserTab, css, open_tab, wait }
import ./driver { answer, figures, open_alone, text_of }

with test_tabs

const asked_again = "Once more. How does the output D turn?"

fn get_b_and_c_right(tab: BrowserTab) {
  answer(tab, :anticlockwise, "480")
  answer(tab, :clockwise, "450")
}

fn open_second_try() -> BrowserTab {
  tab = open_tab("/")
  answer(tab, :anticlockwise, "230")
  get_b_and_c_right(tab)
  tab
}

test "a mistyped output is asked about again, from the shaft before it, even after a reload" {
  tab = open_second_try()
  if each(false, true) { tab.reload() }
  expect text_of(tab, "#prompt") == asked_again
  expect text_of(tab, ".given")
    == "Only the last step is left. C turns clockwise at 450 rpm, seen from the input end."
  expect text_of(tab, ".stop .speed") == "clockwise 900 | anticlockwise 480 | clockwise 450 | ?"
  expect not tab.screen().contains("320") and tab.count(css(".shaft-3 .turn")) == 0
  expect tab.count(css(".suspect")) == 1 and tab.is_disabled("Rings")
}

test "a right second try blames nothing and solves nothing, and the train runs" {
  tab = open_second_try()
  answer(tab, :anticlockwise, "320")
  expect text_of(tab, "#prompt") == "Each step was read correctly"
  expect tab.texts(css(".working"))
    == ["After 3 reversals, it turns against the input.", "900 × 16/30 × 30/32 × 32/45 = 320 rpm"]
  expect text_of(tab, ".stop .right, .stop .wrong") == "right | right | right on second try"
  expect tab.count(css(".fault, .faulty, .passed")) == 0
  expect text_of(tab, ".score") == "Direction 1 of 1 | Ratio 0 of 1"
  for row in [1, 2] { expect figures(tab, row) == "0 | 0 | 0 | Not solved yet" }

  at_first = tab.attribute(css(".face.shaft-3"), "transform")
  wait(200ms)
  expect tab.attribute(css(".face.shaft-3"), "transform") != at_first
  expect text_of(tab, ".next small") == "Idlers · 1 of 2"
  tab.click("Next gearbox")
  expect text_of(tab, ".eyebrow") == "Idlers · 1 of 2"
}

test "a wrong second try is the answer that's explained and counted" {
  tab = open_second_try()
  answer(tab, :anticlockwise, "450 * 45/32")
  expect text_of(tab, "#prompt") == "It went wrong from C to D"
  expect text_of(tab, ".slip") == "You said 632 13/16 rpm. That's the ratio upside down."
  expect figures(tab, 1) == "0 | 0 | 0 | Not solved yet"
    and figures(tab, 2) == "0 | 0 | 1 | Due alone"
}

test "after the wrong direction, the last step is blamed with no further question" {
  tab = open_tab("/")
  answer(tab, :clockwise, "320")
  get_b_and_c_right(tab)
  expect text_of(tab, "#prompt") == "It went wrong from C to D"
  expect figures(tab, 2) == "0 | 1 | 0 | Due alone"
}

test "a blank answer gets a second try, which earns no mark in the totals" {
  tab = open_tab("/")
  tab.click("I'm not sure")
  get_b_and_c_right(tab)
  expect text_of(tab, "#prompt") == asked_again
  answer(tab, :clockwise, "320")
  expect text_of(tab, "#prompt") == "It went wrong from C to D"
  expect text_of(tab, ".stop .wrong") == "wrong way"
  expect figures(tab, 2) == "0 | 1 | 0 | Due alone"
  expect text_of(tab, ".score") == "Direction 0 of 1 | Ratio 0 of 1"
}

test "a train of one step is blamed at once" {
  tab = open_alone(:sun_held)
  answer(tab, :clockwise, "375")
  expect text_of(tab, "#prompt") == "It went wrong from A to B"
}
