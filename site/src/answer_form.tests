import test_tabs { open_tab, role }
import ./driver { answer, open_alone, text_of }

with test_tabs

test "working may subtract" {
  tab = open_alone(:sun_held)
  answer(tab, :clockwise, each("1200 * (1 - 30/96)", "1200 − 300 − 75"))
  expect text_of(tab, "#prompt") == "Right on both counts"
}

test "a speed below zero is sent back unmarked" {
  tab = open_alone(:sun_held)
  answer(tab, :clockwise, each("-825", "30 - 96"))
  expect tab.texts(role(:alert))
    == ["Leave out the minus sign. The direction is a separate answer."]
  expect text_of(tab, ".score") == "Direction 0 of 0 | Ratio 0 of 0"
}

test "not being sure hands in half-finished working as a blank, with the direction" {
  tab = open_tab("/")
  tab.click("Anticlockwise")
  tab.type("How fast?", "900 * 16/")
  tab.click("I'm not sure")
  expect text_of(tab, ".last-attempt .mark") == "Direction right | Ratio wrong"
  expect text_of(tab, "#prompt") == "Try halfway. How does B turn?"
}
