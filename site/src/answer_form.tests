import test_tabs { open_tab, role, wait }
import ./driver { answer, open_alone, storage_key, text_of }

with test_tabs

test "working may subtract" {
  tab = open_alone(:sun_held)
  answer(tab, :clockwise, each("1200 * (1 - 30/96)", "1200 − 300 − 75"))
  expect text_of(tab, "#prompt") == "Right on both counts"
}

test "a speed below zero is sent back unmarked" {
  tab = open_alone(:sun_held)
  answer(tab, :clockwise, each("-825", "30 - 96"))
  expect tab.texts(role(:alert))
    == ["Leave out the minus sign. The direction is a separate answer."]
  expect text_of(tab, ".score") == "Direction 0 of 0 | Ratio 0 of 0"
}

test "not being sure hands in half-finished working as a blank, with the direction" {
  tab = open_tab("/")
  tab.click("Anticlockwise")
  tab.type("How fast?", "900 * 16/")
  tab.click("I'm not sure")
  expect text_of(tab, ".last-attempt .mark") == "Direction right | Ratio wrong"
  expect text_of(tab, "#prompt") == "Try halfway. How does B turn?"
}

// None of these is within 1 rpm of 825 until it's finished.
test "wherever the working is left off, not being sure hands it in" {
  set_time_limit(120s)
  working = each("1200 x (1 − 30 / 96)", "(266 2/3) ÷ 4.5 + 9")
  tab = open_alone(:sun_held)
  tab.set_frame_rate(4)
  unanswered = tab.stored(:local, storage_key) else panic("it was saved")
  var typed = ""
  for key in working.chars {
    tab.store(:local, storage_key, unanswered)
    tab.click("Clockwise")
    tab.type("How fast?", typed)
    wait(1s)
    tab.click("I'm not sure")
    expect (typed, text_of(tab, ".finding .mark")) == (typed, "Direction right | Ratio wrong")
    typed.push_char(key)
  }
}

test "but a speed that may be right is sent back, as it is by Check" {
  tab = open_tab("/")
  for typed in [
    "319.9", "-320", "900 / 45/16", "1 600/5", "320,0", "106-2/3 * 3", "900*16/45 = 320",
  ] {
    tab.type("How fast?", typed)
    tab.click("I'm not sure")
    expect (typed, tab.count(role(:alert))) == (typed, 1)
  }

  expect text_of(tab, ".score") == "Direction 0 of 0 | Ratio 0 of 0"
}

test "Check still sends half-finished working back" {
  tab = open_tab("/")
  answer(tab, :anticlockwise, "900 * 16/")
  expect tab.has_text(role(:alert), "Write a number")
}

test "the working with the most readings is marked" {
  tab = open_tab("/")
  answer(tab, :anticlockwise, "900.123456{"-1234567/7654321".repeat(2)}{"-12345/765431".repeat(6)}")
  expect text_of(tab, ".last-attempt .mark") == "Direction right | Ratio wrong"
}
