import test_tabs { css, open_tab, wait }
import ./driver { answer, answer_correctly, text_of }
import ./marking { Direction }

with test_tabs

test "the first screen asks about the output, and a right answer earns both marks" {
  tab = open_tab("/")
  expect text_of(tab, "#prompt") == "How does the output D turn?"
  expect text_of(tab, ".given") == "A turns clockwise at 900 rpm, seen from the input end."
  expect text_of(tab, ".teeth") == "16 | 30 | 32 | 45"

  answer(tab, :anticlockwise, "320")
  expect text_of(tab, ".panel .mark") == "Direction right | Ratio right"
  expect text_of(tab, ".summary") == "D turns anticlockwise at 320 rpm."
  expect tab.texts(css(".working"))
    == ["After 3 reversals, it turns against the input.", "900 × 16/30 × 30/32 × 32/45 = 320 rpm"]
  tab.click("Next gearbox")
  expect text_of(tab, ".eyebrow") == "Idlers · 2 of 2"
  expect tab.value("How fast?") == "" and not tab.is_checked("Anticlockwise")
}

test "direction and ratio are marked separately" {
  (direction, speed, marks) = each(
    (Direction.clockwise, "320", "Direction wrong | Ratio right"),
    (:anticlockwise, "640", "Direction right | Ratio wrong"),
    (:clockwise, "640", "Direction wrong | Ratio wrong"),
  )
  tab = open_tab("/")
  answer(tab, direction, speed)
  expect text_of(tab, ".last-attempt .mark") == marks
}

// This is the example that README.md begins with.
test "a miss is narrowed down, explained, and practiced alone and then among others" {
  tab = open_tab("/")
  answer(tab, :anticlockwise, "360")
  expect text_of(tab, ".last-attempt .mark") == "Direction right | Ratio wrong"
  expect text_of(tab, "#prompt") == "Try halfway. How does B turn?"
  expect tab.value("How fast?") == "" and tab.is_focused(css("#prompt"))
  answer(tab, :anticlockwise, "480")
  expect text_of(tab, "#prompt") == "Try halfway. How does C turn?"
  expect text_of(tab, ".given") == "B turns anticlockwise at 480 rpm, seen from the input end."
  answer(tab, :clockwise, "480 * 32/30")

  expect text_of(tab, "#prompt") == "It went wrong from B to C"
  expect text_of(tab, ".summary") == "Idler gear"
  expect text_of(tab, ".finding .mark") == "Direction right | Ratio wrong"
  expect text_of(tab, ".working")
    == "B turns anticlockwise, so C turns clockwise. | 480 × 30/32 = 450 rpm"
  expect text_of(tab, ".slip") == "You said 512 rpm. That's the ratio upside down."

  for heading in ["Idler gear · alone", "Idler gear · among others", "Idlers · 1 of 2"] {
    expect text_of(tab, ".next small") == heading
    tab.click("Next gearbox")
    expect text_of(tab, ".eyebrow") == heading
    answer_correctly(tab)
  }
}

test "the longest train fits a phone, and so does its verdict" {
  tab = open_tab("/")
  tab.resize(360, 740)
  tab.click("Transmissions")
  expect not tab.overflows_horizontally(css("html"))
  answer_correctly(tab)
  expect not tab.overflows_horizontally(css("html"))
}

test "on a phone, the next gearbox is brought into view" {
  tab = open_tab("/")
  tab.resize(360, 560)
  answer(tab, :clockwise, "1")
  answer(tab, :clockwise, "1")
  tab.click("Next gearbox")
  wait(1s)
  expect tab.bounding_box(css("#stage")).y >= -1.0
}

test "random use never breaks the page" {
  set_time_limit(120s)
  tab = open_tab("/")
  tab.set_frame_rate(4)
  tab.run_random_steps(80)
}
