import test_tabs { BrowserTab, css, open_tab, wait }
import ./driver {
  answer, figures, in_reverse, in_second, open_alone, open_level, open_tractor, text_of,
}

with test_tabs

test "a hint has both rules for its own arrangement" {
  tab = open_alone(:ring_driving)
  tab.click(css(".hint summary"))
  expect text_of(tab, ".hint p")
    == "A ring turns the same way as the pinion inside it. "
      + "Multiply by ring ÷ pinion, in teeth. The pinion is the faster."
}

test "while a question is open, the page reads the same wherever the collars are" {
  tab = open_tractor(in_second)
  expect text_of(tab, ".hint summary") == "New: Gear change | New: Reverse gear"
  in_second_gear = text_of(tab, "main")
  expect text_of(open_tractor(in_reverse), "main") == in_second_gear
}

test "the last marks name their shaft, and each letter has its shaft's color" {
  tab = open_tab("/")
  answer(tab, :clockwise, "320")
  expect text_of(tab, ".last-attempt .shaft-3") == "D" and text_of(tab, "#prompt .shaft-1") == "B"
  answer(tab, :anticlockwise, "480")
  expect text_of(tab, ".last-attempt .shaft-1") == "B" and text_of(tab, "#prompt .shaft-2") == "C"
}

test "two slips that cancel don't leave a later one to take the blame" {
  // A ring drives a pinion, and then come a planetary set and a mesh of 40 and 45 teeth. This
  // learner thinks that the first two both reverse, and has the mesh's ratio upside down.
  tab = open_level(:transmissions, 0)
  tab.click("I'm not sure")
  answer(tab, :anticlockwise, "486")
  expect text_of(tab, ".last-attempt .mark") == "Direction right | Ratio right"
  answer(tab, :clockwise, "486 * 45/40")

  expect text_of(tab, "#prompt") == "One more check. How does B turn?"
  answer(tab, :clockwise, "1620")
  expect text_of(tab, "#prompt") == "It went wrong from A to B"
  expect text_of(tab, ".next small") == "Ring drives a pinion · alone"
}

test "a late fault isn't blamed until the first step like it has been checked" {
  // A row of 40, 18 and 16 teeth comes first here, then a planetary set, a ring and a last mesh.
  tab = open_level(:transmissions, 3)
  answer(tab, :clockwise, "3125")
  answer(tab, :clockwise, "2250")
  answer(tab, :clockwise, "625")
  answer(tab, :clockwise, "1875")
  expect text_of(tab, "#prompt") == "One more check. How does B turn?"
  expect tab.has_text(css(".given"), "A turns clockwise at 900 rpm")
  answer(tab, :clockwise, "2000")
  expect text_of(tab, "#prompt") == "It went wrong from A to B"
}

const asked_again = "Once more. How does the output D turn?"

fn get_b_and_c_right(tab: BrowserTab) {
  answer(tab, :anticlockwise, "480")
  answer(tab, :clockwise, "450")
}

fn open_second_try() -> BrowserTab {
  tab = open_tab("/")
  answer(tab, :anticlockwise, "230")
  get_b_and_c_right(tab)
  tab
}

test "a mistyped output is asked about again, from the shaft before it, even after a reload" {
  tab = open_second_try()
  if each(false, true) { tab.reload() }
  expect text_of(tab, "#prompt") == asked_again
  expect text_of(tab, ".given")
    == "Only the last step is left. C turns clockwise at 450 rpm, seen from the input end."
  expect text_of(tab, ".stop .speed") == "clockwise 900 | anticlockwise 480 | clockwise 450 | ?"
  expect not tab.screen().contains("320") and tab.count(css(".shaft-3 .turn")) == 0
  expect tab.count(css(".suspect")) == 1 and tab.is_disabled("Rings")
}

test "a right second try blames nothing and solves nothing, and the train runs" {
  tab = open_second_try()
  answer(tab, :anticlockwise, "320")
  expect text_of(tab, "#prompt") == "Each step was read correctly"
  expect tab.texts(css(".working"))
    == ["After 3 reversals, it turns against the input.", "900 × 16/30 × 30/32 × 32/45 = 320 rpm"]
  expect text_of(tab, ".stop .right, .stop .wrong") == "right | right | right on second try"
  expect tab.count(css(".fault, .faulty, .passed")) == 0
  expect text_of(tab, ".score") == "Direction 1 of 1 | Ratio 0 of 1"
  for row in [1, 2] { expect figures(tab, row) == "0 | 0 | 0 | Not solved yet" }

  at_first = tab.attribute(css(".face.shaft-3"), "transform")
  wait(200ms)
  expect tab.attribute(css(".face.shaft-3"), "transform") != at_first
  expect text_of(tab, ".next small") == "Idlers · 1 of 2"
  tab.click("Next gearbox")
  expect text_of(tab, ".eyebrow") == "Idlers · 1 of 2"
}

test "a wrong second try is the answer that's explained and counted" {
  tab = open_second_try()
  answer(tab, :anticlockwise, "450 * 45/32")
  expect text_of(tab, "#prompt") == "It went wrong from C to D"
  expect text_of(tab, ".slip") == "You said 632 13/16 rpm. That's the ratio upside down."
  expect figures(tab, 1) == "0 | 0 | 0 | Not solved yet"
    and figures(tab, 2) == "0 | 0 | 1 | Due alone"
}

test "after the wrong direction, the last step is blamed with no further question" {
  tab = open_tab("/")
  answer(tab, :clockwise, "320")
  get_b_and_c_right(tab)
  expect text_of(tab, "#prompt") == "It went wrong from C to D"
  expect figures(tab, 2) == "0 | 1 | 0 | Due alone"
}

test "a blank answer gets a second try, which earns no mark in the totals" {
  tab = open_tab("/")
  tab.click("I'm not sure")
  get_b_and_c_right(tab)
  expect text_of(tab, "#prompt") == asked_again
  answer(tab, :clockwise, "320")
  expect text_of(tab, "#prompt") == "It went wrong from C to D"
  expect text_of(tab, ".stop .wrong") == "wrong way"
  expect figures(tab, 2) == "0 | 1 | 0 | Due alone"
  expect text_of(tab, ".score") == "Direction 0 of 1 | Ratio 0 of 1"
}

test "a train of one step is blamed at once" {
  tab = open_alone(:sun_held)
  answer(tab, :clockwise, "375")
  expect text_of(tab, "#prompt") == "It went wrong from A to B"
}
