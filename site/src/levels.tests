import test_tabs { css, open_tab, wait }
import ./driver { answer, answer_correctly, figures, open_alone, open_level, open_saved, text_of }

with test_tabs

test "two right answers finish the first level" {
  tab = open_tab("/")
  expect text_of(tab, ".hint summary") == "New: Plain mesh | New: Idler gear"
  answer(tab, :anticlockwise, "320")
  expect tab.count(css(".passed")) == 1
  tab.click("Next gearbox")
  expect text_of(tab, "[aria-pressed=true]") == "Idlers" and text_of(tab, ".hint summary") == ""

  answer_correctly(tab)
  tab.click("Next gearbox")
  expect text_of(tab, "[aria-pressed=true]") == "Shared shafts" and tab.count(css(".passed")) == 2
  expect text_of(tab, ".hint summary") == "New: Shared shaft"
}

test "a level can be chosen, but not to escape a miss or its practice" {
  tab = open_tab("/")
  answer(tab, :clockwise, "320")
  expect tab.is_disabled("Planetary sets")
  answer(tab, :clockwise, "480")

  tab.click("Planetary sets")
  expect text_of(tab, ".eyebrow") == "Planetary sets · 1 of 3"
  expect text_of(tab, ".anchor") == "ring held"
  answer_correctly(tab)
  tab.click("Next gearbox")
  expect text_of(tab, ".eyebrow") == "Plain mesh · alone" and tab.count(css(".teeth")) == 2
}

test "a hint has both rules for its own arrangement" {
  tab = open_alone(:ring_driving)
  tab.click(css(".hint summary"))
  expect text_of(tab, ".hint p")
    == "A ring turns the same way as the pinion inside it. "
      + "Multiply by ring ÷ pinion, in teeth. The pinion is the faster."
}

test "a right answer fills a pip of its own level" {
  tab = open_level(:rings, 1)
  answer_correctly(tab)
  expect tab.count(css(".passed")) == 1 and tab.count(css("[aria-pressed=true] .passed")) == 1
}

test "choosing a level again deals another gearbox" {
  tab = open_tab("/")
  tab.click("Transmissions")
  first = text_of(tab, ".teeth")
  wait(1s)
  tab.click("Transmissions")
  expect text_of(tab, ".teeth") != first
}

// The page saved this when it had five levels. Five transmissions are solved, and the sixth was
// missed, with C then read correctly. A to F turn at -1200, -480, 341 1/3, -512, 426 2/3 and -160.
const five_level_save = `{"level":"transmissions","practice":{"alone":[],"among":[]},"scores":{"gearboxes":6,"directions":6,"ratios":5,"tallies":[["idler",{"solved":5,"direction_slips":0,"ratio_slips":0}],["shared_shaft",{"solved":5,"direction_slips":0,"ratio_slips":0}],["ring_driving",{"solved":3,"direction_slips":0,"ratio_slips":0}],["ring_held",{"solved":3,"direction_slips":0,"ratio_slips":0}],["pair",{"solved":2,"direction_slips":0,"ratio_slips":0}],["ring_driven",{"solved":1,"direction_slips":0,"ratio_slips":0}],["carrier_held",{"solved":2,"direction_slips":0,"ratio_slips":0}],["sun_held",{"solved":2,"direction_slips":0,"ratio_slips":0}]]},"lessons_passed":[["transmissions",5]],"order":{"lesson":["transmissions",5]},"seed":45,"answers":[{"direction":"anticlockwise"},{"direction":"clockwise","rpm":{"top":1024,"bottom":3}}],"has_second_tries":true,"replaces_lost_record":false}`

test "a save from before there were gear changes keeps its gearbox, question and record" {
  tab = open_saved(five_level_save)
  expect text_of(tab, ".eyebrow") == "Transmissions · 2 of 4"
  expect text_of(tab, ".teeth") == "60 | 24 | 32 | 45 | 30 | 36 | 48 | 18 | 15"
  expect text_of(tab, "#prompt") == "Try halfway. How does D turn?"
  expect text_of(tab, ".given") == "C turns clockwise at 341 1/3 rpm, seen from the input end."
  expect text_of(tab, ".score") == "Direction 6 of 6 | Ratio 5 of 6"
  for at, solved in [2, 5, 5, 1, 3, 3, 2, 2] {
    expect figures(tab, at + 1) == "{solved} | 0 | 0 | Clear"
  }

  for row in [9, 10] { expect figures(tab, row) == "0 | 0 | 0 | Not solved yet" }
}

test "that save comes to Gear changes when it next solves the fourth transmission" {
  tab = open_saved(five_level_save)
  answer(tab, :clockwise, "512")
  answer(tab, :anticlockwise, "480")
  for heading in [
    "Idler gear · alone",
    "Idler gear · among others",
    "Transmissions · 2 of 4",
    "Transmissions · 3 of 4",
    "Transmissions · 4 of 4",
  ] {
    tab.click("Next gearbox")
    expect text_of(tab, ".eyebrow") == heading
    answer_correctly(tab)
  }

  expect text_of(tab, ".next small") == "Gear changes · 1 of 4"
}

// The page saved this before the input speed could be set. Three gearboxes of Gear changes are
// solved, and the fourth was missed, with B then read correctly.
const save_without_speed = `{"level":"gear_changes","practice":{"alone":[],"among":[]},"scores":{"gearboxes":4,"directions":3,"ratios":3,"tallies":[["ring_driven",{"solved":1,"direction_slips":0,"ratio_slips":0}],["gear_change",{"solved":3,"direction_slips":0,"ratio_slips":0}],["ring_held",{"solved":1,"direction_slips":0,"ratio_slips":0}]]},"lessons_passed":[["gear_changes",3]],"order":{"lesson":["gear_changes",3]},"seed":2437242772,"answers":[{},{"direction":"clockwise","rpm":{"top":2300,"bottom":1}}],"has_second_tries":true,"replaces_lost_record":false}`

test "a save from before the input speed could be set keeps its gearbox, question and record" {
  tab = open_saved(save_without_speed)
  expect tab.value("Input speed") == "" and tab.attribute("Input speed", "placeholder") == "Any"
  expect text_of(tab, ".eyebrow") == "Gear changes · 4 of 4"
  expect text_of(tab, ".teeth")
    == "24 | 40 | 46 | 18 | 15 | 24 | 30 | 18 | 36 | 30 | 24 | 66 | 24 | 21"
  expect text_of(tab, ".stop .speed") == "anticlockwise 900 | clockwise 2300 | ? | "
  expect text_of(tab, "#prompt") == "Try halfway. How does C turn?"
  expect text_of(tab, ".score") == "Direction 3 of 4 | Ratio 3 of 4"
  for (row, solved) in [(4, 1), (6, 1), (9, 3)] {
    expect figures(tab, row) == "{solved} | 0 | 0 | Clear"
  }

  answer(tab, :anticlockwise, "2875")
  expect text_of(tab, ".last-attempt .mark") == "Direction right | Ratio right"
}

test "all six levels can be reached at any width, and the page doesn't scroll sideways" {
  width = each(320, 390, 768, 1024, 1280)
  tab = open_tab("/")
  tab.resize(width, 800)
  buttons = tab.bounding_boxes(css("nav button"))
  expect buttons.size == 6 and buttons.all(it => 0.0 <= it.x and it.x + it.width <= F64(width))
  tab.click("Gear changes")
  expect text_of(tab, ".eyebrow") == "Gear changes · 1 of 4"
  expect not tab.overflows_horizontally(css("html"))
}
