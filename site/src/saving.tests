// What's saved: across a reload and between tabs, by older versions of the page, and when it's
// damaged.
import json
import test_tabs { open_tab }
import ./drill { Drill }
import ./driver { answer, answer_correctly, figures, open_saved, set_speed, storage_key, text_of }

with test_tabs

test "a reload doesn't escape a miss" {
  tab = open_tab("/")
  answer(tab, :clockwise, "320")
  tab.reload()
  expect text_of(tab, "#prompt") == "Try halfway. How does B turn?"
}

test "two tabs work on the same question" {
  (one, other) = (open_tab("/"), open_tab("/"))
  other.type("How fast?", "320")
  answer(one, :clockwise, "320")
  expect text_of(other, "#prompt") == "Try halfway. How does B turn?"
  expect other.value("How fast?") == ""
  answer(other, :clockwise, "480")
  expect text_of(one, "#prompt") == "It went wrong from A to B"
}

test "the drill goes on when nothing can be saved" {
  tab = open_tab("/")
  tab.set_storage_full(true)
  answer(tab, :clockwise, "320")
  answer(tab, :clockwise, "480")
  expect text_of(tab, "#prompt") == "It went wrong from A to B"
}

// The page saved these before it had second tries, after 230 for D, 480 for B and then 450 for C.
const old_save_after_b = `{"level":"idlers","practice":{"alone":[],"among":[]},"scores":{"gearboxes":1,"directions":1,"ratios":0,"tallies":[]},"lessons_passed":[],"order":{"lesson":["idlers",0]},"seed":1,"answers":[{"direction":"anticlockwise","rpm":{"top":230,"bottom":1}},{"direction":"anticlockwise","rpm":{"top":480,"bottom":1}}]}`
const old_save_after_c = `{"level":"idlers","practice":{"alone":["idler"],"among":[]},"scores":{"gearboxes":1,"directions":1,"ratios":0,"tallies":[["idler",{"solved":0,"direction_slips":0,"ratio_slips":1}]]},"lessons_passed":[],"order":{"lesson":["idlers",0]},"seed":1,"answers":[{"direction":"anticlockwise","rpm":{"top":230,"bottom":1}},{"direction":"anticlockwise","rpm":{"top":480,"bottom":1}},{"direction":"clockwise","rpm":{"top":450,"bottom":1}}]}`

test "an old save's verdict on the last step stands, so its slip isn't counted twice" {
  tab = open_saved(old_save_after_c)
  expect text_of(tab, "#prompt") == "It went wrong from C to D"
  expect text_of(tab, ".slip") == "You said 230 rpm."
  tab.click("Next gearbox")
  expect text_of(tab, ".eyebrow") == "Idler gear · alone"
  expect figures(tab, 2) == "0 | 0 | 1 | Due alone"
}

test "an old save that's still being narrowed down gets its second try" {
  tab = open_saved(old_save_after_b)
  answer(tab, :clockwise, "450")
  tab.reload()
  expect text_of(tab, "#prompt") == "Once more. How does the output D turn?"
  answer(tab, :anticlockwise, "230")
  expect figures(tab, 2) == "0 | 0 | 1 | Due alone"
}

// The page saved this when it had five levels. Five transmissions are solved, and the sixth was
// missed, with C then read correctly. A to F turn at -1200, -480, 341 1/3, -512, 426 2/3 and -160.
const five_level_save = `{"level":"transmissions","practice":{"alone":[],"among":[]},"scores":{"gearboxes":6,"directions":6,"ratios":5,"tallies":[["idler",{"solved":5,"direction_slips":0,"ratio_slips":0}],["shared_shaft",{"solved":5,"direction_slips":0,"ratio_slips":0}],["ring_driving",{"solved":3,"direction_slips":0,"ratio_slips":0}],["ring_held",{"solved":3,"direction_slips":0,"ratio_slips":0}],["pair",{"solved":2,"direction_slips":0,"ratio_slips":0}],["ring_driven",{"solved":1,"direction_slips":0,"ratio_slips":0}],["carrier_held",{"solved":2,"direction_slips":0,"ratio_slips":0}],["sun_held",{"solved":2,"direction_slips":0,"ratio_slips":0}]]},"lessons_passed":[["transmissions",5]],"order":{"lesson":["transmissions",5]},"seed":45,"answers":[{"direction":"anticlockwise"},{"direction":"clockwise","rpm":{"top":1024,"bottom":3}}],"has_second_tries":true,"replaces_lost_record":false}`

test "a save from before there were gear changes keeps its gearbox, question and record" {
  tab = open_saved(five_level_save)
  expect text_of(tab, ".eyebrow") == "Transmissions · 2 of 4"
  expect text_of(tab, ".teeth") == "60 | 24 | 32 | 45 | 30 | 36 | 48 | 18 | 15"
  expect text_of(tab, "#prompt") == "Try halfway. How does D turn?"
  expect text_of(tab, ".given") == "C turns clockwise at 341 1/3 rpm, seen from the input end."
  expect text_of(tab, ".score") == "Direction 6 of 6 | Ratio 5 of 6"
  for at, solved in [2, 5, 5, 1, 3, 3, 2, 2] {
    expect figures(tab, at + 1) == "{solved} | 0 | 0 | Clear"
  }

  for row in [9, 10] { expect figures(tab, row) == "0 | 0 | 0 | Not solved yet" }
}

test "a save from before there were gear changes comes to them after the fourth transmission" {
  tab = open_saved(five_level_save)
  answer(tab, :clockwise, "512")
  answer(tab, :anticlockwise, "480")
  for heading in [
    "Idler gear · alone",
    "Idler gear · among others",
    "Transmissions · 2 of 4",
    "Transmissions · 3 of 4",
    "Transmissions · 4 of 4",
  ] {
    tab.click("Next gearbox")
    expect text_of(tab, ".eyebrow") == heading
    answer_correctly(tab)
  }

  expect text_of(tab, ".next small") == "Gear changes · 1 of 4"
}

// The page saved this before the input speed could be set. Three gearboxes of Gear changes are
// solved, and the fourth was missed, with B then read correctly.
const save_without_speed = `{"level":"gear_changes","practice":{"alone":[],"among":[]},"scores":{"gearboxes":4,"directions":3,"ratios":3,"tallies":[["ring_driven",{"solved":1,"direction_slips":0,"ratio_slips":0}],["gear_change",{"solved":3,"direction_slips":0,"ratio_slips":0}],["ring_held",{"solved":1,"direction_slips":0,"ratio_slips":0}]]},"lessons_passed":[["gear_changes",3]],"order":{"lesson":["gear_changes",3]},"seed":2437242772,"answers":[{},{"direction":"clockwise","rpm":{"top":2300,"bottom":1}}],"has_second_tries":true,"replaces_lost_record":false}`

test "a save from before the input speed could be set keeps its gearbox, question and record" {
  tab = open_saved(save_without_speed)
  expect tab.value("Input speed") == "" and tab.attribute("Input speed", "placeholder") == "Any"
  expect text_of(tab, ".eyebrow") == "Gear changes · 4 of 4"
  expect text_of(tab, ".teeth")
    == "24 | 40 | 46 | 18 | 15 | 24 | 30 | 18 | 36 | 30 | 24 | 66 | 24 | 21"
  expect text_of(tab, ".stop .speed") == "anticlockwise 900 | clockwise 2300 | ? | "
  expect text_of(tab, "#prompt") == "Try halfway. How does C turn?"
  expect text_of(tab, ".score") == "Direction 3 of 4 | Ratio 3 of 4"
  for (row, solved) in [(4, 1), (6, 1), (9, 3)] {
    expect figures(tab, row) == "{solved} | 0 | 0 | Clear"
  }

  answer(tab, :anticlockwise, "2875")
  expect text_of(tab, ".last-attempt .mark") == "Direction right | Ratio right"
}

test "a damaged save starts the drill afresh" {
  tab = open_tab("/")
  tab.store(:local, storage_key, `{"level": "gone"}`)
  tab.reload()
  answer(tab, :anticlockwise, "320")
  expect text_of(tab, "#prompt") == "Right on both counts"
}

const lost_notice = "Your saved record couldn't be read, so the drill has started afresh."

test "a damaged save is owned up to until the next answer, and a first visit has no notice" {
  tab = open_tab("/")
  expect not tab.is_visible(lost_notice)
  tab.store(:local, storage_key, `{"level":`)
  tab.reload()
  expect tab.is_visible(lost_notice) and text_of(tab, ".teeth") == "16 | 30 | 32 | 45"
  answer(tab, :anticlockwise, "230")
  expect not tab.is_visible(lost_notice)
}

test "however a save is damaged, and whatever comes first, only an answer ends the notice" {
  set_time_limit(120s)
  whole = json.encode(Drill(7))
  damaged = each("", "null", whole[..whole.size - 1], whole.replace("7", "-7"))
  is_storage_full = each(false, true)
  tab = open_saved(damaged)
  tab.set_storage_full(is_storage_full)
  answer(tab, :anticlockwise, "319.9")
  expect tab.is_visible(lost_notice)
  tab.click("Rings")
  expect tab.is_visible(lost_notice)
  tab.reload()
  expect tab.is_visible(lost_notice)

  tab.click("I'm not sure")
  expect not tab.is_visible(lost_notice)
  tab.click("Start over")
  tab.click("Erase")
  expect not tab.is_visible(lost_notice)
}

test "setting a speed doesn't end the notice of a damaged save" {
  tab = open_saved("\{")
  set_speed(tab, "2200")
  tab.reload()
  expect tab.is_visible(lost_notice) and tab.value("Input speed") == "2200"
}

test "the notice of a damaged save outlasts a set speed, a jump and a cleared speed together" {
  tab = open_saved("\{")
  set_speed(tab, "540")
  tab.click("Rings")
  set_speed(tab, "")
  tab.reload()
  expect tab.is_visible(lost_notice) and tab.is_visible("From the next gearbox")
  expect text_of(tab, ".given").contains("at 540 rpm")

  tab.click("I'm not sure")
  tab.reload()
  expect not tab.is_visible(lost_notice)
}

test "an answer in one tab ends the notice of a damaged save in another" {
  (one, other) = (open_saved("\{"), open_tab("/"))
  other.click("Rings")
  expect one.is_visible(lost_notice) and other.is_visible(lost_notice)
  one.click("I'm not sure")
  expect not one.is_visible(lost_notice) and not other.is_visible(lost_notice)
}
