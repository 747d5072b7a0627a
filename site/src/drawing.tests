import test_tabs { css, open_tab }
import ./driver { answer, open_transmission, text_of }

with test_tabs

test "a transmission's drawing has every tooth count, and so does its description" {
  tab = open_transmission()
  expect text_of(tab, ".teeth") == "52 | 20 | 16 | 32 | 24 | 40 | 18 | 54 | 32 | 45"
  expect text_of(tab, ".shaft-label .letter") == "A | B | C | D | E | F"
  expect text_of(tab, ".anchor") == "ring held"
  expect tab.attribute(css(".drawing"), "aria-label")
    == [
      "A gear train. A planetary set has a sun of 20 teeth, planets of 16 and a ring of 52, with its",
      "sun on A, its carrier on B and its ring held. A gear of 32 teeth on B drives one of 24 on C.",
      "That same gear on C drives one of 40 on D. A ring of 54 teeth on D drives a pinion of 18 on E.",
      "A gear of 32 teeth on E drives one of 45 on F.",
    ].join(" ")
}

test "the drawing has an arrow on each shaft that's known, and fades the steps that are cleared" {
  tab = open_tab("/")
  expect tab.count(css(".turn")) == 1 and tab.count(css(".shaft-0 .turn.clockwise")) == 1
  expect tab.count(css(".shaft-3 .asked")) == 1

  answer(tab, :clockwise, "320")
  answer(tab, :anticlockwise, "480")
  expect tab.count(css(".turn")) == 2 and tab.count(css(".shaft-1 .turn.anticlockwise")) == 1
  expect tab.count(css(".shaft-2 .asked")) == 1
  expect tab.count(css(".face.faded")) == 1 and tab.count(css(".face.faded.shaft-0")) == 1
}

test "the red circle is on the mesh that was misread" {
  tab = open_transmission()
  answer(tab, :anticlockwise, "341 1/3")
  answer(tab, :clockwise, "266 2/3")
  answer(tab, :anticlockwise, "160")
  answer(tab, :anticlockwise, "480")
  answer(tab, :anticlockwise, "200")
  expect text_of(tab, "#prompt") == "It went wrong from E to F"
  circle = tab.bounding_box(css(".fault"))
  expect tab.bounding_box(css(".shaft-label.shaft-4 .badge")).x < circle.x
  expect circle.x < tab.bounding_box(css(".teeth", text: "45")).x
}
