import test_tabs { css, open_tab }
import ./driver { answer, text_of }

with test_tabs

test "the trace closes in on the fault, and gives nothing away until then" {
  tab = open_tab("/")
  expect tab.texts(css(".stop .speed")) == ["clockwise 900", "", "", "?"]
  expect tab.count(css(".suspect")) == 0

  answer(tab, :clockwise, "320")
  expect tab.texts(css(".stop .speed")) == ["clockwise 900", "?", "", ""]
  expect tab.count(css(".suspect")) == 3

  answer(tab, :anticlockwise, "480")
  expect tab.texts(css(".stop .speed")) == ["clockwise 900", "anticlockwise 480", "?", ""]
  expect tab.count(css(".suspect")) == 2 and tab.count(css(".ratio")) == 0

  answer(tab, :clockwise, "400")
  expect text_of(tab, ".stop .speed")
    == "clockwise 900 | anticlockwise 480 | clockwise 450 | anticlockwise 320"
  expect text_of(tab, ".stop .right, .stop .wrong") == "right | wrong speed | wrong way"
  expect text_of(tab, ".ratio") == "× 16/30 | × 30/32 | × 32/45"
  expect text_of(tab, ".faulty .ratio") == "× 30/32"
}
