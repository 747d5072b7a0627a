import test_tabs { open_tab }
import ./driver { answer, open_alone, text_of }
import ./marking { Direction }

with test_tabs

test "the verdict teaches the blamed arrangement's rule, for just the part that was missed" {
  (which_way, how_fast) = (wording.direction_rule(:sun_held), wording.ratio_rule(:sun_held))
  (direction, speed, rules) = each(
    (Direction.anticlockwise, "825", "{which_way}"),
    (:clockwise, "375", "{how_fast}"),
    (:anticlockwise, "375", "{which_way} | {how_fast}"),
  )
  tab = open_alone(:sun_held)
  answer(tab, direction, speed)
  expect text_of(tab, ".summary") == "Planetary, sun held"
  expect text_of(tab, ".finding .rule") == rules
  expect text_of(tab, ".working")
    == "A turns clockwise, so B turns clockwise. | 1200 × 66/(30 + 66) = 825 rpm"
}

test "the verdict is about the answer at the blamed step, and not the one about the output" {
  tab = open_tab("/")
  answer(tab, :clockwise, "320")
  answer(tab, :anticlockwise, "1687.5")
  expect text_of(tab, ".finding .success") == "Direction right"
  expect text_of(tab, ".finding .danger") == "Ratio wrong"
  expect text_of(tab, ".slip") == "You said 1687 1/2 rpm. That's the ratio upside down."
}
