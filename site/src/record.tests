import test_tabs { css, open_tab }
import ./drill { reply }
import ./recipe { Level }
import ./driver { answer, answer_correctly, figures, text_of }

with test_tabs

test "direction and ratio have their own scores, and a slip is put down to its arrangement" {
  tab = open_tab("/")
  expect text_of(tab, ".score") == "Direction 0 of 0 | Ratio 0 of 0"
  expect figures(tab, 2) == "0 | 0 | 0 | Not solved yet"

  answer(tab, :clockwise, "320")
  answer(tab, :anticlockwise, "480")
  answer(tab, :anticlockwise, "450")
  expect text_of(tab, ".score") == "Direction 0 of 1 | Ratio 1 of 1"
  expect figures(tab, 2) == "0 | 1 | 0 | Due alone"

  tab.click("Next gearbox")
  answer_correctly(tab)
  expect figures(tab, 2) == "1 | 1 | 0 | Due among others"
  tab.click("Next gearbox")
  answer_correctly(tab)
  tab.reload()
  expect text_of(tab, ".score") == "Direction 2 of 3 | Ratio 3 of 3"
  expect figures(tab, 1) == "2 | 0 | 0 | Clear" and figures(tab, 2) == "2 | 1 | 0 | Clear"
}

test "an arrangement that was read correctly in a missed gearbox isn't solved yet" {
  tab = open_tab("/")
  answer(tab, :anticlockwise, "230")
  answer(tab, :anticlockwise, "480")
  answer(tab, :clockwise, "512")
  expect figures(tab, 1) == "0 | 0 | 0 | Not solved yet"
}

test "starting over asks first" {
  tab = open_tab("/")
  answer(tab, :anticlockwise, "320")
  tab.click("Start over")
  tab.click("Cancel")
  expect text_of(tab, ".score") == "Direction 1 of 1 | Ratio 1 of 1"
  tab.click("Start over")
  tab.click("Erase")
  expect text_of(tab, ".score") == "Direction 0 of 0 | Ratio 0 of 0"
  expect text_of(tab, "#prompt") == "How does the output D turn?"
}

test "a slip in the ratio is counted apart from one in the direction" {
  tab = open_tab("/")
  answer(tab, :anticlockwise, "1")
  answer(tab, :anticlockwise, "1")
  expect text_of(tab, ".score") == "Direction 1 of 1 | Ratio 0 of 1"
  expect figures(tab, 1) == "0 | 0 | 1 | Due alone"
}

test "each arrangement has a row, with its own rule" {
  tab = open_tab("/")
  expect tab.texts(css("tbody td:nth-child(1)")) == Arrangement.all.map(it => Text(it.title))
  expect tab.texts(css("tbody td:nth-child(2)")) == Arrangement.all.map(wording.rule)
}

test "after any answers, a standing says just what its row's count and the practice bear out" (
  level: Level,
  seed: u32,
  are_right: List<Bool>,
) {
  var drill = Drill(seed)
  drill.choose_level(level, seed)
  for is_right in are_right {
    reply(edit drill, true, is_right)
    drill.deal_next(drill.seed +% 1)
  }

  for arrangement in Arrangement.all {
    row = row_for(drill, arrangement)
    expect row.standing.starts_with("Due") == (drill.practice.due(arrangement) != :nothing)
    if not row.is_due {
      expect row.standing == if row.solved == 0 { "Not solved yet" } else { "Clear" }
    }
  }
}
