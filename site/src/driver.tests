// Steps that the page tests share.
//
// The first gearbox is a row of four gears, with 16, 30, 32 and 45 teeth. A turns clockwise at
// 900 rpm, B anticlockwise at 480, C clockwise at 450, and D anticlockwise at 320.
import json
import test_tabs { BrowserTab, css, open_tab }
import ./drill { Drill }
import ./marking { Direction, direction_of }
import ./recipe { Level }

pub const storage_key = "which-way-how-fast"

pub fn answer(tab: BrowserTab, direction: Direction, speed: Str) {
  tab.click(if direction == :clockwise { "Clockwise" } else { "Anticlockwise" })
  tab.type("How fast?", speed)
  tab.click("Check")
}

pub fn text_of(tab: BrowserTab, selector: Str) -> Text { tab.texts(css(selector)).join(" | ") }

pub fn open_level(level: Level, seed: u32) -> BrowserTab {
  var drill = Drill(0)
  drill.choose_level(level, seed)
  tab = open_tab("/")
  tab.store(:local, storage_key, json.encode(drill))
  tab.reload()
  tab
}

pub fn saved_drill(tab: BrowserTab) -> Drill {
  json.decode<Drill>(tab.stored(:local, storage_key) else panic("nothing is saved"))
}

// Looks the answer up, for a gearbox that was dealt at random.
pub fn answer_correctly(tab: BrowserTab) {
  round = saved_drill(tab).round()
  :asking(question) = round.stage() else panic("nothing is being asked")
  speed = round.train.speeds[question.shaft]
  answer(tab, direction_of(speed), speed.abs().written())
}
