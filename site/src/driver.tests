// Steps that the page tests share.
//
// The first gearbox is a row of four gears, with 16, 30, 32 and 45 teeth. A turns clockwise at
// 900 rpm, B anticlockwise at 480, C clockwise at 450, and D anticlockwise at 320.
import json
import test_tabs { BrowserTab, css, open_blank_tab, open_tab }
import ./arrangement { Arrangement }
import ./drill { Drill }
import ./input_speed { InputSpeed }
import ./marking { Direction, direction_of }
import ./recipe { Level, Order }

pub const storage_key = "which-way-how-fast"

pub fn answer(tab: BrowserTab, direction: Direction, speed: Str) {
  tab.click(if direction == :clockwise { "Clockwise" } else { "Anticlockwise" })
  tab.type("How fast?", speed)
  tab.click("Check")
}

pub fn set_speed(tab: BrowserTab, speed: Str) {
  tab.type("Input speed", speed)
  tab.click("Set")
}

pub fn text_of(tab: BrowserTab, selector: Str) -> Text { tab.texts(css(selector)).join(" | ") }

// The figures in one row of the record. Plain mesh is the first, and Idler gear the second.
pub fn figures(tab: BrowserTab, row: Int) -> Text {
  text_of(tab, "tbody tr:nth-of-type({row}) td:nth-child(n + 3)")
}

pub fn open_level(level: Level, seed: u32) -> BrowserTab {
  var drill = Drill(0)
  drill.choose_level(level, seed)
  open_saved(json.encode(drill))
}

// This gearbox was worked out by hand, with clockwise as positive.
//
//     A  the sun, with the ring held                          -720
//     B  the carrier                  -720 × 20/(20 + 52)  =  -200
//     C  an idler                     -200 × -32/24        =   266 2/3
//     D  a gear and a ring         266 2/3 × -24/40        =  -160
//     E  the ring's pinion            -160 × 54/18         =  -480
//     F  the output                   -480 × -32/45        =   341 1/3
pub fn open_transmission() -> BrowserTab { open_level(:transmissions, 1) }

// A save that has that same gearbox on the bench.
pub fn saved_transmission() -> Text { saved_at(:lesson(:transmissions, 0), 1) }

// A turns clockwise at 1200 rpm in each of these.
//
//     ring_driven    a pinion of 20 and a ring of 64                 B   375
//     ring_driving   the same gears                                  B  3840
//     ring_held      a sun of 30, planets of 18 and a ring of 66     B   375
//     sun_held       the same set                                    B   825
//     carrier_held   a sun of 18, planets of 21 and a ring of 60     B  -360
pub fn open_alone(focus: Arrangement) -> BrowserTab { open_saved(saved_at(:alone(focus), 1)) }

// These seeds deal the gearbox that samples.tests works out, in 2nd and Low and in R and Low.
pub const in_second: u32 = 2_124_425
pub const in_reverse: u32 = 6_378_061

pub fn open_tractor(seed: u32) -> BrowserTab {
  open_saved(saved_at(:lesson(:gear_changes, 2), seed))
}

// The save of a new drill that has just been dealt this gearbox.
pub fn saved_at(order: Order, seed: u32, speed: InputSpeed? = none) -> Text {
  drill = Drill(seed, input_speed: speed)
  json.encode(drill).replace(json.encode(drill.order), json.encode(order))
}

pub fn open_saved(saved: Str) -> BrowserTab {
  tab = open_tab("/")
  tab.store(:local, storage_key, saved)
  tab.reload()
  tab
}

pub fn open_with_touch(width: Int, height: Int, saved: Str? = none) -> BrowserTab {
  tab = open_blank_tab()
  tab.add_touch_screen()
  tab.resize(width, height)
  if saved is some(text) { tab.store(:local, storage_key, text) }
  tab.visit("/")
  tab
}

pub fn saved_drill(tab: BrowserTab) -> Drill {
  json.decode<Drill>(tab.stored(:local, storage_key) else panic("nothing is saved"))
}

// Looks the answer up, for a gearbox that was dealt at random.
pub fn answer_correctly(tab: BrowserTab) {
  round = saved_drill(tab).round()
  :asking(question) = round.stage() else panic("nothing is being asked")
  speed = round.train.speeds[question.shaft]
  answer(tab, direction_of(speed), speed.abs().written())
}
