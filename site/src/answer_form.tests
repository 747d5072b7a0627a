import test_tabs { BrowserTab, css, open_tab, role, wait }
import ./driver {
  answer, open_alone, open_saved, open_transmission, saved_at, saved_drill, storage_key, text_of,
}
import ./marking { Direction }

with test_tabs

test "a form that's half filled or unreadable isn't marked" {
  tab = open_tab("/")
  tab.click("Check")
  expect tab.texts(role(:alert)) == ["Choose a direction."]
  tab.click("Anticlockwise")
  expect tab.count(role(:alert)) == 0
  tab.click("Check")
  expect tab.texts(role(:alert)) == ["Give a speed too."]

  for (typed, advice) in [("-320", "minus sign"), ("quick", "Write a number"), ("319.9", "exact")] {
    tab.type("How fast?", typed)
    tab.click("Check")
    expect tab.has_text(role(:alert), advice)
  }

  tab.type("How fast?", "900 x 16/45")
  expect text_of(tab, "#reading") == "= 320 rpm"
  tab.press("enter")
  expect text_of(tab, "#prompt") == "Right on both counts"
}

test "Check sends half-finished working back" {
  tab = open_tab("/")
  answer(tab, :anticlockwise, "900 * 16/")
  expect tab.has_text(role(:alert), "Write a number")
}

test "the line under the field shows how the text is read, or else its help" {
  tab = open_tab("/")
  for (typed, line) in [
    ("900 / 45 / 16", "= 1 1/4 rpm"),
    ("320.0000000001", "≈ 320 rpm"),
    ("900 / 45/16", "A number, a fraction, or working such as 600 * 20/30"),
  ] {
    tab.type("How fast?", typed)
    expect text_of(tab, "#reading") == line
  }
}

test "dividing by zero is sent back, and working may be in capitals" {
  tab = open_tab("/")
  answer(tab, :anticlockwise, "900/(45-45)")
  expect tab.texts(role(:alert)) == ["That's too long, too large, or divides by zero."]
  answer(tab, :anticlockwise, "900 X 16/45 RPM")
  expect text_of(tab, "#prompt") == "Right on both counts"
}

test "a stray space that makes a mixed number is read as one, and marked wrong" {
  tab = open_tab("/")
  tab.type("How fast?", "1 6/45*900")
  expect text_of(tab, "#reading") == "= 1020 rpm"
  answer(tab, :anticlockwise, "1 6/45*900")
  expect text_of(tab, ".last-attempt .mark") == "Direction right | Ratio wrong"
}

test "working may subtract" {
  tab = open_alone(:sun_held)
  answer(tab, :clockwise, each("1200 * (1 - 30/96)", "1200 − 300 − 75"))
  expect text_of(tab, "#prompt") == "Right on both counts"
}

test "a speed below zero is sent back unmarked" {
  tab = open_alone(:sun_held)
  answer(tab, :clockwise, each("-825", "30 - 96"))
  expect tab.texts(role(:alert))
    == ["Leave out the minus sign. The direction is a separate answer."]
  expect text_of(tab, ".score") == "Direction 0 of 0 | Ratio 0 of 0"
}

test "the working with the most readings is marked" {
  tab = open_tab("/")
  working = each(
    "900.123456{"-1234567/7654321".repeat(2)}{"-12345/765431".repeat(6)}",
    "900.12345678{"/1.234567".repeat(12)}",
  )
  answer(tab, :anticlockwise, working)
  expect text_of(tab, ".last-attempt .mark") == "Direction right | Ratio wrong"
}

test "not being sure starts the narrowing, and keeps the part that was known" {
  tab = open_tab("/")
  tab.click("Anticlockwise")
  tab.click("I'm not sure")
  expect text_of(tab, ".last-attempt .mark") == "Direction right | Ratio wrong"
  tab.click("I'm not sure")
  expect text_of(tab, "#prompt") == "It went wrong from A to B"
  expect text_of(tab, ".finding .mark") == "Direction wrong | Ratio wrong"
  expect tab.count(css(".rule")) == 2 and tab.count(css(".slip")) == 0
}

test "a direction that's left blank is wrong, whichever way the shaft turns" {
  tab = open_tab("/")
  tab.type("How fast?", "320")
  tab.click("I'm not sure")
  expect text_of(tab, ".last-attempt .mark") == "Direction wrong | Ratio right"

  answer(tab, :anticlockwise, "480")
  tab.type("How fast?", "450")
  tab.click("I'm not sure")
  expect text_of(tab, ".finding .mark") == "Direction wrong | Ratio right"
}

test "not being sure hands in half-finished working as a blank, with the direction" {
  tab = open_tab("/")
  tab.click("Anticlockwise")
  tab.type("How fast?", "900 * 16/")
  tab.click("I'm not sure")
  expect text_of(tab, ".last-attempt .mark") == "Direction right | Ratio wrong"
  expect text_of(tab, "#prompt") == "Try halfway. How does B turn?"
}

// None of these is within 1 rpm of 825 until it's finished.
test "wherever the working is left off, not being sure hands it in" {
  set_time_limit(120s)
  working = each("1200 x (1 − 30 / 96)", "(266 2/3) ÷ 4.5 + 9")
  tab = open_alone(:sun_held)
  tab.set_frame_rate(4)
  unanswered = tab.stored(:local, storage_key) else panic("it was saved")
  var typed = ""
  for key in working.chars {
    tab.store(:local, storage_key, unanswered)
    tab.click("Clockwise")
    tab.type("How fast?", typed)
    wait(1s)
    tab.click("I'm not sure")
    expect (typed, text_of(tab, ".finding .mark")) == (typed, "Direction right | Ratio wrong")
    typed.push_char(key)
  }
}

test "not being sure sends back a speed that may be right, as Check does" {
  tab = open_tab("/")
  for typed in [
    "319.9", "-320", "900 / 45/16", "1 600/5", "320,0", "106-2/3 * 3", "900*16/45 = 320",
  ] {
    tab.type("How fast?", typed)
    tab.click("I'm not sure")
    expect (typed, tab.count(role(:alert))) == (typed, 1)
  }

  expect text_of(tab, ".score") == "Direction 0 of 0 | Ratio 0 of 0"
}

test "a right speed that ends in a space and a digit or two isn't taken to be half-finished" {
  tab = open_saved(saved_at(:lesson(:idlers, 0), 1, speed: 2200))
  for typed in ["782.222 22", "782,222 2", "2200 * 16/4 5"] {
    tab.type("How fast?", typed)
    tab.click("I'm not sure")
    expect (typed, tab.count(role(:alert))) == (typed, 1)
  }
}

test "a double click on not being sure gives up only one question" {
  tab = open_tab("/")
  tab.click("Transmissions")
  tab.click("I'm not sure")
  tab.double_click("I'm not sure")
  expect saved_drill(tab).turn().answered == 2
}

const close = "That's close, but speeds are exact. Give a fraction, or type your working."

// Both buttons have to send the text back with this advice, and leave the record alone.
fn expect_sent_back(tab: BrowserTab, direction: Direction, typed: Str, advice: Str) {
  saved = tab.stored(:local, storage_key)
  answer(tab, direction, typed)
  expect (typed, tab.texts(role(:alert))) == (typed, [advice])
  tab.type("How fast?", "")
  tab.type("How fast?", typed)
  tab.click("I'm not sure")
  expect (typed, tab.texts(role(:alert))) == (typed, [advice])
  expect tab.stored(:local, storage_key) == saved
}

// 20 drives 45, which drives 40, and then a pinion of 16 drives a ring of 60. A turns clockwise at
// 60 rpm, B anticlockwise at 26 2/3, C clockwise at 30, and D clockwise at 8.
fn open_slow_ring() -> BrowserTab { open_saved(saved_at(:lesson(:rings, 0), 4, speed: 60)) }

test "a mesh that's left out at a slow input is marked wrong, and narrowed down" {
  set_time_limit(120s)
  tab = open_slow_ring()
  expect text_of(tab, ".teeth") == "20 | 45 | 40 | 60 | 16"
  tab.click("Clockwise")
  tab.type("How fast?", "60 * 20/45 * 16/60")
  tab.click(each("Check", "I'm not sure"))
  expect text_of(tab, ".last-attempt .mark") == "Direction right | Ratio wrong"
  expect text_of(tab, "#prompt") == "Try halfway. How does B turn?"
  answer(tab, :anticlockwise, "26 2/3")
  expect text_of(tab, ".last-attempt .mark") == "Direction right | Ratio right"
  expect text_of(tab, "#prompt") == "Try halfway. How does C turn?"
  answer(tab, :clockwise, "26 2/3")
  expect text_of(tab, "#prompt") == "It went wrong from B to C"
  expect text_of(tab, ".next small") == "Idler gear · alone"
}

test "a speed that's out by 1% or more is marked wrong, and still is after a reload" {
  set_time_limit(120s)
  tab = open_slow_ring()
  answer(tab, :clockwise, each("7.11", "8.5", "8.08", "7.111111111111111111111111111111"))
  for _ in 0..2 {
    expect text_of(tab, ".last-attempt .mark") == "Direction right | Ratio wrong"
    tab.reload()
  }
}

test "a slow speed that's out by less than 1% is close" {
  tab = open_slow_ring()
  for typed in ["8.07", "60 * 0.5 * 0.267"] { expect_sent_back(tab, :clockwise, typed, close) }
}

test "a slow speed that's been rounded is close, but a slip that lands as near is wrong" {
  set_time_limit(120s)
  tab = open_saved(saved_at(:lesson(:transmissions, 1), 7, speed: 60))
  for typed in ["4", "5", "4.1", "4.2", "4.17"] { expect_sent_back(tab, :clockwise, typed, close) }
  (typed, score) = each(("3 71/243", "Ratio 0 of 1"), ("25/6", "Ratio 1 of 1"))
  answer(tab, :clockwise, typed)
  expect text_of(tab, ".score").ends_with(score)
}

test "a calculator's digits are sent back if they're close, and marked if they aren't" {
  tab = open_transmission()
  answer(tab, :clockwise, "341.3333333")
  expect tab.has_text(role(:alert), "That's close") and text_of(tab, "#reading") == "≈ 341 1/3 rpm"
  expect text_of(tab, ".score") == "Direction 0 of 0 | Ratio 0 of 0"
  answer(tab, :clockwise, "426.66666666666666666667")
  expect text_of(tab, ".last-attempt .mark") == "Direction right | Ratio wrong"
}

test "on the way, an answer is only sent back for being close to the shaft that's asked about" {
  tab = open_transmission()
  answer(tab, :clockwise, "1")
  answer(tab, :clockwise, "266.67")
  expect tab.has_text(role(:alert), "That's close")
  expect text_of(tab, "#prompt") == "Try halfway. How does C turn?"

  // This is close to the output's speed.
  answer(tab, :clockwise, "341.33")
  expect text_of(tab, ".last-attempt .mark") == "Direction right | Ratio wrong"
  expect text_of(tab, "#prompt") == "Try halfway. How does B turn?"
}

test "a long fraction can be given as working, and is sent back if it's rounded" {
  tab = open_saved(saved_at(:lesson(:idlers, 0), 1, speed: 2200))
  expect text_of(tab, ".teeth") == "16 | 30 | 32 | 45"
  answer(tab, :anticlockwise, "782")
  expect tab.has_text(role(:alert), "That's close")
  answer(tab, :anticlockwise, "2200 * 16/45")
  expect text_of(tab, "#prompt") == "Right on both counts"
  expect text_of(tab, ".stop .speed")
    == "clockwise 2200 | anticlockwise 1173 1/3 | clockwise 1100 | anticlockwise 782 2/9"
}

const thousands = "Use a point for decimals, and nothing between thousands."
const brackets = "Put brackets round a fraction that you divide by, as in 600 / (30/20)."
const hyphen = "Write a mixed number with a space and no hyphen, as in 133 1/3."

test "a space between thousands is sent back, if that makes the speed right" {
  set_time_limit(120s)

  // A sun of 36 turns in a held ring of 72, so B turns at 700.
  tab = open_saved(saved_at(:alone(:ring_held), 4, speed: 2100))
  expect text_of(tab, ".given") == "A turns anticlockwise at 2100 rpm, seen from the input end."
  for typed in ["2 100 / 108 * 36", "2 100/108*36", "2 100 / 108 / 36"] {
    expect_sent_back(tab, :anticlockwise, typed, thousands)
  }

  (typed, mark) = each(("233 100/300 * 3", "Ratio right"), ("2 100/108*30", "Ratio wrong"))
  answer(tab, :anticlockwise, typed)
  expect text_of(tab, ".finding .mark") == "Direction right | {mark}"
}

test "dividing by a bare fraction is sent back for brackets, however it's spaced" {
  set_time_limit(120s)
  tab = open_tab("/")
  for typed in ["900 ÷ 45 / 16", "900 /45/16", "900/ 45/16", "900/45/16", "900 / 45 / 16"] {
    expect_sent_back(tab, :anticlockwise, typed, brackets)
  }

  answer(tab, :anticlockwise, "900/16/45")
  expect text_of(tab, ".last-attempt .mark") == "Direction right | Ratio wrong"
}

test "a right speed with a hyphen is sent back for that, though it's close as it's read" {
  set_time_limit(120s)
  tab = open_saved(saved_at(:lesson(:idlers, 0), 1, speed: 2200))
  for (typed, advice) in [
    ("782-2/9", hyphen),
    ("782-1/9", close),
    ("783", close),
    ("782,222", thousands),
    ("2.200*16/45", thousands),
    ("2.200/45/16", brackets),
  ] {
    expect_sent_back(tab, :anticlockwise, typed, advice)
  }

  answer(tab, :anticlockwise, "781")
  expect text_of(tab, ".last-attempt .mark") == "Direction right | Ratio wrong"
}
