import test_tabs { BrowserTab, css, open_tab, role, wait }
import ./driver {
  answer, answer_correctly, in_second, open_saved, open_with_touch, saved_at, set_speed,
  storage_key, text_of,
}

with test_tabs

const note = "From the next gearbox"
const refusal = "Give a whole number from 60 to 3000."

// The speed that's shown for A, under the drawing.
fn speed_of_a(tab: BrowserTab) -> Text {
  text_of(tab, ".stop:first-child .speed").cut(' ').1 else panic("it has a direction and a speed")
}

// All that the page says about the gearbox on the bench, the record and what's due.
fn bench_and_record(tab: BrowserTab) -> Text {
  text_of(tab, "nav, .teeth, .panel, .stop .speed, .stop .right, .stop .wrong, .record")
}

test "a speed that's set waits for the next gearbox, even after a reload" {
  tab = open_tab("/")
  expect tab.value("Input speed") == "" and tab.attribute("Input speed", "placeholder") == "Any"
  expect not tab.is_visible(note)
  set_speed(tab, "2200")
  for _ in 0..2 {
    expect text_of(tab, ".given") == "A turns clockwise at 900 rpm, seen from the input end."
    expect tab.value("Input speed") == "2200" and tab.is_visible(note)
    tab.reload()
  }

  answer(tab, :anticlockwise, "320")
  expect text_of(tab, "#prompt") == "Right on both counts"
  tab.click("Next gearbox")
  expect text_of(tab, ".eyebrow") == "Idlers · 2 of 2"
  expect tab.has_text(css(".given"), "clockwise at 2200 rpm") and not tab.is_visible(note)
}

test "there's no note if the gearbox on the bench has that speed already, or if nothing was set" {
  tab = open_tab("/")
  for (speed, is_noted) in [("900", false), ("901", true), ("", false)] {
    set_speed(tab, speed)
    expect tab.is_visible(note) == is_noted
  }
}

test "levers are moved at the speed that the gearbox was dealt at, and a new speed leaves them" {
  tab = open_saved(saved_at(:lesson(:gear_changes, 2), in_second, speed: 2200))
  expect text_of(tab, ".teeth") == "20 | 40 | 28 | 32 | 15 | 20 | 36 | 16 | 48 | 40 | 24"
  answer(tab, :clockwise, "641 2/3")
  expect text_of(tab, ".summary, .positions")
    == "C turns clockwise at 641 2/3 rpm. | This verdict is about 2nd and Low."
  set_speed(tab, "1000")
  tab.click("R")
  tab.click("High")
  for _ in 0..2 {
    expect text_of(tab, ".stop .speed")
      == "clockwise 2200 | clockwise 916 2/3 | anticlockwise 1527 7/9"
    set_speed(tab, "")
  }
}

test "a speed that's set during a narrowing leaves it alone, and practice comes at that speed" {
  tab = open_tab("/")
  set_speed(tab, "2200")
  tab.click("Transmissions")
  tab.click("I'm not sure")
  expect tab.has_text(css("#prompt"), "Try halfway.")
  before = bench_and_record(tab)
  set_speed(tab, "1,000")
  tab.reload()
  expect bench_and_record(tab) == before and speed_of_a(tab) == "2200"
  expect tab.value("Input speed") == "1000" and tab.is_visible(note)

  while tab.is_visible("I'm not sure") {
    wait(1s)
    tab.click("I'm not sure")
  }

  blamed = text_of(tab, ".summary")
  for stage in ["alone", "among others"] {
    tab.click("Next gearbox")
    expect text_of(tab, ".eyebrow") == "{blamed} · {stage}" and speed_of_a(tab) == "1000"
    answer_correctly(tab)
  }
}

test "the ends of the range are taken, and anything else leaves the setting as it was" {
  tab = open_tab("/")
  for (speed, level) in [("60", "Idlers"), ("3000", "Rings")] {
    set_speed(tab, speed)
    tab.click(level)
    expect speed_of_a(tab) == speed and tab.count(role(:alert)) == 0
  }

  saved = tab.stored(:local, storage_key)
  for typed in ["59", "3001", "0", "-540", "540.5", "fast"] {
    tab.type("Input speed", typed)
    expect tab.count(role(:alert)) == 0
    tab.click("Set")
    expect tab.texts(role(:alert)) == [refusal] and tab.stored(:local, storage_key) == saved
  }

  answer_correctly(tab)
  tab.click("Next gearbox")
  expect speed_of_a(tab) == "3000"
}

test "tabs share the speed, starting over keeps it, and a blank lets the drill pick again" {
  (one, other) = (open_tab("/"), open_tab("/"))
  set_speed(other, "fast")
  set_speed(one, "2200")
  expect other.value("Input speed") == "2200" and other.count(role(:alert)) == 0

  answer(other, :anticlockwise, "320")
  other.click("Start over")
  other.click("Erase")
  expect text_of(one, ".eyebrow") == "Idlers · 1 of 2" and speed_of_a(one) == "2200"
  expect one.value("Input speed") == "2200" and not one.is_visible(note)

  set_speed(one, "")
  expect other.value("Input speed") == "" and speed_of_a(other) == "2200" and other.is_visible(note)
  for _ in 0..3 {
    answer_correctly(one)
    one.click("Next gearbox")
    expect speed_of_a(one) is "540" | "600" | "720" | "900" | "1200" | "1440" | "1800"
    expect not one.is_visible(note)
  }
}

test "each form keeps what's typed in it while the other is sent, in this tab or another" {
  (one, other) = (open_tab("/"), open_tab("/"))
  one.click("Anticlockwise")
  one.type("How fast?", "320")
  set_speed(other, "540")
  one.type("Input speed", "2,200")
  one.press("enter")
  expect one.is_focused("Input speed") and other.value("Input speed") == "2200"
  expect text_of(one, ".score") == "Direction 0 of 0 | Ratio 0 of 0"

  one.type("Input speed", "10")
  one.click("Check")
  expect text_of(one, "#prompt") == "Right on both counts" and one.value("Input speed") == "10"
}

test "a speed can be set, and outlasts starting over, when nothing can be saved" {
  tab = open_tab("/")
  tab.set_storage_full(true)
  set_speed(tab, "2200")
  answer(tab, :anticlockwise, "320")
  tab.click("Start over")
  tab.click("Erase")
  expect speed_of_a(tab) == "2200"
}

test "the field can be used at any width, well away from the answer form" {
  width = each(320, 390, 1280)
  tab = open_tab("/")
  tab.resize(width, 800)
  set_speed(tab, "2,200")
  set_speed(tab, "fast")
  expect tab.is_visible(note) and tab.is_visible(refusal)
  expect not tab.overflows_horizontally(css("html"))
  expect not tab.overflows_horizontally("Input speed")

  (button, form) = (tab.bounding_box("Set"), tab.bounding_box(css(".answer")))
  expect button.height >= 24.0 and button.x + button.width <= F64(width)
  expect max(form.x - button.x - button.width, form.y - button.y - button.height) > 200.0
}

test "on a touch screen, the field shows all four digits, and still does after a reload" {
  tab = open_with_touch(each(390, 1280), 800)
  for speed in ["2200", "1000", "3000"] {
    set_speed(tab, speed)
    for _ in 0..2 {
      expect tab.value("Input speed") == speed and not tab.overflows_horizontally("Input speed")
      expect not tab.overflows_horizontally(css("html"))
      tab.reload()
    }
  }
}

// The longest speed is written as 3,000. Two more digits stand for a font that's two fifths wider.
test "with a finger or a mouse, no control cuts its text off, and the field has room to spare" {
  set_time_limit(120s)
  tab = if each(true, false) { open_with_touch(320, 800) } else { open_tab("/") }
  tab.set_frame_rate(4)
  tab.type("Input speed", "3,00000")
  for _ in 0..2 {
    for width in [320, 390, 820, 1280] {
      tab.resize(width, 800)
      expect (width, tab.overflows_horizontally(css("html, input, button"))) == (width, false)
    }

    if tab.is_visible("Check") { answer(tab, :anticlockwise, "320") }
  }
}
