import test_tabs { BrowserTab, css, open_tab }
import ./arrangement { Arrangement, arrangements_in }
import ./change { Position }
import ./driver {
  answer, answer_correctly, figures, in_reverse, in_second, open_alone, open_saved, open_tractor,
  open_transmission, saved_at, saved_drill, text_of,
}
import ./marking { Direction }

with test_tabs

test "a transmission's answer is an exact fraction, and its working is shown" {
  tab = open_transmission()
  answer(tab, :clockwise, "341.33")
  expect text_of(tab, "#prompt") == "How does the output F turn?"
  answer(tab, :clockwise, "1024/3")
  expect text_of(tab, ".summary") == "F turns clockwise at 341 1/3 rpm."
  expect text_of(tab, ".ratio") == "× 20/(20 + 52) | × 32/24 | × 24/40 | × 54/18 | × 32/45"
  expect text_of(tab, ".link-step small") == "same way | reverses | reverses | same way | reverses"
}

test "the verdict teaches the blamed arrangement's rule, for just the part that was missed" {
  (which_way, how_fast) = (wording.direction_rule(:sun_held), wording.ratio_rule(:sun_held))
  (direction, speed, rules) = each(
    (Direction.anticlockwise, "825", "{which_way}"),
    (:clockwise, "375", "{how_fast}"),
    (:anticlockwise, "375", "{which_way} | {how_fast}"),
  )
  tab = open_alone(:sun_held)
  answer(tab, direction, speed)
  expect text_of(tab, ".summary") == "Planetary, sun held"
  expect text_of(tab, ".finding .rule") == rules
  expect text_of(tab, ".working")
    == "A turns clockwise, so B turns clockwise. | 1200 × 66/(30 + 66) = 825 rpm"
}

test "the verdict is about the answer at the blamed step, and not the one about the output" {
  tab = open_tab("/")
  answer(tab, :clockwise, "320")
  answer(tab, :anticlockwise, "1687.5")
  expect text_of(tab, ".finding .success") == "Direction right"
  expect text_of(tab, ".finding .danger") == "Ratio wrong"
  expect text_of(tab, ".slip") == "You said 1687 1/2 rpm. That's the ratio upside down."
}

test "the verdict names the usual slips at a planetary set" {
  (typed, slip) = each(
    (
      "1200*30/66",
      "You said 545 5/11 rpm. That's the ratio for a carrier that's held, but this carrier turns.",
    ),
    (
      "1200*30/18",
      "You said 2000 rpm. That counts the planets' teeth, which drop out as an idler's do.",
    ),
  )
  tab = open_alone(:ring_held)
  answer(tab, :clockwise, typed)
  expect text_of(tab, ".slip") == slip
}

fn dealt(tab: BrowserTab) -> List<Arrangement> {
  arrangements_in(saved_drill(tab).round().train.steps)
}

// Whether the page names a lever's position, to the eye or to a screen reader.
fn names_a_position(tab: BrowserTab) -> Bool {
  description = tab.attribute(css(".drawing"), "aria-label") else panic("there's no drawing")
  text = "{text_of(tab, ".workshop")} {text_of(tab, ".drawing text")} {description}"
  words = text.replace(".", " ").replace(",", " ").words().list().map(word => Text(word))
  Position.all.any(position => words.has(position.title))
}

test "2nd and Low are solved by the routes that the collars lock" {
  tab = open_tractor(in_second)
  expect text_of(tab, ".teeth") == "20 | 40 | 28 | 32 | 15 | 20 | 36 | 16 | 48 | 40 | 24"
  expect not names_a_position(tab)
  answer(tab, :clockwise, "350")
  expect text_of(tab, "#prompt") == "Right on both counts"
  expect text_of(tab, ".positions") == "This verdict is about 2nd and Low."
    and names_a_position(tab)
  expect tab.texts(css(".working"))
    == ["After 2 reversals, it turns with the input.", "1200 × 28/32 × 16/48 = 350 rpm"]
  expect text_of(tab, ".stop .speed") == "clockwise 1200 | anticlockwise 1050 | clockwise 350"
  expect figures(tab, 9) == "1 | 0 | 0 | Clear" and figures(tab, 10) == "0 | 0 | 0 | Not solved yet"
}

test "reading 1st for 2nd is named, and one change comes back in a forward position" {
  tab = open_tractor(in_second)
  answer(tab, :clockwise, "200")
  answer(tab, :anticlockwise, "600")
  expect text_of(tab, "#prompt") == "It went wrong from A to B"
  expect text_of(tab, ".summary") == "Gear change"
  expect text_of(tab, ".slip")
    == "You said 600 rpm. That's the speed in 1st, but the collar is in 2nd."
  expect figures(tab, 9) == "0 | 0 | 1 | Due alone"
  expect text_of(tab, ".next small") == "Gear change · alone"
  tab.click("Next gearbox")
  expect dealt(tab) == [Arrangement.gear_change]
}

test "reading High for Low gets a second try, before any position is named" {
  tab = open_tractor(in_second)
  answer(tab, :clockwise, "1750")
  answer(tab, :anticlockwise, "1050")
  expect text_of(tab, "#prompt") == "Once more. How does the output C turn?"
  expect not names_a_position(tab)
  if each(true, false) {
    answer(tab, :clockwise, "1750")
    expect text_of(tab, "#prompt") == "It went wrong from B to C"
    expect text_of(tab, ".slip")
      == "You said 1750 rpm. That's the speed in High, but the collar is in Low."
  } else {
    answer(tab, :clockwise, "350")
    expect text_of(tab, "#prompt") == "Each step was read correctly"
    expect figures(tab, 9) == "0 | 0 | 0 | Not solved yet"
  }

  expect text_of(tab, ".positions") == "This verdict is about 2nd and Low."
}

test "a misread R comes back in R, alone and then among others, even after a jump to Idlers" {
  tab = open_tractor(in_reverse)
  answer(tab, :clockwise, "166 2/3")
  answer(tab, :anticlockwise, "500")
  expect text_of(tab, ".summary") == "Reverse gear"
  expect text_of(tab, ".stop .speed") == "clockwise 1200 | clockwise 500 | anticlockwise 166 2/3"
  expect figures(tab, 10) == "0 | 1 | 0 | Due alone"
    and figures(tab, 9) == "0 | 0 | 0 | Not solved yet"
  if each(false, true) {
    tab.click("Idlers")
    answer_correctly(tab)
  }

  for stage in ["alone", "among others"] {
    tab.click("Next gearbox")
    expect dealt(tab).filter(it => it.family == :change) == [Arrangement.reverse_gear]
    expect (dealt(tab).size == 1) == (stage == "alone")
    expect text_of(tab, ".eyebrow") == "Gear change or reverse · {stage}"
    answer_correctly(tab)
    expect text_of(tab, ".eyebrow") == "Reverse gear · {stage}"
    expect text_of(tab, ".positions") == "This verdict is about R."
  }

  expect figures(tab, 10) == "2 | 1 | 0 | Clear"
}

// The speeds in the panel, once each is seen to be on one line at every width that a phone has.
fn unbroken_speeds(tab: BrowserTab) -> List<Text> {
  for width in 320..=430 by 10 {
    tab.resize(width, 800)
    expect (width, tab.bounding_boxes(css(".panel .rpm")).all(it => it.height < 30.0))
      == (width, true)
    expect not tab.overflows_horizontally(css(".panel"))
      and not tab.overflows_horizontally(css("html"))
  }

  tab.texts(css(".panel .rpm"))
}

test "a long working is broken between its speeds, and never inside one" {
  tab = open_saved(saved_at(:lesson(:gear_changes, 3), 5))
  answer(tab, :anticlockwise, "133 1/3")
  expect tab.texts(css(".working"))[1] == "1440 × 15/30 × 20/36 × 36/(36 + 72) = 133 1/3 rpm"
  expect unbroken_speeds(tab) == ["133 1/3 rpm", "1440", "133 1/3 rpm"]
}

test "no speed is broken across lines in a question, a step's working or a slip" {
  tab = open_saved(saved_at(:lesson(:idlers, 0), 1, speed: 2999))
  answer(tab, :anticlockwise, "1")
  answer(tab, :anticlockwise, "2999 * 16/30")
  expect unbroken_speeds(tab) == ["1599 7/15 rpm"]
  answer(tab, :clockwise, "2999 * 16/30 * 32/30")
  expect unbroken_speeds(tab) == ["1599 7/15", "1499 1/2 rpm", "1706 22/225 rpm"]
}
