// A gear train: a row of shafts, with one step from each to the next. Shaft 0 is the input, and
// step n joins shaft n to shaft n + 1.
import ./change { fits_its_shafts }
import ./fraction { Fraction }
import ./step { Planetary, Step, teeth_agree }

pub type Train { pub readonly steps: List<Step>, pub readonly speeds: List<Fraction> }
  claim @steps.size >= 1 and @speeds.size == @steps.size + 1
  // The train isn't locked: every shaft turns, at speeds that all of the teeth allow.
  claim every speed in @speeds { speed.top != 0 }
  claim can_turn_at(@steps, @speeds)
  claim can_be_built(@steps)

// The speeds only account for the meshes that the steps name, so the metal mustn't differ from
// those.
pub spec fn can_be_built(steps: [Step]) -> Bool {
  every at, step in steps {
    match step {
      :external(_, _) => true
      // An idler is one gear in two meshes, so it has the same teeth in both.
      :idler(driver, _) =>
        at > 0 and steps[at - 1] is :external(_, driven) | :idler(_, driven) and driven == driver
      :internal(driver, driven) => driver != driven
      :planetary(set) => planets_are_apart(set)
      :change(change) => fits_its_shafts(change)
    }
  }
}

// Three planets' pins are √3 orbits from each other, and each planet's teeth stand out by 2.
spec fn planets_are_apart(set: Planetary) -> Bool {
  (orbit, width) = (set.sun + set.planet, 2 * (set.planet + 2))
  3 * orbit * orbit > width * width
}

pub spec fn can_turn_at(steps: [Step], speeds: [Fraction]) -> Bool {
  speeds.size == steps.size + 1
    and every at in 0..steps.size { allows(steps[at], speeds[at], speeds[at + 1]) }
}

spec fn allows(step: Step, input: Fraction, output: Fraction) -> Bool {
  teeth_agree(step, input.top * output.bottom, output.top * input.bottom)
}

// Returns none if there are no steps, one of them couldn't be made, the input stands still, or a
// speed is too large to hold.
pub fn Train.driven_at(input: Fraction, steps: [Step]) -> Train? {
  claim if result is some(train) { train.steps == steps and train.speeds[0] == input }

  if steps.is_empty() or input.top == 0 { return none }
  var speeds: List<Fraction> = [input]
  for at, step in steps {
    if not step.can_follow(steps[..at].last()) { return none }
    speeds.push(try speed_after(step, speeds[at]))
  }

  Train { steps, speeds }
}

pub fn speed_after(step: Step, input: Fraction) -> Fraction? {
  claim if result is some(output) {
    allows(step, input, output) and (output.top == 0) == (input.top == 0)
  }

  ratio = step.ratio()
  fraction.reduced(input.top * ratio.signed_top(), input.bottom * ratio.bottom)
}

pub fn Train.output_shaft(self) -> Int { @steps.size }

// No shaft is undetermined: given the input, the train's speeds are the only ones possible.
pub proof fn is_determined(train: Train, others: [Fraction], shaft: Int) {
  require can_turn_at(train.steps, others), others[0].equals(train.speeds[0])
  require 0 <= shaft < others.size
  claim others[shaft].equals(train.speeds[shaft])

  if shaft > 0 {
    at = shaft - 1
    is_determined(train, others, at)
    has_one_output(
      train.steps[at],
      others[at],
      others[shaft],
      train.speeds[at],
      train.speeds[shaft],
    )
  }
}

proof fn has_one_output(
  step: Step,
  a: Fraction,
  after_a: Fraction,
  b: Fraction,
  after_b: Fraction,
) {
  require allows(step, a, after_a), allows(step, b, after_b), a.equals(b)
  claim after_a.equals(after_b)

  (top, bottom) = (step.ratio().signed_top(), step.ratio().bottom)

  // The first output is its input times the ratio.
  prove after_a.top * a.bottom * bottom == a.top * after_a.bottom * top

  // So is the second.
  prove after_b.top * b.bottom * bottom == b.top * after_b.bottom * top

  // The inputs are equal, so the outputs are too, once their denominators are cleared.
  scale = a.bottom * b.bottom * bottom
  prove after_a.top * after_b.bottom * scale == after_b.top * after_a.bottom * scale
}

pub fn shaft_name(shaft: Int) -> Text { "{Char(u8('A' + shaft))}" }
