// Puts a train into words.
import ./fraction { Fraction }
import ./marking { direction_of }
import ./step { Step }
import ./train { Train, shaft_name }

pub fn rpm(speed: Fraction) -> Text { "{speed.abs().written()} rpm" }

pub fn motion(speed: Fraction) -> Text { "{direction_of(speed).name} at {rpm(speed)}" }

// All that the drawing shows, for someone who can't see it.
pub fn description(train: Train) -> Text {
  steps = List.filled_by(train.steps.size, at => step_description(train.steps[at], at))
  "A gear train. {steps.join(" ")}"
}

fn step_description(step: Step, at: Int) -> Text {
  (from, to) = (shaft_name(at), shaft_name(at + 1))
  match step {
    :external(driver, driven) =>
      "A gear of {driver} teeth on {from} drives one of {driven} on {to}."
    :idler(_, driven) => "That same gear on {from} drives one of {driven} on {to}."
    :internal(driver, driven) if driver < driven =>
      "A pinion of {driver} teeth on {from} drives a ring of {driven} on {to}."
    :internal(driver, driven) =>
      "A ring of {driver} teeth on {from} drives a pinion of {driven} on {to}."
    :planetary(set) => "A planetary set has a sun of {set.sun} teeth, planets of {set.planet} and a ring of {set.ring()}, "
      + "with its {set.input().name} on {from}, its {set.output().name} on {to} and its {set.held.name} held."
  }
}
