// The arrangements that a learner can misunderstand. Every step of a train is exactly one of them.
import json { Json }
import ./step { Step }

pub type Family = external | internal | planetary | change

pub table Arrangement | title: Str                | family: Family {
  pair                | "Plain mesh"              | :external
  idler               | "Idler gear"              | :external
  shared_shaft        | "Shared shaft"            | :external
  ring_driven         | "Pinion drives a ring"    | :internal
  ring_driving        | "Ring drives a pinion"    | :internal
  ring_held           | "Planetary, ring held"    | :planetary
  carrier_held        | "Planetary, carrier held" | :planetary
  sun_held            | "Planetary, sun held"     | :planetary
  gear_change         | "Gear change"             | :change
  reverse_gear        | "Reverse gear"            | :change
}

pub Arrangement is Json

// After the first step, an external mesh starts from a second gear on the shaft that was driven.
pub fn arrangement_of(step: Step, position: Int) -> Arrangement {
  match step {
    :external(_, _) => if position == 0 { :pair } else { :shared_shaft }
    :idler(_, _) => :idler
    :internal(driver, driven) => if driver < driven { :ring_driven } else { :ring_driving }
    :planetary(set) => match set.held {
      :ring => :ring_held
      :carrier => :carrier_held
      :sun => :sun_held
    }
    :change(change) => if change.engaged == :reverse { :reverse_gear } else { :gear_change }
  }
}

pub fn arrangements_in(steps: [Step]) -> List<Arrangement> {
  claim result.size == steps.size
  claim every at, step in steps { result[at] == arrangement_of(step, at) }

  List.filled_by(steps.size, at => arrangement_of(steps[at], at))
}
