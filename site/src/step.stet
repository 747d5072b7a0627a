// A step carries the drive from one shaft to the next, through a mesh, a planetary set or a gear
// change. Speeds are signed, and clockwise is positive.
import ./change { Change }

pub type Teeth = Int where 12 <= it <= 96

pub type Member = sun | carrier | ring

pub const planet_count = 3

// Evenly spaced planets only go in if the sun's and the ring's teeth divide among them.
pub data Planetary { sun: Teeth, planet: Teeth, held: Member }
  where (sun + planet) % planet_count == 0

// The ring has to reach round the sun, and a planet on each side of it.
pub fn Planetary.ring(self) -> Int { @sun + 2 * @planet }

pub fn Planetary.input(self) -> Member {
  if @held == :sun { :ring } else { :sun }
}

pub fn Planetary.output(self) -> Member {
  if @held == :carrier { :ring } else { :carrier }
}

// The driver of an `idler` step is the very gear that the step before it drove. Every other step
// starts from a gear of its own on the shaft. In an `internal` one, the larger gear is a ring.
pub type Step =
  | external(driver: Teeth, driven: Teeth)
  | idler(driver: Teeth, driven: Teeth)
  | internal(driver: Teeth, driven: Teeth)
  | planetary(Planetary)
  | change(Change)

// The teeth of the gear that the step drives. A planetary set has no single such gear.
pub fn Step.last_gear(self) -> Teeth? {
  match self {
    :external(_, driven) | :idler(_, driven) | :internal(_, driven) => driven
    :planetary(_) => none
    :change(change) => change.engaged_route().driven
  }
}

// Whether a step could be made in metal, when `previous` is the step that drives its shaft.
pub fn Step.can_follow(self, previous: Step?) -> Bool {
  match self {
    :external(_, _) => true
    // A ring's pinion has no room to drive anything else.
    :idler(driver, _) =>
      previous is some(:external(_, driven) | :idler(_, driven)) and driven == driver
    // With the same teeth, a ring and its pinion would be wedged together.
    :internal(driver, driven) => driver != driven
    // Much larger planets would touch each other.
    :planetary(set) => set.planet <= 4 * set.sun
    :change(change) => change.can_be_made()
  }
}

// What a step does to the speed. It isn't reduced, so that the tooth counts can be seen in it.
pub data Ratio { reverses: Bool, top: RatioPart, bottom: RatioPart }
pub type RatioPart = Int where 1 <= it <= 400

pub fn Ratio.signed_top(self) -> Int {
  if @reverses { -@top } else { @top }
}

pub fn Step.ratio(self) -> Ratio {
  // For each input there's one output that the teeth allow, and this ratio gives it.
  claim every input: Int {
    every output: Int {
      teeth_agree(self, input, output) == (output * result.bottom == input * result.signed_top())
    }
  }

  match self {
    :external(driver, driven) | :idler(driver, driven) => Ratio {
      reverses: true,
      top: driver,
      bottom: driven,
    }
    :internal(driver, driven) => Ratio { reverses: false, top: driver, bottom: driven }
    :planetary(set) => match set.held {
      :ring => Ratio { reverses: false, top: set.sun, bottom: set.sun + set.ring() }
      :carrier => Ratio { reverses: true, top: set.sun, bottom: set.ring() }
      :sun => Ratio { reverses: false, top: set.ring(), bottom: set.sun + set.ring() }
    }
    :change(change) => {
      route = change.engaged_route()
      Ratio { reverses: route.idler is none, top: route.driver, bottom: route.driven }
    }
  }
}

// What the metal demands, with no ratios in it: where two gears touch, their teeth go by at the
// same rate.
pub spec fn teeth_agree(step: Step, input: Int, output: Int) -> Bool {
  match step {
    :external(driver, driven) | :idler(driver, driven) => driver * input + driven * output == 0
    :internal(driver, driven) => driver * input == driven * output
    :planetary(set) => match set.held {
      :ring => planets_agree(set, input, output, 0)
      :carrier => planets_agree(set, input, 0, output)
      :sun => planets_agree(set, 0, output, input)
    }
    // The other routes' loose gears are free to turn at any speed, so they demand nothing. An idler
    // passes the teeth on at the same rate, and the other way.
    :change(change) => change.route(change.engaged) is some(route)
      and if route.idler is none {
        route.driver * input + route.driven * output == 0
      } else {
        route.driver * input == route.driven * output
      }
  }
}

// Seen from the carrier, each planet is an idler between the sun and the ring.
spec fn planets_agree(set: Planetary, sun: Int, carrier: Int, ring: Int) -> Bool {
  set.sun * (sun - carrier) + (set.sun + 2 * set.planet) * (ring - carrier) == 0
}
