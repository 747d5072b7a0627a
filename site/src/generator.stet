// Turns an order and a seed into a train. This only proposes tooth counts that are pleasant to work
// with. That the train turns is up to the Train type, which can't hold one that doesn't.
import random { Rng }
import ./arrangement { Arrangement, arrangement_of, arrangements_in }
import ./change { Change, Position, Route }
import ./fraction { Fraction }
import ./gearbox { can_be_dealt, every_position, has_gaps_of, is_position_of, positions_of }
import ./input_speed { InputSpeed, has_input_speed }
import ./recipe { Gate, Order, Recipe, fills, is_in_working_order, recipe_for, tests_its_focus }
import ./step { Member, Planetary, Step, Teeth }
import ./train { Train, speed_after }

// The speeds that the drill picks from for A, unless the learner has set one.
const own_speeds: List<fraction.Top> = [540, 600, 720, 900, 1200, 1440, 1800]

const gears: List<Teeth> = [16, 18, 20, 24, 30, 32, 36, 40, 45, 48]
const pinions: List<Teeth> = [16, 18, 20, 24]
const rings: List<Teeth> = [54, 60, 64, 72]
const suns: List<Teeth> = [18, 20, 21, 24, 27, 30, 32, 36]
const planets: List<Teeth> = [15, 16, 18, 21, 24]
const spans: List<Int> = [54, 56, 60, 64, 72]
const reverse_pinions: List<Teeth> = [15, 16, 18, 20]

// How many more proposals are tried once patience has run out. Any that can be dealt will do by
// then, so this is only a bound on the search, with plenty to spare.
const spare_tries = 170

// Teeth are always chosen for one of the drill's own speeds, and then driven at `speed` if there is
// one. Few gears give round numbers at a speed such as 2999, so choosing for it would repeat them.
pub fn generate(order: Order, seed: Int, speed: InputSpeed? = none) -> Train {
  claim fills(order, arrangements_in(result.steps))
  claim can_be_dealt(result) and is_position_of(result, result)
  claim if speed is some(rpm) { has_input_speed(result, rpm) }

  var rng = random.new(seed)
  recipe = recipe_for(order, edit rng)

  // How many proposals are tried in the hope of a good one. A slow input brings the positions
  // together, and at 60 rpm as few as one proposal in 35 is good.
  patience = if speed is none { 30 } else { 600 }

  // Each step is chosen without a thought for the next, so an early choice can leave no good one.
  for tries in 0..patience + spare_tries {
    proposed = propose(recipe, edit rng)
    train = at_speed(proposed, speed) else continue
    if not can_be_dealt(train) { continue }

    // Out of patience, it gives up on round speeds, and settles for 1 rpm between positions.
    if tries >= patience { return train }

    // With 2 rpm between positions, a wrong route's speed isn't close even if it's rounded.
    if is_pleasant_throughout(proposed) and has_gaps_of(train, 2) { return train }
  }

  panic("many proposals can be dealt")
}

// A keeps the direction that it was given. This is none if a speed would be too large to hold.
fn at_speed(train: Train, speed: InputSpeed?) -> Train? {
  input = fraction.whole(speed else return train)
  Train.driven_at(if train.speeds[0].top > 0 { input } else { input.negated() }, train.steps)
}

// Returns the first seed from `start` on that's worth dealing. `generate` can't pass over the
// others itself, since a saved round may have one of them.
pub fn seed_to_deal(order: Order, start: u32, speed: InputSpeed?) -> u32 {
  claim tests_its_focus(order, arrangements_in(generate(order, result, speed: speed).steps))

  for offset in 0..200 {
    seed = start +% u32(offset)
    train = generate(order, seed, speed: speed)
    if tests_its_focus(order, arrangements_in(train.steps)) { return seed }
  }

  panic("about one seed in four will do, or more")
}

// If only the engaged routes gave round numbers, those would give the collars' places away.
fn is_pleasant_throughout(train: Train) -> Bool {
  trains = every_position(train) else return false
  trains.all(it => it.speeds.all(is_pleasant))
}

fn is_pleasant(speed: Fraction) -> Bool {
  speed.bottom <= 3 and 40.0 <= speed.abs().to_float() <= 5000.0
}

fn propose(recipe: Recipe, edit rng: Rng) -> Train {
  proved require is_in_working_order(recipe.arrangements)
  claim arrangements_in(result.steps) == recipe.arrangements

  input = fraction.whole(own_speeds[rng.below(own_speeds.size)])

  // Trains of plain gears keep to whole speeds, and the others may have halves and thirds.
  largest_bottom = if recipe.arrangements.all(it => it.family == :external) { 1 } else { 3 }

  // Each position of the levers so far has a run of speeds.
  var steps = List<Step>(), runs: List<List<Fraction>> = [[input]]
  for at, arrangement in recipe.arrangements {
    invariant steps.size == at and every done in 0..at {
      arrangement_of(steps[done], done) == recipe.arrangements[done]
    }

    var choices = candidates(arrangement, recipe.gates, steps, edit rng)
    rng.shuffle(edit choices)
    step = choices.min_by(choice => worst_awkwardness(choice, runs, largest_bottom))
      else panic("no gears fit this arrangement")
    runs = runs.flat_map(speeds => positions_of(step).map(it => speeds + [next_speed(it, speeds)]))
    steps.push(step)
  }

  Train.driven_at(if rng.chance(0.5) { input } else { input.negated() }, steps)
    else panic("a speed is too large to hold")
}

fn next_speed(step: Step, speeds: [Fraction]) -> Fraction {
  speed = speed_after(step, speeds[speeds.size - 1]) else panic("a speed is too large to hold")
  speed.abs()
}

// From the worst down, the faults are a speed that an earlier shaft has too, which a guess would
// get right, an ugly fraction, and a speed too far from the input's to watch beside it.
fn awkwardness(step: Step, speeds: [Fraction], largest_bottom: Int) -> (Bool, Int, Int) {
  speed = next_speed(step, speeds)
  share = speed.to_float() / speeds[0].to_float()
  excess = max(share / 3.5, 0.125 / share).ceil().to_int_clamped(1, 1000)
  (speeds.has(speed), max(speed.bottom, largest_bottom), excess)
}

fn worst_awkwardness(step: Step, runs: [List<Fraction>], largest_bottom: Int) -> (Bool, Int, Int) {
  var worst = (false, 0, 0)
  for position in positions_of(step) {
    for speeds in runs {
      worst = max(worst, awkwardness(position, speeds, largest_bottom))
    }
  }

  worst
}

fn candidates(
  arrangement: Arrangement,
  gates: [Gate],
  earlier: [Step],
  edit rng: Rng,
) -> List<Step> {
  claim every step in result {
    arrangement_of(step, if arrangement == :pair { 0 } else { 1 }) == arrangement
  }

  last_gear = earlier.last()?.last_gear()
  match arrangement {
    // A second gear with the same teeth as the first would act just as an idler does.
    :pair | :shared_shaft => gears
      .filter(driver => last_gear != driver)
      .flat_map(driver => gears.map(driven => Step.external(driver, driven)))
    :idler => {
      idler = last_gear else panic("an idler needs a gear to drive it")
      gears.map(driven => Step.idler(idler, driven))
    }
    :ring_driven => pinions.flat_map(pinion => rings.map(ring => Step.internal(pinion, ring)))
    :ring_driving => pinions.flat_map(pinion => rings.map(ring => Step.internal(ring, pinion)))
    :ring_held => planetary_sets(:ring)
    :carrier_held => planetary_sets(:carrier)
    :sun_held => planetary_sets(:sun)
    :gear_change => {
      lever = earlier.count(step => step is :change(_))
      gate = if gates.is_empty() { Gate.all[rng.below(Gate.all.size)] } else { gates[lever] }
      forward: List<Position> = if gate == :range { [:low, :high] } else { [:first, :second] }
      gear_changes(gate, forward[rng.below(2)], edit rng)
    }
    :reverse_gear => gear_changes(:with_reverse, :reverse, edit rng)
  }
}

fn planetary_sets(held: Member) -> List<Step> {
  var sets = List<Step>()
  for sun in suns {
    for planet in planets {
      if sun != planet and (sun + planet) % step.planet_count == 0 and sun + 2 * planet <= 72 {
        sets.push(:planetary(Planetary { sun, planet, held }))
      }
    }
  }

  sets
}

// The shafts' distance and R's idler are drawn first, to keep the list short.
fn gear_changes(gate: Gate, engaged: Position, edit rng: Rng) -> List<Step> {
  proved require engaged != :reverse or gate == :with_reverse
  claim every step in result { step is :change(change) and change.engaged == engaged }

  span = spans[rng.below(spans.size)]
  idler = pinions[rng.below(pinions.size)]
  pairs = gears
    .filter_map(driven => Route { driver: try Teeth.of(span - driven), driven })
    .filter(pair => 16 <= pair.driver <= 48)

  var changes = List<Step>()
  for slow in pairs.filter(pair => pair.driver < pair.driven) {
    for fast in pairs.filter(pair => pair.driver > slow.driver) {
      if gate != :with_reverse {
        changes.push(:change(Change { slow, fast, engaged }))
        continue
      }

      for back in reverse_routes(span, idler) {
        changes.push(:change(Change { slow, fast, reverse: back, engaged }))
      }
    }
  }

  changes
}

// R is slow, and leaves more room than it has to, so that its two gears are seen not to touch.
fn reverse_routes(span: Int, idler: Teeth) -> List<Route> {
  reverse_pinions
    .flat_map(driver => gears.map(driven => Route { driver, idler, driven }))
    .filter(back => back.driven >= back.driver + 6 and 9 <= span - back.driver - back.driven <= 20)
}
