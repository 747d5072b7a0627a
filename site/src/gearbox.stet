// A train with gear changes is one position of a gearbox. This finds the others.
import ./change { Change, Position }
import ./fraction { Fraction }
import ./step { Step }
import ./train { Train }

// Whether two rows of steps differ in nothing but where their collars are.
pub spec fn has_same_gears(steps: [Step], others: [Step]) -> Bool {
  steps.size == others.size and every at, step in steps { is_same_but_collar(step, others[at]) }
}

spec fn is_same_but_collar(step: Step, other: Step) -> Bool {
  match (step, other) {
    (:change(a), :change(b)) => a.slow == b.slow
      and a.fast == b.fast
      and a.reverse == b.reverse
      and a.engaged.lever == b.engaged.lever
    else => step == other
  }
}

// The step in each of its positions. Only a change has more than one.
pub fn positions_of(step: Step) -> List<Step> {
  claim every other: Step { result.has(other) == is_same_but_collar(step, other) }

  :change(change) = step else return [step]
  change.positions().map(engaged => Step.change(Change { ..change, engaged }))
}

fn settings_of(steps: [Step]) -> List<List<Step>> {
  claim every others: List<Step> {
    if has_same_gears(steps, others) { result.has(others) }
  }

  last = steps.last() else return [[]]
  settings_of(steps[..steps.size - 1]).flat_map(start => positions_of(last).map(it => start + [it]))
}

// The train with its levers in every position. It's none if one of those wouldn't make a train.
pub fn every_position(train: Train) -> List<Train>? {
  var trains = List<Train>()
  for steps in settings_of(train.steps) { trains.push(try Train.driven_at(train.speeds[0], steps)) }
  trains
}

pub fn can_be_dealt(train: Train) -> Bool { has_gaps_of(train, 1) }

// Whether every position turns, and reading a wrong route puts each later shaft out by `rpm` or
// more.
pub fn has_gaps_of(train: Train, rpm: u8) -> Bool {
  trains = every_position(train) else return false
  trains.all(one => trains.all(other => are_told_apart(one, other, rpm)))
}

fn are_told_apart(one: Train, other: Train, rpm: u8) -> Bool {
  for shaft in 0..min(one.speeds.size, other.speeds.size) {
    has_same_routes = one.steps[..shaft] == other.steps[..shaft]
    if not has_same_routes and not are_apart(one.speeds[shaft], other.speeds[shaft], rpm) {
      return false
    }
  }

  true
}

// Whether two speeds differ by `rpm` or more, whatever their directions.
fn are_apart(one: Fraction, other: Fraction, rpm: u8) -> Bool {
  gap = (one.top.abs() * other.bottom - other.top.abs() * one.bottom).abs()
  gap >= i128(rpm) * one.bottom * other.bottom
}

// The same gearbox, with the collar of step `at` moved to `engaged`.
pub fn shifted(train: Train, at: Int, engaged: Position) -> Train {
  :change(change) = train.steps[at] else panic("only a change has a lever")
  var steps = copy train.steps
  steps[at] = :change(Change { ..change, engaged })
  Train.driven_at(train.speeds[0], steps) else panic("every position turns, or it wasn't dealt")
}
