// A train with gear changes is one position of a gearbox. This finds the others.
import ./change { Change, Position }
import ./fraction { Fraction }
import ./long_fraction { LongFraction }
import ./marking { Answer, mark }
import ./step { Step }
import ./train { Train }

// Whether two rows of steps differ in nothing but where their collars are.
pub spec fn has_same_gears(steps: [Step], others: [Step]) -> Bool {
  steps.size == others.size and every at, step in steps { is_same_but_collar(step, others[at]) }
}

spec fn is_same_but_collar(step: Step, other: Step) -> Bool {
  match (step, other) {
    (:change(a), :change(b)) => a.slow == b.slow
      and a.fast == b.fast
      and a.reverse == b.reverse
      and a.engaged.lever == b.engaged.lever
    else => step == other
  }
}

// The step that a change makes with its collar moved to `engaged`.
pub inline fn with_collar_at(change: Change, engaged: Position) -> Step {
  :change(Change { ..change, engaged })
}

// The step in each of its positions. Only a change has more than one.
pub fn positions_of(step: Step) -> List<Step> {
  claim every other: Step { result.has(other) == is_same_but_collar(step, other) }

  :change(change) = step else return [step]
  change.positions().map(engaged => with_collar_at(change, engaged))
}

fn settings_of(steps: [Step]) -> List<List<Step>> {
  claim every others: List<Step> {
    if has_same_gears(steps, others) { result.has(others) }
  }

  last = steps.last() else return [[]]
  starts = settings_of(steps[..steps.size - 1])
  settings = starts.flat_map(start => positions_of(last).map(it => start + [it]))
  prove every others: List<Step> {
    if has_same_gears(steps, others) { settings.has(others) }
  } by {
    if has_same_gears(steps, others) {
      (start, end) = (others[..others.size - 1], others[others.size - 1])
      prove has_same_gears(steps[..steps.size - 1], start)
    }
  }

  settings
}

// The train with its levers in every position. It's none if one of those wouldn't make a train.
pub fn every_position(train: Train) -> List<Train>? {
  claim if result is some(trains) {
    every steps: List<Step> {
      if has_same_gears(train.steps, steps) {
        any other in trains {
          identical(Train.driven_at(train.speeds[0], steps), some(other))
        }
      }
    }
  }

  var trains = List<Train>()
  for steps in settings_of(train.steps) { trains.push(try Train.driven_at(train.speeds[0], steps)) }
  trains
}

// The same for a gearbox that has been dealt, all of whose positions turn.
pub fn every_dealt_position(train: Train) -> List<Train> {
  every_position(train) else panic("every position turns, or it wasn't dealt")
}

pub fn can_be_dealt(train: Train) -> Bool { has_gaps_of(train, 1) }

// Whether every position turns, and reading a wrong route puts each later shaft out by `rpm` or
// more.
pub fn has_gaps_of(train: Train, rpm: u8) -> Bool {
  trains = every_position(train) else return false
  trains.all(one => trains.all(other => are_told_apart(one, other, rpm)))
}

fn are_told_apart(one: Train, other: Train, rpm: u8) -> Bool {
  for shaft in 0..min(one.speeds.size, other.speeds.size) {
    has_same_routes = one.steps[..shaft] == other.steps[..shaft]
    if not has_same_routes and not are_apart(one.speeds[shaft], other.speeds[shaft], rpm) {
      return false
    }
  }

  true
}

// Whether two speeds differ by `rpm` or more, whatever their directions.
fn are_apart(one: Fraction, other: Fraction, rpm: u8) -> Bool {
  gap = (one.top.abs() * other.bottom - other.top.abs() * one.bottom).abs()
  gap >= i128(rpm) * one.bottom * other.bottom
}

// The same gearbox, with the collar of step `at` moved to `engaged`.
pub fn shifted(train: Train, at: Int, engaged: Position) -> Train {
  claim result.speeds[0] == train.speeds[0] and result.steps.size == train.steps.size
  claim every other, step in train.steps {
    result.steps[other]
      == if other == at and step is :change(change) {
        Step.change(Change { ..change, engaged })
      } else {
        step
      }
  }

  :change(change) = train.steps[at] else panic("only a change has a lever")
  var steps = copy train.steps
  steps[at] = with_collar_at(change, engaged)
  Train.driven_at(train.speeds[0], steps) else panic("every position turns, or it wasn't dealt")
}

// Wherever the levers of a dealt gearbox are put, it makes a Train, so no shaft is locked or
// undetermined.
pub proof fn turns_in_every_position(train: Train, steps: List<Step>) {
  require can_be_dealt(train), has_same_gears(train.steps, steps)
  claim Train.driven_at(train.speeds[0], steps) is not none
}

pub spec fn is_position_of(other: Train, train: Train) -> Bool {
  has_same_gears(train.steps, other.steps)
    and identical(Train.driven_at(train.speeds[0], other.steps), some(other))
}

// Say that a dealt gearbox is in position `asked`, and is read as if it were in `misread`. At any
// shaft after a wrong route, the speed that comes of it isn't marked right, and isn't close.
pub proof fn wrong_route_is_never_close(
  train: Train,
  asked: Train,
  misread: Train,
  shaft: Size,
  typed: LongFraction,
) {
  require can_be_dealt(train), is_position_of(asked, train), is_position_of(misread, train)
  require shaft < train.speeds.size, asked.steps[..shaft] != misread.steps[..shaft]
  require typed.distance_from(misread.speeds[shaft]).is_zero()
  claim not typed.distance_from(asked.speeds[shaft]).is_below_one()
  claim not mark(
    Answer { direction: none, rpm: misread.speeds[shaft].abs() },
    asked.speeds[shaft],
  ).ratio

  prove are_told_apart(asked, misread, 1)

  keeps_its_distance(typed, misread.speeds[shaft], asked.speeds[shaft])
}

proof fn keeps_its_distance(typed: LongFraction, wrong: Fraction, right: Fraction) {
  require typed.distance_from(wrong).is_zero(), are_apart(right, wrong, 1)
  claim not typed.distance_from(right).is_below_one()

  (top, bottom) = (typed.top.value(), typed.bottom.value())
  typed_gap = top * right.bottom - right.top.abs() * bottom
  true_gap = wrong.top.abs() * right.bottom - right.top.abs() * wrong.bottom
  prove typed_gap * wrong.bottom == true_gap * bottom
  prove true_gap.abs() * bottom >= right.bottom * wrong.bottom * bottom
  prove typed_gap.abs() * wrong.bottom == true_gap.abs() * bottom
}
