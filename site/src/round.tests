import ./fraction { whole }
import ./marking { Direction, direction_of }
import ./samples { sample_trains, train_at }

fn said(direction: Direction, rpm: fraction.Top) -> Answer { Answer { direction, rpm: whole(rpm) } }

// The shafts turn at 600, -400, 300, -100 and -25 rpm.
fn round_after(answers: [Answer]) -> Round {
  train = train_at(600, [:external(20, 30), :idler(30, 40), :external(16, 48), :internal(18, 72)])
  Round(train, answers)
}

expect round_after([]).stage() == :asking(Question { shaft: 4, reason: :output })
expect round_after([said(:anticlockwise, 25)]).stage() == :solved
expect round_after([said(:anticlockwise, 25), said(:clockwise, 1)]).attempts.size == 1

test "a miss in either part starts the narrowing" {
  round = round_after([each(said(:clockwise, 25), said(:anticlockwise, 50))])
  expect round.stage() == :asking(Question { shaft: 2, reason: :halfway })
  expect round.suspects() == some([0, 1, 2, 3])
}

test "only the shafts that were read correctly are given away" {
  round = round_after([said(:clockwise, 25), said(:clockwise, 300)])
  expect List.filled_by(5, shaft => round.is_known(shaft)) == [true, false, true, false, false]
  expect round.suspects() == some([2, 3]) and round.known_before(3) == 2
}

test "going back to check an earlier step puts the suspicion on that step" {
  round = round_after([said(:clockwise, 25), said(:clockwise, 300), said(:clockwise, 100)])
  expect round.stage() == :asking(Question { shaft: 1, reason: :double_check })
  expect round.suspects() == some([0]) and round.known_before(1) == 0
}

type Misreading = direction | ratio

// What a learner makes of a shaft, if they get every step of one arrangement wrong in the same way.
fn belief(train: Train, shaft: Int, misread: Arrangement, how: Misreading) -> Answer {
  var speed = train.speeds[0]
  for at, step in train.steps[..shaft] {
    ratio = step.ratio()
    sign = if ratio.reverses { -1 } else { 1 }
    (top, bottom) = match (arrangements_in(train.steps)[at] == misread, how) {
      (false, _) => (sign * ratio.top, ratio.bottom)
      (true, :direction) => (-sign * ratio.top, ratio.bottom)
      (true, :ratio) => (sign * ratio.bottom, ratio.top)
    }

    speed = fraction.reduced(top, bottom)?.times(speed) else panic("it fits")
  }

  Answer { direction: direction_of(speed), rpm: speed.abs() }
}

test "a learner who misreads one arrangement is led to its first step" {
  how = each(Misreading.all)
  for train in sample_trains(5) {
    arrangements = arrangements_in(train.steps)
    for misread in Set.of(arrangements) {
      var round = Round(train)
      while round.stage() is :asking(question) {
        round.answer(belief(train, question.shaft, misread, how))
      }

      if round.stage() is :traced(fault) {
        expect fault.step == arrangements.find(misread) and fault.arrangement == misread
        expect fault.attempt.marks == Marks { direction: how == :ratio, ratio: how == :direction }
      } else {
        // The output can only have come out right if two slips canceled.
        expect arrangements.count(it => it == misread) >= 2
      }
    }
  }
}

// Returns the round after `first` about the output, and the right answer about every other shaft.
fn rest_right_after(first: Answer) -> Round {
  round_after([first, said(:clockwise, 300), said(:anticlockwise, 100), said(:anticlockwise, 400)])
}

test "the output is asked about again from the shaft before it, and isn't given away" {
  round = rest_right_after(
    each(
      said(:anticlockwise, 52),
      Answer { direction: :anticlockwise, rpm: none },
      Answer { direction: none, rpm: whole(25) },
      Answer { direction: none, rpm: none },
    )
  )
  expect round.stage() == :asking(Question { shaft: 4, reason: :second_try })
  expect round.is_narrowing() and not round.is_known(4)
  expect round.suspects() == some([3]) and round.known_before(4) == 3
}

test "there's no second try once the wrong direction has been chosen" {
  first = each(said(:clockwise, 25), said(:clockwise, 52))
  expect rest_right_after(first).stage() is :traced(fault)
    and fault.step == 3
    and fault.attempt.answer == first
}

test "a second try that's wrong in either part is blamed, and there's no third" {
  second =
    each(said(:clockwise, 25), said(:anticlockwise, 400), Answer { direction: none, rpm: none })
  var round = rest_right_after(said(:anticlockwise, 52))
  round.answer(second)
  round.answer(said(:anticlockwise, 25))
  expect round.stage() is :traced(fault) and fault.step == 3 and fault.attempt.answer == second
  expect round.suspects() is none
}
