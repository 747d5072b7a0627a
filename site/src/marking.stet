// Marks what the learner says about one shaft.
import json { Json }
import ./fraction { Fraction }

pub type Direction = clockwise | anticlockwise
pub Direction is Json

pub fn direction_of(speed: Fraction) -> Direction {
  if speed.top > 0 { :clockwise } else { :anticlockwise }
}

// A part is none if the learner wasn't sure of it. The speed has no sign.
pub data Answer { direction: Direction?, rpm: Fraction? }
pub Answer is Json

pub data Marks { direction: Bool, ratio: Bool }

pub fn Marks.are_full(self) -> Bool { @direction and @ratio }

pub fn mark(answer: Answer, speed: Fraction) -> Marks {
  proved require speed.top != 0
  claim result.direction == match answer.direction {
    some(:clockwise) => speed.top > 0
    some(:anticlockwise) => speed.top < 0
    none => false
  }

  claim result.ratio
    == (answer.rpm is some(rpm) and rpm.top * speed.bottom == speed.top.abs() * rpm.bottom)

  Marks {
    direction: answer.direction == direction_of(speed),
    ratio: answer.rpm is some(rpm) and rpm.equals(speed.abs()),
  }
}

// Getting one part wrong never costs the mark for the other.
pub proof fn marks_are_separate(one: Answer, other: Answer, speed: Fraction) {
  require speed.top != 0
  claim if one.direction == other.direction {
    mark(one, speed).direction == mark(other, speed).direction
  }

  claim if one.rpm == other.rpm { mark(one, speed).ratio == mark(other, speed).ratio }
}
