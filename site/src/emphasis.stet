// What the drawing gives away, and what it points at.
import ./round { Round }

pub data Emphasis {
  known: List<Int> = [0],  // The shafts whose direction is shown.
  asked: Int? = none,
  steps: List<Int>? = none,  // If there are some, the other steps fade.
  faulty: Int? = none,
  // Until then, only its collar shows which route of a change is engaged.
  names_routes: Bool = false,
}

pub fn emphasis_for(round: Round) -> Emphasis {
  Emphasis {
    known: List.filled_by(round.train.speeds.size, shaft => shaft).filter(it => round.is_known(it)),
    asked: if round.stage() is :asking(question) { question.shaft } else { none },
    steps: round.suspects(),
    faulty: if round.stage() is :traced(fault) { fault.step } else { none },
    names_routes: round.is_over(),
  }
}
