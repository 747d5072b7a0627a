// One gearbox, from the first question to the verdict. A round is worked out afresh from its train
// and the answers so far, so those are all that has to be saved.
import ./arrangement { Arrangement, arrangements_in }
import ./marking { Answer, Marks, mark }
import ./search { Search }
import ./train { Train }

pub data Attempt { shaft: Int, answer: Answer, marks: Marks }

pub type Reason = output | halfway | double_check
pub data Question { shaft: Size, reason: Reason }

// `attempt` is what the learner said about the shaft that the step drives.
pub data Fault { step: Int, arrangement: Arrangement, attempt: Attempt }

pub type Stage = asking(Question) | solved | traced(Fault)

pub type Round {
  pub readonly train: Train,
  pub readonly attempts: List<Attempt> = [],
  pub readonly search: Search? = none,  // This begins with a miss.
}

pub fn Round.new(train: Train, answers: [Answer] = []) -> Round {
  var round = Round { train }
  for answer in answers { round.answer(answer) }
  round
}

pub fn Round.stage(self) -> Stage {
  search = @search else {
    if not @attempts.is_empty() { return :solved }
    return :asking(Question { shaft: @train.steps.size, reason: :output })
  }

  match search.next_move() {
    :halfway(shaft) => :asking(Question { shaft, reason: :halfway })
    :double_check(shaft) => :asking(Question { shaft, reason: :double_check })
    :found(step) => {
      attempt = @attempt_at(step + 1) else panic("only an answer makes a shaft wrong")
      :traced(Fault { step, arrangement: search.steps[step], attempt })
    }
  }
}

// Marks an answer to the open question. Once the round is over, an answer changes nothing.
pub fn Round.answer(edit self, answer: Answer) {
  :asking(question) = @stage() else return
  marks = mark(answer, @train.speeds[question.shaft])
  @attempts.push(Attempt { shaft: question.shaft, answer, marks })

  if edit @search is some(search) {
    search.record(question.shaft, marks.are_full())
  } else if not marks.are_full() {
    @search = Search.after_miss(arrangements_in(@train.steps))
  }
}

pub fn Round.attempt_at(self, shaft: Int) -> Attempt? {
  @attempts.first_where(attempt => attempt.shaft == shaft)
}

pub fn Round.is_over(self) -> Bool { @stage() is not :asking(_) }
pub fn Round.is_narrowing(self) -> Bool { @search is not none and not @is_over() }

// Whether the page may show how this shaft turns, without giving an answer away.
pub fn Round.is_known(self, shaft: Int) -> Bool {
  shaft == 0 or @is_over() or @attempt_at(shaft) is some(attempt) and attempt.marks.are_full()
}

// The nearest shaft before this one that the learner can work from.
pub fn Round.known_before(self, shaft: Int) -> Int {
  for earlier in reverse 1..shaft {
    if @is_known(earlier) { return earlier }
  }

  0
}

// The steps that are still under suspicion, or none if nothing is being narrowed down.
pub fn Round.suspects(self) -> List<Int>? {
  search = try @search
  (from, to) = match search.next_move() {
    :halfway(_) => (search.last_right, search.first_wrong)
    :double_check(shaft) => (@known_before(shaft), shaft)
    :found(_) => return none
  }

  List.filled_by(to - from, offset => from + offset)
}
