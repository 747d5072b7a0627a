// One gearbox, from the first question to the verdict. A round is worked out afresh from its train
// and the answers so far, so those are all that has to be saved.
import ./arrangement { Arrangement, arrangement_of, arrangements_in }
import ./marking { Answer, Marks, mark }
import ./search { Finding, Search }
import ./train { Train }

pub data Attempt { shaft: Int, answer: Answer, marks: Marks }

pub type Reason = output | halfway | double_check | second_try
pub data Question { shaft: Size, reason: Reason }

// `attempt` is what the learner last said about the shaft that the step drives.
pub data Fault { step: Int, arrangement: Arrangement, attempt: Attempt }

// A round is `recovered` if the output was missed, and then every step was read correctly.
pub type Stage = asking(Question) | solved | recovered | traced(Fault)

pub type Round {
  pub readonly train: Train,
  pub readonly attempts: List<Attempt> = [],  // The first answer about each shaft.
  pub readonly search: Search? = none,        // This begins with a miss.
  pub readonly second_try: Attempt? = none,
}
  // Each answer is marked against the speed of the shaft that it's about.
  claim every attempt in @attempts {
    1 <= attempt.shaft <= @train.steps.size
      and attempt.marks == mark(attempt.answer, @train.speeds[attempt.shaft])
  }
  // The output is asked about first, and no shaft has two of these answers.
  claim @attempts.is_empty() or @attempts[0].shaft == @train.steps.size
  claim every later in 0..@attempts.size {
    every earlier in 0..later { @attempts[earlier].shaft != @attempts[later].shaft }
  }
  // Only a miss leads to more questions, and every miss is searched.
  claim (@search is not none) == (not @attempts.is_empty() and not @attempts[0].marks.are_full())
  claim @search is not none or @attempts.size <= 1
  // The search is of this train, and knows just what the answers have shown.
  claim if @search is some(search) {
    search.steps == arrangements_in(@train.steps)
      and search.shafts.size == @train.speeds.size
      and every attempt in @attempts { search.shafts[attempt.shaft] == finding_from(attempt.marks) }
      and every shaft in 1..search.shafts.size {
        search.shafts[shaft] == :unasked or any attempt in @attempts { attempt.shaft == shaft }
      }
  }
  // A second try is at the output, and has to be earned.
  claim if @second_try is some(attempt) {
    attempt.shaft == @train.steps.size
      and attempt.marks == mark(attempt.answer, @train.speeds[attempt.shaft])
      and earns_second_try(@train, @attempts)
  }

// The output was missed, though not by choosing the wrong direction, and the other shafts were all
// right. There has to be at least one of those.
pub spec fn earns_second_try(train: Train, attempts: [Attempt]) -> Bool {
  train.steps.size > 1
    and attempts.first() is some(first)
    and not first.marks.are_full()
    and (first.answer.direction is none or first.marks.direction)
    and every shaft in 1..train.steps.size {
      any attempt in attempts { attempt.shaft == shaft and attempt.marks.are_full() }
    }
}

spec fn finding_from(marks: Marks) -> Finding {
  if marks.direction and marks.ratio { :right } else { :wrong }
}

pub spec fn Round.was_asked(self, shaft: Int) -> Bool {
  any attempt in @attempts { attempt.shaft == shaft }
}

// This goes by the first answer. The input counts, since its speed is given.
pub spec fn Round.got_right(self, shaft: Int) -> Bool {
  shaft == 0 or any attempt in @attempts {
    attempt.shaft == shaft and attempt.marks.direction and attempt.marks.ratio
  }
}

// Whether `shaft` is in the middle of an unasked stretch from a right answer to a wrong one.
spec fn Round.is_halfway(self, from: Int, shaft: Int, to: Int) -> Bool {
  @got_right(from)
    and @was_asked(to)
    and not @got_right(to)
    and 0 <= (to - shaft) - (shaft - from) <= 1
    and every between in from + 1..to { not @was_asked(between) }
}

pub fn Round.new(train: Train, answers: [Answer] = []) -> Round {
  claim identical(result.train, train)
  claim result.attempts.is_empty() == answers.is_empty()
  claim identical(replayed(train, answers), some(result))

  var round = Round { train }
  for at, answer in answers {
    invariant identical(replayed(train, answers[..at]), some(round))
    invariant identical(round.train, train) and round.attempts.is_empty() == (at == 0)

    round.answer(answer)
  }

  round
}

// The round that these answers lead to, one after another.
pub spec fn replayed(train: Train, answers: [Answer]) -> Round? {
  last = answers.last() else return Round { train }
  (try replayed(train, answers[..answers.size - 1])).after(last)
}

// This is `answer` for claims, which can't edit. It's only none if `answer` doesn't return.
pub fn Round.after(self, answer: Answer) -> Round? {
  var round = copy self
  round.answer(answer)
  round
}

pub fn Round.stage(self) -> Stage {
  claim never panics
  claim (result == :solved) == @got_right(@train.steps.size)
  claim if result is :asking(question) {
    1 <= question.shaft <= @train.steps.size
      and @was_asked(question.shaft) == (question.reason == :second_try)
      and (question.reason == :output) == @attempts.is_empty()
      and (question.reason is :output | :second_try) == (question.shaft == @train.steps.size)
  }

  claim (result is :asking(question) and question.reason == :second_try)
    == (earns_second_try(@train, @attempts) and @second_try is none)
  claim (result == :recovered) == (@second_try is some(attempt) and attempt.marks.are_full())

  claim if result is :asking(question) and question.reason == :halfway {
    @search is some(search) and @is_halfway(search.last_right, question.shaft, search.first_wrong)
  }

  // Every shaft up to the step that's blamed was answered correctly, and the last answer about the
  // one after it wasn't.
  claim if result is :traced(fault) {
    0 <= fault.step < @train.steps.size
      and fault.arrangement == arrangement_of(@train.steps[fault.step], fault.step)
      and every shaft in 0..=fault.step { @got_right(shaft) }
      and if @second_try is some(last) {
        fault.attempt == last
      } else {
        @attempts.has(fault.attempt)
      }
      and fault.attempt.shaft == fault.step + 1
      and not fault.attempt.marks.are_full()
      and every attempt in @attempts { attempt.shaft > fault.step or attempt.marks.are_full() }
  }

  search = @search else {
    if not @attempts.is_empty() { return :solved }
    return :asking(Question { shaft: @train.steps.size, reason: :output })
  }

  // A second try only follows right answers about every other shaft, so the search is over by then.
  prove if earns_second_try(@train, @attempts) {
    every shaft in 0..@train.steps.size { search.shafts[shaft] == :right }
  }

  prove if earns_second_try(@train, @attempts) {
    search.next_move() == :found(@train.steps.size - 1)
  }

  match search.next_move() {
    :halfway(shaft) => :asking(Question { shaft, reason: :halfway })
    :double_check(shaft) => :asking(Question { shaft, reason: :double_check })
    :found(step) => {
      attempt = @last_attempt_at(step + 1) else panic("only an answer makes a shaft wrong")
      if attempt.marks.are_full() { return :recovered }

      // The first answer about the output was about the whole train, so it may not be the last step
      // that spoiled it. But marking a direction that was chosen as wrong gives the right one away.
      is_last_of_several = step > 0 and attempt.shaft == @train.steps.size
      is_given_away = attempt.answer.direction is not none and not attempt.marks.direction
      if is_last_of_several and not is_given_away and @second_try is none {
        return :asking(Question { shaft: step + 1, reason: :second_try })
      }

      :traced(Fault { step, arrangement: search.steps[step], attempt })
    }
  }
}

// Marks an answer to the open question. Once the round is over, an answer changes nothing.
pub fn Round.answer(edit self, answer: Answer) {
  claim never panics
  claim identical(@train, old @train)
  claim match (old self).stage() {
    :asking(question) => {
      given = Attempt {
        shaft: question.shaft,
        answer,
        marks: mark(answer, @train.speeds[question.shaft]),
      }

      if question.reason == :second_try {
        @second_try == given and @attempts == old @attempts
      } else {
        @second_try is none and @attempts == old @attempts + [given]
      }
    }
    else => identical(self, old self)
  }

  :asking(question) = @stage() else return
  marks = mark(answer, @train.speeds[question.shaft])
  attempt = Attempt { shaft: question.shaft, answer, marks }
  if question.reason == :second_try {
    @second_try = attempt
    return
  }

  @attempts.push(attempt)
  if edit @search is some(search) {
    search.record(question.shaft, marks.are_full())
  } else if not marks.are_full() {
    @search = Search.after_miss(arrangements_in(@train.steps))
  }
}

pub fn Round.last_attempt_at(self, shaft: Int) -> Attempt? {
  if @second_try is some(attempt) and attempt.shaft == shaft { return attempt }
  @attempts.first_where(attempt => attempt.shaft == shaft)
}

pub fn Round.is_on_second_try(self) -> Bool {
  @stage() is :asking(question) and question.reason == :second_try
}

pub fn Round.is_over(self) -> Bool { @stage() is not :asking(_) }

pub fn Round.is_narrowing(self) -> Bool {
  claim result == (@stage() is :asking(question) and question.reason != :output)

  @search is not none and not @is_over()
}

// Whether the page may show how this shaft turns, without giving an answer away.
pub fn Round.is_known(self, shaft: Int) -> Bool {
  claim result == (@stage() is not :asking(_) or @got_right(shaft))
  claim if @stage() is :asking(question) and question.shaft == shaft { not result }

  shaft == 0 or @is_over() or @last_attempt_at(shaft) is some(attempt) and attempt.marks.are_full()
}

// The nearest shaft before this one that the learner can work from.
pub fn Round.known_before(self, shaft: Int) -> Int {
  claim @is_known(result) and 0 <= result < max(shaft, 1)
  claim every nearer in result + 1..shaft { not @is_known(nearer) }

  for earlier in reverse 1..shaft {
    if @is_known(earlier) { return earlier }
  }

  0
}

// The steps that are still under suspicion, or none if nothing is being narrowed down.
pub fn Round.suspects(self) -> List<Int>? {
  search = try @search
  (from, to) = match search.next_move() {
    :halfway(_) => (search.last_right, search.first_wrong)
    :double_check(shaft) => (@known_before(shaft), shaft)
    :found(step) => if @is_over() { return none } else { (step, step + 1) }
  }

  List.filled_by(to - from, offset => from + offset)
}

// Whatever the answers, a round runs out of questions. Only a second try can follow these.
pub proof fn asks_once_a_step_at_most(round: Round) {
  claim round.attempts.size <= round.train.steps.size

  pigeonhole_in_range(round.attempts, attempt => attempt.shaft, 1, round.train.steps.size + 1)
}

// Say that a learner would give `beliefs[shaft]` if asked about a shaft, and first goes wrong at
// step `first`. A round never blames any other step, whatever they make of the rest, and never
// lets them off.
pub proof fn blames_the_first_mistake(round: Round, beliefs: [Answer], first: Size) {
  require beliefs.size == round.train.speeds.size, first < round.train.steps.size
  require every attempt in round.attempts { attempt.answer == beliefs[attempt.shaft] }
  require if round.second_try is some(attempt) { attempt.answer == beliefs[attempt.shaft] }
  require is_mistaken(round.train, beliefs, first + 1)
  require every shaft in 1..=first { not is_mistaken(round.train, beliefs, shaft) }
  claim if round.stage() is :traced(fault) { fault.step == first }
  claim round.stage() != :recovered
}

spec fn is_mistaken(train: Train, beliefs: [Answer], shaft: Int) -> Bool {
  require 0 <= shaft < beliefs.size, beliefs.size == train.speeds.size

  not mark(beliefs[shaft], train.speeds[shaft]).are_full()
}
