// The whole drill, as it's saved: the gearbox on the bench, and what decides the next one.
import json { Json }
import ./arrangement { Arrangement, arrangements_in }
import ./generator { generate, seed_to_deal }
import ./input_speed { InputSpeed, has_input_speed }
import ./marking { Answer }
import ./practice { Due, Practice }
import ./recipe { Count, Level, Order }
import ./round { Round }
import ./scores { Scores, counted, one_more }

pub type Drill {
  pub readonly level: Level,
  pub readonly practice: Practice,
  pub readonly scores: Scores,
  lessons_passed: Map<Level, Count>,
  pub readonly input_speed: InputSpeed? = none,  // This is none if the drill picks.
  pub readonly order: Order,
  pub readonly seed: u32,
  pub readonly dealt_speed: InputSpeed? = none,  // The setting when this gearbox was dealt.
  answers: List<Answer>,
  // This is false if the answers were saved by a version of the page that had no second tries.
  has_second_tries: Bool = false,
  pub readonly replaces_lost_record: Bool = false,
}
  // Nothing lets a learner off practice but solving that very practice, a stage at a time.
  claim every pub method {
    every arrangement: Arrangement {
      has_solved = not (old self).round().is_over() and @round().stage() == :solved
      match ((old self).practice.due(arrangement), @practice.due(arrangement)) {
        (:alone, :among) => has_solved and old @order == :alone(arrangement)
        (:among, :nothing) => has_solved and old @order is :among(focus, _) and focus == arrangement
        (:alone, :nothing) | (:nothing, :among) => false
        else => true
      }
    }
  }
  // Nothing takes a gearbox away while its miss is being narrowed down.
  claim every pub method {
    if (old self).round().is_narrowing() {
      @has_gearbox_of(old self) and @answers.size >= old @answers.size
    }
  }
  // A gearbox keeps its speed, and a new one has the speed that was set.
  claim every pub method {
    @has_gearbox_of(old self) or (@answers.is_empty() and @dealt_speed == old @input_speed)
  }

pub Drill is Json

// Names the point that the drill has reached, so that an answer can say which question it's for.
pub data Turn { seed: u32, answered: Int }

spec fn Drill.has_gearbox_of(self, other: Drill) -> Bool {
  @order == other.order and @seed == other.seed and @dealt_speed == other.dealt_speed
}

pub fn Drill.new(seed: u32, input_speed: InputSpeed? = none) -> Drill {
  claim result.input_speed == input_speed and result.dealt_speed == input_speed

  Drill {
    level: :idlers,
    practice: Practice(),
    scores: Scores(),
    lessons_passed: Map(),
    input_speed,
    order: :lesson(:idlers, 0),
    seed,
    dealt_speed: input_speed,
    answers: [],
    has_second_tries: true,
  }
}

pub fn Drill.turn(self) -> Turn { Turn { seed: @seed, answered: @answers.size } }
pub fn Drill.passed(self, level: Level) -> Count { @lessons_passed.get(level) else 0 }

pub fn Drill.round(self) -> Round {
  claim @has_second_tries or not result.is_on_second_try()
  claim if @dealt_speed is some(rpm) { has_input_speed(result.train, rpm) }

  var round = Round(generate(@order, @seed, speed: @dealt_speed), @answers)

  // That version blamed the last step here, and counted the slip. So the first answer stands.
  if not @has_second_tries and round.is_on_second_try() { round.answer(@answers[0]) }
  round
}

// An answer to a question that has gone, as one from another tab may be, changes nothing.
pub fn Drill.answer(edit self, turn: Turn, answer: Answer) {
  spec before = (old self).round()
  spec is_taken = turn == (old self).turn() and not before.is_over()
  claim if is_taken and @round().stage() is :traced(fault) {
    @next_order() == :alone(fault.arrangement)
  }

  claim is_taken or identical(self, old self)
  claim @has_gearbox_of(old self) and @input_speed == old @input_speed
  claim if is_taken {
    identical(before.after(answer), some(@round())) and @turn() != turn
  }

  claim if is_taken {
    is_practice_updated(old @practice, @practice, @round(), @order)
  }

  claim if is_taken { are_scores_updated(old @scores, @scores, @round()) }

  // A second try earns nothing. At best, it changes nothing but the round.
  claim if before.is_on_second_try() {
    @scores.totals() == (old @scores).totals()
      and @level == old @level
      and identical(@lessons_passed, old @lessons_passed)
      and every it: Arrangement {
        @practice.due(it) == (old @practice).due(it) or @practice.due(it) == :alone
      }
  }

  claim if @round().stage() == :recovered {
    identical(@scores, old @scores) and identical(@practice, old @practice)
  }

  var round = @round()
  if turn != @turn() or round.is_over() { return }

  round.answer(answer)
  @answers.push(answer)
  @has_second_tries = true
  prove identical(@round(), round)
  if @answers.size == 1 { @scores.note_output(round.attempts[0].marks) }

  match round.stage() {
    :asking(_) | :recovered => {}
    :solved => {
      @scores.note_solved(arrangements_in(round.train.steps))
      @practice.note_success(@order)
      if @order is :lesson(level, _) { @pass_lesson(level) }
    }
    :traced(fault) => {
      @scores.note_fault(fault.arrangement, fault.attempt.marks)
      @practice.note_fault(fault.arrangement)
      prove @next_order() == :alone(fault.arrangement)
    }
  }

  prove identical(@round(), round)
}

// What the latest answer in `round` does to the practice that's due.
spec fn is_practice_updated(was: Practice, now: Practice, round: Round, order: Order) -> Bool {
  every arrangement: Arrangement {
    now.due(arrangement) == match (round.stage(), was.due(arrangement), order) {
      (:traced(fault), _, _) if fault.arrangement == arrangement => Due.alone
      (:solved, :alone, :alone(focus)) if focus == arrangement => Due.among
      (:solved, :among, :among(focus, _)) if focus == arrangement => Due.nothing
      (_, unchanged, _) => unchanged
    }
  }
}

// The totals count the first answer, and a slip counts the last one about the blamed step.
spec fn are_scores_updated(was: Scores, now: Scores, round: Round) -> Bool {
  require not round.attempts.is_empty()

  (is_output, marks) = (round.attempts.size == 1, round.attempts[0].marks)
  now.gearboxes == counted(was.gearboxes, is_output)
    and now.directions == counted(was.directions, is_output and marks.direction)
    and now.ratios == counted(was.ratios, is_output and marks.ratio)
    and every arrangement: Arrangement {
      (solved, direction_slip, ratio_slip) = match round.stage() {
        :solved => (arrangements_in(round.train.steps).has(arrangement), false, false)
        :traced(fault) if fault.arrangement == arrangement =>
          (false, not fault.attempt.marks.direction, not fault.attempt.marks.ratio)
        else => (false, false, false)
      }

      now.has_tallied(was, arrangement, solved, direction_slip, ratio_slip)
    }
}

fn Drill.pass_lesson(edit self, level: Level) {
  passed = one_more(@passed(level))
  @lessons_passed[level] = passed
  if passed % level.lesson_count() == 0 { @level = Level.all.get(Int(level) + 1) else level }
}

// Practice comes before the level's own gearboxes.
pub fn Drill.next_order(self) -> Order {
  claim match result {
    :alone(focus) => @practice.due(focus) == :alone
    :among(focus, level) => @practice.due(focus) == :among
      and level == @level
      and every other: Arrangement { @practice.due(other) != :alone }
    :lesson(level, number) => level == @level
      and number == @passed(level)
      and every other: Arrangement { @practice.due(other) == :nothing }
  }

  @practice.next_order(@level) else :lesson(@level, @passed(@level))
}

pub fn Drill.deal_next(edit self, seed: u32) {
  claim if (old self).round().is_over() {
    next = (old self).next_order()
    identical(self, Drill {
      ..old self,
      order: next,
      seed: seed_to_deal(next, seed, old @input_speed),
      dealt_speed: old @input_speed,
      answers: [],
    })
  } else {
    identical(self, old self)
  }

  if @round().is_over() { @deal(@next_order(), seed) }
}

// Deals one of that level's gearboxes at once, and any practice stays due. A miss has to be
// narrowed down first, or its arrangement would never come back.
pub fn Drill.choose_level(edit self, level: Level, seed: u32) {
  claim identical(@practice, old @practice) and identical(@scores, old @scores)
  claim @input_speed == old @input_speed
  claim if not (old self).round().is_narrowing() {
    @level == level
      and @order == :lesson(level, @passed(level))
      and @answers.is_empty()
      and @dealt_speed == @input_speed
  }

  if @round().is_narrowing() { return }
  @level = level
  @deal(:lesson(level, @passed(level)), seed)
}

// This is for the gearboxes that are dealt from now on.
pub fn Drill.set_input_speed(edit self, speed: InputSpeed?) {
  claim identical(self, Drill { ..old self, input_speed: speed })

  // The gearbox on the bench, its marks and its open question stay, and so does what comes next.
  claim identical(@round(), (old self).round())
  claim @turn() == (old self).turn() and @next_order() == (old self).next_order()

  @input_speed = speed
}

pub fn Drill.note_lost_record(edit self) { @replaces_lost_record = true }

fn Drill.deal(edit self, order: Order, seed: u32) {
  @dealt_speed = @input_speed
  (@order, @seed, @answers) = (order, seed_to_deal(order, seed, @dealt_speed), [])
}
