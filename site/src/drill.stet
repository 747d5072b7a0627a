// The whole drill, as it's saved: the gearbox on the bench, and what decides the next one.
import json { Json }
import ./arrangement { arrangements_in }
import ./generator { generate }
import ./marking { Answer }
import ./practice { Practice }
import ./recipe { Count, Level, Order }
import ./round { Round }
import ./scores { Scores, one_more }

pub type Drill {
  pub readonly level: Level,
  pub readonly practice: Practice,
  pub readonly scores: Scores,
  lessons_passed: Map<Level, Count>,
  pub readonly order: Order,
  pub readonly seed: u32,
  answers: List<Answer>,
}

pub Drill is Json

// Names the point that the drill has reached, so that an answer can say which question it's for.
pub data Turn { seed: u32, answered: Int }

pub fn Drill.new(seed: u32) -> Drill {
  Drill {
    level: :idlers,
    practice: Practice(),
    scores: Scores(),
    lessons_passed: Map(),
    order: :lesson(:idlers, 0),
    seed,
    answers: [],
  }
}

pub fn Drill.turn(self) -> Turn { Turn { seed: @seed, answered: @answers.size } }
pub fn Drill.round(self) -> Round { Round(generate(@order, @seed), @answers) }
pub fn Drill.passed(self, level: Level) -> Count { @lessons_passed.get(level) else 0 }

// An answer to a question that has gone, as one from another tab may be, changes nothing.
pub fn Drill.answer(edit self, turn: Turn, answer: Answer) {
  var round = @round()
  if turn != @turn() or round.is_over() { return }

  round.answer(answer)
  @answers.push(answer)
  if @answers.size == 1 { @scores.note_output(round.attempts[0].marks) }

  match round.stage() {
    :asking(_) => {}
    :solved => {
      @scores.note_solved(arrangements_in(round.train.steps))
      @practice.note_success(@order)
      if @order is :lesson(level, _) { @pass_lesson(level) }
    }
    :traced(fault) => {
      @scores.note_fault(fault.arrangement, fault.attempt.marks)
      @practice.note_fault(fault.arrangement)
    }
  }
}

fn Drill.pass_lesson(edit self, level: Level) {
  passed = one_more(@passed(level))
  @lessons_passed[level] = passed
  if passed % level.lesson_count() == 0 { @level = Level.all.get(Int(level) + 1) else level }
}

// Practice comes before the level's own gearboxes.
pub fn Drill.next_order(self) -> Order {
  @practice.next_order(@level) else :lesson(@level, @passed(@level))
}

pub fn Drill.deal_next(edit self, seed: u32) {
  if @round().is_over() { @deal(@next_order(), seed) }
}

// Deals one of that level's gearboxes at once, and any practice stays due. A miss has to be
// narrowed down first, or its arrangement would never come back.
pub fn Drill.choose_level(edit self, level: Level, seed: u32) {
  claim identical(@practice, old @practice)

  if @round().is_narrowing() { return }
  @level = level
  @deal(:lesson(level, @passed(level)), seed)
}

fn Drill.deal(edit self, order: Order, seed: u32) { (@order, @seed, @answers) = (order, seed, []) }
