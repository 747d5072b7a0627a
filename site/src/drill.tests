import ./arrangement { Arrangement }
import ./marking { direction_of }
import ./practice { Due }
import ./scores { Tally }

// Answers the open question, with each part right or left blank.
pub fn reply(edit drill: Drill, direction: Bool, ratio: Bool) {
  round = drill.round()
  :asking(question) = round.stage() else return
  speed = round.train.speeds[question.shaft]
  answer = Answer {
    direction: if direction { direction_of(speed) } else { none },
    rpm: if ratio { speed.abs() } else { none },
  }

  drill.answer(drill.turn(), answer)
}

fn solve(edit drill: Drill) {
  reply(edit drill, true, true)
  drill.deal_next(drill.seed + 1)
}

// Gets the direction wrong from shaft `first_wrong` on.
fn miss_from(edit drill: Drill, first_wrong: Int) {
  while drill.round().stage() is :asking(question) {
    reply(edit drill, question.shaft < first_wrong, true)
  }

  drill.deal_next(drill.seed + 1)
}

test "right answers lead through every level, and the last goes on" {
  var drill = Drill(1), levels = List<Int>()
  for _ in 0..25 {
    levels.push(Int(drill.level))
    solve(edit drill)
  }

  expect levels == [0, 0, 1, 1, 1, 2, 2, 2, 3, 3, 3, 4, 4, 4, 4, 5, 5, 5, 5, 5, 5, 5, 5, 5, 5]
  expect Arrangement.all.all(it => drill.scores.tally(it) is not none)
}

test "after a miss comes the arrangement alone, then among others, then the lesson again" {
  var drill = Drill(1)
  miss_from(edit drill, 2)
  expect drill.order == :alone(:idler)
  solve(edit drill)
  expect drill.order == :among(:idler, :idlers)
  solve(edit drill)
  expect drill.order == :lesson(:idlers, 0)

  expect (drill.scores.gearboxes, drill.scores.directions, drill.scores.ratios) == (3, 2, 3)
  expect drill.scores.tally(:idler) == Tally { solved: 2, direction_slips: 1, ratio_slips: 0 }
}

test "the scores count the answer about the output, and a slip the one about the blamed step" {
  (direction, ratio) = each((true, false), (false, true))
  var drill = Drill(1)
  reply(edit drill, direction, ratio)
  reply(edit drill, not direction, not ratio)

  expect drill.round().stage() is :traced(fault) and fault.arrangement == :pair
  expect (drill.scores.directions, drill.scores.ratios) == if direction { (1, 0) } else { (0, 1) }
  expect drill.scores.tally(:pair)
    == if direction { Tally { direction_slips: 1 } } else { Tally { ratio_slips: 1 } }
}

test "two tabs answer the same question, and only the first counts" {
  var drill = Drill(1)
  seen_by_both = drill.turn()
  reply(edit drill, false, true)
  after_first = drill
  drill.answer(seen_by_both, Answer { direction: none, rpm: none })
  expect drill == after_first
}

test "an answer about a gearbox that another tab has put away isn't taken for the next one" {
  var drill = Drill(1)
  seen_by_both = drill.turn()
  solve(edit drill)
  after_dealing = drill
  drill.answer(seen_by_both, Answer { direction: none, rpm: none })
  expect drill == after_dealing
}

type Action = reply(Bool, Bool) | next(u32) | choose(Level, u32) | set(InputSpeed?)

fn act(edit drill: Drill, action: Action) {
  match action {
    :reply(direction, ratio) => reply(edit drill, direction, ratio)
    :next(seed) => drill.deal_next(seed)
    :choose(level, seed) => drill.choose_level(level, seed)
    :set(speed) => drill.set_input_speed(speed)
  }
}

test "whatever is done, a fault comes back alone before it's let go" (
  seed: u32,
  actions: List<Action>,
) {
  var drill = Drill(seed)
  for action in actions {
    before = drill
    act(edit drill, action)

    if before.round().is_narrowing() {
      expect drill.order == before.order and drill.seed == before.seed
      expect drill.round().train == before.round().train
    }

    if drill.round().stage() is :traced(fault) {
      expect drill.next_order() == :alone(fault.arrangement)
    }

    for it in Arrangement.all {
      change = (before.practice.due(it), drill.practice.due(it))
      expect change != (Due.alone, Due.nothing) and change != (Due.nothing, Due.among)
    }

    expect json.decode<Drill>(json.encode(drill)) == drill
  }
}

test "whatever is done, A turns at the speed that was set when its gearbox was dealt" (
  seed: u32,
  first: InputSpeed?,
  actions: List<Action>,
) {
  var drill = Drill(seed, input_speed: first), setting = first, when_dealt = first
  for action in actions {
    before = drill.round()
    match action {
      :set(speed) => setting = speed
      :next(_) if before.is_over() => when_dealt = setting
      :choose(_, _) if not before.is_narrowing() => when_dealt = setting
      else => {}
    }

    act(edit drill, action)
    drill = json.decode<Drill>(json.encode(drill))
    if action is :set(_) { expect drill.round() == before }
    rpm = drill.round().train.speeds[0].abs().written()
    match when_dealt {
      some(speed) => expect rpm == "{speed}"
      none => expect rpm is "540" | "600" | "720" | "900" | "1200" | "1440" | "1800"
    }
  }
}

// Returns a drill at `level` that has just dealt `focus` among others.
fn practicing(focus: Arrangement, level: Level, seed: u32) -> Drill {
  var practice = Practice()
  practice.note_fault(focus)
  practice.note_success(:alone(focus))
  saved = json.encode(Drill(1)).replace(json.encode(Practice()), json.encode(practice))

  var drill = json.decode<Drill>(saved)
  drill.choose_level(level, 1)
  reply(edit drill, true, true)
  drill.deal_next(seed)
  expect drill.order == :among(focus, level)
  drill
}

// Answers about the output as someone does who has the direction of these arrangements wrong.
fn reply_misreading(edit drill: Drill, misread: [Arrangement]) {
  slips = arrangements_in(drill.round().train.steps).count(it => misread.has(it))
  reply(edit drill, slips % 2 == 0, true)
}

test "someone who still thinks that a ring reverses doesn't clear their practice at it" {
  var drill = practicing(:ring_driven, :rings, 1)
  reply_misreading(edit drill, [:ring_driven, :ring_driving])
  expect drill.practice.due(:ring_driven) != :nothing
}

test "someone who still thinks that a shared shaft's mesh doesn't reverse stays in practice" {
  var drill = practicing(:shared_shaft, :rings, 2)
  reply_misreading(edit drill, [:shared_shaft])
  expect drill.practice.due(:shared_shaft) != :nothing
}

// The ways to have an arrangement's direction wrong: in it alone, or in all that its rule is about.
fn misreadings_of(focus: Arrangement) -> List<List<Arrangement>> {
  match focus {
    :pair => [[focus], [:pair, :idler, :shared_shaft]]
    :ring_driven | :ring_driving => [[focus], [:ring_driven, :ring_driving]]
    else => [[focus]]
  }
}

test "practice is cleared by someone who has learned its rule, and by nobody else" (
  focus: Arrangement,
  level: Level,
  seed: u32,
) {
  dealt = practicing(focus, level, seed)
  for misread in misreadings_of(focus) + [[]] {
    var drill = copy dealt
    reply_misreading(edit drill, misread)
    expect (drill.practice.due(focus) == :nothing) == misread.is_empty()
  }
}

// A level's own gearboxes may have two of a kind, since an even row of idlers is worth learning.
test "slips may cancel in one gearbox, but not all the way to Transmissions" (seed: u16) {
  for misread in Arrangement.all.filter(it => it.family != :change).flat_map(misreadings_of) {
    var drill = Drill(seed)
    loop {
      reply_misreading(edit drill, misread)
      if drill.round().stage() != :solved { break }
      expect drill.level != :transmissions
      drill.deal_next(drill.seed + 1)
    }
  }
}

test "a misread gear change is caught in its level's first gearbox" (seed: u16) {
  var drill = Drill(1)
  drill.choose_level(:gear_changes, seed)
  reply_misreading(edit drill, [:gear_change])
  expect drill.round().is_narrowing()
}

// Misses the output's speed, and then gets every other shaft right.
fn reach_second_try(edit drill: Drill) {
  reply(edit drill, true, false)
  while drill.round().stage() is :asking(question) and question.reason != :second_try {
    reply(edit drill, true, true)
  }
}

test "a right second try doesn't score, pass a level's gearbox or move practice on" (
  focus: Arrangement,
  level: Level,
  seed: u32,
) {
  var lesson = Drill(1), alone = Drill(1)
  lesson.choose_level(level, seed)
  miss_from(edit alone, 2)

  for dealt in [lesson, alone, practicing(focus, level, seed)] {
    var drill = copy dealt
    reach_second_try(edit drill)
    missed = drill
    drill.choose_level(:rings, 1)
    drill.deal_next(1)
    expect drill == missed

    reply(edit drill, true, true)
    expect drill.round().stage() == :recovered
    expect drill == Drill { ..dealt, scores: missed.scores, answers: drill.answers }
    expect drill.scores.ratios == dealt.scores.ratios and drill.next_order() == dealt.order
  }
}

test "two tabs take the second try, and only the first counts" {
  var drill = Drill(1)
  reach_second_try(edit drill)
  seen_by_both = drill.turn()
  reply(edit drill, true, true)
  after_first = drill
  drill.answer(seen_by_both, Answer { direction: none, rpm: none })
  expect drill == after_first
}
