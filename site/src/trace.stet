// The shafts in a row under the drawing. It shows the search closing in, and then the working.
import ./arrangement { arrangement_of }
import ./chips { Arrow, Letter }
import ./marking { direction_of }
import ./round { Attempt, Round }
import ./train { Train }
import ./wording

// `shown` is the round's train, unless a lever `is_shifted`. Then the marks are left out.
pub view Trace(round: Round, shown: Train, is_shifted: Bool, minutes: F64) {
  <ol class="trace" aria-label="From the input to the output">
    for shaft in 0..round.train.speeds.size {
      if shaft > 0 {
        <Link round={round} shown={shown} is_shifted={is_shifted} at={shaft - 1}/>
      }
      <Stop round={round} shown={shown} is_shifted={is_shifted} shaft={shaft} minutes={minutes}/>
    }
  </ol>
}

view Stop(round: Round, shown: Train, is_shifted: Bool, shaft: Int, minutes: F64) {
  speed = shown.speeds[shaft]
  is_asked = round.stage() is :asking(question) and question.shaft == shaft

  <li class="stop" aria-current={if is_asked { "step" } else { "false" }}>
    <span class="name"><Letter shaft={shaft}/></span>
    <span class="speed">
      if round.is_known(shaft) {
        <Arrow direction={direction_of(speed)}/>
        <span class="sr-only">"{direction_of(speed).name} "</span>
        {speed.abs().written()}
      } else if is_asked {
        "?"
      }
    </span>
    if round.is_over() {
      <small class="turns">"{(speed.abs().to_float() * minutes).to_fixed(1)} turns"</small>
    }
    if not is_shifted and round.last_attempt_at(shaft) is some(attempt) {
      <small class={if attempt.marks.are_full() { "right" } else { "wrong" }}>
        if round.second_try == attempt and attempt.marks.are_full() {
          "right on second try"
        } else {
          {outcome(attempt)}
        }
      </small>
    }
  </li>
}

table outcome_of(direction: Bool, ratio: Bool) -> Str {
  true  | true  => "right"
  false | true  => "wrong way"
  true  | false => "wrong speed"
  false | false => "both wrong"
}

fn outcome(attempt: Attempt) -> Str { outcome_of(attempt.marks.direction, attempt.marks.ratio) }

view Link(round: Round, shown: Train, is_shifted: Bool, at: Int) {
  step = shown.steps[at]
  is_suspect = round.suspects() is some(suspects) and suspects.has(at)
  is_faulty = not is_shifted and round.stage() is :traced(fault) and fault.step == at

  <li
    class="link-step"
    class.suspect={is_suspect}
    class.faulty={is_faulty}
    aria-hidden={not round.is_over()}
  >
    <span class="wire"></span>
    if round.is_over() {
      if step is :change(change) { <b class="position">{change.engaged.title}</b> }
      <span class="ratio">"× {wording.ratio(step)}"</span>
      <small>
        if step.ratio().reverses { "reverses" } else { "same way" }
      </small>
      <span class="sr-only">{arrangement_of(step, at).title}</span>
    }
  </li>
}
