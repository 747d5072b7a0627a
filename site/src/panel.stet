// The side of the page that talks: it asks the open question, or gives the verdict.
import icons { Icon }
import ./answer_form { AnswerForm }
import ./arrangement { arrangements_in }
import ./chips { Letter, Mark, Motion }
import ./gearbox { every_dealt_position }
import ./round { Attempt, Question }
import ./state
import ./verdict { Recovered, Solved, Traced }
import ./wording

pub view Panel() {
  <section class="panel" aria-label="Question">
    <p class="eyebrow">{wording.heading(state.drill.order, is_open: not state.round.is_over())}</p>
    match state.round.stage() {
      :asking(question) => <Asking question={question}/>
      :solved => <Solved/>
      :recovered => <Recovered/>
      :traced(fault) => <Traced fault={fault}/>
    }
    if state.round.is_over() { <Next/> }
  </section>
}

// On a phone the buttons are a long way below the drawing, which is what has just changed.
fn show_news() {
  Window.focus("prompt")
  Window.scroll_into_view("stage")
}

view Asking(question: Question) {
  live turn = state.drill.turn()
  live from = state.round.known_before(question.shaft)

  if state.round.attempts.last() is some(attempt) { <LastAttempt attempt={attempt}/> }
  <hgroup>
    <h2 id="prompt" tabindex="-1">
      match question.reason {
        :output => "How does the output "
        :halfway => "Try halfway. How does "
        :double_check => "One more check. How does "
        :second_try => "Once more. How does the output "
      }
      <Letter shaft={question.shaft}/>
      " turn?"
    </h2>
    <p class="given">
      if question.reason == :double_check { "Two slips can cancel out, so go back a little. " }
      if question.reason == :second_try { "Only the last step is left. " }
      <Letter shaft={@from}/>
      " turns "
      <Motion speed={state.round.train.speeds[@from]}/>
      ", seen from the input end."
    </p>
  </hgroup>
  <AnswerForm
    key={"{@turn.seed} {@turn.answered}"}
    speed={state.round.train.speeds[question.shaft]}
    on.answer={
      state.answer(@turn, value)
      show_news()
    }
  />
  if question.reason == :output { <Hints/> }
}

// Offers the rule for each arrangement that the learner hasn't met before. It goes by every
// position of the levers, since a hint that only came in R would give that away.
view Hints() {
  live trains = every_dealt_position(state.round.train)

  for arrangement in Set.of(@trains.flat_map(train => arrangements_in(train.steps))) {
    if state.drill.scores.tally(arrangement) is not none { continue }
    <details class="hint">
      <summary>"New: {arrangement.title}"</summary>
      <p>{wording.rule(arrangement)}</p>
    </details>
  }
}

view LastAttempt(attempt: Attempt) {
  <p class="last-attempt" role="status">
    <Letter shaft={attempt.shaft}/>
    <Mark part="Direction" is_right={attempt.marks.direction}/>
    <Mark part="Ratio" is_right={attempt.marks.ratio}/>
  </p>
}

view Next() {
  <div class="next">
    <button
      class="primary"
      on.click={
        state.deal_next()
        show_news()
      }
    >
      "Next gearbox"
      <Icon name={icons.arrow_right}/>
    </button>
    <small>{wording.heading(state.drill.next_order())}</small>
  </div>
}
