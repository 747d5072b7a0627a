// What the panel says when a round is over.
import ./chips { Letter, Mark, Motion, Speed }
import ./marking { direction_of }
import ./round { Fault }
import ./slip { explain_slip }
import ./state
import ./train { Train, shaft_name }
import ./wording

pub view Solved() { <WholeWorking title="Right on both counts"/> }

pub view Recovered() {
  <WholeWorking title="Each step was read correctly"/>
  <p class="rule">"No step is blamed, but only a first answer can solve a gearbox."</p>
}

view WholeWorking(title: Str) {
  train = state.round.train

  <hgroup>
    <h2 id="prompt" tabindex="-1">{title}</h2>
    <p class="summary">
      <Letter shaft={train.output_shaft()}/>
      " turns "
      <Motion speed={train.speeds[train.output_shaft()]}/>
      "."
    </p>
    <Positions train={train}/>
  </hgroup>
  <div class="finding">
    <Mark part="Direction" is_right/>
    <p class="working">{wording.reversals(train)}</p>
  </div>
  <div class="finding">
    <Mark part="Ratio" is_right/>
    <Working parts={wording.whole_working(train)}/>
  </div>
}

pub view Traced(fault: Fault) {
  train = state.round.train

  <hgroup>
    <h2 id="prompt" tabindex="-1">
      "It went wrong from "
      <Letter shaft={fault.step}/>
      " to "
      <Letter shaft={fault.step + 1}/>
    </h2>
    <p class="summary"><strong>{fault.arrangement.title}</strong></p>
    <Positions train={train}/>
  </hgroup>
  <DirectionFinding train={train} fault={fault}/>
  <RatioFinding train={train} fault={fault}/>
}

view Positions(train: Train) {
  if wording.positions(train) is some(positions) {
    <p class="positions">"This verdict is about " <strong>{positions}</strong> "."</p>
  }
}

view DirectionFinding(train: Train, fault: Fault) {
  (from, to) = (fault.step, fault.step + 1)
  is_right = fault.attempt.marks.direction

  <div class="finding">
    <Mark part="Direction" is_right={is_right}/>
    <p class="working">
      "{shaft_name(from)} turns {direction_of(train.speeds[from]).name}, so "
      "{shaft_name(to)} turns {direction_of(train.speeds[to]).name}."
    </p>
    if not is_right {
      <p class="rule">{wording.direction_rule(fault.arrangement)}</p>
    }
  </div>
}

view RatioFinding(train: Train, fault: Fault) {
  is_right = fault.attempt.marks.ratio

  <div class="finding">
    <Mark part="Ratio" is_right={is_right}/>
    <Working parts={wording.working(train, fault.step)}/>
    if not is_right {
      if fault.attempt.answer.rpm is some(rpm) {
        <p class="slip">
          "You said "
          <Speed text={wording.rpm(rpm)}/>
          "."
          if explain_slip(train, fault.step, rpm) is some(slip) { " {slip}" }
        </p>
      }
      <p class="rule">{wording.ratio_rule(fault.arrangement)}</p>
    }
  </div>
}

view Working(parts: wording.Working) {
  <p class="working">
    <Speed text={parts.input}/>
    " × {parts.ratios} = "
    <Speed text={parts.output}/>
  </p>
}
