// The gearbox that's being read.
import ./drawing { Drawing, Emphasis }
import ./round { Round }
import ./trace { Trace }

pub view Bench(round: Round) {
  live emphasis = emphasis_for(round)

  <div class="stage"><Drawing train={round.train} emphasis={@emphasis} minutes={0.0}/></div>
  <Trace round={round}/>
}

fn emphasis_for(round: Round) -> Emphasis {
  Emphasis {
    known: List.filled_by(round.train.speeds.size, shaft => shaft).filter(it => round.is_known(it)),
    asked: if round.stage() is :asking(question) { question.shaft } else { none },
    steps: round.suspects(),
  }
}
