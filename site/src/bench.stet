// The gearbox that's being read. It stands still until the round is over, and then it runs,
// and its levers can be moved. Where they are is kept here alone, so it never reaches the drill.
import icons { Icon }
import ./drawing { Drawing, Emphasis }
import ./gearbox { every_position }
import ./levers { Levers }
import ./round { Round }
import ./scene { scene_of }
import ./trace { Trace }
import ./train { Train }
import ./viewer { Viewer }

// How many times slower than usual each notch of the slider is.
const notches = [4.0, 2.0, 1.0, 0.5]

type Notch = Int where 0 <= it <= 3

pub view Bench(round: Round) {
  var minutes = 0.0  // How long the gearbox has run, at its real speed.
  var is_playing = not Window.matches_media("(prefers-reduced-motion: reduce)")
  var notch: Notch = 2
  var shifted: Train? = none

  live shown = if round.is_over() and @shifted is some(train) { train } else { round.train }
  live emphasis = emphasis_for(round)
  live slowdown = usual_slowdown(round.train) * notches[@notch]

  // The turns that were counted were made at other speeds, so the count starts again.
  fn shift(train: Train) { (@shifted, @minutes) = (train, 0.0) }

  task animate {
    run while round.is_over() and @is_playing

    var last_frame = await Window.next_frame()
    loop {
      now = await Window.next_frame()

      // A hidden tab gets no frames, and shouldn't leap ahead when it comes back.
      @minutes += min(now - last_frame, 100.0) / 60_000.0 / @slowdown
      last_frame = now
    }
  }

  <div id="stage" class="stage dark">
    <Viewer emphasis={@emphasis}>
      <Drawing
        train={@shown}
        emphasis={
          if @shown == round.train { @emphasis } else { Emphasis { ..@emphasis, faulty: none } }
        }
        minutes={@minutes}
      />
    </Viewer>
    if round.is_over() {
      <Levers asked={round.train} shown={@shown} on.shift={shift(value)}/>
    }
    <div class="controls">
      if round.is_over() {
        <button class="plain" on.click={@is_playing = not @is_playing}>
          <Icon name={if @is_playing { icons.pause } else { icons.play }}/>
          if @is_playing { "Pause" } else { "Play" }
        </button>
        <input type="range" aria-label="Playback speed" min="0" max="3" value={edit @notch}/>
        <span class="slowdown">"1/{@slowdown.to_fixed(0)} of real speed"</span>
      } else {
        <span>
          "Numbers are tooth counts. Parts that are painted alike share a shaft."
          if round.train.steps.any(step => step is :change(_)) {
            " In a gear change, gray gears spin freely unless the white-edged collar locks them."
          }
        </span>
      }
    </div>
  </div>
  <Trace round={round} shown={@shown} minutes={@minutes}/>
}

const watchable_rpm = 20.0

// Teeth that move by half their spacing in a frame seem to go backward. At the fastest notch and 60
// frames a second, this many a minute move by 0.4.
const watchable_teeth = 720.0

// Every shaft is slowed by the same round number, until the fastest is easy to follow, and so are
// the fastest teeth. It's the same in every position, so that a lever doesn't seem to slow the
// input.
fn usual_slowdown(train: Train) -> F64 {
  trains = every_position(train) else panic("every position turns")
  var needed = 0.0
  for part in trains.flat_map(it => scene_of(it).planes).flat_map(plane => copy plane.parts) {
    rpm = part.rpm.abs().to_float()
    if part.mount is not none { needed = max(needed, rpm / watchable_rpm) }
    if part.shape is :gear(teeth) | :ring(teeth) {
      needed = max(needed, F64(teeth) * rpm / watchable_teeth)
    }
  }

  (needed / 10.0).ceil() * 10.0
}

fn emphasis_for(round: Round) -> Emphasis {
  Emphasis {
    known: List.filled_by(round.train.speeds.size, shaft => shaft).filter(it => round.is_known(it)),
    asked: if round.stage() is :asking(question) { question.shaft } else { none },
    steps: round.suspects(),
    faulty: if round.stage() is :traced(fault) { fault.step } else { none },
    names_routes: round.is_over(),
  }
}
