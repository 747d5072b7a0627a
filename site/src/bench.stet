// The gearbox that's being read. It stands still until the round is over, and then it runs,
// and its levers can be moved. Where they are is kept here alone, so it never reaches the drill.
import icons { Icon }
import ./drawing { Drawing }
import ./emphasis { Emphasis, emphasis_for }
import ./levers { Levers }
import ./round { Round }
import ./slowdown { Notch, slowdown_at, usual_notch }
import ./trace { Trace }
import ./train { Train }
import ./viewer { Viewer }

pub view Bench(round: Round) {
  var minutes = 0.0  // How long the gearbox has run, at its real speed.
  var is_playing = not Window.matches_media("(prefers-reduced-motion: reduce)")
  var notch: Notch = usual_notch
  var shifted: Train? = none

  live shown = if round.is_over() and @shifted is some(train) { train } else { round.train }

  // The marks and the red circle are about the position that was asked, and are hidden in any
  // other.
  live is_shifted = @shown != round.train
  live emphasis = emphasis_for(round)
  live slowdown = slowdown_at(round.train, @notch)

  // The turns that were counted were made at other speeds, so the count starts again.
  fn shift(train: Train) { (@shifted, @minutes) = (train, 0.0) }

  task animate {
    run while round.is_over() and @is_playing

    var last_frame = await Window.next_frame()
    loop {
      now = await Window.next_frame()

      // A hidden tab gets no frames, and shouldn't leap ahead when it comes back.
      @minutes += min(now - last_frame, 100.0) / 60_000.0 / @slowdown
      last_frame = now
    }
  }

  <div id="stage" class="stage dark">
    // The viewer follows the round alone, so that moving a lever never zooms it out.
    <Viewer emphasis={@emphasis}>
      <Drawing
        train={@shown}
        emphasis={if @is_shifted { Emphasis { ..@emphasis, faulty: none } } else { @emphasis }}
        minutes={@minutes}
      />
    </Viewer>
    if round.is_over() {
      <Levers asked={round.train} shown={@shown} is_shifted={@is_shifted} on.shift={shift(value)}/>
    }
    <div class="controls">
      if round.is_over() {
        <button class="plain" on.click={@is_playing = not @is_playing}>
          <Icon name={if @is_playing { icons.pause } else { icons.play }}/>
          if @is_playing { "Pause" } else { "Play" }
        </button>
        <input type="range" aria-label="Playback speed" min="0" max="3" value={edit @notch}/>
        <span class="slowdown">"1/{@slowdown.to_fixed(0)} of real speed"</span>
      } else {
        <span>
          "Numbers are tooth counts. Parts that are painted alike share a shaft."
          if round.train.steps.any(step => step is :change(_)) {
            " In a gear change, gray gears spin freely unless the white-edged collar locks them."
          }
        </span>
      }
    </div>
  </div>
  <Trace round={round} shown={@shown} is_shifted={@is_shifted} minutes={@minutes}/>
}
