// A drill in reading gear trains: which way does the output turn, and how fast?
import icons { Icon }
import widgets/dialog
import ./bench { Bench }
import ./levels { Levels }
import ./panel { Panel }
import ./record { Record }
import ./speed_form { SpeedForm }
import ./state

// The record is only erased when the learner has agreed to it.
claim before state.start_over() { dialog.confirm returned true }

view Page() {
  <main>
    <header>
      <hgroup>
        <h1><Icon name={icons.cog}/>"Which Way, How Fast"</h1>
        <p>"Read the gearbox. If you miss, it finds the mesh that misled you."</p>
      </hgroup>
      <Levels/>
    </header>
    <SpeedForm/>
    if state.has_lost_record {
      <p class="alert warning" role="status">
        "Your saved record couldn't be read, so the drill has started afresh."
      </p>
    }
    <div class="workshop">
      <Bench key={state.drill.seed} round={state.round}/>
      <Panel/>
    </div>
    <Record/>
  </main>
}
