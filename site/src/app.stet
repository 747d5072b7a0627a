// A drill in reading gear trains: which way does the output turn, and how fast?
import icons { Icon }
import ./bench { Bench }
import ./levels { Levels }
import ./panel { Panel }
import ./record { Record }
import ./state

view Page() {
  <main>
    <header>
      <h1><Icon name={icons.cog}/>"Which Way, How Fast"</h1>
      <Levels/>
    </header>
    <div class="workshop">
      <Bench key={state.drill.seed} round={state.round}/>
      <Panel/>
    </div>
    <Record/>
  </main>
}
