// A lever for each gear change, to try the gearbox's other positions once the round is over.
import ./change { Change, Position }
import ./gearbox { shifted }
import ./train { Train }
import ./wording

// `asked` is the train that the verdict is about, and `shown` is where the levers are now.
pub view Levers(asked: Train, shown: Train, is_shifted: Bool, on.shift: Train) {
  positions = wording.positions(asked) else return

  <div class="levers">
    for at, step in shown.steps key at {
      :change(change) = step else continue
      <Lever change={change} on.shift={on.shift(shifted(shown, at, value))}/>
    }
    <p role="status">
      if is_shifted { "Your marks are for {positions}." }
    </p>
  </div>
}

view Lever(change: Change, on.shift: Position) {
  lever = change.engaged.lever

  <fieldset>
    <legend>{lever.title}</legend>
    for position in change.positions() {
      <label>
        <input
          type="radio"
          name="lever-{lever.name}"
          checked={position == change.engaged}
          on.change={on.shift(position)}
        />
        {position.title}
      </label>
    }
  </fieldset>
}
