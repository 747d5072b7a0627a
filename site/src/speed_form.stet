// The field that sets A's speed for the gearboxes to come.
import ./input_speed { InputSpeed, fastest, has_input_speed, read_input_speed, slowest }
import ./state

pub view SpeedForm() {
  var typed = written(state.drill.input_speed)
  var is_refused = false

  live setting = state.drill.input_speed
  live is_waiting = match @setting {
    some(rpm) => not has_input_speed(state.round.train, rpm)
    none => state.drill.dealt_speed is not none
  }

  fn show(speed: InputSpeed?) { (@typed, @is_refused) = (written(speed), false) }

  fn set() {
    speed = read_input_speed(@typed) catch _ {
      @is_refused = true
      return
    }

    state.set_input_speed(speed)
    show(speed)
  }

  task follow_other_tabs {
    restart on @setting

    show(@setting)
  }

  <form class="setting" on.submit={set()} on.input={@is_refused = false}>
    <label for="input-speed">"Input speed"</label>
    <div class="input">
      <input
        id="input-speed"
        inputmode="numeric"
        autocomplete="off"
        placeholder="Any"
        aria-describedby="input-unit"
        aria-invalid={@is_refused}
        value={edit @typed}
      />
      <span id="input-unit">"rpm"</span>
    </div>
    <button>"Set"</button>
    <small role="status">
      if @is_waiting { "From the next gearbox" }
    </small>
    if @is_refused {
      <small class="danger" role="alert">"Give a whole number from {slowest} to {fastest}."</small>
    }
  </form>
}

fn written(speed: InputSpeed?) -> Text {
  if speed is some(rpm) { "{rpm}" } else { "" }
}
