// The two questions about a shaft: which way, and how fast.
import ./chips { Arrow }
import ./fraction { Fraction }
import ./marking { Answer, Direction }
import ./notation { read_speed }
import ./typed_speed { rpm_to_mark }
import ./unfinished { counts_as_blank }
import ./wording

// `speed` is the true one, which is only used to send back an answer that's close, or may be right.
pub view AnswerForm(speed: Fraction, on.answer: Answer) {
  var direction: Direction? = none
  var typed = ""
  var problem: Text? = none

  fn check() {
    if @direction is none {
      @problem = "Choose a direction."
    } else if @typed.is_blank() {
      @problem = "Give a speed too."
    } else {
      send()
    }
  }

  // Sends whatever has been filled in, so that a part that's known still earns its mark.
  fn give_up() {
    if counts_as_blank(@typed, speed) {
      on.answer(Answer { direction: @direction, rpm: none })
    } else {
      send()
    }
  }

  fn send() {
    rpm = rpm_to_mark(@typed, speed) catch advice {
      @problem = advice.words
      return
    }

    on.answer(Answer { direction: @direction, rpm })
  }

  <form class="answer" on.submit={check()} on.input={@problem = none}>
    <fieldset>
      <legend>"Which way?"</legend>
      for choice in Direction.all {
        <label class="way">
          <input
            type="radio"
            name="direction"
            checked={@direction == choice}
            on.change={@direction = choice}
          />
          <Arrow direction={choice}/>
          if choice == :clockwise { "Clockwise" } else { "Anticlockwise" }
        </label>
      }
    </fieldset>
    <div class="speed">
      <label for="speed">"How fast?"</label>
      <div class="input">
        <input
          id="speed"
          autocomplete="off"
          autocapitalize="off"
          spellcheck="false"
          aria-describedby="reading"
          value={edit @typed}
        />
        <span>"rpm"</span>
      </div>
      <small id="reading">{reading_of(@typed)}</small>
    </div>
    if @problem is some(message) { <p class="alert warning" role="alert">{message}</p> }
    <div class="buttons">
      <button class="primary">"Check"</button>
      <button type="button" class="ghost" on.click={give_up()}>"I'm not sure"</button>
    </div>
  </form>
}

fn reading_of(typed: Str) -> Text {
  help = "A number, a fraction, or working such as 600 * 20/30"
  exact = read_speed(typed) catch _ { return help }
  rpm = exact.shortened() else return help
  "{if exact.distance_from(rpm).is_zero() { "=" } else { "≈" }} {wording.rpm(rpm)}"
}
