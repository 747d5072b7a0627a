// The row of levels, which shows how far the learner has come and lets them jump.
import ./recipe { Level }
import ./state

pub view Levels() {
  <nav aria-label="Levels">
    for level in Level.all {
      <button
        class="plain"
        aria-pressed={level == state.drill.level}
        disabled={state.round.is_narrowing()}
        on.click={state.choose_level(level)}
      >
        {level.title}
        <span class="pips" aria-hidden="true">
          for lesson in 0..level.lesson_count() {
            <i class.passed={lesson < state.drill.passed(level)}></i>
          }
        </span>
      </button>
    }
  </nav>
}
