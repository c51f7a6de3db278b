// The switch for the Lap challenge, and how much of its allowance is left.
import ./play

pub view LapBar() {
  <div class="lap-bar">
    // This isn't a checkbox, since Space is for swapping, and Enter wouldn't press one.
    <button
      type="button"
      class="plain"
      role="switch"
      aria-checked={play.mode == :laps}
      on.click={play.switch_mode()}
    >
      <span class="track"></span>
      "Lap challenge"
    </button>
    if play.game.puzzle.allowance() is some(laps) and play.game.steps_left() is some(steps) {
      <p class.out={play.game.is_out_of_laps()}>
        <b>"Lap {play.game.lap_number()} of {laps}"</b>
        " "
        <span>"{steps.with_noun("step", "steps")} left"</span>
      </p>
    }
  </div>
}
