import widgets/shortcuts
import ./commands { all_shortcuts }
import ./preferences { Pace }
import ./saved

pub view Help() {
  <div class="help">
    <ol>
      <li>
        "The word is split between two wheels. "
        <b>"Swap"</b>
        " trades the two letters that are passing where they touch."
      </li>
      <li>
        "A green letter is in the right place. Any other has a small tag, with the letter that belongs there."
      </li>
      <li>
        "Spell the target, and you win when both wheels are back at their marks. In ordinary play, take as many laps as you like."
      </li>
      <li>
        <b>"Par"</b>
        " is the fewest swaps that can do it. Match it without a hint for three stars, or come within two swaps for two."
      </li>
    </ol>
    <h3>"Lap challenge"</h3>
    <ul>
      <li>
        "Turn on the switch to play the same words in the fewest laps that can do it. A lap ends when both wheels are back at their marks."
      </li>
      <li>
        "Each meeting allows one swap, so their order matters. Turn back stops at your last swap, and Undo takes you back to it."
      </li>
      <li>
        "If the laps run out, go back or restart. A hint shows the next swap, or how far back to go."
      </li>
      <li>"A challenge has its own par, and its own stars."</li>
    </ul>
    <h3 id="pace">"Speed of the wheels"</h3>
    <div class="segmented" role="group" aria-labelledby="pace">
      for pace in Pace.all {
        <button
          type="button"
          aria-pressed={pace == saved.preferences.pace}
          on.click={saved.set_pace(pace)}
        >
          {pace.label}
        </button>
      }
    </div>
    <div class="wide-only">
      <h3>"Keys"</h3>
      <shortcuts.Sheet commands={all_shortcuts}/>
    </div>
  </div>
}
