// What the browser remembers between visits.
import storage
import ./game { Game }
import ./preferences { Pace, Preferences }
import ./scores { Scores }

live scores_slot = storage.slot("lemon-into-melon.scores", Scores {})
live preferences_slot = storage.slot("lemon-into-melon.preferences", Preferences {})

pub live scores = @scores_slot.value
pub live preferences = @preferences_slot.value

pub fn record(played: Game) { @scores_slot.change(it => played.record_win(edit it)) }

pub fn set_pace(pace: Pace) { @preferences_slot.change(it => it.pace = pace) }

pub fn toggle_sound() {
  @preferences_slot.change(it => it.has_sound = not it.has_sound)
}
