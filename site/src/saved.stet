// What the browser remembers between visits.
import storage
import ./preferences { Pace, Preferences }
import ./scores { Scores, Stars }

live scores_slot = storage.slot("lemon-into-melon.scores", Scores {})
live preferences_slot = storage.slot("lemon-into-melon.preferences", Preferences {})

pub live scores = @scores_slot.value
pub live preferences = @preferences_slot.value

pub fn record(title: Str, stars: Stars) { @scores_slot.change(it => it.record(title, stars)) }

pub fn set_pace(pace: Pace) { @preferences_slot.change(it => it.pace = pace) }

pub fn toggle_sound() {
  @preferences_slot.change(it => it.has_sound = not it.has_sound)
}
