// What the browser remembers between visits.
import storage
import ./game { Game }
import ./kept { KeptRound, to_keep }
import ./preferences { Pace, Preferences, read_preferences }
import ./scores { Scores, read_scores }
import ./stars { record_win }

live scores_slot = storage.slot("lemon-into-melon.scores", Scores {}, from_text: read_scores)

live challenge_scores_slot =
  storage.slot("lemon-into-melon.challenge-scores", Scores {}, from_text: read_scores)

live preferences_slot =
  storage.slot("lemon-into-melon.preferences", Preferences {}, from_text: read_preferences)

// This is saved at every swap, so a notice of each failure would get in the way of play.
live round_slot = storage.slot<KeptRound?>("lemon-into-melon.round", none, shows_notice: false)

pub live kept_round = @round_slot.value
pub live scores = @scores_slot.value
pub live challenge_scores = @challenge_scores_slot.value
pub live preferences = @preferences_slot.value

pub fn record(played: Game) {
  // A win in one mode never changes the other's stars, since each of these takes only its own.
  claim never uses Storage.set except [record_ordinary, record_challenge]

  match played.puzzle.mode {
    :ordinary => record_ordinary(played)
    :laps => record_challenge(played)
  }
}

fn record_ordinary(played: Game) {
  proved require played.puzzle.mode == :ordinary

  @scores_slot.change(it => record_win(played, edit it))
}

fn record_challenge(played: Game) {
  proved require played.puzzle.mode == :laps

  @challenge_scores_slot.change(it => record_win(played, edit it))
}

pub fn keep(played: Game) { @round_slot.change(it => it = to_keep(played, it)) }

pub fn set_pace(pace: Pace) { @preferences_slot.change(it => it.pace = pace) }

pub fn toggle_sound() {
  @preferences_slot.change(it => it.has_sound = not it.has_sound)
}
