// What the browser remembers between visits.
import storage
import ./puzzle { Puzzle }
import ./scores { Scores, Stars }

live scores_slot = storage.slot("lemon-into-melon.scores", Scores {})

pub live scores = @scores_slot.value

pub fn record(puzzle: Puzzle, stars: Stars) { @scores_slot.change(it => it.record(puzzle, stars)) }
