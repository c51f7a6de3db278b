import ./hints { best_swap, finish_from }
import ./progress { progress_of }
import ./reading { read_words }
import ./search { shortest_route }
import ./stars { stars_of }

fn lemon() -> Game { Game(read_words("lemon", "melon")) }

fn Game.turn_by(edit self, steps: Int) {
  for _ in 0..steps { @turn() }
}

test "a spelled word wins only when both wheels are back at their marks" {
  var game = lemon()
  game.turn_by(3)
  game.swap()
  for _ in 0..3 {
    expect game.is_spelled() and not game.is_won()
    game.swap()
    game.turn()
  }

  expect game.is_won() and game.swaps == [3] and progress_of(game) == 1.0
}

test "a spelled word spins home by the rest of its lap, and no farther" {
  var game = Game(read_words("lemon", "oemln"))
  game.turn()
  game.swap()
  expect game.spin_home() == 5
  expect game.is_won()
  expect game.spin_home() == 0
}

test "a last swap at the marks wins at once" {
  var game = Game(read_words("cat", "act"))
  game.swap()
  expect game.is_won()
}

test "undo goes back to the last swap, even from a later lap" {
  var game = lemon()
  game.undo()
  game.turn_back()
  game.swap()
  expect game.letters == "NEMOL".bytes and game.right_count() == 2
  expect progress_of(game) == -1.0 / 3.0
  game.turn_by(9)
  game.undo()
  expect game.letters == "LEMON".bytes and game.step == 5 and game.swaps.is_empty()
  expect progress_of(game) == 0.0
}

test "undo takes back only the last of several swaps" {
  var game = lemon()
  game.swap()
  game.turn_by(2)
  before = copy game
  game.swap()
  expect game.step == 2 and game.letters == "LNEOM".bytes
  game.turn()
  game.undo()
  expect game == before
}

test "the wheels of a won game don't turn either way" {
  var game = Game(read_words("cat", "act"))
  game.swap()
  game.turn()
  expect game.step == 0
  game.turn_back()
  expect game.step == 0
}

fn challenge(start: Str, target: Str, swaps: Route = []) -> Game {
  Game.replayed(read_words(start, target).in_mode(:laps), swaps, false) else panic("bad swaps")
}

test "a challenge stops at both ends of its allowance" {
  var game = challenge("lemon", "melon")
  game.turn_back()
  expect game.step == 0 and game.lap_number() == 1 and game.steps_left() == 6
  game.turn_by(7)
  game.swap()
  expect game.is_out_of_laps()
    and game.lap_number() == 1
    and game.step == 6
    and game.swaps.is_empty()
  game.turn_back()
  expect not game.is_out_of_laps() and game.steps_left() == 1
}

test "a challenge's meeting allows one swap, which only undo can go back past" {
  var game = challenge("bread", "beard", swaps: [4])
  game.swap()
  game.turn_back()
  expect game.swaps == [4] and game.step == 4
  game.turn_by(3)
  game.undo()
  expect game.letters == "BREAD".bytes
    and game.lap_number() == 1
    and game.step == 4
    and game.can_swap()
}

test "a spelled challenge spins home by the rest of its lap, and isn't out of laps" {
  var earth = challenge("earth", "heart", swaps: [0, 1, 4, 5])
  expect earth.spin_home() == 1 and earth.lap_number() == 1 and not earth.is_out_of_laps()

  // This one's last swap is at the marks.
  bread = challenge("bread", "beard", swaps: [4, 6])
  expect bread.is_won() and bread.lap_number() == 2 and stars_of(bread) == 3
}

test "a challenge isn't replayed from swaps that repeat, go back or pass its allowance" {
  bread = challenge("bread", "beard").puzzle
  expect Game.replayed(bread, [0, 1, 11], false) is not none
  for swaps in [[0, 0, 1], [0, 7, 1], [0, 1, 12], [4, 6, 7]] {
    expect Game.replayed(bread, swaps.map(it => Size(it)), false) is none
  }
}

test "a challenge's hint is the soonest best swap, and goes once its meeting has passed" {
  var game = challenge("bread", "beard")
  game.show_hint()
  game.turn_by(4)
  expect game.hint == Hint.swap_at(4) and game.hinted_pair() == game.meeting()
  game.turn()
  expect game.hint is none and game.was_hinted
}

test "a challenge's hint goes when a step is given back" {
  var game = challenge("bread", "beard")
  game.turn()
  game.show_hint()
  game.turn_back()
  expect game.hint is none
}

test "the way back counts down as it's followed, and up if the wheels turn on" {
  var earth = challenge("earth", "heart", swaps: [0, 2, 3])
  earth.show_hint()
  earth.turn()
  for undos in [2, 1] {
    expect earth.way_back() == some((undos, 1)) and earth.hinted_pair() is none
    earth.undo()
  }

  expect earth.way_back() == some((0, 1))
  earth.turn()
  expect earth.way_back() == some((0, 2))
  for _ in 0..2 { earth.turn_back() }
  expect earth.hint is none and finish_from(earth) == some([1, 4, 5])
}

type Move = turn | turn_back | swap | undo | hint

fn Game.make(edit self, move: Move) {
  match move {
    :turn => @turn()
    :turn_back => @turn_back()
    :swap => @swap()
    :undo => @undo()
    :hint => @show_hint()
  }
}

test "from any muddle, following the hints spells the target" (moves: List<Move>) {
  (start, target) = each(
    ("earth", "heart"),
    ("sacred", "scared"),
    ("lemons", "melons"),
    ("rescue", "secure"),
    ("stressed", "desserts"),
  )
  var game = Game(read_words(start, target))
  for move in moves { game.make(move) }

  shortest =
    shortest_route(game.puzzle.wheels, game.letters, game.puzzle.target) else panic("stuck")
  for _ in shortest {
    game.show_hint()
    hint = game.hinted_pair() else panic("no hint")
    while game.meeting() != hint { game.turn() }
    game.swap()
  }

  expect game.is_spelled() and best_swap(game) is none
}

test "from any muddle in a challenge, following the hints spells the target" (moves: List<Move>) {
  (start, target) = each(("earth", "heart"), ("lemons", "melons"), ("rescue", "secure"))
  var game = challenge(start, target)
  for move in moves { game.make(move) }

  game.show_hint()
  if game.way_back() is some((undos, steps)) {
    for _ in 0..undos { game.undo() }
    for _ in 0..steps { game.turn_back() }
  }

  while not game.is_spelled() {
    game.show_hint()
    hint = game.hinted_pair() else panic("no swap is hinted")
    while game.meeting() != hint or not game.can_swap() { game.turn() }
    game.swap()
  }

  expect game.swaps.size >= game.puzzle.par()
}
