import ./reading { read_words }

expect [0, 1, 2, 3].map(over => stars_for(over, false)) == [3, 2, 2, 1]
expect [0, 1, 2, 3].map(over => stars_for(over, true)) == [2, 2, 2, 1]

test "a game is recorded only once its word is spelled" {
  var game = Game(read_words("lemon", "melon")), earned = Scores {}
  game.swap()
  record_win(game, edit earned)
  expect earned.best.is_empty()
  game.undo()
  for _ in 0..3 { game.turn() }
  game.swap()
  record_win(game, edit earned)
  expect earned.best.size == 1 and earned.stars("lemon into melon") == 3
}
