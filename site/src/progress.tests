import ./reading { read_words }

test "progress is -1 with no letter right, unless none was right at the start" {
  (start, target, progress) = each(("lemon", "melon", -1.0), ("lemon", "emonl", 0.0))
  var game = Game(read_words(start, target))
  for _ in 0..2 {
    game.turn()
    game.swap()
  }

  expect game.letters == "ONMLE".bytes and progress_of(game) == progress
}
