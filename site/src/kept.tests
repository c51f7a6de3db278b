import ./reading { read_words }

fn lemon() -> Puzzle { read_words("lemon", "melon") }

fn lemon_after(swaps: Route) -> KeptRound {
  KeptRound { start: "lemon", target: "melon", swaps, was_hinted: true }
}

test "a kept round is resumed where its last swap was made, and is kept as it was" {
  round = lemon_after([2, 1])
  back = round.resumed(lemon()) else panic("it wasn't resumed")
  expect back.letters == "ONMLE".bytes and back.step == 1 and back.was_hinted
  expect to_keep(back, none) == round and round.puzzle() == lemon()
}

test "a round isn't resumed with a step outside the lap, or once its word has been spelled" {
  expect lemon_after([5]).resumed(lemon()) is not none
  expect lemon_after([6]).resumed(lemon()) is none
  expect lemon_after([3]).resumed(lemon()) is none
  expect lemon_after([3, 0]).resumed(lemon()) is none
}

test "a round belongs to both of its words, in their order" {
  (start, target) = each(("lemon", "nolem"), ("nolem", "melon"), ("melon", "lemon"))
  expect lemon_after([0]).resumed(read_words(start, target)) is none
}

test "a spelled word clears just its own round" {
  spelled = Game.replayed(lemon(), [3], false) else panic("it wasn't replayed")
  other = KeptRound { ..lemon_after([0]), target: "nolem" }
  expect to_keep(spelled, lemon_after([0])) is none and to_keep(spelled, none) is none
  expect to_keep(spelled, other) == other
}

test "the same words in the other mode are another round" {
  challenge = lemon().in_mode(:laps)
  (ordinary, in_laps) = (lemon_after([0]), KeptRound { ..lemon_after([0]), mode: :laps })
  expect ordinary.resumed(challenge) is none and in_laps.resumed(lemon()) is none
  expect in_laps.puzzle() == challenge
  for (played, own, other) in [(lemon(), ordinary, in_laps), (challenge, in_laps, ordinary)] {
    expect to_keep(own.resumed(played) else panic("it wasn't resumed"), other) == own
    spelled = Game.replayed(played, [3], false) else panic("it wasn't replayed")
    expect to_keep(spelled, own) is none and to_keep(spelled, other) == other
  }
}

test "the same words on other wheels are another round" {
  chosen = lemon().split_after(1)
  (usual, on_one) = (lemon_after([0]), KeptRound { ..lemon_after([0]), left: 1 })
  expect usual.resumed(chosen) is none and on_one.resumed(lemon()) is none
  expect on_one.resumed(lemon().split_after(4)) is none and on_one.puzzle() == chosen
  for (played, own, other) in [(lemon(), usual, on_one), (chosen, on_one, usual)] {
    expect to_keep(own.resumed(played) else panic("it wasn't resumed"), other) == own
    spelled = Game.replayed(played, played.solution, false) else panic("it wasn't replayed")
    expect to_keep(spelled, own) is none and to_keep(spelled, other) == other
  }
}

test "a kept round with the usual number is on the usual wheels" {
  round = KeptRound { ..lemon_after([0]), left: 2 }
  expect round.puzzle() == lemon() and round.resumed(lemon()) is not none
}
