part of hints

// Turning ahead only takes finishes away, so a hint stays true until its own meeting has passed.
pub proof fn true_after_a_turn(hint: Hint?, played: Puzzle, swaps: [Size], step: Size) {
  claim if hint is some(shown)
      and (swaps.last() else 0) <= step
      and is_true_in_challenge(shown, played, swaps, step)
      and not (shown is :swap_at(at) and at <= step) {
    is_true_in_challenge(shown, played, swaps, step + 1)
  }

  prove every route: Route {
    if is_finish(played, swaps, step + 1, route) { is_finish(played, swaps, step, route) }
  }

  if hint is some(:swap_at(at)) and at > step {
    prove every route: Route {
      if is_finish(played, swaps, step, route) and route.first() == at {
        is_finish(played, swaps, step + 1, route)
      }
    }
  }

  if hint is some(:back_to(count, at))
      and (swaps.last() else 0) <= step
      and is_true_in_challenge(:back_to(count, at), played, swaps, step) {
    prove can_go_back(swaps, step, swaps.size, step)
    prove not can_finish(played, swaps[..swaps.size], step)
    prove not can_finish(played, swaps[..swaps.size], step + 1)
    prove is_stuck_until(played, swaps, step + 1, count, at)
  }
}

// Wherever one can go back to after an undo, one could go back to before it.
pub proof fn true_after_an_undo(hint: Hint?, played: Puzzle, swaps: [Size], step: Size) {
  claim if hint is some(:back_to(count, at))
      and swaps.last() is some(last)
      and count < swaps.size
      and is_stuck_until(played, swaps, step, count, at) {
    is_stuck_until(played, swaps[..swaps.size - 1], last, count, at)
  }
}
