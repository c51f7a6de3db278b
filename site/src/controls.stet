// The button that swaps, and the smaller ones under it.
import icons { Icon }
import ./commands { Command }
import ./play
import ./scores { most_stars }
import ./star_row { StarRow }
import ./stars { over_par }
import ./wheels { Pair }

pub view Controls() {
  live is_spelled = play.game.is_spelled()

  <div class="controls">
    <p role="status">{advice()}</p>
    <div class="main-row">
      <button
        class="big"
        class.onward={play.is_over}
        class.spent={not @is_spelled and not play.game.can_swap()}
        aria-disabled={not play.game.can_swap() and not play.is_over}
        on.click={click_big(event)}
      >
        {big_label()}
      </button>
      if not @is_spelled { <ComingUp/> }
      if play.is_over { <div class="prize"><StarRow earned={play.stars}/></div> }
    </div>
    <div class="tools">
      <Tool command={:turn_back} disabled={not play.can_turn_back}>
        <Icon name={icons.step_back}/>
      </Tool>
      <Tool command={:pause} aria-pressed={play.is_paused}><Icon name={icons.pause}/></Tool>
      <Tool command={:turn_ahead} disabled={not play.can_turn_ahead}>
        <Icon name={icons.step_forward}/>
      </Tool>
      <Tool command={:undo} disabled={not play.can_undo}><Icon name={icons.undo_2}/></Tool>
      <Tool command={:restart}><Icon name={icons.rotate_ccw}/></Tool>
      <Tool command={:hint} disabled={@is_spelled}><Icon name={icons.lightbulb}/></Tool>
    </div>
  </div>
}

fn click_big(event: PointerEvent) {
  // A double click on "Next round" mustn't make that round's first swap.
  if event.click_count > 1 and play.game.swaps.is_empty() { return }
  commands.run(:swap_or_go_on)
}

view ComingUp() {
  // The meeting at the end of a challenge is too late for a swap.
  live count = if play.game.steps_left() is some(steps) { min(3, steps - 1) } else { 3 }

  <p class="coming">
    if @count > 0 { "then" } else if @count == 0 { "This is the last meeting." }
    for ahead in 1..=@count {
      <span>{letters_at(play.game.puzzle.wheels.pair_at(play.game.step + ahead), "·")}</span>
    }
  </p>
}

view Tool(command: Command, children: view(), ...button) {
  <button
    class="ghost tool"
    data-tip={command.label}
    data-tip-keys={command.key_name}
    on.click={commands.run(command)}
    ...
  >
    children()
    {command.label}
  </button>
}

fn letters_at(pair: Pair, joiner: Str) -> Text {
  "{Char(play.game.letters[pair.left])} {joiner} {Char(play.game.letters[pair.right])}"
}

fn big_label() -> Text {
  if play.is_over {
    return if play.following is none { "See all the rounds" } else { "Next round" }
  }

  if play.game.is_spelled() { return "Heading home…" }
  if play.game.is_out_of_laps() { return "Out of laps" }
  if play.game.is_meeting_used() { return "Swapped" }
  "Swap {letters_at(play.game.meeting(), "and")}"
}

fn advice() -> Text {
  target = play.game.puzzle.target.utf8_lossy()
  if play.is_over {
    return "{target} in {play.game.swaps.size.with_noun("swap", "swaps")}. {verdict()}"
  }

  if play.game.is_spelled() { return "That spells {target}!" }
  if play.game.hinted_pair() is some(pair) { return advice_for_hint(pair) }
  if play.game.way_back() is some((undos, steps)) { return advice_for_way_back(undos, steps) }
  if play.game.is_out_of_laps() { return "Out of laps. Go back, restart or ask for a hint." }
  if play.is_paused {
    return "The wheels are paused. Turn them by hand, and take your time."
  }

  if play.mode == :laps {
    return "Spell {target} before the laps run out. Each meeting allows one swap."
  }

  "Spell {target}. Each press trades the two letters where the wheels touch."
}

// With repeated letters, another pair may read just like the hint's, and differ only in color.
fn advice_for_hint(hinted: Pair) -> Text {
  (letters, meeting) = (letters_at(hinted, "and"), play.game.meeting())
  if meeting != hinted and letters_at(meeting, "and") == letters {
    return "This is another {letters}. Wait for the blue pair."
  }

  "Swap the blue {letters} when they meet."
}

fn advice_for_way_back(undos: Int, steps: Int) -> Text {
  (swaps, distance) = (undos.with_noun("swap", "swaps"), steps.with_noun("step", "steps"))
  problem = if play.game.is_out_of_laps() {
    "Out of laps."
  } else {
    "It can't be finished from here."
  }

  if undos == 0 { return "{problem} Turn back {distance}." }
  if steps == 0 { return "{problem} Undo {swaps}." }
  "{problem} Undo {swaps}, then turn back {distance}."
}

fn verdict() -> Text {
  if play.stars == most_stars {
    laps = play.game.puzzle.allowance() else return "That's par, and it can't be done in fewer!"
    return "That's par, the fewest that can do it in {laps.with_noun("lap", "laps")}!"
  }

  if over_par(play.game) == 0 {
    return "That's par. Do it without a hint for the third star."
  }

  "That's {over_par(play.game)} over par."
}
