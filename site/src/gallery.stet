// All the rounds, to choose from. One that has been won shows what its object became.
import ./morph { Morph }
import ./panels
import ./picture { Stage }
import ./play
import ./rounds { Round, built_in }
import ./saved
import ./scores { Scores, most_stars }
import ./star_row { StarRow }
import ./titles { title_of }

pub view Gallery() {
  <p class="muted">
    <span>"You have {total(saved.scores)} stars."</span>
    " "
    <span>"In the Lap challenge, you have {total(saved.challenge_scores)}."</span>
  </p>
  <ol class="gallery">
    for i, round in built_in key i { <li><RoundCard round={round}/></li> }
  </ol>
}

fn total(earned: Scores) -> Text {
  "{built_in.sum(round => Int(earned.stars(round.title)))} of {built_in.size * most_stars}"
}

view RoundCard(round: Round) {
  live stars = saved.scores.stars(round.title)
  live challenge_stars = saved.challenge_scores.stars(round.title)
  live is_current = round.title == title_of(play.game.puzzle)
  live drawing = if @stars + @challenge_stars > 0 { round.after } else { round.before }

  fn choose() {
    // Choosing the round that's under way goes back to it, and doesn't lose its swaps.
    if not @is_current or play.game.is_spelled() { play.begin_round(round) }
    panels.close()
  }

  <button type="button" class="plain round" aria-current={@is_current} on.click={choose()}>
    <svg viewBox="0 0 200 200" aria-hidden="true">
      <Stage stages={Morph(@drawing, @drawing)} progress={0.0}/>
    </svg>
    <strong>{round.title}</strong>
    <small>"Par {round.par}" <StarRow earned={@stars}/></small>
    <span class="challenge">
      "In {round.allowance.with_noun("lap", "laps")}"
      <StarRow earned={@challenge_stars}/>
    </span>
  </button>
}
