// The drawn object, which changes shape as letters come right.
import ./geometry { mix }
import ./morph { Morph }
import ./play
import ./progress { progress_of }
import ./rounds { drawings_for }
import ./titles { word }

const morph_ms = 900.0

pub view Picture() {
  live ends = drawings_for(play.game.puzzle)
  live stages = Morph(@ends.0, @ends.1)
  live progress = progress_of(play.game)
  var shown = @progress

  task follow_the_letters {
    restart on @progress

    from = @shown
    began = await Window.next_frame()
    while @shown != @progress {
      now = await Window.next_frame()
      amount = min(1.0, (now - began) / morph_ms)
      @shown = mix(from, @progress, amount * amount * (3.0 - 2.0 * amount))
    }
  }

  <svg
    class="picture"
    class.done={play.is_over}
    viewBox="-30 -30 260 260"
    role="img"
    aria-label={description(@progress)}
  >
    <g class="rays">
      for ray in 0..20 {
        <line x1="100" y1="-19" x2="100" y2="-27" transform="rotate({ray * 18} 100 100)"/>
      }
    </g>
    <circle class="plate" cx="100" cy="100" r="111"/>
    <Stage stages={@stages} progress={@shown}/>
  </svg>
}

pub view Stage(stages: Morph, progress: F64) {
  <g class="stage" stroke-linejoin="round" stroke-linecap="round">
    for i, paint in stages.at(progress) key i {
      <path
        d={paint.path}
        fill="rgb({paint.red} {paint.green} {paint.blue})"
        stroke="rgb({paint.red} {paint.green} {paint.blue})"
        stroke-width={paint.width}
      />
    }
  </g>
}

fn description(progress: F64) -> Text {
  (start, target) = (word(play.game.puzzle.start), word(play.game.puzzle.target))
  if progress < 0.0 { return "Picture: {start}, wilting" }
  if progress == 0.0 { return "Picture: {start}" }
  if progress == 1.0 { return "Picture: {target}" }
  "Picture: {(progress * 100.0).to_fixed(0)}% of the way from {start} to {target}"
}
