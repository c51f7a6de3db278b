// The word as it would read at the marks, with the target under it.
import ./geometry { Point }
import ./play
import ./titles { word }

const spacing = 56.0
const gap_between_wheels = 18.0

pub view WordRow() {
  live left_size = play.game.puzzle.wheels.left
  live size = play.game.letters.size
  live width = max(400.0, F64(@size) * spacing + gap_between_wheels + 12.0)

  <svg
    class="word"
    viewBox="{-@width / 2.0} -74 {@width} 146"
    role="img"
    aria-label="The word is {word(play.game.letters)}, and the target is {word(play.game.puzzle.target)}"
  >
    <Tray first={0} last={@left_size - 1} class="lemon"/>
    <Tray first={@left_size} last={@size - 1} class="melon"/>
    if play.game.can_swap() { <Bridge/> }
    for place, letter in play.game.puzzle.target key place {
      <text class="goal" class.met={play.game.is_right(place)} x={slot(place).x} y="64">
        "{Char(letter)}"
      </text>
    }
    for place, letter in play.game.letters key place {
      <g
        class="tile"
        class.right={play.game.is_right(place)}
        class.hinted={play.game.hinted_pair()?.has(place) else false}
        class.meeting={play.game.meeting().has(place) and play.game.can_swap()}
        transform="translate({tile_center(place).svg()})"
      >
        <rect class="face" x="-24" y="-26" width="48" height="52" rx="11"/>
        <text font-size="32" dy="0.35em">"{Char(letter)}"</text>
      </g>
    }
  </svg>
}

fn slot(place: Int) -> Point {
  wheels = play.game.puzzle.wheels
  side = if place < wheels.left { -0.5 } else { 0.5 }
  from_middle = F64(place) - F64(wheels.size() - 1) / 2.0
  Point { x: from_middle * spacing + side * gap_between_wheels, y: 0.0 }
}

fn tile_center(place: Int) -> Point {
  (from, amount) = play.motion.arrival(place) else return slot(place)
  slot(from).arc_toward(slot(place), amount, 36.0)
}

// The letters of one wheel, on a background of its color.
view Tray(first: Int, last: Int, ...rect) {
  <rect
    x={slot(first).x - 33.0}
    y="-35"
    width={F64(last - first) * spacing + 66.0}
    height="70"
    rx="18"
    ...
  />
}

// Joins the two letters that a press would swap.
view Bridge() {
  pair = play.game.meeting()

  <path
    class="bridge"
    d="M{slot(pair.left).x} -28V-42q0 -16 16 -16H{slot(pair.right).x - 16.0}q16 0 16 16V-28"
  />
}
