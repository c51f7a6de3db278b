// The two wheels, with the letters riding on them.
import ./gears { Gear, Gears }
import ./geometry { Point, origin }
import ./play
import ./titles { word }

live layout = Gears.of(play.game.puzzle.wheels)
live steps = F64(play.game.step) + play.motion.offset()

pub view Machine() {
  <svg
    class="machine"
    viewBox="0 0 {gears.width} {gears.height}"
    role="img"
    aria-label="Two wheels that spell {word(play.game.letters)}"
  >
    <Wheel gear={@layout.left}/>
    <Wheel gear={@layout.right}/>
    <Gate/>
    for place, letter in play.game.letters key place {
      <g
        class="tile"
        class.right={play.game.is_right(place)}
        class.hinted={play.game.hinted_pair()?.has(place) else false}
        transform="translate({tile_center(@layout, place, @steps).svg()})"
      >
        <circle class="edge" cy="3" r={@layout.tile_radius}/>
        <circle class="face" r={@layout.tile_radius}/>
        <text font-size={@layout.tile_radius * 1.25} dy="0.35em">"{Char(letter)}"</text>
        if not play.game.is_right(place) { <Wanted letter={play.game.puzzle.target[place]}/> }
      </g>
    }
  </svg>
}

fn tile_center(on: Gears, place: Int, at: F64) -> Point {
  socket = on.socket(place, at)
  (from, amount) = play.motion.arrival(place) else return socket
  on.socket(from, at).arc_toward(socket, amount, on.tile_radius)
}

// A tag on a tile, with the letter that belongs there.
view Wanted(letter: u8) {
  <g class="wanted" transform="translate({origin.around(@layout.tile_radius + 5.0, 0.14).svg()})">
    <circle r="13"/>
    <text dy="0.35em">"{Char(letter)}"</text>
  </g>
}

// Each wheel is cut like a slice of fruit, with a mark on its rind and another on the frame above.
view Wheel(gear: Gear) {
  live turns = gear.turns(@steps)
  live rind = gear.radius - gear.tooth_height() - 3.0
  live flesh = @rind - 20.0
  live segments = max(8, gear.letters * 3)

  <g
    class="wheel"
    class.lemon={gear.is_left}
    class.home={(@turns - @turns.round()).abs() < 0.01}
    transform="translate({gear.center.svg()})"
  >
    <path class="frame-mark" d="M-9 -14H9L0 0Z" transform="translate(0 {-gear.radius - 13.0})"/>
    <g class="turning" transform="rotate({(@turns * 360.0).to_fixed(1)})">
      <polygon class="rind" points={gear.corners()}/>
      <circle class="pith" r={@flesh + 6.0}/>
      <circle class="flesh" r={@flesh}/>
      for segment in 0..@segments {
        <g transform="rotate({(F64(segment) + 0.5) * 360.0 / F64(@segments)})">
          if gear.is_left {
            <line x2={@flesh + 1.0}/>
          } else {
            <ellipse class="seed" cx={@flesh * 0.3} rx="7" ry="3.5"/>
            <ellipse class="seed" cx={@flesh * 0.72} rx="8" ry="4"/>
          }
        </g>
      }
      <circle class="pith" r="9"/>
      <path
        class="wheel-mark"
        d={if gear.letters == 1 { "M-16 26H16L0 0Z" } else { "M-8 11H8L0 0Z" }}
        transform="translate(0 {-(@rind - 1.0)})"
      />
    </g>
  </g>
}

// The window over the point where the wheels touch.
view Gate() {
  left = @layout.socket(@layout.left.letters - 1, 0.0)
  right = @layout.socket(@layout.left.letters, 0.0)
  reach = @layout.tile_radius + 6.0

  <rect
    class="gate"
    class.shut={play.game.is_spelled() or play.game.is_out_of_laps()}
    x={left.x - reach}
    y={left.y - reach + 1.0}
    width={right.x - left.x + 2.0 * reach}
    height={2.0 * reach}
    rx={reach}
  />
}
