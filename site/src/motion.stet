// The game moves in whole steps. This is the smooth movement that's drawn between them.
import math { tau }
import ./wheels { Pair }

const flight_seconds = 0.35

// In steps a second.
const fastest_spin = 9.0

// Two letters on their way to each other's places, with `amount` going from 0 to 1.
pub data Flight { pair: Pair, amount: F64 = 0.0 }

pub data Motion {
  // How far the motor is past the game's step, from -0.5 to 0.5. The step changes halfway between
  // two meetings, so that a press always takes the nearer pair.
  phase: F64 = 0.0,
  // How many steps the drawing is still off by, after the game has jumped.
  slack: F64 = 0.0,
  // How many seconds the motor waits before it starts.
  delay: F64 = 0.0,
  flight: Flight? = none,
}

// How many steps past the game's step the wheels are drawn.
pub fn Motion.offset(self) -> F64 { linger(linger(@phase)) + @slack }

// Slows the wheels as two letters meet, and hurries them in between.
fn linger(phase: F64) -> F64 { phase - (phase * tau).sin() / tau }

// Runs the motor for less than a step, and returns true if it's time for the game's next one.
pub fn Motion.drive(edit self, seconds: F64, seconds_a_step: F64) -> Bool {
  if @is_catching_up() { return false }
  waited = min(@delay, seconds)
  @delay -= waited
  @phase += (seconds - waited) / seconds_a_step
  if @phase < 0.5 { return false }
  @phase -= 1.0
  true
}

// Keeps the wheels where they're drawn when the game jumps, so that they can glide after it.
pub fn Motion.glide(edit self, steps_jumped: Int) {
  @slack = @offset() - F64(steps_jumped)
  @phase = 0.0
  @delay = 0.6
}

pub fn Motion.settle(edit self, seconds: F64, steps_per_lap: Int) {
  // A whole lap looks like none, so moves that come quickly needn't queue up laps of spinning.
  @slack %= F64(steps_per_lap)
  speed = (@slack.abs() * 9.0).clamp(0.4, fastest_spin)
  @slack -= @slack.clamp(-speed * seconds, speed * seconds)

  flight = @flight else return
  amount = flight.amount + seconds / flight_seconds
  @flight = if amount < 1.0 { Flight { ..flight, amount } } else { none }
}

// Whether the wheels are drawn nearer to some other step than to the game's.
pub fn Motion.is_catching_up(self) -> Bool { @slack.abs() > 0.5 }

// A quick press can come before the wheels have caught up, so this brings its pair together.
pub fn Motion.trade(edit self, pair: Pair) {
  if @is_catching_up() { @slack = 0.0 }
  @flight = Flight { pair }
}

pub fn Motion.is_settled(self) -> Bool { @slack == 0.0 and @flight is none }

// If the letter in this place is in the air, the place that it left and how far it has come.
pub fn Motion.arrival(self, place: Int) -> (Int, F64)? {
  Flight { pair, amount } = try @flight
  if pair.has(place) { (pair.left + pair.right - place, amount) } else { none }
}
