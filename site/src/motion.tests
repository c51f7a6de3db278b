test "the motor never runs backward, and the game's step is always the nearest" (frames: List<u8>) {
  var motion = Motion {}, step = 0.0, drawn = 0.0
  for frame in frames {
    if motion.drive(F64(frame) / 1000.0, 0.8) { step += 1.0 }
    expect motion.offset().abs() <= 0.500001 and step + motion.offset() >= drawn - 0.000001
    drawn = step + motion.offset()
  }
}

test "after a jump, the wheels glide from where they were and come to rest exactly" {
  jump = each(-7, -1, 0, 1, 14)
  var motion = Motion { phase: 0.4 }
  before = motion.offset()
  motion.glide(jump)
  expect (F64(jump) + motion.offset() - before).abs() < 0.000001
  for _ in 0..150 { motion.settle(0.016, 15) }
  expect motion.is_settled() and motion.offset() == 0.0
}

test "the motor waits for a long rewind, and a press cuts that short" {
  var motion = Motion {}
  motion.glide(-14)
  for _ in 0..50 { expect not motion.drive(0.1, 0.8) }
  motion.trade(Pair { left: 0, right: 3 })
  expect motion.offset() == 0.0
}
