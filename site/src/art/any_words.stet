// Words that a player chooses have no drawings of their own, so they hatch an egg.
import ../drawing { Drawing, dot, line, oval, shape }

pub const egg: Drawing = [
  line(0xC99A55, 16.0, "M48 160 Q100 196 152 160"),
  shape(0xE3C39A, "M100 24 C138 24 160 84 160 118 C160 196 40 196 40 118 C40 84 62 24 100 24"),
  shape(0xF8E3C3, "M100 24 C132 26 150 82 150 114 C150 184 40 188 40 118 C40 84 62 24 100 24"),
  oval(0xD6AE7C, 120, 130, 6, 4),
  line(0xFFFAEE, 8.0, "M60 96 Q66 62 84 46"),
  dot(0xD6AE7C, 76, 134, 3),
  dot(0xD6AE7C, 126, 98, 3),
  dot(0xD6AE7C, 106, 70, 4),
]

pub const chick: Drawing = [
  line(0xF08A3C, 6.0, "M76 184 L92 183 94 156 118 156 120 183 104 184"),
  // The body, the head, the wing and a tuft.
  shape(0xFFCE2E, "M50 108 C70 70 130 104 170 88 C178 188 40 196 50 108"),
  dot(0xFFDB4D, 84, 70, 40),
  shape(0xF2B013, "M94 120 Q116 110 144 116 C136 154 94 152 94 120"),
  line(0xFFDB4D, 7.0, "M76 18 L86 34 94 18"),
  // The beak, a cheek and the eye.
  shape(0xF08A3C, "M48 64 L26 75 48 83", rounding: 4.0),
  dot(0xFFA98A, 84, 85, 8),
  dot(0x20372C, 69, 63, 6),
]
