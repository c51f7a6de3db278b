import ../drawing { Drawing, dot, line, oval, shape }

// These two have the same parts in the same order and in like colors, so that every stage between
// them is a face with icing on it. A part that only one needs has no size in the other.
pub const worried_face: Drawing = [
  // The head, and the pleats that it will have.
  dot(0xF0A028, 100, 108, 72),
  dot(0xFFC53D, 97, 104, 67),
  line(0xF0A028, 0.0, "M52 128 L62 150"),
  line(0xF0A028, 0.0, "M146 128 L136 150"),
  // Gritted teeth.
  line(0x6A3A14, 26.0, "M72 142 Q100 130 128 142"),
  line(0xFFFFFF, 18.0, "M72 142 Q100 130 128 142"),
  line(0x6A3A14, 2.5, "M64 145 L76 134 86 143 95 130 105 142 115 132 124 146 136 140"),
  // The icing and the sprinkles start on the brow.
  line(0xEE6FA0, 0.0, "M58 54 Q100 46 142 54"),
  line(0xF794BA, 0.0, "M72 44 Q100 36 128 44"),
  dot(0xFFBFD7, 100, 36, 0),
  line(0xFFFFFF, 0.0, "M68 52 L70 53"),
  line(0xFFE680, 0.0, "M118 42 L120 41"),
  // Screwed-up eyes, sweat and frayed nerves.
  line(0x6A3A14, 7.0, "M62 82 L84 96 62 106"),
  line(0x6A3A14, 7.0, "M138 82 L116 96 138 106"),
  shape(0x459AE8, "M158 42 C184 76 172 88 160 88 C146 88 138 74 158 42"),
  line(0x3F9D56, 0.0, "M100 20 L101 18"),
  line(0xE8493F, 4.0, "M62 28 L74 12 84 26 98 8 108 25 122 10 132 27"),
]

pub const cupcake: Drawing = [
  // The paper case and its pleats.
  shape(0xF0A028, "M46 112 L154 112 138 182 62 182", rounding: 6.0),
  shape(0xFFC53D, "M46 112 L146 112 132 180 62 180", rounding: 6.0),
  line(0xF0A028, 3.5, "M60 130 L70 176"),
  line(0xF0A028, 3.5, "M136 130 L127 176"),
  // A smile.
  line(0x6A3A14, 5.0, "M88 159 Q99 171 110 159"),
  line(0xFFFFFF, 0.0, "M88 159 Q99 171 110 159"),
  line(0x6A3A14, 0.0, "M88 159 Q99 171 110 159"),
  // Three swirls of icing, and sprinkles.
  line(0xEE6FA0, 34.0, "M54 106 Q100 120 146 104"),
  line(0xF794BA, 32.0, "M68 84 Q102 94 132 78"),
  shape(0xFFBFD7, "M70 68 C68 48 94 48 104 36 C132 44 138 62 124 69 Q94 84 70 68"),
  line(0xFFFFFF, 5.0, "M64 109 L72 114"),
  line(0xFFE680, 5.0, "M112 92 L121 87"),
  // Happy eyes, one more sprinkle and a cherry.
  line(0x6A3A14, 5.0, "M76 148 Q83 138 90 148"),
  line(0x6A3A14, 5.0, "M122 148 Q115 138 108 148"),
  line(0x7CC4FF, 5.0, "M134 106 L141 111"),
  line(0x3F9D56, 3.0, "M103 25 Q104 10 118 6"),
  dot(0xD62F3F, 102, 34, 14),
]

pub const teardrop: Drawing = [
  shape(0x2F86DD, "M100 12 C116 56 160 86 160 128 C160 204 40 204 40 128 C40 86 84 56 100 12"),
  shape(0x5AAEF2, "M100 12 C112 56 149 88 149 124 C149 190 40 194 40 128 C40 86 84 56 100 12"),
  line(0xE3F3FF, 9.0, "M58 126 Q58 104 72 86"),
  dot(0xE3F3FF, 63, 146, 5),
]

pub const shark: Drawing = [
  // The back fin, the tail, the body and the belly.
  shape(0x4A6C8F, "M82 76 Q96 40 124 32 Q116 58 126 84", rounding: 3.0),
  shape(
    0x4A6C8F,
    "M156 100 Q170 70 194 60 Q182 86 180 106 Q182 122 192 140 Q168 132 156 112",
    rounding: 3.0,
  ),
  shape(0x6389AD, "M6 96 C44 58 116 62 168 102 L168 112 C120 150 40 152 6 96", rounding: 3.0),
  shape(0xFFFFFF, "M7 100 C50 98 100 124 164 115 C116 152 40 152 7 100"),
  shape(0x4A6C8F, "M90 122 Q98 154 126 166 Q116 142 118 122", rounding: 3.0),
  // The jaws, the gills and the eye.
  shape(0x8A2432, "M22 112 Q50 116 76 110 Q64 138 38 128"),
  shape(0xFFFFFF, "M24 110 L32 121 37 114 43 123 48 114 54 123 59 114 65 120 72 109"),
  line(0x3A566F, 3.0, "M84 88 Q90 98 86 108"),
  line(0x3A566F, 3.0, "M95 89 Q101 99 97 109"),
  dot(0xFFFFFF, 48, 91, 7),
  dot(0x1B2630, 47, 92, 4),
  line(0x3A566F, 4.0, "M38 88 L58 81"),
]
