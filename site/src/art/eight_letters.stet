import ../drawing { Drawing, dot, line, oval, shape }

pub const worried_face: Drawing = [
  dot(0xF0A028, 100, 108, 72),
  dot(0xFFC53D, 97, 104, 67),
  // Gritted teeth.
  line(0x6A3A14, 26.0, "M72 142 Q100 130 128 142"),
  line(0xFFFFFF, 18.0, "M72 142 Q100 130 128 142"),
  line(0x6A3A14, 2.5, "M64 145 L76 134 86 143 95 130 105 142 115 132 124 146 136 140"),
  // Screwed-up eyes, sweat and frayed nerves.
  line(0x6A3A14, 7.0, "M62 82 L84 96 62 106"),
  line(0x6A3A14, 7.0, "M138 82 L116 96 138 106"),
  shape(0x459AE8, "M158 42 C184 76 172 88 160 88 C146 88 138 74 158 42"),
  line(0xE8493F, 4.0, "M62 28 L74 12 84 26 98 8 108 25 122 10 132 27"),
]

pub const cupcake: Drawing = [
  // The paper case.
  shape(0x4FB8B0, "M48 124 L152 124 136 182 64 182", rounding: 6.0),
  line(0x2F8F8A, 3.5, "M68 134 L78 178 88 134 100 178 112 134 122 178 132 134"),
  // Three swirls of icing.
  line(0xEE6FA0, 36.0, "M54 114 Q100 130 146 112"),
  line(0xF794BA, 34.0, "M68 90 Q102 100 132 84"),
  shape(0xFFBFD7, "M70 72 C68 52 94 52 104 40 C132 48 138 66 124 73 Q94 88 70 72"),
  // Sprinkles, and a cherry.
  line(0xFFFFFF, 5.0, "M64 118 L72 123"),
  line(0xFFE680, 5.0, "M118 98 L127 93"),
  line(0x3F9D56, 3.0, "M103 28 Q104 12 118 8"),
  dot(0xD62F3F, 102, 37, 14),
]

pub const teardrop: Drawing = [
  shape(0x2F86DD, "M100 12 C116 56 160 86 160 128 C160 204 40 204 40 128 C40 86 84 56 100 12"),
  shape(0x5AAEF2, "M100 12 C112 56 149 88 149 124 C149 190 40 194 40 128 C40 86 84 56 100 12"),
  line(0xE3F3FF, 9.0, "M58 126 Q58 104 72 86"),
  dot(0xE3F3FF, 63, 146, 5),
]

pub const shark: Drawing = [
  // The back fin, the tail, the body and the belly.
  shape(0x4A6C8F, "M82 76 Q96 40 124 32 Q116 58 126 84", rounding: 3.0),
  shape(
    0x4A6C8F,
    "M156 100 Q170 70 194 60 Q182 86 180 106 Q182 122 192 140 Q168 132 156 112",
    rounding: 3.0,
  ),
  shape(0x6389AD, "M6 96 C44 58 116 62 168 102 L168 112 C120 150 40 152 6 96", rounding: 3.0),
  shape(0xFFFFFF, "M7 100 C50 98 100 124 164 115 C116 152 40 152 7 100"),
  shape(0x4A6C8F, "M90 122 Q98 154 126 166 Q116 142 118 122", rounding: 3.0),
  // The jaws, the gills and the eye.
  shape(0x8A2432, "M22 112 Q50 116 76 110 Q64 138 38 128"),
  shape(0xFFFFFF, "M24 110 L32 121 37 114 43 123 48 114 54 123 59 114 65 120 72 109"),
  line(0x3A566F, 3.0, "M84 88 Q90 98 86 108"),
  line(0x3A566F, 3.0, "M95 89 Q101 99 97 109"),
  dot(0xFFFFFF, 48, 91, 7),
  dot(0x1B2630, 47, 92, 4),
  line(0x3A566F, 4.0, "M38 88 L58 81"),
]
