import ../drawing { Drawing, dot, line, ring, shape }

pub const lifebuoy: Drawing = [
  line(
    0xC99A55,
    5.0,
    "M48 48 C70 -2 130 -2 152 48 C202 70 202 130 152 152 C130 202 70 202 48 152 C-2 130 -2 70 48 48",
  ),
  ring(0xB9C6CC, 42.0, 100, 100, 54),
  ring(0xFFFFFF, 36.0, 100, 100, 54),
  // The four red bands.
  shape(0xE8493F, "M129 31 Q158 42 169 71 L131 87 Q126 74 113 69", rounding: 2.0),
  shape(0xE8493F, "M71 31 Q42 42 31 71 L69 87 Q74 74 87 69", rounding: 2.0),
  shape(0xE8493F, "M71 169 Q42 158 31 129 L69 113 Q74 126 87 131", rounding: 2.0),
  shape(0xE8493F, "M129 169 Q158 158 169 129 L131 113 Q126 126 113 131", rounding: 2.0),
]

pub const padlock: Drawing = [
  line(0x8797A3, 19.0, "M66 96 L66 62 C66 14 134 14 134 62 L134 96"),
  shape(0xDB9A12, "M52 98 L148 98 148 166 52 166", rounding: 26.0),
  shape(0xF9C73A, "M52 98 L138 98 138 158 52 158", rounding: 26.0),
  line(0xD5DEE4, 5.0, "M64 66 Q64 36 88 28"),
  line(0xFFEDAE, 6.0, "M54 102 L54 134"),
  // The keyhole.
  shape(0x4A3410, "M100 120 L108 152 92 152", rounding: 4.0),
  dot(0x4A3410, 100, 120, 12),
]

pub const raptor: Drawing = [
  // The far leg, the body and the belly.
  line(0x357A4A, 9.0, "M100 116 L80 140 90 158 82 176 68 177"),
  shape(
    0x58A85C,
    "M22 52 Q24 42 56 34 C82 30 82 54 86 72 C104 76 124 80 140 88 Q172 94 196 66 C192 108 156 122 128 128 C84 140 60 116 58 74 L30 76 26 70 52 60 24 60",
    rounding: 4.0,
  ),
  line(0xCDE59A, 8.0, "M63 82 C68 112 82 124 100 126"),
  // The near leg, and an arm.
  shape(0x469452, "M106 106 C116 90 142 100 136 122 Q130 138 112 146 Q98 124 106 106"),
  line(0x469452, 10.0, "M114 140 L132 156 124 178 106 179"),
  line(0x357A4A, 6.0, "M80 98 L66 114 50 108 46 116"),
  // The stripes, the teeth and the eye.
  shape(0xF08A3C, "M90 72 L92 88 102 76 108 91 116 79 124 93 130 83", rounding: 2.0),
  shape(0xF08A3C, "M144 88 L152 102 157 88 168 98 170 84", rounding: 2.0),
  shape(0xFFFFFF, "M25 60 L29 68 33 61 37 67 41 61 45 65 48 60"),
  dot(0xFFD83D, 60, 47, 6),
  dot(0x20372C, 59, 47, 3),
]

pub const parrot: Drawing = [
  // The perch, the body and the tail.
  line(0x8A5A2B, 8.0, "M36 154 L160 146"),
  shape(0xE8493F, "M58 42 C60 10 110 8 114 48 C136 74 140 112 128 146 C84 146 60 116 66 72"),
  shape(0x2B74C9, "M108 138 L128 130 150 186 Q126 178 108 138", rounding: 3.0),
  // The wing, in three bands.
  shape(0x2B74C9, "M92 82 C96 56 128 58 136 92 Q146 122 146 152 C112 138 88 114 92 82"),
  shape(
    0xFFD83D,
    "M92 82 C96 56 128 58 136 92 L140 108 Q130 120 124 108 Q116 122 108 110 Q94 112 92 82",
  ),
  shape(0xC9302F, "M92 82 C96 56 126 58 134 86 Q126 98 120 88 Q112 100 105 89 Q96 96 92 82"),
  line(0x55606A, 6.0, "M98 138 L92 148 92 156"),
  // The face, the beak and the eye.
  dot(0xFFF4E4, 75, 45, 15),
  shape(0x39424A, "M62 36 C36 34 32 64 48 78 Q48 64 54 62 Q56 72 68 68 Q70 50 62 36"),
  dot(0xFFD83D, 78, 42, 6),
  dot(0x20372C, 78, 42, 4),
]
