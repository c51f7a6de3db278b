import ../drawing { Drawing, dot, line, oval, shape }

pub const plaster: Drawing = [
  line(0xCF8F5A, 64.0, "M50 142 L150 64"),
  line(0xEDB683, 60.0, "M49 138 L149 60"),
  shape(0xFCEBD3, "M69 95 L102 69 129 103 96 129", rounding: 8.0),
  // The air holes.
  dot(0xC07C48, 44, 128, 3),
  dot(0xC07C48, 58, 146, 3),
  dot(0xC07C48, 38, 147, 3),
  dot(0xC07C48, 140, 53, 3),
  dot(0xC07C48, 154, 71, 3),
  dot(0xC07C48, 160, 52, 3),
]

pub const stapler: Drawing = [
  // The base, the magazine and the lid.
  line(0x39424A, 18.0, "M26 146 L174 146"),
  shape(0xA9B6BF, "M34 82 L164 112 160 128 30 100", rounding: 3.0),
  shape(
    0xE8493F,
    "M22 76 C22 54 40 46 62 52 C104 62 150 80 170 94 Q180 102 174 114",
    rounding: 6.0,
  ),
  line(0xC8D2D8, 5.0, "M30 135 L58 135"),
  line(0x6B7882, 3.0, "M48 96 L104 109"),
  line(0xFFB3A8, 5.0, "M40 62 Q50 56 88 68"),
  // The hinge.
  shape(0x55606A, "M138 137 L148 108 Q162 98 174 110 L178 137", rounding: 3.0),
  dot(0xD5DEE4, 160, 118, 7),
  dot(0x39424A, 160, 118, 2),
]

pub const jolly_roger: Drawing = [
  line(0x8A5A2B, 7.0, "M32 30 L32 176"),
  shape(0x262C33, "M36 38 C86 16 130 60 182 38 L182 146 C130 168 86 124 36 146"),
  // The crossbones.
  line(0xE9E2CF, 8.0, "M74 104 L142 136"),
  line(0xE9E2CF, 8.0, "M74 126 L144 110"),
  // The skull, and its scarf.
  shape(
    0xFFFAEB,
    "M94 100 C70 88 80 52 108 52 C136 52 146 88 122 100 L121 109 95 109",
    rounding: 3.0,
  ),
  shape(0xE8493F, "M80 72 C84 42 130 42 136 68 L152 62 148 80 136 72", rounding: 2.0),
  dot(0x262C33, 97, 83, 7),
  dot(0x262C33, 119, 83, 7),
  shape(0x262C33, "M108 91 L112 98 104 98", rounding: 2.0),
]

pub const party: Drawing = [
  line(0x8797A3, 2.0, "M40 96 C30 120 50 130 38 156"),
  line(0x8797A3, 2.0, "M160 88 C172 112 152 126 166 150"),
  // The hat.
  shape(0x8A5BD6, "M100 44 L146 166 Q100 188 54 166", rounding: 3.0),
  shape(0xFFD83D, "M85 82 L111 70 117 86 77 104"),
  shape(0x4FD0C0, "M68 126 L122 100 128 116 60 148"),
  line(0xF77FB0, 12.0, "M54 166 Q100 188 146 166"),
  dot(0xF77FB0, 100, 38, 12),
  // The balloons, and some confetti.
  oval(0xE8493F, 40, 70, 23, 28),
  oval(0x459AE8, 160, 62, 23, 28),
  line(0xF2B90F, 5.0, "M66 22 L72 30"),
  line(0x3F9D56, 5.0, "M132 16 L126 24"),
]

pub const present: Drawing = [
  // The box and its lid.
  shape(0xD63C48, "M44 96 L156 96 156 172 44 172", rounding: 6.0),
  shape(0xF0505C, "M34 72 L166 72 166 98 34 98", rounding: 6.0),
  // The ribbon and its bow.
  shape(0xFFD83D, "M88 69 L112 69 112 175 88 175"),
  line(0xF2B90F, 10.0, "M100 64 C84 14 44 26 58 52 Q68 66 100 64"),
  line(0xF2B90F, 10.0, "M100 64 C116 14 156 26 142 52 Q132 66 100 64"),
  dot(0xFFD83D, 100, 61, 12),
  // The spots on the paper.
  dot(0xFFC4C4, 62, 122, 5),
  dot(0xFFC4C4, 70, 154, 5),
  dot(0xFFC4C4, 130, 124, 5),
  dot(0xFFC4C4, 140, 154, 5),
]

pub const serpent: Drawing = [
  // The coils, the tail and the neck.
  line(0x2E8B4B, 30.0, "M48 158 Q96 176 146 158"),
  line(0x43A559, 28.0, "M62 134 Q98 148 132 134"),
  line(0x2E8B4B, 11.0, "M146 166 Q182 162 180 126"),
  line(0x62C06A, 25.0, "M92 122 C50 92 138 92 126 54 Q118 32 90 40"),
  line(0xFFD83D, 4.0, "M50 160 L62 170 74 164 86 174 98 166 110 174 122 164 134 169 144 159"),
  // The tongue, the head and the eye.
  line(0xE8493F, 3.0, "M58 52 L40 56 30 50 40 56 34 66"),
  oval(0x62C06A, 80, 44, 28, 20),
  line(0x1F6B45, 2.5, "M55 51 Q70 58 86 52"),
  dot(0xFFF4B3, 80, 36, 8),
  oval(0x20372C, 79, 36, 2, 6),
]

pub const terrain: Drawing = [
  // Two peaks, with snow on them.
  shape(0x8FA3BA, "M84 150 L140 62 190 150", rounding: 4.0),
  shape(0x62789A, "M12 148 L78 32 148 150", rounding: 4.0),
  shape(0xFFFFFF, "M78 32 L102 73 88 66 78 80 68 66 55 72", rounding: 4.0),
  shape(0xFFFFFF, "M140 62 L156 90 146 86 138 96 133 86 123 89", rounding: 4.0),
  // The foothills, a river and two pines.
  shape(0x62B866, "M10 148 C50 112 84 140 108 140 Q154 120 192 148 C150 196 50 196 10 148"),
  line(0x7CC0F4, 7.0, "M108 143 C76 154 130 162 98 180"),
  shape(0x1F6B45, "M50 116 L64 154 36 154", rounding: 3.0),
  shape(0x1F6B45, "M150 124 L162 158 138 158", rounding: 3.0),
]

pub const trainer: Drawing = [
  // The tongue, the upper, the heel and the toe.
  line(0x1E4F94, 18.0, "M40 78 L72 92 86 62"),
  shape(
    0x2F7FDB,
    "M20 134 Q14 96 28 64 C42 88 68 90 84 66 C106 92 134 102 164 108 Q190 114 186 136",
    rounding: 4.0,
  ),
  shape(0xF08A3C, "M18 134 Q15 110 19 94 Q48 104 52 134"),
  shape(0xF08A3C, "M148 136 Q148 116 164 106 Q192 112 188 136"),
  // The sole and the laces.
  line(0x39424A, 12.0, "M22 148 L150 150 Q174 150 184 143"),
  line(0xFFFFFF, 15.0, "M21 138 L150 141 Q172 141 185 135"),
  line(0xFFFFFF, 5.0, "M96 76 L84 92"),
  line(0xFFFFFF, 5.0, "M112 87 L101 103"),
  line(0xFFFFFF, 5.0, "M129 96 L120 111"),
]
