import ../drawing { Drawing, dot, line, oval, shape }

pub const lemon: Drawing = [
  // The fruit, with its lit side on top of its shaded one.
  shape(
    0xF2B90F,
    "M20 132 Q14 120 26 110 C28 58 100 30 156 64 Q184 58 178 88 C184 150 104 184 44 142 Q26 144 20 132",
  ),
  shape(
    0xFFDB3D,
    "M20 130 Q15 119 26 110 C28 58 100 30 156 64 Q180 59 177 78 C160 134 96 160 42 132 Q28 136 20 130",
  ),
  line(0xFFF4B3, 7.0, "M48 98 Q58 72 88 65"),
  dot(0xE5A90A, 132, 112, 2),
  dot(0xE5A90A, 146, 98, 2),
  dot(0xE5A90A, 114, 124, 2),
  dot(0xE5A90A, 126, 96, 2),
  // The leaf.
  shape(0x3F9D56, "M168 62 C170 30 140 12 108 20 C114 48 140 64 168 62"),
  line(0x1F6B45, 3.0, "M171 65 Q150 40 124 29"),
]

pub const melon: Drawing = [
  // A whole melon, with its stripes and stalk.
  dot(0x62B866, 92, 94, 72),
  shape(0x1F6B45, "M88 23 C14 40 14 148 88 165 C30 138 30 50 88 23"),
  shape(0x1F6B45, "M91 23 C52 56 52 132 91 165 C70 126 70 62 91 23"),
  shape(0x1F6B45, "M93 23 C132 56 132 132 93 165 C114 126 114 62 93 23"),
  shape(0x1F6B45, "M96 23 C170 40 170 148 96 165 C154 138 154 50 96 23"),
  line(0x7A5A2B, 5.0, "M92 24 Q92 8 106 10"),
  // A slice, with its seeds.
  shape(0x2E8B4B, "M66 128 C70 212 190 204 192 118"),
  shape(0xE9F6D3, "M73 127 C78 202 182 195 185 118"),
  shape(0xF4675F, "M78 126 C84 195 176 188 180 118"),
  oval(0x4A2020, 102, 141, 3, 5),
  oval(0x4A2020, 120, 155, 3, 5),
  oval(0x4A2020, 142, 153, 3, 5),
  oval(0x4A2020, 158, 136, 3, 5),
  oval(0x4A2020, 130, 135, 3, 5),
]

pub const bread: Drawing = [
  // The loaf, and the cuts in its top.
  shape(0xB8702E, "M60 158 L60 90 174 84 174 138 104 162", rounding: 8.0),
  shape(0xD58C3F, "M54 60 L134 42 C184 34 196 76 178 90 L108 110"),
  line(0xF6D9A0, 6.0, "M98 58 Q118 60 128 74"),
  line(0xF6D9A0, 6.0, "M120 53 Q140 55 149 69"),
  line(0xF6D9A0, 6.0, "M142 49 Q160 50 168 63"),
  // The cut end.
  shape(
    0x9A5522,
    "M28 106 C2 84 26 58 66 58 C108 58 132 88 106 110 L106 164 28 158",
    rounding: 6.0,
  ),
  shape(0xFCEBC3, "M35 103 C12 85 32 65 66 65 C102 65 122 88 99 107 L99 156 35 152", rounding: 4.0),
  oval(0xE6C88D, 52, 90, 5, 3),
  oval(0xE6C88D, 82, 106, 3, 4),
  oval(0xE6C88D, 54, 128, 3, 3),
  oval(0xE6C88D, 78, 140, 5, 3),
]

pub const beard: Drawing = [
  // The ears, the head and the hair.
  oval(0xE8A87C, 100, 74, 56, 13),
  oval(0xF6C39B, 100, 68, 45, 52),
  shape(0x9A5522, "M54 66 C42 20 80 0 116 8 C146 10 156 38 146 66 L138 40 Q100 46 66 34"),
  // The beard, the mouth and the moustache.
  shape(
    0xB8632A,
    "M54 72 Q62 100 100 96 Q138 100 146 72 C164 104 160 134 146 156 L142 146 Q138 172 120 184 L118 174 Q112 190 100 196 Q88 190 82 174 L80 184 Q62 172 58 146 L54 156 C40 134 36 104 54 72",
  ),
  oval(0x5A2416, 100, 116, 12, 9),
  shape(
    0x8A451B,
    "M100 96 C120 84 130 112 148 100 C144 124 112 122 100 109 C88 122 56 124 52 100 C70 112 80 84 100 96",
  ),
  line(0x9A5522, 3.0, "M84 138 Q84 152 90 162"),
  line(0x9A5522, 3.0, "M116 138 Q116 152 110 162"),
  // The nose and the eyes.
  oval(0xE8967A, 100, 86, 10, 11),
  dot(0x20372C, 81, 67, 5),
  dot(0x20372C, 119, 67, 5),
]

pub const earth: Drawing = [
  dot(0x2B74C9, 100, 100, 82),
  dot(0x459AE8, 95, 96, 75),
  // The Americas, Europe and Africa.
  shape(
    0x62B866,
    "M32 60 Q46 34 74 26 L88 38 76 48 86 56 68 72 66 84 54 80 56 96 68 106 48 98 36 78",
    rounding: 5.0,
  ),
  shape(
    0x62B866,
    "M66 106 L82 106 102 122 94 142 80 154 76 172 68 160 68 136 58 120",
    rounding: 6.0,
  ),
  shape(
    0x62B866,
    "M122 62 L124 50 134 46 128 32 136 30 Q160 42 172 68 L156 66 142 58",
    rounding: 5.0,
  ),
  shape(
    0x8CC85E,
    "M126 76 L144 74 166 82 178 100 Q178 128 152 150 L146 130 142 110 122 106 116 92",
    rounding: 5.0,
  ),
  // The ice, and a cloud.
  shape(0xFFFFFF, "M90 22 Q104 19 118 23 L106 36", rounding: 5.0),
  line(0xFFFFFF, 7.0, "M108 156 L130 156"),
]

pub const heart: Drawing = [
  shape(
    0xCE2F45,
    "M100 60 C118 14 184 26 182 80 C180 124 128 152 100 182 C72 152 20 124 18 80 C16 26 82 14 100 60",
    rounding: 4.0,
  ),
  shape(
    0xF0505C,
    "M100 60 C118 16 174 28 170 76 C166 116 122 144 94 172 C68 148 20 122 18 80 C16 26 82 14 100 60",
  ),
  line(0xFFC4C4, 9.0, "M36 76 Q36 52 58 48"),
  dot(0xFFC4C4, 41, 95, 5),
]

pub const ocean: Drawing = [
  dot(0xFFD83D, 156, 54, 20),
  // A breaking wave, with its foam.
  shape(
    0x2B74C9,
    "M10 138 C30 110 30 42 88 40 C118 40 132 60 128 78 C108 60 86 82 98 106 C114 136 160 130 192 122 C170 212 36 212 10 138",
  ),
  line(0x7CC0F4, 5.0, "M44 122 C52 98 54 72 76 62"),
  line(0xFFFFFF, 11.0, "M56 54 C84 26 136 40 128 78"),
  dot(0x7CC0F4, 138, 94, 5),
  dot(0x7CC0F4, 122, 98, 3),
  // The swell in front of it.
  shape(
    0x459AE8,
    "M16 150 Q40 160 58 140 Q80 162 102 142 Q124 162 146 142 Q164 158 184 146 C152 208 50 208 16 150",
  ),
  line(0xD5ECFD, 4.0, "M62 170 Q82 182 100 168 Q118 182 138 170"),
]

pub const canoe: Drawing = [
  oval(0x9BD0F5, 100, 144, 92, 26),
  // The inside, the hull and its trim.
  oval(0x7A4520, 100, 104, 76, 14),
  shape(
    0xD8473C,
    "M20 80 C40 118 160 118 180 80 C202 100 192 146 154 146 L46 146 C8 146 -2 100 20 80",
  ),
  line(0xF0C27B, 6.0, "M20 80 C40 118 160 118 180 80"),
  line(0xFFF4D6, 3.0, "M36 122 L44 131 52 123 60 133 68 125 76 134"),
  // The paddle, and a ripple.
  line(0xB8793A, 6.0, "M78 36 L122 128"),
  line(0xB8793A, 7.0, "M70 39 L86 32"),
  shape(
    0xE2A860,
    "M116 116 C134 122 144 146 146 160 L128 168 C118 156 108 132 116 116",
    rounding: 3.0,
  ),
  line(0xFFFFFF, 4.0, "M52 156 Q76 162 100 158"),
]
