import ../drawing { Drawing, dot, line, oval, shape }

pub const lemon: Drawing = [
  // The fruit, with its lit side on top of its shaded one.
  shape(
    0xF2B90F,
    "M20 132 Q14 120 26 110 C28 58 100 30 156 64 Q184 58 178 88 C184 150 104 184 44 142 Q26 144 20 132",
  ),
  shape(
    0xFFDB3D,
    "M20 130 Q15 119 26 110 C28 58 100 30 156 64 Q180 59 177 78 C160 134 96 160 42 132 Q28 136 20 130",
  ),
  line(0xFFF4B3, 7.0, "M48 98 Q58 72 88 65"),
  dot(0xE5A90A, 132, 112, 2),
  dot(0xE5A90A, 146, 98, 2),
  dot(0xE5A90A, 114, 124, 2),
  dot(0xE5A90A, 126, 96, 2),
  // The leaf.
  shape(0x3F9D56, "M168 62 C170 30 140 12 108 20 C114 48 140 64 168 62"),
  line(0x1F6B45, 3.0, "M171 65 Q150 40 124 29"),
]

pub const melon: Drawing = [
  // A whole melon, with its stripes and stalk.
  dot(0x62B866, 92, 94, 72),
  shape(0x1F6B45, "M88 23 C14 40 14 148 88 165 C30 138 30 50 88 23"),
  shape(0x1F6B45, "M91 23 C52 56 52 132 91 165 C70 126 70 62 91 23"),
  shape(0x1F6B45, "M93 23 C132 56 132 132 93 165 C114 126 114 62 93 23"),
  shape(0x1F6B45, "M96 23 C170 40 170 148 96 165 C154 138 154 50 96 23"),
  line(0x7A5A2B, 5.0, "M92 24 Q92 8 106 10"),
  // A slice, with its seeds.
  shape(0x2E8B4B, "M66 128 C70 212 190 204 192 118"),
  shape(0xE9F6D3, "M73 127 C78 202 182 195 185 118"),
  shape(0xF4675F, "M78 126 C84 195 176 188 180 118"),
  oval(0x4A2020, 102, 141, 3, 5),
  oval(0x4A2020, 120, 155, 3, 5),
  oval(0x4A2020, 142, 153, 3, 5),
  oval(0x4A2020, 158, 136, 3, 5),
  oval(0x4A2020, 130, 135, 3, 5),
]
