// For tests: the characters that can't be seen.

// The control characters that aren't spaces, and then Unicode's Default_Ignorable_Code_Point
// property. They're written out so as not to share the code's tables.
pub const invisible_ranges: List<(u32, u32)> = [
  (0x0, 0x8),
  (0xe, 0x1f),
  (0x7f, 0x84),
  (0x86, 0x9f),
  (0xad, 0xad),
  (0x34f, 0x34f),
  (0x61c, 0x61c),
  (0x115f, 0x1160),
  (0x17b4, 0x17b5),
  (0x180b, 0x180f),
  (0x200b, 0x200f),
  (0x202a, 0x202e),
  (0x2060, 0x206f),
  (0x3164, 0x3164),
  (0xfe00, 0xfe0f),
  (0xfeff, 0xfeff),
  (0xffa0, 0xffa0),
  (0xfff0, 0xfff8),
  (0x1bca0, 0x1bca3),
  (0x1d173, 0x1d17a),
  (0xe0000, 0xe0fff),
]

// Unicode's White_Space property, but for the line feed and the carriage return.
pub const space_ranges: List<(u32, u32)> = [
  (0x20, 0x20),
  (0x9, 0x9),
  (0xb, 0xc),
  (0x85, 0x85),
  (0xa0, 0xa0),
  (0x1680, 0x1680),
  (0x2000, 0x200a),
  (0x2028, 0x2029),
  (0x202f, 0x202f),
  (0x205f, 0x205f),
  (0x3000, 0x3000),
]

pub fn chars_in(ranges: [(u32, u32)]) -> List<Char> {
  var chars = List<Char>()
  for (first, last) in ranges {
    for code in first..=last { chars.push(Char.of(code) else panic("it's no surrogate")) }
  }

  chars
}

pub fn char_at(ranges: [(u32, u32)], range: u8, offset: u16) -> Char {
  (first, last) = ranges[Int(range) % ranges.size]
  Char.of(first + offset % (last - first + 1)) else panic("it's no surrogate")
}
