// The bytes that announce a section. A sound file has them nowhere else, whatever its frames hold,
// so a reader can start anywhere and find the next section.
//
// They all have their top bit set, and the last byte of a block's size never does. So a marker that
// began in a block's bytes could take in at most 11 more: 4 of the checksum, and 7 of the next
// size. Its first 5, the stem, would be in the block's bytes, and those are escaped.

// No two are alike, so markers can't overlap. They aren't UTF-8, so no text has them.
pub const bytes: [u8; 16] = [
  0xf9, 0xc1, 0x9d, 0xe6, 0xb3, 0x8a, 0xd7, 0xac, 0xf5, 0x92, 0xcb, 0xbe, 0xe1, 0x87, 0xda, 0xa4,
]

const stem: List<u8> = copy bytes[..5]
const escaped_stem: List<u8> = stem + [0]

pub fn escaped(plain: [u8]) -> List<u8> { plain.replace(stem, escaped_stem) }

pub fn unescaped(take stored: List<u8>) -> List<u8> {
  if stored.contains(escaped_stem) { stored.replace(escaped_stem, stem) } else { stored }
}
