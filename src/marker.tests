// The first bytes of a marker, and perhaps the byte that escapes them.
data Scrap { size: Length, has_zero: Bool }
type Length = Int where 0 <= it <= 16

test "any bytes come back, and are stored with no more of a marker than its stem" (
  scraps: List<Scrap>,
) {
  plain = scraps.flat_map(scrap => bytes[..scrap.size] + List.filled(Int(scrap.has_zero), u8(0)))
  stored = escaped(plain)
  expect unescaped(stored) == plain
  expect not stored.contains(bytes[..6]) and not stored.ends_with(stem)
}

expect bytes.all(byte => byte >= 0x80 and bytes.count(other => other == byte) == 1)
