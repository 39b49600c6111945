// The codes that numbers are written in. Bits fill each byte from its lowest, and a field's lowest
// bit comes first.
//
//   fixed   A number in a given count of bits.
//   gamma   For n: as many 0s as n + 1 has bits below its highest, a 1, and then those bits.
//   signed  A Rice code of some order k. The numbers 0, -1, 1, -2… are folded to 0, 1, 2, 3…, and
//           what's above the lowest k bits is written as that many 0s and a 1. The k bits follow.
//           From 6 up, it's 6 0s and the gamma code of the rest, so that no code is very long.
import leb128
import cursor/low_bits
import ./meaning { fixed_at, gamma_at, gamma_end, signed_at, signed_end }

pub const escape = 6
pub const max_short = 4095

pub type Width = Int where 0 <= it <= 63

// The bits aren't ones that the packer could have written.
pub data Malformed {}

pub fn low_part(value: u64, width: Width) -> u64 { value & ((u64(1) << width) - 1) }

pub spec fn gamma_length(value: Int) -> Int { 2 * u64.wrap(value + 1).bit_width() - 1 }

pub fn gamma_bits(value: u64) -> Int {
  require value < u64.max_value()
  claim result == gamma_length(value)

  2 * (value + 1).bit_width() - 1
}

pub fn signed_bits(value: Int, order: Width) -> Int {
  claim 1 <= result <= 200

  folded_bits(leb128.zigzag(value), order)
}

pub inline fn folded_bits(folded: u64, order: Width) -> Int {
  high = folded >> order
  order + if high < escape { Int(high) + 1 } else { escape + gamma_bits(high - escape) }
}

// The signed code of a folded number up to max_short, and its length. It has no branch, so it suits
// vectors, where some lanes may hold anything.
pub inline fn short_signed(folded: u32, order: Int) -> (u32, u32) {
  require 0 <= order < 16
  claim if folded <= max_short { result.1 == folded_bits(u64(folded), order) }

  high = folded >> order
  rest = max(high, escape) - (escape - 1)  // One more than what a gamma code would hold.
  width = u32.wrap(31 - rest.leading_zeros()) & 31
  zeros = min(high, escape) + width
  low = folded & ((u32(1) << order) - 1)
  tail = (rest ^ (u32(1) << Int(width))) | (low <<% Int(width))
  ((2 *% tail +% 1) <<% Int(zeros & 31), zeros + width + u32(order + 1))
}

// Returns the order in which these numbers take the fewest bits.
pub fn best_order(values: [Int]) -> Width {
  widest = values.map(value => leb128.zigzag(value).bit_width()).max() else 0
  var best: Width = 0, fewest = Int.max_value()
  for order in 0..widest {
    bits = values.sum(value => signed_bits(value, order))
    if bits < fewest { (best, fewest) = (order, bits) }
  }

  best
}

pub type Writer { bits: low_bits.Writer }

// How many bits have really been written.
pub spec fn Writer.length(self) -> Int { @bits.position() }

pub fn Writer.new() -> Writer {
  claim result.length() == 0

  Writer { bits: low_bits.Writer.new() }
}

pub fn Writer.bit_count(self) -> Int {
  claim result == @length()

  8 * @bits.out.size + @bits.pending
}

// Pads the last byte with zeros.
pub fn Writer.finish(take self) -> List<u8> {
  claim result.size == (@length() + 7) / 8

  (take @bits).finish()
}

// Writes the lowest bits of the value.
pub fn Writer.fixed(edit self, value: u64, width: Width) {
  claim @length() == (old self).length() + width

  @bits.put(Int(u32.wrap(value)), min(width, 32))
  if width > 32 { @bits.put(Int(value >> 32), width - 32) }
}

pub fn Writer.gamma(edit self, value: u64) {
  require value < u64.max_value()
  claim @length() == (old self).length() + gamma_length(value)

  width = (value + 1).bit_width() - 1
  @fixed(0, width)
  @fixed(1, 1)
  @fixed(value + 1, width)
}

pub fn Writer.signed(edit self, value: Int, order: Width) {
  claim @length() == (old self).length() + signed_bits(value, order)

  folded = leb128.zigzag(value)
  high = folded >> order
  if high < escape {
    @bits.put(1 << Int(high), Int(high) + 1)
  } else {
    @bits.put(0, escape)
    @gamma(high - escape)
  }

  @fixed(folded, order)
}

pub type Reader { pub readonly bytes: [u8], pub readonly position: Int = 0 }
  where 0 <= position <= 8 * bytes.size

pub fn Reader.new(bytes: [u8]) -> Reader { Reader { bytes } }

pub fn Reader.bits_left(self) -> Int { 8 * @bytes.size - @position }

pub fn Reader.seek(edit self, position: Size) {
  claim if succeeds { @position == position }

  if position > 8 * @bytes.size { fail Malformed {} }
  @position = position
}

// Fails unless only the last byte's padding is left.
pub fn Reader.finish(self) {
  if @bits_left() >= 8 or @peek() != 0 { fail Malformed {} }
}

pub fn Reader.fixed(edit self, width: Width) -> u64 {
  claim if succeeds {
    result == fixed_at(@bytes, old @position, width) and @position == old @position + width
  }

  proof meaning.peek_holds(@bytes, @position)
  proof if width > 32 {
    meaning.halves_join(@bytes, @position, width)
  } else {
    meaning.has_fixed(@peek(), @bytes, @position, 57, 0, width)
  }

  var value = @peek()
  if width > 32 {
    value = low_part(value, 32) | (low_bits.peek_at(@bytes, @position + 32) <<% 32)
  }

  @skip(width)
  low_part(value, width)
}

pub fn Reader.gamma(edit self) -> u64 {
  claim if succeeds {
    result == gamma_at(@bytes, old @position) and @position == gamma_end(@bytes, old @position)
  }

  proof meaning.has_zeros(@peek(), @bytes, @position, 57)
  var zeros = min(@peek().trailing_zeros(), 32)
  if zeros == 32 {
    proof meaning.zeros_go_on(@bytes, @position, 32)
    proof meaning.peek_holds(@bytes, @position + 32)
    zeros += low_bits.peek_at(@bytes, @position + 32).trailing_zeros()
  }

  width = Width.of(zeros) else fail Malformed {}
  @skip(width + 1)
  (u64(1) << width) - 1 + @fixed(width)
}

// Reads a gamma code that may not be above a limit.
pub fn Reader.gamma_up_to(edit self, limit: Int) -> Int {
  claim if succeeds { 0 <= result <= limit }
  claim if succeeds {
    result == gamma_at(@bytes, old @position) and @position == gamma_end(@bytes, old @position)
  }

  value = @gamma()
  if value > limit { fail Malformed {} }
  Int(value)
}

// Reads the size of a list. Each item takes a bit or more, so a few bytes can't claim much memory.
pub fn Reader.count(edit self) -> Size { @gamma_up_to(min(@bits_left(), 1 << 56)) }

pub fn Reader.width(edit self) -> Width { @gamma_up_to(63) }

pub fn Reader.signed(edit self, order: Width) -> Int {
  claim if succeeds {
    result == signed_at(@bytes, old @position, order)
      and @position == signed_end(@bytes, old @position, order)
  }

  proof meaning.peek_holds(@bytes, @position)
  proof meaning.has_zeros(@peek(), @bytes, @position, 57)
  zeros = @peek().trailing_zeros()
  var high = u64(zeros)
  if zeros < escape {
    @skip(zeros + 1)
  } else {
    @skip(escape)
    high = @gamma().checked_add(escape) else fail Malformed {}
  }

  if high > u64.max_value() >> order { fail Malformed {} }
  leb128.from_zigzag((high <<% order) | @fixed(order))
}

// Returns at least the next 57 bits, with zeros for any that are past the end.
fn Reader.peek(self) -> u64 { low_bits.peek_at(@bytes, @position) }

fn Reader.skip(edit self, bits: Int) {
  require bits >= 0

  if bits > @bits_left() { fail Malformed {} }
  @position += bits
}
