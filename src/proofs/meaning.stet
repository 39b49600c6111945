// What a word that holds some of a frame's bits says about them.
part of meaning

// Whether two words have the same lowest bits.
pub spec fn agree(a: u64, b: u64, count: Int) -> Bool { a & low_mask(count) == b & low_mask(count) }

// Whether a word begins with the bits that are at a position.
pub spec fn holds(word: u64, bytes: [u8], at: Int, count: Int) -> Bool {
  0 <= count < 64 and agree(word, word_at(bytes, at), count)
}

pub proof fn fewer_agree(a: u64, b: u64, count: Int, fewer: Int) {
  require 0 <= fewer <= count < 64, agree(a, b, count)
  claim agree(a, b, fewer) by bits
}

pub proof fn shifted_agree(a: u64, b: u64, count: Int, shift: Int) {
  require 0 <= shift <= count < 64, agree(a, b, count)
  claim agree(a >> shift, b >> shift, count - shift)
}

pub proof fn zeros_agree(a: u64, b: u64, count: Int) {
  require 0 <= count < 64, agree(a, b, count)
  claim min(a.trailing_zeros(), count) == min(b.trailing_zeros(), count)
}

pub proof fn peek_holds(bytes: [u8], at: Int) {
  require 0 <= at < 1 << 62
  claim holds(low_bits.peek_at(bytes, at), bytes, at, 57)

  low_bits.buffer_has_number(low_bits.peek_at(bytes, at), bytes, at, 64 - (at & 7), 57)
}

pub proof fn rest_holds(word: u64, bytes: [u8], at: Int, count: Int, shift: Int) {
  require holds(word, bytes, at, count), 0 <= shift <= count
  claim holds(word >> shift, bytes, at + shift, count - shift)

  low_bits.word_is_buffer(bytes, at)
  low_bits.shift_keeps_buffer(word_at(bytes, at), bytes, at, 64, shift)
  low_bits.buffer_has_number(
    word_at(bytes, at) >> shift,
    bytes,
    at + shift,
    64 - shift,
    count - shift,
  )
  shifted_agree(word, word_at(bytes, at), count, shift)
}

pub proof fn has_fixed(word: u64, bytes: [u8], at: Int, count: Int, shift: Int, width: Width) {
  require holds(word, bytes, at, count), 0 <= shift, shift + width <= count
  claim codes.low_part(word >> shift, width) == fixed_at(bytes, at + shift, width)

  rest_holds(word, bytes, at, count, shift)
  fewer_agree(word >> shift, word_at(bytes, at + shift), count - shift, width)
}

pub proof fn has_zeros(word: u64, bytes: [u8], at: Int, count: Int) {
  require holds(word, bytes, at, count)
  claim min(word.trailing_zeros(), count) == min(zeros_at(bytes, at), count)

  zeros_agree(word, word_at(bytes, at), count)
}

pub proof fn zeros_go_on(bytes: [u8], at: Int, skipped: Int) {
  require 0 < skipped < 64, skipped <= zeros_at(bytes, at)
  claim min(skipped + zeros_at(bytes, at + skipped), 64) == zeros_at(bytes, at)

  low_bits.word_is_buffer(bytes, at)
  low_bits.shift_keeps_buffer(word_at(bytes, at), bytes, at, 64, skipped)
  low_bits.buffer_has_number(
    word_at(bytes, at) >> skipped,
    bytes,
    at + skipped,
    64 - skipped,
    64 - skipped,
  )
  has_zeros(word_at(bytes, at) >> skipped, bytes, at + skipped, 64 - skipped)
}

pub proof fn has_gamma(word: u64, bytes: [u8], at: Int, count: Int) {
  spec zeros = word.trailing_zeros()

  require holds(word, bytes, at, count), 2 * zeros + 1 <= count

  claim gamma_end(bytes, at) == at + 2 * zeros + 1
  claim gamma_at(bytes, at) == (1 << zeros) - 1 + codes.low_part(word >> (zeros + 1), zeros)

  has_zeros(word, bytes, at, count)
  has_fixed(word, bytes, at, count, zeros + 1, zeros)
}

pub proof fn halves_join(bytes: [u8], at: Int, width: Width) {
  require width > 32, 0 <= at < 1 << 61

  spec whole =
    codes.low_part(low_bits.peek_at(bytes, at), 32) | (low_bits.peek_at(bytes, at + 32) <<% 32)
  claim codes.low_part(whole, width) == fixed_at(bytes, at, width)

  (low, high, word) =
    (low_bits.peek_at(bytes, at), low_bits.peek_at(bytes, at + 32), word_at(bytes, at))
  peek_holds(bytes, at)
  rest_holds(word, bytes, at, 63, 32)
  fewer_agree(whole, word, 63, width)
}

pub proof fn vectors_go_on(bytes: [u8], start: Int, code: VectorCode, count: Int, more: Int) {
  require 0 <= count, 0 <= more

  spec middle = vectors_end(bytes, start, code, count)
  claim vectors_end(bytes, start, code, count + more) == vectors_end(bytes, middle, code, more)
  claim nth_vector(bytes, start, code, count + more) == nth_vector(bytes, middle, code, more)

  decreases more

  if more > 0 { vectors_go_on(bytes, start, code, count, more - 1) }
}

pub proof fn marks_go_on(bytes: [u8], start: Mark, place_bits: Int, count: Int, more: Int) {
  require 0 <= count, 0 <= more
  claim mark_after(bytes, start, place_bits, count + more)
    == mark_after(bytes, mark_after(bytes, start, place_bits, count), place_bits, more)
  decreases more

  if more > 0 { marks_go_on(bytes, start, place_bits, count, more - 1) }
}
