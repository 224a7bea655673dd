// Reads up to eight digits at once, as the bytes of one word.

// Returns the number that the text starts with, and how many digits it has.
pub inline fn leading_digits(text: [u8]) -> (Int, Size)? {
  require text.size == 8
  claim if result is some((number, count)) {
    0 < count <= 8
      and number == value_of_digits(text[..count], 10)
      and every byte in text[..count] { digit_of(byte) < 10 }
  }

  values = text.load_le64(0) ^ 0x3030_3030_3030_3030
  prove every at in 0..8 { byte_of(values, at) == text[at] ^ 0x30 }
  count = digit_count(values)
  if count == 0 { return none }
  prove every at in 0..count { byte_of(values, at) == digit_of(text[at]) }
  digits = values <<% (64 - 8 * count)
  proof shifted_bytes(values, count)
  proof padded_value(text, count, digits, 8)
  (joined(digits), count)
}

spec fn byte_of(word: u64, at: Int) -> Int {
  opaque

  claim 0 <= result < 256

  if 0 <= at < 8 { Int((word >> (8 * at)) & 0xff) } else { 0 }
}

// The number whose digits are a word's first `count` bytes.
spec fn value_of(digits: u64, count: Int) -> Int {
  if count <= 0 {
    0
  } else {
    value_of(digits, count - 1) * 10 + byte_of(digits, count - 1)
  }
}

// A byte is a digit if its value is below 10. Only the first that isn't matters, so neither does a
// carry out of it.
inline fn digit_count(values: u64) -> Size {
  claim result <= 8 and every at in 0..8 {
    if at < result { byte_of(values, at) < 10 }
  } by bits

  ((values | (values +% 0x7676_7676_7676_7676)) & 0x8080_8080_8080_8080).trailing_zeros() / 8
}

// Neighboring digits are joined into pairs, then fours, and then all eight.
inline fn joined(digits: u64) -> Int {
  proved require every at in 0..8 { byte_of(digits, at) < 10 }
  claim result == value_of(digits, 8)

  pairs = ((digits *% 10) +% (digits >> 8)) & 0x00ff_00ff_00ff_00ff
  prove every at in 0..4 {
    (pairs >> (16 * at)) & 0xffff == byte_of(digits, 2 * at) * 10 + byte_of(digits, 2 * at + 1)
  } by bits

  joined_fours(joined_pairs(pairs))
}

inline fn joined_pairs(pairs: u64) -> u64 {
  proved require every at in 0..4 { (pairs >> (16 * at)) & 0xffff < 100 }
  claim result & 0xffff_ffff == (pairs & 0xffff) * 100 + ((pairs >> 16) & 0xffff)
  claim result >> 32 == ((pairs >> 32) & 0xffff) * 100 + ((pairs >> 48) & 0xffff)

  ((pairs *% 100) +% (pairs >> 16)) & 0x0000_ffff_0000_ffff
}

inline fn joined_fours(fours: u64) -> Int {
  proved require fours & 0xffff_ffff < 10_000, fours >> 32 < 10_000
  claim result == (fours & 0xffff_ffff) * 10_000 + (fours >> 32)

  Int(((fours *% 10_000) +% (fours >> 32)) & 0xffff_ffff)
}

proof fn shifted_bytes(values: u64, count: Int) {
  require 0 < count <= 8
  claim every at in 0..8 {
    byte_of(values <<% (64 - 8 * count), at) == byte_of(values, at + count - 8)
  }
}

// Zeros in front don't change a number.
proof fn padded_value(text: [u8], count: Int, digits: u64, end: Int) {
  require text.size == 8, 0 < count <= 8, 0 <= end <= 8
  require every at in 0..8 {
    byte_of(digits, at) == if at + count < 8 { 0 } else { digit_of(text[at + count - 8]) }
  }

  claim value_of(digits, end) == value_of_digits(text[..max(end + count - 8, 0)], 10)

  if end > 0 { padded_value(text, count, digits, end - 1) }
}
