// Writes scores in decimal, each after a comma. A short text is built in a u64, with its first
// character in the lowest byte, and is stored all at once.

// The longest text has a comma, a sign and 19 digits. Any score needs this much room, since the
// bytes after a shorter one may be overwritten.
pub const max_score_size = 21

pub type ScoreSize = Int where 0 <= it <= max_score_size

// A 16-bit score's text, which has at most seven characters, with its size in the highest three
// bits. It's 0 until it's first used.
pub type ScoreText = u64

const size_shift = 64 - 3
const last_byte: u64 = 0xff00_0000_0000_0000

// Scores repeat, so those that fit in 16 bits are only formatted once.
pub const remembered_scores = 1 << 16

// Writes a comma and a score, and returns their size.
pub inline fn write_score(edit out: [u8], score: Int, edit texts: [ScoreText]) -> ScoreSize {
  require out.size >= max_score_size, texts.size == remembered_scores

  short = i16.of(score) else return format_score(edit out, score)
  var text = texts[u16.wrap(short)]
  if text == 0 {
    size = format_score(edit out, score)
    characters = out.load_le64(0) & ~last_byte
    text = characters | (u64(size) << size_shift)
    texts[u16.wrap(short)] = text
  }

  out.store_le64(0, text)
  Int(text >> size_shift)
}

// The text of each number below 10,000, padded with zeros.
const four_digits: List<u32> =
  List.filled_by(10_000, number => number.zero_pad(4).bytes.load_le32(0))

const eight_zeros: u64 = 0x3030_3030_3030_3030  // the text "00000000"

inline fn format_score(edit out: [u8], score: Int) -> ScoreSize {
  require out.size >= max_score_size

  out[0] = ','

  // More than eight digits don't fit in a u64.
  if not -100_000_000 < score < 100_000_000 {
    text = "{score}"
    out[1..][..text.size].copy_from(text)
    return 1 + text.size
  }

  // The last four digits go in the upper four bytes.
  number = u32(score.abs())
  padded = u64(four_digits[number / 10_000]) | (u64(four_digits[number % 10_000]) << 32)

  // The ^ clears each byte that's a '0', so the padding is the clear bytes at the low end. The last
  // byte never counts, so that 0 keeps its digit.
  padding = ((padded ^ eight_zeros) | last_byte).trailing_zeros() / 8

  // If there's no sign, the digits overwrite it. That saves a branch.
  out[1] = '-'
  digits_start = 1 + Int(score < 0)
  out.store_le64(digits_start, padded >> (8 * padding))  // The shift drops the padding.
  digits_start + 8 - padding
}
