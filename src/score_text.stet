// Writes scores in decimal, up to eight digits at once.

// A score's text with its newline, and their size in the top 3 bits. It's 0 until it's first used.
pub type ScoreText = u64

// Scores repeat, so those that fit in 16 bits are only formatted once.
pub const remembered_scores = 1 << 16

pub inline fn write_score(edit out: [u8], score: Int, edit texts: [ScoreText]) -> ScoreSize {
  require out.size >= 24, texts.size == remembered_scores

  short = i16.of(score) else return format_score(edit out, score)
  var text = texts[u16.wrap(short)]
  if text == 0 {
    size = format_score(edit out, score)
    text = (out.load_le64(0) & ((1 << 56) - 1)) | (u64(size) << 61)
    texts[u16.wrap(short)] = text
  }

  out.store_le64(0, text)
  Int(text >> 61)
}

pub type ScoreSize = Int where 0 <= it <= 21

// For each number below 10,000, its four digits, with the first in the lowest byte.
const digits: List<u32> = List.filled_by(10_000, number => number.zero_pad(4).bytes.load_le32(0))

const eight_zeros: u64 = 0x3030_3030_3030_3030

// Writes a score and a newline, and returns their size.
inline fn format_score(edit out: [u8], score: Int) -> ScoreSize {
  require out.size >= 24

  if not -100_000_000 < score < 100_000_000 {
    text = "{score}\n"
    out[..text.size].copy_from(text)
    return text.size
  }

  number = u32(score.abs())
  text = u64(digits[number / 10_000]) | (u64(digits[number % 10_000]) << 32)
  skipped = ((text ^ eight_zeros) | (1 << 56)).trailing_zeros() / 8
  start = Int(score < 0)
  out[0] = '-'
  out.store_le64(start, text >> (8 * skipped))
  out[start + 8 - skipped] = '\n'
  start + 9 - skipped
}
