// A model's lines end with LF or CR LF. Editors disagree about whether the other line breaks end a
// line, so what follows one could be meant as a new line or as more of the same.
import unicode

// Whether one of those others has text on both sides of it.
pub fn has_inner_break(line: Str) -> Bool {
  unicode.trim(line).chars
    .any(c => c is '\r' | '\u{b}' | '\u{c}' | '\u{85}' | '\u{2028}' | '\u{2029}')
}
