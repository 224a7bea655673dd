// How a message quotes a word that the student wrote.
import unicode

// A character that can't be seen, or that passes for a plain space, is spelled out as in <U+200B>.
pub fn quoted(word: Str) -> Text {
  var text = ""
  for c in word.chars {
    if c != ' ' and unicode.category(c) is :format | :space_separator {
      text.add("<U+{Int(c).hex(4).upper_ascii()}>")
    } else {
      text.push_char(c)
    }
  }

  "\"{text}\""
}

test quoted {
  ""                       => `""`
  "a\u{200b}\u{3000}b"     => `"a<U+200B><U+3000>b"`
  "\u{e007f}"              => `"<U+E007F>"`
  "β e\u{301}\t\u{2028}\"" => "\"β e\u{301}\t\u{2028}\"\""
}
