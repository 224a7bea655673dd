// A reader that left every line to the plain one would meet all of its claims.
test "the quick reader takes the usual lines itself" {
  lines = "+8 pump and not wall\n-12345678 not pump and wall\r\n  7   wall \t# é\n0 not wall\n"
  var reader = EffectReader.new(["pump", "wall"]), effects = List<Effect>()
  expect reader.read(lines + " ".repeat(margin), 0, lines.size, effect => effects.push(effect))
    == lines.size
  expect effects == [
    Effect { amount: 8, mask: 0b11, wanted: 0b01 },
    Effect { amount: -12_345_678, mask: 0b11, wanted: 0b10 },
    Effect { amount: 7, mask: 0b10, wanted: 0b10 },
    Effect { amount: 0, mask: 0b10, wanted: 0b00 },
  ]
}

test "a comment with no newline doesn't end a line" { expect next_line_at("a#", 1) is none }
