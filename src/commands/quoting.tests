// How messages show the invisible characters in a word that they quote.
import unicode
import server/scenarios { run_command, write_file }
import ../main { refusal, with_tool }
import ./mistakes { expect_mistake, good_lines }

test "a quoted word shows its zero-width or no-break space" with scenarios {
  with_tool(() => {
    expect_mistake("genes a b\n+3 a\u{200b}\n", 2, `there's no gene named "a<U+200B>"`)
    write_file("m", "genes a b\nenvironment wet\n+1 a\nenvironment été\n+1 b\n")
    expect run_command("scores m -e wet,\u{a0}été")
      == refusal(2, `there's no environment named "<U+00A0>été"; the model has wet, été`)
  })
}

// Each character of a Unicode category but the plain space, and how a message has to show it.
fn spelled_out(category: Str) -> List<(Char, Text)> {
  var all = List<(Char, Text)>()
  for range in (unicode.category_ranges(category) else panic("it's a category")).chunks(2) {
    for code in range[0]..=range[1] {
      c = Char.of(u32(code)) else panic("it isn't a surrogate")
      if c != ' ' { all.push((c, "<U+{code.to_radix(16, 4).upper_ascii()}>")) }
    }
  }

  all
}

test "every format character is shown, in a word of the model" with scenarios {
  with_tool(() => {
    line = each("genes @", "environment @", "@ a", "+1 @", "+1 b and not @")
    for (c, shown) in spelled_out("Cf") {
      write_file("m", "genes a b\n{line.replace("@", "{c}a{c}")}")
      result = run_command("peaks m")
      expect result.exit_code == 1 and result.stderr.starts_with("landscape: m:2: ")
      expect result.stderr.contains("\"{shown}a{shown}\"")
    }
  })
}

test "every format character and odd space is shown, in a name on the command line" with scenarios {
  with_tool(() => {
    write_file("m", "genes a\nenvironment x")
    command = each(
      "peaks m -e @",
      "climb m -e @",
      "odds m -e x,@",
      "scores m -e @,x",
      "compare m @ x",
      "compare m x @",
      "climb m --from @",
      "odds m --from a,@",
    )
    for (c, shown) in spelled_out("Cf") + spelled_out("Zs") {
      result = run_command(command.replace("@", "{c}a{c}"))
      expect result.exit_code == 2 and result.stderr.contains("\"{shown}a{shown}\"")
    }
  })
}

test "wherever a format character is pasted in a model, no message hides it" with scenarios {
  text = good_lines.join("\n")
  with_tool(() => {
    for (at, _) in unicode.char_indices(text) {
      write_file("m", "{text[..at]}\u{200b}{text[at..]}")
      expect not run_command("peaks m").stderr.contains("\u{200b}")
    }
  })
}
