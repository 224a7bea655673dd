// What it means for a line to spell an effect in the usual way, as "+8 pump and not wall" does.
import ./genes { Effect, Gene, Genotype }

// The bytes from `start` up to `end` are one line, which has the effect's amount and its condition.
pub spec fn spells(text: [u8], names: [Text], start: Int, end: Int, effect: Effect) -> Bool {
  opaque

  any condition in start..end {
    any rest in condition..end {
      is_amount(text, start, condition, effect.amount)
        and is_condition(text, names, condition, rest, effect.mask, effect.mask ^ effect.wanted)
        and is_line_end(text, rest, end)
    }
  }
}

// Any spaces, a whole number as `to_int` reads it, and at least one more space.
pub spec fn is_amount(text: [u8], start: Int, end: Int, amount: Int) -> Bool {
  opaque

  claim if result { start < end }

  0 <= start and end <= text.size and any first in start..end {
    any after in first..end {
      are_spaces(text, start, first)
        and parsed_int(text[first..after]) == amount
        and are_spaces(text, after, end)
    }
  }
}

pub spec fn are_spaces(text: [u8], start: Int, end: Int) -> Bool {
  opaque

  0 <= start <= end <= text.size and every at in start..end { text[at] == ' ' }
}

// Terms joined by " and ", with one for each gene of `mask`. Those of `off` have a "not".
pub spec fn is_condition(
  text: [u8],
  names: [Text],
  start: Int,
  end: Int,
  mask: Genotype,
  off: Genotype,
) -> Bool {
  opaque

  decreases (mask, 0)

  any last: Gene {
    any at in start..end {
      bit = 1 << last
      mask & bit != 0
        and is_term(text, names, at, end, last, off & bit != 0)
        and awaits_term(text, names, start, at, mask & ~bit, off & ~bit)
    }
  }
}

// Nothing at all, or a condition and then " and ".
pub spec fn awaits_term(
  text: [u8],
  names: [Text],
  start: Int,
  end: Int,
  mask: Genotype,
  off: Genotype,
) -> Bool {
  decreases (mask, 1)

  if mask == 0 { return end == start and off == 0 }
  is_condition(text, names, start, end - 5, mask, off) and appears_at(text, " and ", end - 5)
}

// A gene's name, after "not " if it has to be off.
pub spec fn is_term(
  text: [u8],
  names: [Text],
  start: Int,
  end: Int,
  gene: Gene,
  is_off: Bool,
) -> Bool {
  opaque

  at = if is_off { start + 4 } else { start }
  gene < names.size
    and end == at + names[gene].size
    and appears_at(text, names[gene], at)
    and if is_off { appears_at(text, "not ", start) }
}

// Any blanks, perhaps a comment in UTF-8, and a newline.
pub spec fn is_line_end(text: [u8], start: Int, end: Int) -> Bool {
  opaque

  claim if result { start < end }

  0 <= start < end <= text.size and text[end - 1] == '\n' and any comment in start..end {
    are_blanks(text, start, comment) and (comment == end - 1 or is_comment(text[comment..end - 1]))
  }
}

pub spec fn are_blanks(text: [u8], start: Int, end: Int) -> Bool {
  opaque

  0 <= start <= end <= text.size and every at in start..end { text[at] is ' ' | '\t' | '\r' }
}

spec fn is_comment(text: [u8]) -> Bool {
  text.first() == '#' and not text.has('\n') and is_utf8(text)
}

pub proof fn one_more_term(
  text: [u8],
  names: [Text],
  start: Int,
  at: Int,
  end: Int,
  mask: Genotype,
  off: Genotype,
  gene: Gene,
  is_off: Bool,
) {
  require start <= at < end,
    awaits_term(text, names, start, at, mask, off),
    is_term(text, names, at, end, gene, is_off)
  require mask & (1 << gene) == 0, off & ~mask == 0
  claim is_condition(text, names, start, end, mask | (1 << gene), off | (Int(is_off) << gene))
  claim (off | (Int(is_off) << gene)) & ~(mask | (1 << gene)) == 0 and mask | (1 << gene) != 0

  (bit, all_off) = (1 << gene, off | (Int(is_off) << gene))
  prove (mask | bit) & bit != 0 and (mask | bit) & ~bit == mask
  prove (all_off & bit != 0) == is_off and all_off & ~bit == off
}
