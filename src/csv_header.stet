// The names of the CSV's columns.
import ./model { Environment, GeneNames, have_own_names, score_name }

pub fn column_titles(names: GeneNames, environments: [read Environment]) -> List<Text> {
  if environments.size == 1 { return names[..] + [score_name] }
  names[..] + environments.map(environment => environment.name)
}

pub spec fn are_distinct(titles: [Text]) -> Bool {
  every a in 0..titles.size {
    every b in 0..a { titles[a] != titles[b] }
  }
}

// Returns the first name that two columns would have. An environment may have been listed twice,
// or be named like a gene.
pub fn repeated_title(names: GeneNames, environments: [read Environment]) -> Text? {
  claim (result is none) == are_distinct(column_titles(names, environments))

  // One environment is never refused, whatever its name.
  claim if have_own_names(names) and environments.size == 1 { result is none }

  titles = column_titles(names, environments)
  var seen = Set<Text>()
  for at, title in titles {
    invariant are_distinct(titles[..at])
      and every text: Text { seen.has(text) == titles[..at].has(text) }

    if not seen.add(title) { return title }
  }

  none
}

// This has no newline, since the next line starts with one. A name never needs quoting, since it
// has only letters, digits, _ and -.
pub fn header_line(titles: [Text]) -> Text {
  // No two columns have the same name.
  proved require are_distinct(titles)

  titles.join(",")
}
