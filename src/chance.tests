fn printed(share: Share?, other: Share?) -> Text {
  Chance.new([share], [share, other].count(ending => ending is not none)).percent()
}

test "only what's impossible is 0%, and only what's certain is 100%" {
  expect printed(none, whole) == "0%"
  expect printed(0, whole) == "<0.1%"
  expect printed(whole, 0) == ">99.9%"
  expect printed(whole, none) == "100%"
}

fn in_a_million(count: Int) -> Text {
  share = whole / 1_000_000 * count
  printed(share, whole - share)
}

test in_a_million {
  499     => "<0.1%"
  500     => "0.1%"
  501     => "0.1%"
  81_499  => "8.1%"
  81_501  => "8.2%"
  99_501  => "10.0%"
  500_000 => "50.0%"
  999_499 => "99.9%"
  999_500 => ">99.9%"
  999_501 => ">99.9%"
}

test "a chance that's more than two billionths below halfway rounds down" {
  share = whole / 80 - whole / 499_000_000
  expect printed(share, whole - share) == "1.2%"
}

test "several endings are added up before they're rounded" {
  third = whole / 3
  expect Chance.new([third, none, third], ending_count: 3).percent() == "66.7%"
  expect Chance.new([third, whole - third], ending_count: 2).percent() == "100%"
}
