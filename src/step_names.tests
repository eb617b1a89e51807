test "ranges are named by their steps" {
  names = labels(["NRM", "2,5 mT", "60 mT", "80 mT", "100 mT"])
  expect ranges_text([Run { first: 0, last: 2 }], names) == "NRM through 60 mT".bytes
  expect ranges_text([Run { first: 0, last: 1 }, Run { first: 4, last: 4 }], names)
    == "NRM through 2,5 mT; 100 mT".bytes
}

test "steps that share a name are numbered" {
  expect labels(["20 mT", "30 mT", "20 mT"]).join("|") == "20 mT #1|30 mT|20 mT #2".bytes
}

test "no two steps get the same label" (picks: List<u8>) {
  choices: List<[u8]> = ["a", "a 1", "a1", "b"]
  expect Set.of(labels(picks.map(pick => choices[pick % 4]))).size == picks.size
}

test "a name can't look like part of a range" {
  expect not is_usable(each("", "a;b", "20 mT #2", "a through b", "through", "a\tthrough"))
  expect is_usable(each("NRM", "2,5 mT", "100 °C", "breakthrough"))
}
