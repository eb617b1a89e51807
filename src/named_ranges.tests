const named: List<Label> = step_names.labels(["NRM", "20 mT", "20 mT", "breakthrough 1", "40  mT"])

test "ranges may overlap, and come in any order" {
  text = each(
    "NRM through 20 mT #2",
    "20 mT #2; NRM; 20 mT #1",
    "20 mT #1 through 20 mT #2; NRM through 20 mT #1; NRM through NRM",
    "NRM \tthrough  20 mT #1 ;20 mT #2",
  )
  expect read(each(Kind.all), text, named) == U128 { low: 7 }
}

test "only a plane fit may skip steps" {
  text = "breakthrough 1 through 40  mT; NRM"
  expect read(:plane, text, named) == U128 { low: 0b11001 }
  expect read(:line, text, named) fails :gaps(missing) and missing == named[1..3]
}

test "a range has to run forward" {
  expect read(:plane, "NRM; 20 mT #2 through 20 mT #1", named) fails :backward
}

test "a step is named just as a converted file would name it" {
  text = each(
    "20 mT",
    "NRM #1",
    "20 mT #3",
    "nrm",
    "40 mT",
    "NRM;",
    "; NRM",
    "NRM through",
    "through NRM",
    "NRM through NRM through NRM",
    "NRM\u{1a}; NRM",
  )
  expect read(:plane, text, named) fails :no_such_step(_)
}

test "a range reaches the 128th step, and no further" {
  many = List.filled_by(130, step => concat(["{step + 1}"]))
  expect read(:line, "1 through 128", many) == u128.max_value
  expect read(:line, "64 through 65", many) == U128 { high: 1, low: 1 << 63 }
  expect read(:plane, each("129", "1 through 129", "1; 130"), many) fails :too_far
}

test "the ranges that are written for a mask read back as it" (
  high: u64,
  low: u64,
  picks: [u8; 128],
) {
  if high == 0 and low == 0 { return }
  names: List<[u8]> = ["a", "a 1", "throughout", "\u{feff}b", "a\tthrough1", "drop"]
  labels = step_names.labels(picks.map(pick => names[pick % 6]))
  mask = U128 { high, low }
  expect read(:plane, step_names.ranges_text(step_mask.runs(mask), labels), labels) == mask
}
