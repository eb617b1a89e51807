fn mask_of(low: u64) -> U128 { U128 { low } }

test "a line fit of one run is accepted, even of one step or all 128" {
  expect judge(:line, mask_of(0b1110), 4) == :accepted([Run { first: 1, last: 3 }])
  expect judge(:line, mask_of(1), 1) == :accepted([Run { first: 0, last: 0 }])
  expect judge(:line, u128.max_value, each(128, 500)) == :accepted([Run { first: 0, last: 127 }])
}

test "only a plane fit may skip steps" {
  expect judge(:line, mask_of(0b1010010), 8)
    == :rejected(Faults { missing: [2, 3, 5], overreach: none })
  expect judge(:plane, mask_of(0b1101), 8)
    == :accepted([Run { first: 0, last: 0 }, Run { first: 2, last: 3 }])
}

test "a bit beyond the last step is rejected" {
  kind = each(Kind.all)
  expect judge(kind, mask_of(0b1111), 3) == :rejected(Faults { missing: [], overreach: 3 })
  expect judge(kind, mask_of(1), 0) == :rejected(Faults { missing: [], overreach: 0 })
  expect judge(kind, u128.max_value, 127) == :rejected(Faults { missing: [], overreach: 127 })
}

test "a line fit with gaps and a stray bit has both faults" {
  expect judge(:line, U128 { high: 1, low: 0b0101 }, 4)
    == :rejected(Faults { missing: [1, 3], overreach: 64 })
}

test "an empty mask is no fit" {
  expect judge(each(Kind.all), u128.zero, each(0, 8)) == :no_steps
}
