test "hex is read in either case, with any leading zeros" {
  expect from_hex("3c") == U128 { low: 0x3c }
  expect from_hex("0".repeat(40) + "3C") == U128 { low: 0x3c }
  expect from_hex("10000000000000002") == U128 { high: 1, low: 2 }
  expect from_hex("f".repeat(32)) == u128.max_value
}

test "what isn't a 128-bit hex number is refused" {
  expect from_hex(each("", "3g", "-1", "+1", "3 c", "3_c")) is none
  expect from_hex("1" + "0".repeat(32)) is none
}

test "any mask is read back from its hex" (mask: U128) { expect from_hex(mask.hex(32)) == mask }

test "runs at the ends of the mask, and across its two halves" {
  expect runs(u128.zero).is_empty()
  expect runs(u128.max_value) == [Run { first: 0, last: 127 }]
  expect runs(U128 { high: 1, low: 1 << 63 }) == [Run { first: 63, last: 64 }]
  expect runs(U128 { high: 1 << 63, low: 0b1101 })
    == [Run { first: 0, last: 0 }, Run { first: 2, last: 3 }, Run { first: 127, last: 127 }]
}

test "a mask's runs give back the mask" (mask: U128) {
  var rebuilt = u128.zero
  for run in runs(mask) {
    rebuilt = rebuilt.bit_or(u128.max_value.shr(127 - (run.last - run.first)).shl(run.first))
  }

  expect rebuilt == mask
}
