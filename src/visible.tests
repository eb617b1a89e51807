test "readable text is shown as it is" {
  text = each("", "SV 4\\a <b0>", "100 °C", "Ä1", "A\u{308}1", "20 мТл", "試料")
  expect shown(text) == text
}

test "anything else is shown as the codes of its bytes" {
  expect shown(concat(["100 ", [0xb0], "C"])) == "100 ‹b0›C"
  expect shown("\u{feff}a\tb") == "‹ef›‹bb›‹bf›a‹09›b"
  expect shown(concat([[0xe2, 0x80], "é"])) == "‹e2›‹80›é"
  expect shown("‹b0›") == "‹e2›‹80›‹b9›b0‹e2›‹80›‹ba›"
}

test "every character but the space is shown as something that can be seen" {
  for code in 0..=0x10ffff {
    char = Char.of(u32(code)) else continue
    for seen in shown("{char}").chars {
      expect char == ' '
        or not (seen.is_space() or seen.is_unsafe_to_print() or unicode.is_default_ignorable(seen))
    }
  }
}
