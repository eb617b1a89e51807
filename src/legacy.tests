test "each kind of line" {
  expect parse_line("") is :blank
  expect parse_line("# specimen A") is :comment
  expect parse_line("specimen \t SV 01:a") == :specimen("SV 01:a")
  expect parse_line(each("step 10 mT", "step 10 mT : 351.2 54.1 12:30")) == :step("10 mT")
  expect parse_line(
    each("line high T: mask 3c", "line\thigh T :mask  0x3C", "line high T: mask 0X3c") + "\n"
  ) == :fit(Fit { kind: :line, name: "high T", mask: :bits(U128 { low: 0x3c }) })
  expect parse_line(each("specimens 2", "lien A: mask 3", "line : mask 3", "plane")) is :unknown
}

test "a fit with no valid mask is still a fit" {
  details = each("", ":", ": mask", ": mask 0x", ": mask 3 c", ": 3c", ": steps 20")
  expect parse_line("plane A{details}") == :fit(Fit { kind: :plane, name: "A", mask: :invalid })
}

test "a mask of more than 128 bits isn't cut down, but leading zeros are no bits" {
  start = "line A: mask {each("", "0x")}"
  too_wide = each("1{"0".repeat(31)}1", "01{"0".repeat(40)}1", "f".repeat(33), "z{"0".repeat(31)}1")
  expect parse_line(start + too_wide) == :fit(Fit { kind: :line, name: "A", mask: :invalid })
  expect parse_line(start + "0".repeat(40) + "1")
    == :fit(Fit { kind: :line, name: "A", mask: :bits(U128 { low: 1 }) })
}

test "a mark inside a line is no space, and nor is part of a mark at its end" {
  mark = each("\u{1a}", "\u{feff}")
  expect parse_line("specimen{mark}A\n") is :unknown
  expect parse_line("specimen {mark}A\n") == :specimen("{mark}A")
  expect parse_line("step NRM{mark}: 1\n") == :step("NRM{mark}")
  expect parse_line("line A: mask {mark}1\n") is :fit(fit) and fit.mask is :invalid

  piece = each(copy "\u{feff}".bytes[..2], copy "\u{feff}".bytes[1..])
  expect parse_line(concat([piece, "specimen A\n"])) is :unknown
  expect parse_line(concat(["specimen ", piece, "\n"])) == :specimen(piece)
}

test "a line looks joined by what's directly before and after the word specimen" {
  (before, after) = (u8(each(0..256)), each(" B", "\tB", " ", "s B", "\u{1a}B", ""))
  if before is '\r' | '\n' { return }
  end = concat([[before], "specimen", after, "\n"])
  has_blank = after.starts_with(" ") or after.starts_with("\t")
  expect (parse_line(concat(["# end", end])) is :joined) == (has_blank and before == 0x1a)
  for start in ["step 5", "step 5: 1 specimen 2 ", "line L:", "plane L: mask 3"] {
    expect (parse_line(concat([start, end])) is :joined)
      == (has_blank and before is 0x1a | '0'..='9' | 'A'..='Z' | 'a'..='z')
  }

  for start in ["specimen A", "stpe 5", "line L"] {
    expect parse_line(concat([start, end])) is not :joined
  }
}

test "lines end in any of three ways, and keep their endings" {
  expect split_lines("a\r\nb\rc\n\nd").join("|") == "a\r\n|b\r|c\n|\n|d".bytes
  expect split_lines("").is_empty()
}

test "splitting loses no byte" (bytes: List<u8>) { expect split_lines(bytes).join("") == bytes }

test "lines belong to the specimen above them, and a repeated name is one specimen" {
  file = parse("\u{feff}# site\nspecimen A\nstep NRM\nspecimen B\nspecimen A\n?\n")
  expect file.byte_order_mark.size == 3
  expect file.preamble == [Line { number: 1, bytes: "# site\n", content: :comment }]
  expect file.specimens.map(specimen => specimen.name).join(" ") == "A B".bytes
  expect file.specimens[0].entries.map(entry => entry.lines.map(line => line.number))
    == [[2, 3], [5, 6]]
}
