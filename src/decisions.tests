import ./mistakes { is_well_formed }

test "a fit's line goes by the nearest file and specimen" {
  text = "file a\nspecimen A\nline 1: drop\nspecimen B\nline 2: drop\n"
    + "file b\nspecimen A\nline 3: drop\nfile a\nspecimen A\nline 4: drop\n"
  decisions = parse(text)
  expect is_well_formed(decisions)
  expect decisions.for_file("a").map(line => concat([line.specimen, line.name])).join(" ")
    == "A1 B2 A4".bytes
  expect decisions.for_file("b").map(line => line.number) == [8]
  expect decisions.for_file(each("A", "a ", "")).is_empty()
}

test "endings, spaces, marks and comments are as in a legacy file" {
  end = each("\n", "\r\n", "\r", " \u{1a}\n\u{feff}\t")
  text = "\u{feff}# file b{end}file\t a: #1{end}{end}specimen  S 1{end}plane\thigh T :steps\tNRM; 5 \u{1a}{end}"
  decisions = parse(text)
  expect is_well_formed(decisions)
  expect decisions.fit_lines == [
    FitLine {
      number: 5,
      file: "a: #1",
      specimen: "S 1",
      kind: :plane,
      name: "high T",
      wish: :steps("NRM; 5"),
    },
  ]
}

test "what may follow a fit's colon" {
  has_ending = each(true, false)
  expect parse_wish(" drop", has_ending) is :drop
  expect parse_wish("\tundecided ", has_ending) is :undecided
  expect parse_wish(" steps  drop", has_ending)
    == if has_ending { :steps("drop") } else { :cut_off }
  expect parse_wish("steps", has_ending) == if has_ending { :unknown } else { :cut_off }
  expect parse_wish(each("", "Drop", "drop it", "drop # why", "mask 3", "NRM"), has_ending)
    is :unknown
}
