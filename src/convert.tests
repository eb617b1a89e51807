const steps = "step NRM: 351.2 54.1\nstep 10 mT\nstep 20 mT\nstep 60 mT\n"

fn contents(text: [u8]) -> List<u8>? { file(legacy.parse(text)).contents() }

// Each problem of the rejected specimens, as its line number and reason.
fn problems(text: Str) -> List<(Int, Reason)> {
  file(legacy.parse(text)).rejected
    .flat_map(specimen => specimen.problems)
    .map(problem => (problem.line.number, problem.reason))
}

test "masks become ranges, and the rest is copied" {
  text = "# site\nspecimen A\n{steps}\n  line L: mask 0f \nplane P: mask {"0".repeat(31)}d"
  expect contents(text) == concat([
    "# site\nspecimen A\n{steps}\n  line L: steps NRM through 60 mT \n",
    "plane P: steps NRM; 20 mT through 60 mT",
  ])
}

test "line endings and encodings are kept" {
  end = each("\n", "\r\n", "\r")
  (mark, degree) = each(("\u{feff}", copy "°".bytes), ("", [0xb0]))
  start = concat(["{mark}specimen A{end}step 100 ", degree, "C{end}line L: "])
  expect contents(concat([start, "mask 1{end}"])) == concat([start, "steps 100 ", degree, "C{end}"])
}

test "one bad fit keeps its whole specimen out, and no other" {
  text = "specimen A\n{steps}line good: mask 3\nline bad: mask 9\nspecimen B\n{steps}"
  expect contents(text) == concat(["specimen B\n{steps}"])
  expect problems(text) is [(7, :gaps(_, missing))] and missing.join("|") == "10 mT|20 mT".bytes
}

test "every problem of a specimen is found" {
  text = "specimen A\n{steps}line a: mask 0\nplane b: mask 20\nline c: mask z\nstep x;y\nhm\n"
  expect problems(text) is [
    (6, :no_steps(_)),
    (7, :overreach(_, 6, 5)),
    (8, :invalid_mask(_)),
    (9, :unusable_step_name),
    (10, :unknown_line),
  ]

  expect contents(text) is none
}

test "a step's name can't end in a mark, though its line can" {
  mark = each("\u{1a}", "\u{feff}")
  expect problems("specimen A\nstep NRM{mark}{each("", " ")}: 1\n")
    is [(2, :step_name_ends_in_mark)]
  expect problems("specimen A\nstep #{mark}: 1\n")
    is [(2, :unusable_step_name), (2, :step_name_ends_in_mark)]
  expect problems("specimen A\nstep NRM{mark}\nstep {mark}N{mark}RM: 1{mark}\n").is_empty()
}

test "a specimen needs a name of its own" {
  expect problems("specimen\nspecimen\n") is [(1, :unnamed_specimen), (2, :unnamed_specimen)]
  text = "specimen A\n{steps}specimen A\nline L: mask 1\n"
  expect problems(text) is [(6, :repeated_specimen(1)), (7, :overreach(_, 1, 0))]
  expect file(legacy.parse(text)).rejected.size == 1
  expect contents(text) is none
}

test "each later use of a name is reported, with the line of the first" {
  expect problems("specimen B\nspecimen A\nspecimen A\nspecimen C\nspecimen A\nspecimen A\n")
    is [(3, :repeated_specimen(2)), (5, :repeated_specimen(2)), (6, :repeated_specimen(2))]
}

test "a fit before the first specimen isn't copied" {
  text = "# site\nline L: mask 1\nspecimen A\n"
  expect contents(text) == concat(["# site\nspecimen A\n"])
  expect file(legacy.parse(text)).stray_lines.map(problem => problem.line.number) == [2]
}

test "a converted file isn't converted again" {
  once = contents("specimen A\nstep 1\nstep 2\nline L: mask 1\n") else panic("it converts")
  expect contents(once) is none
}

test "a file's heading is kept, though the specimen below it is rejected" {
  heading = "{each("", "\u{feff}")}{each("", "\n \n")}# site\n# 1987\n"
  expect contents("{heading}specimen A\n?\nspecimen B\n") == concat(["{heading}specimen B\n"])
}

test "comments below anything but blank lines are no heading" {
  (above, kept) = each(("# site\n\n", "# site\n\n"), ("?\n", ""), ("# site\n?\n", "# site\n"))
  expect contents("{above}# on A\nspecimen A\n?\nspecimen B\n") == concat(["{kept}specimen B\n"])
}

test "a comment that isn't directly above a specimen goes with the one above it" {
  expect contents("specimen A\n# on A\n\nspecimen B\n?\n# on B\n\nspecimen C\n# on C")
    == concat(["specimen A\n# on A\n\nspecimen C\n# on C"])
}

test "a repeated name is reported by its specimen lines, and takes its notes with it" {
  text = "specimen B\n# one\nspecimen A\n# two\nspecimen A\nspecimen C\n"
  expect problems(text) is [(5, :repeated_specimen(3))]
  expect contents(text) == concat(["specimen B\nspecimen C\n"])
}

fn decided_contents(text: [u8], decisions: [(Int, Decision)]) -> List<u8>? {
  file(legacy.parse(text), Map.of_pairs(decisions)).contents()
}

const first_two: Decision = :steps(U128 { low: 3 })

test "a replaced fit keeps its padding and ending, below a comment that ends as its specimen's line" {
  (end, own) = (each("\n", "\r\n", "\r"), each("\n", "\r\n", "\r", "", " \u{1a}"))
  start = "specimen A \u{1a}{end}{steps}"
  expect decided_contents("{start}\u{feff} line L : mask 5{own}", [(6, first_two)])
    == concat(["{start}# was: line L : mask 5{end}\u{feff} line L : steps NRM through 10 mT{own}"])
}

test "a replaced fit gets the colon that it lacked" {
  expect decided_contents("specimen A\n{steps}line L \n", [(6, first_two)])
    == concat(["specimen A\n{steps}# was: line L\nline L: steps NRM through 10 mT \n"])
}

test "a dropped fit doesn't become the next specimen's note" {
  end = each("\n", "\r\n", "\r")
  below = "# on B\nspecimen B\n"
  converted = decided_contents("specimen A{end} line L: mask 5\u{1a}\n{below}", [(2, :drop)])
    else panic("it converts")
  expect converted == concat(["specimen A{end}# dropped: line L: mask 5{end}{end}{below}"])
  expect legacy.parse(converted).specimens[1].entries[0].notes.map(note => note.number) == [4]
}
