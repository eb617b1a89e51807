// Decisions files that stop the run.
import server/scenarios { read_file, run_command }
import ./runs { deciding, refusal, with_files }
import ./samples { gapped, good, steps, two_rejected }

const cut_off = "has no line ending, so the file may be cut off. If it's whole, end the line"

fn expect_mistakes(legacy_text: Str, given: Str, lines: Str) {
  with_files([("in/a.txt", legacy_text), ("d.txt", given)], () => {
    expect run_command(deciding)
      == refusal("the decisions file has mistakes, so nothing was written\n{lines}")
    expect read_file(each("out/report.txt", "out/decisions.txt", "out/converted/a.txt")) is none
  })
}

test "a sound fit can't be decided" with scenarios {
  expect_mistakes(
    "specimen A\n{steps(3)}line ChRM: mask 7\nline low: mask 5\n",
    "file a.txt\nspecimen A\nline ChRM: steps NRM through 20 mT\nline low: drop\n",
    "  line 3: \"line ChRM: steps NRM through 20 mT\" has no rejected fit to go to: no fit of that kind and name is rejected in its specimen",
  )
}

test "every faulty line of a decisions file is quoted" with scenarios {
  expect_mistakes(
    "specimen A\n{steps(3)}line gapped: mask 5\nline backward: mask 5\nplane far: mask f\nline twice: mask 5\n",
    """
      file a.txt
      specimen A
      line gapped: steps NRM; 40 mT
      line backward: steps 40 mT through NRM
      plane far: steps NRM through 60 mT
      line nowhere: drop
      line twice: drop
      line twice: steps NRM

      """,
    """
        line 3: "line gapped: steps NRM; 40 mT" isn't consecutive, and is missing 20 mT
        line 4: "line backward: steps 40 mT through NRM" has a range that runs backward
        line 5: "plane far: steps NRM through 60 mT" names "60 mT", which isn't one of its steps
        line 6: "line nowhere: drop" has no rejected fit to go to: no fit of that kind and name is rejected in its specimen
        line 8: "line twice: steps NRM" has no rejected fit to go to: each one of that kind and name is already taken
      """,
  )
}

test "lines that are misplaced, misspelled or can't be decided each get their reason"
    with scenarios {
  expect_mistakes(
    "specimen A\n{"step S\n".repeat(129)}line a\nline a\nline b\nline c\nspecimen B\n?\nline d\n",
    "line a: drop\nfile\nfile a.txt\nspecimen A\nline a: drop\nline b: dorp\nline c: steps S #129\n\u{1b}[2J\n"
      + "specimen B\nline d: undecided\nfile b.txt\nspecimen A\nline b: undecided\n",
    """
        line 1: "line a: drop" needs a file line and then a specimen line above it
        line 2: "file" needs a name
        line 5: "line a: drop" is for one of 2 rejected fits of that kind and name, and each of them needs a line
        line 6: "line b: dorp" needs "steps" and ranges, "drop" or "undecided" after a colon
        line 7: "line c: steps S #129" goes beyond the first 128 steps
        line 8: "‹1b›[2J" isn't a file, a specimen, a named fit or a comment
        line 10: "line d: undecided" can't be decided, since its specimen has a fault outside its fits
        line 13: "line b: undecided" has no rejected fit to go to: LEGACY has no such file, or that file has no such specimen
      """,
  )
}

test "a steps line with no ending is a mistake, even if spaces or marks end it" with scenarios {
  line = each("line ChRM: steps NRM", "line ChRM: steps NRM thro", "line ChRM: steps")
  expect_mistakes(
    two_rejected,
    "file a.txt\nspecimen A\n{line}{each("", " ", "\t\u{1a}", "\u{feff}")}",
    "  line 3: \"{line}\" {cut_off}",
  )
}

test "a steps line with no ending is said to be cut off, whatever else is wrong with it"
    with scenarios {
  above = each("\n\n", "file b.txt\nspecimen A\n", "file a.txt\nspecimen A\n")
  expect_mistakes(
    two_rejected,
    "{above}plane P: steps NRM",
    "  line 3: \"plane P: steps NRM\" {cut_off}",
  )
}

test "a decisions file that's just a cut-off steps line is quoted once, for that" with scenarios {
  expect_mistakes(
    "specimen A\nstep NRM\nline L: mask 0\n",
    "line L: steps NRM",
    "  line 1: \"line L: steps NRM\" {cut_off}",
  )
}

test "a steps line that's cut off counts among the lines for fits that share a name"
    with scenarios {
  expect_mistakes(
    two_rejected.replace("low", "ChRM"),
    "file a.txt\nspecimen A\nline ChRM: drop\nline ChRM: steps NRM",
    "  line 4: \"line ChRM: steps NRM\" {cut_off}",
  )
}

test "a decisions file has to be readable, and outside LEGACY" with scenarios {
  with_files(
    [("in/one", good), ("in/d.txt", "file one\n"), ("in/.d", ""), ("in/sub/d", "")],
    () => {
      expect run_command(deciding) == refusal("\"d.txt\": no such file or folder")
      expect run_command("in out --decisions {each("in/d.txt", "in/.d", "./in/sub/d")}")
        == refusal("the decisions file has to be outside LEGACY")
      expect read_file("out/report.txt") is none
    },
  )
}
