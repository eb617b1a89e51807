// The mistakes that no legacy file could put right, with their lines' numbers.
fn flaws(given: Decisions) -> List<(Int, Mistake)> {
  var found = List<(Int, Mistake)>()
  for index, line in given.lines {
    if mistake_in(line, :undecided) is some(mistake) { found.push((index + 1, mistake)) }
  }

  found
}

pub fn is_well_formed(given: Decisions) -> Bool { flaws(given).is_empty() }

test "a fit's line needs a file and then a specimen" {
  above = each(
    "\n\n\n",
    "file a\n\n\n",
    "specimen A\n\n\n",
    "specimen A\nfile a\n\n",
    "file a\nspecimen A\nfile b\n",
  )
  text = above + "line L: drop\n"
  expect flaws(decisions.parse(text)) == [(4, Mistake.no_specimen_above)]
  expect decisions.parse(text).fit_lines.is_empty()
}

test "a line that's no file, specimen, named fit or comment is a mistake" {
  line = each("step NRM", "File a", "files a", "line : drop", "drop")
  expect flaws(decisions.parse(line)) == [(1, Mistake.unknown_line)]
}

test "a file or a specimen line needs a name" {
  expect flaws(decisions.parse(each("file", "specimen \u{1a}"))) == [(1, Mistake.no_name)]
}
