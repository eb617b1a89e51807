import ./legacy

fn report_on(text: [u8], name: Str = "site") -> Report {
  var report = Report.new()
  report.add_file(name, convert.file(legacy.parse(text)))
  report
}

test "a clean file leaves only the summary" {
  report = report_on("specimen A\nstep NRM\nline L: mask 1\n")
  expect report.text() == "1 specimen converted, 0 rejected\n"
  expect not report.has_problems()
}

test "each problem is put in words" {
  text = """
    Site 4
    specimen A
    step NRM
    step 10 mT
    step 20 mT
    step 60 mT
    line a: mask 9
    line b: mask 0
    plane c: mask 30
    plane d: mask xyz
    lien e: mask 1
    specimen fine
    specimen A
    step #1
    specimen
    """
  expect report_on(text).text() == """
    1 specimen converted, 2 rejected

    site: before the first specimen
      line 1: "Site 4" belongs to no specimen

    site: specimen A
      line 7: line fit "a" isn't consecutive, and is missing 10 mT; 20 mT
      line 8: line fit "b" chooses no steps
      line 9: plane fit "c" reaches step 6, but the specimen has 4 steps
      line 10: plane fit "d" has no hex mask of at most 128 bits, in "plane d: mask xyz"
      line 11: "lien e: mask 1" isn't a specimen, a step, a named fit or a comment
      line 13: this name was already used on line 2
      line 14: "step #1" needs a name with no ";", "#" or "through" in it

    site: specimen (no name)
      line 15: the specimen has no name

    """
}

test "a mask that may be cut off gets no other reason" {
  kind = each("line", "plane")
  mask = each("0", "5", "F0", "0x1", "0X{"0".repeat(30)}1")
  expect report_on("specimen A\nstep 1\nstep 2\nstep 3\n{kind} high T: mask {mask}").text() == """
    0 specimens converted, 1 rejected

    site: specimen A
      line 5: {kind} fit "high T" may be cut off: the file ends in its mask, which has fewer than 32 digits

    """
}

test "a last mask that isn't hex is reported as that" {
  fit = "line L: mask {each("0x", "z1", "1 1")}"
  expect report_on("specimen A\n{fit}").text().ends_with("at most 128 bits, in \"{fit}\"\n")
}

test "a file with no specimens is reported as a whole" {
  report = report_on(each("", "# empty\n", "Dear colleague,\nhello\n"))
  expect report.has_problems()
  expect report.text()
    == "0 specimens converted, 0 rejected, 1 file skipped\n\nsite: skipped, because it has no specimen line\n"
}

test "names can't add lines or escapes to the report" {
  expect report_on(concat(["specimen A\u{1b}", [0xb0], "\n?"]), name: "x\ny")
    .text()
    .contains("\nx‹0a›y: specimen A‹1b›‹b0›\n")
}

const gapped = "step NRM\nstep 20 mT\nstep 60 mT\nline L: mask 5\n"

test "specimens whose names are in Latin-1 can be told apart" {
  (a, o) = (concat(["specimen ", [0xc4], "1\n"]), concat(["specimen ", [0xd6], "1\n"]))
  expect report_on(concat([a, gapped])).text() != report_on(concat([o, gapped])).text()
}

test "a rejected specimen isn't reported under the name of a converted one" {
  report = report_on("specimen SV 4\nspecimen SV\t4\n{gapped}")
  expect report.summary() == "1 specimen converted, 1 rejected"
  expect not report.text().contains("specimen SV 4\n")
}

test "a line that's refused for something invisible doesn't look sound in the report" {
  hidden = each("\u{feff}", "\u{1a}", "\u{a0}")
  report = report_on("specimen A\nspecimen{hidden}B\n")
  expect report.has_problems()
  expect not report.text().contains(hidden)
}

test "a step's name that ends in a mark is shown with it" {
  expect report_on("specimen A\nstep NRM\u{1a}: 350.9\n")
    .text()
    .ends_with(
      "  line 2: \"step NRM‹1a›: 350.9\" has a name that ends in an invisible mark, which a range would lose\n"
    )
}

test "a quoted line's tabs are shown as spaces" {
  expect report_on("specimen A\nNRM\t351.2\n").text().contains("line 2: \"NRM 351.2\" isn't")
}

test "a file's name is shown by its bytes on the disk" {
  name = system.decode_file_name(concat(["site ", [0xc4]]))
  text = each("", "?\nspecimen A\n", "specimen A\n?\n")
  expect report_on(text, name).text().contains("\nsite ‹c4›: ")
}

test "only undecided fits are reported, and only a converted specimen's decisions are counted" {
  text = "specimen A\nline a\nline b: mask 0\nspecimen B\nline c\nspecimen C\nline d\nline e\n"
  var report = Report.new()
  report.add_skipped_file("old", "it's a folder")
  decided = Map.of([2, 5, 7, 8], number => (number, convert.Decision.drop))
  report.add_file("site", convert.file(legacy.parse(text), decided))
  expect report.summary() == "2 specimens converted, 1 rejected, 1 file skipped, 3 fits decided"
  expect report.text().ends_with("site: specimen A\n  line 3: line fit \"b\" chooses no steps\n")
}
