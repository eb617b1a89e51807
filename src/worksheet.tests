fn worksheet_on(text: [u8], name: Str = "site") -> List<u8>? {
  var worksheet = Worksheet.new()
  worksheet.add_file(name, matching.file(legacy.parse(text)))
  worksheet.contents()
}

const gapped = "specimen A\nstep NRM\nstep 20 mT\nstep 20 mT\nstep 40 mT\nline a: mask d\n"

test "each rejected fit is listed, with its faults and the steps that it chose" {
  text =
    "{gapped}line sound: mask 3\nline b: mask 7a\nplane c\nspecimen B\nspecimen C\nline d: mask 1\n"
      + "specimen D\nstep NRM\nplane e: mask 1"
  expect worksheet_on(text)?.utf8_lossy() == instructions + """

    file site

    specimen A
    # Its steps: NRM; 20 mT #1; 20 mT #2; 40 mT

    # Line 6: line fit "a" isn't consecutive, and is missing 20 mT #1
    # Its mask chose: NRM; 20 mT #2 through 40 mT
    line a: undecided

    # Line 8: line fit "b" isn't consecutive, and is missing 20 mT #2
    # Line 8: line fit "b" reaches step 7, but the specimen has 4 steps
    # Its mask chose: 20 mT #1; 40 mT
    line b: undecided

    # Line 9: plane fit "c" has no hex mask of at most 128 bits, in "plane c"
    # Its mask can't be read.
    plane c: undecided

    specimen C
    # It has no steps.

    # Line 12: line fit "d" reaches step 1, but the specimen has 0 steps
    # Its mask chose: none of its steps
    line d: undecided

    specimen D
    # Its steps: NRM

    # Line 15: plane fit "e" may be cut off: the file ends in its mask, which has fewer than 32 digits
    # If it's whole, its mask chose: NRM
    plane e: undecided

    """
}

test "a specimen with a fault outside its fits isn't listed" {
  expect worksheet_on(gapped + each("?\n", "step a;b\n", "step a\u{1a}: 1\n", "specimen A\n"))
    is none
  expect worksheet_on("specimen\nline a: mask 0\n") is none
}

test "a file is left off if a line would change its name" {
  name = each("a\nb", "a\rb", " a", "\ta", "a ", "a\u{c}", "a\u{1a}", "a\u{feff}")
  expect worksheet_on(gapped, name) is none
}

test "any other file is named by its bytes on the disk" {
  name = each(concat(["site ", [0xc4]]), concat(["\u{feff}#a:\t\u{1a}b"]))
  expect worksheet_on(gapped, system.decode_file_name(name)) is some(text)
    and text.contains(concat(["\nfile ", name, "\n"]))
}
