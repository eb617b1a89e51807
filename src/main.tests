// These tests run the real main on a simulated machine.
import server/scenarios {
  check_all_or_nothing, check_concurrent, read_file, read_file_bytes, run_command, write_file,
}
import ./folder_model { DrawnFile }
import ./end_to_end/linked_folders { make_link, with_store }
import ./end_to_end/runs {
  all_converted, converted_in, deciding, entering, left_out, listed_in, refusal, with_files,
}
import ./end_to_end/samples {
  converted_sample, gap, gapped, good, good_converted, sample, steps, two_rejected,
}

test "a clean folder is converted, and hidden files with no specimen are ignored" with scenarios {
  with_files([("in/one", good)], () => {
    write_file("in/.DS_Store", "junk")
    expect run_command("in out") == all_converted("1 specimen converted, 0 rejected")
    expect read_file("out/converted/one") == good_converted
    expect read_file("out/report.txt") == "1 specimen converted, 0 rejected\n"
    expect read_file("out/decisions.txt") is none
    expect read_file("in/one") == good
  })
}

test "what can't be converted is reported, and the rest is converted" with scenarios {
  with_files([("in/one", good)], () => {
    write_file("in/report.txt", gapped + good)
    write_file("in/two", gapped)
    write_file("in/zone/three", good)
    summary = "2 specimens converted, 2 rejected, 1 file skipped"
    expect run_command("in out") == left_out(summary)
    expect read_file("out/converted/report.txt") == good_converted
    expect read_file("out/converted/two") is none
    expect read_file("out/report.txt") == """
      {summary}

      report.txt: specimen B
      {gap}

      two: specimen B
      {gap}

      zone: skipped, because it's a folder

      """
  })
}

fn check_against_model(drawn: [DrawnFile], is_deciding: Bool, is_nested: Bool = false) {
  files = List
    .filled_by(drawn.size, at => drawn[at].model(at, is_deciding, is_nested))
    .sorted_by(file => file.name.split('/').map(part => "{part}"))
  flag = if is_nested { " --subfolders" } else { "" }
  converted = files.sum(file => file.converted_count).with_noun("specimen")
  skipped = files.count(file => file.is_skipped)
  sections = files.map(file => file.sections).join("")
  var summary = "{converted} converted, {files.sum(file => file.rejected_count)} rejected"
  if skipped > 0 { summary.add(", {skipped.with_noun("file")} skipped") }
  decided = files.sum(file => file.decided_count)
  if decided > 0 { summary.add(", {decided.with_noun("fit")} decided") }
  listed = files.map(file => file.listed).join("")

  with_files([], () => {
    for file in files { write_file("in/{file.name}", file.legacy) }
    if skipped == 0 and drawn.all(file => file.blocks.is_empty()) {
      expect run_command("in out{flag}") == refusal("LEGACY has no files in it")
      return
    }

    // The second run is given the first one's worksheet, and has to leave the same.
    write_file("d", files.reversed().map(file => file.decisions).join(""))
    runs = [
      ("out", if is_deciding { " --decisions d" } else { "" }),
      ("again", " --decisions out/decisions.txt"),
    ]
    for (out, option) in runs.first_items(if listed.is_empty() { 1 } else { 2 }) {
      expect run_command("in {out}{flag}{option}").exit_code
        == if sections.is_empty() { 0 } else { 1 }
      expect read_file("{out}/report.txt") == "{summary}\n{sections}"
      expect listed_in(out) == if listed.is_empty() { none } else { listed }
      for file in files {
        expect read_file_bytes("{out}/converted/{file.converted_name}") == file.converted
        expect read_file_bytes("in/{file.name}") == file.legacy
      }
    }
  })
}

test "an untidy folder gives just what the model does" (drawn: [DrawnFile; 3]) with scenarios {
  check_against_model(drawn, is_deciding: false)
}

test "a folder with decisions gives just what the model does" (drawn: [DrawnFile; 3])
    with scenarios {
  check_against_model(drawn, is_deciding: true)
}

// Repeated names and other faults are so common in a drawn file that few fits could be decided.
test "a folder whose faults are all in its fits gives just what the model does" (
  drawn: [DrawnFile; 3],
) with scenarios {
  check_against_model(drawn.map(file => file.with_only_fit_faults()), is_deciding: true)
}

// The model's converted bytes don't depend on where a file lies.
test "a folder with subfolders gives just what the model does" (
  drawn: [DrawnFile; 3],
  is_deciding: Bool,
) with scenarios {
  check_against_model(drawn.map(file => file.with_only_fit_faults()), is_deciding, is_nested: true)
}

test "anything that's left out is enough for exit code 1" with scenarios {
  (path, text) = each(
    ("in/two", "line L: mask 1\n{good}"),
    ("in/two", gapped),
    ("in/two", "# no specimen\n"),
    ("in/zone/two", good),
  )
  with_files([("in/one", good)], () => {
    write_file(path, text)
    expect run_command("in out").exit_code == 1
  })
}

test "a mask of 129 bits is reported, though its low bits would do" with scenarios {
  fit = "line L: mask 100000000000000000000000000000001"
  with_files([("in/one", "specimen A\n{steps(3)}{fit}\n")], () => {
    expect run_command("in out").exit_code == 1
    expect read_file("out/converted/one") is none
    expect read_file("out/report.txt") == """
      0 specimens converted, 1 rejected

      one: specimen A
        line 5: line fit "L" has no hex mask of at most 128 bits, in "{fit}"

      """
  })
}

test "a note stays with the specimen below it" with scenarios {
  (a, c) =
    ("# A is weathered\nspecimen A\n{steps(3)}", "# lightning, discard\nspecimen C\n{steps(3)}")
  b = "# B is from the baked contact\nspecimen B\n{steps(3)}"
  d = "# D was cut twice\n# and remeasured\nspecimen D\n{steps(3)}"
  text =
    "# Site 1\n\n{a}line L: mask 5\n\n{b}line L: mask 7\n\n{c}line L: mask 5\n\n{d}line L: mask 6\n"
  with_files([("in/one", text)], () => {
    expect run_command("in out") == left_out("2 specimens converted, 2 rejected")
    expect read_file("out/converted/one")
      == "# Site 1\n\n{b}line L: steps NRM through 40 mT\n\n{d}line L: steps 20 mT through 40 mT\n"
  })
}

const five_converted = "specimen A\n{steps(5)}line ChRM: steps NRM through 80 mT"

test "a file that's cut off in its last mask is reported" with scenarios {
  fit = "line ChRM: mask {"0".repeat(30)}1"
  with_files([("in/one", "specimen A\n{steps(5)}{fit}f\nspecimen B\n{steps(5)}{fit}")], () => {
    expect run_command("in out") == left_out("1 specimen converted, 1 rejected")
    expect read_file("out/converted/one") == "{five_converted}\n"
    expect read_file("out/report.txt") == """
      1 specimen converted, 1 rejected

      one: specimen B
        line 14: line fit "ChRM" may be cut off: the file ends in its mask, which has fewer than 32 digits

      """
  })
}

test "a last mask is accepted if it has 32 digits, or anything follows it" with scenarios {
  whole = "{"0".repeat(30)}1f"
  (mask, ending) = each((whole, ""), ("0x{whole}", ""), ("1f", "\n"), ("1f", "\r"), ("1f", " "))
  with_files([("in/one", "specimen A\n{steps(5)}line ChRM: mask {mask}{ending}")], () => {
    expect run_command("in out") == all_converted("1 specimen converted, 0 rejected")
    expect read_file("out/converted/one") == "{five_converted}{ending}"
  })
}

test "a DOS end-of-file byte is ignored, and copied" with scenarios {
  with_files([("in/one", good.replace("\n", "\r\n") + "\u{1a}")], () => {
    write_file("in/two", "specimen B\n{steps(3)}line L: mask 3\u{1a}")
    expect run_command("in out") == all_converted("2 specimens converted, 0 rejected")
    expect read_file("out/converted/one") == good_converted.replace("\n", "\r\n") + "\u{1a}"
    expect read_file("out/converted/two")
      == "specimen B\n{steps(3)}line L: steps NRM through 20 mT\u{1a}"
  })
}

test "the byte-order marks of joined files are ignored, and copied" with scenarios {
  last = "\u{feff}specimen C\n{steps(3)}line L:"
  with_files([("in/one", "\u{feff}{good}\u{feff}{gapped}{last} mask 6\n")], () => {
    expect run_command("in out") == left_out("2 specimens converted, 1 rejected")
    expect read_file("out/converted/one")
      == "\u{feff}{good_converted}{last} steps 20 mT through 40 mT\n"
    expect read_file("out/report.txt") == """
      2 specimens converted, 1 rejected

      one: specimen B
        line 10: line fit "ChRM" isn't consecutive, and is missing 20 mT

      """
  })
}

test "an option that's given twice is refused" with scenarios {
  (options, name) = each(
    ("--decisions whole.txt --decisions low.txt", "--decisions"),
    ("--decisions=missing.txt --subfolders --decisions low.txt", "--decisions"),
    ("--decisions low.txt --decisions low.txt", "--decisions"),
    ("--subfolders --subfolders", "--subfolders"),
  )
  low = "file a.txt\nspecimen A\nline low: drop\n"
  with_files(
    [("in/a.txt", two_rejected), ("whole.txt", "{low}line ChRM: steps NRM\n"), ("low.txt", low)],
    () => {
      run = run_command("in out {options}")
      expect (run.exit_code, run.stdout) == (2, "")
      expect run.stderr.contains("{name} was given twice")
      expect read_file("out/report.txt") is none
    },
  )
}

test "an operand that's spelled like an option is no repeat of it" with scenarios {
  with_files([("in/one", good)], () => {
    expect run_command("--subfolders in -- --subfolders").exit_code == 0
    expect read_file("--subfolders/converted/one") == good_converted
  })
}

const rest_of_b = "{steps(3)}line high: mask 6\n"
const joined = "can't be understood, and may be two lines joined"

test "a specimen line that's joined to a comment rejects the specimen above" with scenarios {
  a = "specimen A\nstep NRM\nstep 10 mT\nline ChRM: mask 3\n# end\u{1a}"
  c = "specimen C\nstep NRM\nstep 20 mT\nline ChRM:"
  with_files([("in/joined.txt", "{a}specimen B\n{rest_of_b}{c} mask 3\n")], () => {
    expect run_command("in out") == left_out("1 specimen converted, 1 rejected")
    expect read_file("out/converted/joined.txt") == "{c} steps NRM through 20 mT\n"
    expect read_file("out/decisions.txt") is none
    expect read_file("out/report.txt") == """
      1 specimen converted, 1 rejected

      joined.txt: specimen A
        line 5: "# end‹1a›specimen B" {joined}

      """
  })
}

test "a specimen line that's joined to a step, or after a byte-order mark, rejects the specimen above"
    with scenarios {
  (line, quoted) = each(
    ("step 10 mT: 3 4specimen B", "step 10 mT: 3 4specimen B"),
    ("step 10 mTspecimen\tB", "step 10 mTspecimen B"),
    ("step 10 mT: 3 4 \u{feff}specimen B", "step 10 mT: 3 4 ‹ef›‹bb›‹bf›specimen B"),
    ("# end\u{feff}specimen B", "# end‹ef›‹bb›‹bf›specimen B"),
  )
  with_files([("in/a.txt", "specimen A\nline ChRM: mask 1\nstep NRM\n{line}\n{rest_of_b}")], () => {
    summary = "0 specimens converted, 1 rejected"
    expect run_command("in out") == left_out(summary)
    expect converted_in("out").is_empty() and read_file("out/decisions.txt") is none
    expect read_file("out/report.txt")
      == "{summary}\n\na.txt: specimen A\n  line 4: \"{quoted}\" {joined}\n"
  })
}

test "a fit that a specimen line is joined to can't be decided" with scenarios {
  fit = "line ChRM: mask 3specimen B"
  with_files([("in/joined.txt", "specimen A\nstep NRM\nstep 10 mT\n{fit}\n{rest_of_b}")], () => {
    summary = "0 specimens converted, 1 rejected"
    expect run_command("in out") == left_out(summary)
    expect read_file("out/decisions.txt") is none
    expect read_file("out/report.txt")
      == "{summary}\n\njoined.txt: specimen A\n  line 4: \"{fit}\" {joined}\n"

    write_file("d.txt", "file joined.txt\nspecimen A\nline ChRM: drop\n")
    expect run_command("in out2 --decisions d.txt") == refusal("""
      the decisions file has mistakes, so nothing was written
        line 3: "line ChRM: drop" can't be decided, since its specimen has a fault outside its fits
      """)
    expect read_file("out2/report.txt") is none
  })
}

test "a joined line is reported, though no specimen is above it" with scenarios {
  text = "# site 2\u{1a}specimen B\nstep NRM\n"
  quoted = "  line 1: \"# site 2‹1a›specimen B\" {joined}\n"
  name = each("two", ".two")
  with_files([("in/one", good)], () => {
    write_file("in/{name}", text)
    summary = "1 specimen converted, 0 rejected, 1 file skipped"
    expect run_command("in out") == left_out(summary)
    expect read_file("out/report.txt")
      == "{summary}\n\n{name}: skipped, because it has no specimen line\n{quoted}"

    write_file("in/{name}", text + good)
    expect run_command("in out2").exit_code == 1
    expect read_file("out2/converted/{name}") == good_converted
    expect read_file("out2/report.txt") == """
      2 specimens converted, 0 rejected

      {name}: before the first specimen
      {quoted}  line 2: "step NRM" belongs to no specimen

      """
  })
}

test "a line can have the word specimen in it without looking joined" with scenarios {
  start = """
    # Each specimen was cut in two

    #specimen X
    # subspecimen 2 is weathered
    specimen A
    step NRM: 1 2 specimen chipped
    step 20 mT: 3 4 (specimen glued)
    step 40 mT: 5 6 subspecimens agree
    line subspecimen 2:
    """
  next = "\n\u{1a}specimen subspecimen 3\nstep NRM\nstep 20 mT\nline ChRM:"
  with_files([("in/a.txt", "{start} mask 7{next} mask 3\n")], () => {
    expect run_command("in out") == all_converted("2 specimens converted, 0 rejected")
    expect read_file("out/converted/a.txt")
      == "{start} steps NRM through 40 mT{next} steps NRM through 20 mT\n"
  })
}

test "no line of a decisions file looks joined" with scenarios {
  given = "# end\u{1a}specimen B\nfile a.txt\nspecimen A\nline L: steps subspecimen through 20 mT\n"
  with_files(
    [("in/a.txt", "specimen A\nstep subspecimen\nstep 20 mT\nline L: mask 0\n"), ("d.txt", given)],
    () => {
      expect run_command(deciding)
        == all_converted("1 specimen converted, 0 rejected, 1 fit decided")
    },
  )
}

test "files at any depth are converted into one folder, but only with --subfolders" with scenarios {
  with_files(
    [
      ("in/top.txt", sample("A", "7")),
      ("in/site2/core1.txt", sample("B", "3")),
      ("in/site2/redrilled/core1.txt", sample("B", "6")),
    ],
    () => {
      top = converted_sample("A", "NRM through 40 mT")
      summary = "1 specimen converted, 0 rejected, 1 file skipped"
      expect run_command("in out") == left_out(summary)
      expect converted_in("out") == Map.of_pairs([("top.txt", top)])
      expect read_file("out/report.txt") == "{summary}\n\nsite2: skipped, because it's a folder\n"

      expect run_command("in out2 --subfolders")
        == all_converted("3 specimens converted, 0 rejected")
      expect converted_in("out2") == Map.of_pairs([
        ("site2-core1.txt", converted_sample("B", "NRM through 20 mT")),
        ("site2-redrilled-core1.txt", converted_sample("B", "20 mT through 40 mT")),
        ("top.txt", top),
      ])
    },
  )
}

fn with_sites(scene: fn()) {
  with_files(
    [
      ("in/site1/data.txt", sample("A", "5")),
      ("in/site1/notes.txt", "Drilled in May.\n"),
      ("in/site1.txt", sample("A", "5")),
      ("in/site2/data.txt", sample("A", "5") + sample("B", "7")),
    ],
    scene,
  )
}

const site1_sections = """

  site1/data.txt: specimen A
  {gap}

  site1/notes.txt: skipped, because it has no specimen line

  site1.txt: specimen A
  {gap}

  """

test "the report and the worksheet give paths, with a subfolder's files in its place"
    with scenarios {
  with_sites(() => {
    summary = "1 specimen converted, 3 rejected, 1 file skipped"
    expect run_command(entering) == left_out(summary)
    expect read_file("out/report.txt")
      == "{summary}\n{site1_sections}\nsite2/data.txt: specimen A\n{gap}\n"
    expect listed_in("out")
      == ["site1/data.txt", "site1.txt", "site2/data.txt"].flat_map(path => concat([
        "file {path}\nspecimen A\nline ChRM: undecided\n",
      ]))
    expect converted_in("out")
      == Map.of_pairs([("site2-data.txt", converted_sample("B", "NRM through 40 mT"))])
  })
}

test "a decision names its file by its path, and its worksheet can be given back" with scenarios {
  with_sites(() => {
    write_file("d.txt", "file site2/data.txt\nspecimen A\nline ChRM: steps NRM through 40 mT\n")
    summary = "2 specimens converted, 2 rejected, 1 file skipped, 1 fit decided"
    decided = "specimen A\n{steps(3)}# was: line ChRM: mask 5\nline ChRM: steps NRM through 40 mT\n"
    for (out, given) in [("out2", "d.txt"), ("out3", "out2/decisions.txt")] {
      expect run_command("in {out} --subfolders --decisions {given}") == left_out(summary, out)
      expect read_file("{out}/report.txt") == "{summary}\n{site1_sections}"
      expect converted_in(out)
        == Map.of_pairs([("site2-data.txt", decided + converted_sample("B", "NRM through 40 mT"))])
    }
  })
}

test "neither a file's own name nor its converted file's will do for its path" with scenarios {
  with_sites(() => {
    write_file(
      "bad.txt",
      "file data.txt\nspecimen A\nline ChRM: drop\nfile site2-data.txt\nspecimen A\nline ChRM: steps NRM through 20 mT\n",
    )
    why = "has no rejected fit to go to: LEGACY has no such file, or that file has no such specimen"
    expect run_command("{entering} --decisions bad.txt") == refusal("""
      the decisions file has mistakes, so nothing was written
        line 3: "line ChRM: drop" {why}
        line 6: "line ChRM: steps NRM through 20 mT" {why}
      """)
    expect read_file("out/report.txt") is none and converted_in("out").is_empty()
  })
}

test "LEGACY is refused if it has nothing but subfolders and ignored names" with scenarios {
  with_files([("in/site1/.DS_Store", "Bud1\n"), ("in/site2/old/.DS_Store", "Bud1\n")], () => {
    expect run_command(entering) == refusal("LEGACY has no files in it")
    expect read_file("out/report.txt") is none
  })
}

test "a subfolder that can't be read stops the run, as a file in it does" with scenarios {
  path = each("in/site/old", "in/site/old/two", "in/site/old/.three")
  with_files([("in/one", good), ("in/site/old/two", good), ("in/site/old/.three", good)], () => {
    scenarios.main_host().edit_disk((edit disk) => disk.denied = [path])
    expect run_command(entering) == refusal("\"{path}\": access is denied")
    expect converted_in("out").is_empty()
  })
}

test "files whose paths give the same name are all converted, and the report says as what"
    with scenarios {
  with_files(
    [
      ("in/a/b/c.txt", sample("A", "1")),
      ("in/a/b-c.txt", sample("B", "1")),
      ("in/a-b-c.txt", sample("C", "1")),
    ],
    () => {
      summary = "3 specimens converted, 0 rejected, 2 files renamed"
      expect run_command(entering) == all_converted(summary)
      expect converted_in("out") == Map.of_pairs([
        ("a-b-c.txt", converted_sample("A", "NRM")),
        ("1~a-b-c.txt", converted_sample("B", "NRM")),
        ("2~a-b-c.txt", converted_sample("C", "NRM")),
      ])
      expect read_file("out/report.txt") == """
        {summary}

        a/b-c.txt: converted as 1~a-b-c.txt, because its usual name is taken or too long

        a-b-c.txt: converted as 2~a-b-c.txt, because its usual name is taken or too long

        """
    },
  )
}

test "a file with nothing converted takes no other file's name" with scenarios {
  with_files([("in/a/b", each(gapped, "Drilled in May.\n")), ("in/a-b", good)], () => {
    expect run_command(entering).exit_code == 1
    expect converted_in("out") == Map.of_pairs([("a-b", good_converted)])
  })
}

test "names that only the disk takes for the same stop the run, and OUT isn't blamed"
    with scenarios {
  with_files([("in/A/b", good), ("in/a-b", good)], () => {
    scenarios.main_host().edit_disk((edit disk) => disk.ignores_case = true)
    expect run_command(entering)
      == refusal("OUT's disk can't tell two names apart: converted/a-b: it already exists")
    expect converted_in("out").is_empty()
  })
}

test "an OUT that's in use or inside LEGACY is refused, and nothing is overwritten" with scenarios {
  with_files([("in/one", good)], () => {
    write_file("used/thesis", "mine")
    expect run_command("in used") == refusal("OUT has to be a new or empty folder")
    expect run_command("in {each("in", "in/new", "./in/")}")
      == refusal("OUT has to be outside LEGACY")
    expect read_file("used/thesis") == "mine"
    expect read_file("in/one") == good
  })
}

test "a wrong LEGACY is refused" with scenarios {
  with_files([("in/one", good)], () => {
    write_file("bare/.DS_Store", "Bud1\n")
    write_file("bare/.git/config", good)
    expect run_command("nowhere out") == refusal("\"nowhere\": no such file or folder")
    expect run_command("bare out") == refusal("LEGACY has no files in it")
    expect run_command("in").exit_code == 2
    expect read_file("out/report.txt") is none
  })
}

test "a file that can't be read stops the run, so that no specimen goes missing" with scenarios {
  path = each("in/two", "in/.two")
  with_files([("in/one", good)], () => {
    write_file(path, good)
    scenarios.main_host().edit_disk((edit disk) => disk.denied = [path])
    expect run_command("in out") == refusal("\"{path}\": access is denied")
    expect run_command("in/ out") == refusal("\"{path.replace("/", "//")}\": access is denied")
    expect read_file("out/converted/one") is none
  })
}

test "whatever fails, OUT is whole or absent" with scenarios {
  with_files([("in/one", good)], () => {
    write_file("in/two", good)
    check_all_or_nothing("in out")
  })
}

test "whatever fails in a run with decisions and a worksheet, OUT is whole or absent"
    with scenarios {
  with_files([("in/one", gapped), ("d.txt", "file one\nspecimen B\nline ChRM: drop\n")], () => {
    check_all_or_nothing(deciding)
  })
}

test "whatever fails in a run with subfolders, OUT has all of their files or is absent"
    with scenarios {
  set_time_limit(120s)
  with_files([("in/a/b/c", good), ("in/a/.d", good), ("in/a-b-c", good)], () => {
    check_all_or_nothing(entering)
  })
}

test "whatever fails in a run with a hidden link, OUT has its file or is absent" with scenarios {
  set_time_limit(120s)
  with_store(() => {
    make_link("disk/in/.b", ".store/c")
    make_link("disk/in/.store/c", "/here/lab/in/.store/b")
    check_all_or_nothing("lab/in out")
  })
}

test "two runs into one OUT act as if one ran after the other" with scenarios {
  with_files([("in/one", good)], () => {
    write_file("other/two", gapped + good)
    check_concurrent("in out", "other out", busy: ["busy"])
  })
}
