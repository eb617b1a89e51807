// These tests run the real main on a simulated machine.
import server/scenarios {
  check_all_or_nothing, check_concurrent, read_file, read_file_bytes, run_command, write_file,
}
import ./folder_model { DrawnFile }
import ./end_to_end/linked_folders { make_link, with_store }
import ./end_to_end/runs {
  all_converted, deciding, entering, left_out, listed_in, refusal, with_files,
}
import ./end_to_end/samples { gap, gapped, good, good_converted, steps, two_rejected }

test "a clean folder is converted, and hidden files with no specimen are ignored" with scenarios {
  with_files([("in/one", good)], () => {
    write_file("in/.DS_Store", "junk")
    expect run_command("in out") == all_converted("1 specimen converted, 0 rejected")
    expect read_file("out/converted/one") == good_converted
    expect read_file("out/report.txt") == "1 specimen converted, 0 rejected\n"
    expect read_file("out/decisions.txt") is none
    expect read_file("in/one") == good
  })
}

test "what can't be converted is reported, and the rest is converted" with scenarios {
  with_files([("in/one", good)], () => {
    write_file("in/report.txt", gapped + good)
    write_file("in/two", gapped)
    write_file("in/zone/three", good)
    summary = "2 specimens converted, 2 rejected, 1 file skipped"
    expect run_command("in out") == left_out(summary)
    expect read_file("out/converted/report.txt") == good_converted
    expect read_file("out/converted/two") is none
    expect read_file("out/report.txt") == """
      {summary}

      report.txt: specimen B
      {gap}

      two: specimen B
      {gap}

      zone: skipped, because it's a folder

      """
  })
}

fn check_against_model(drawn: [DrawnFile], is_deciding: Bool, is_nested: Bool = false) {
  files = List
    .filled_by(drawn.size, at => drawn[at].model(at, is_deciding, is_nested))
    .sorted_by(file => file.name.split('/').map(part => "{part}"))
  flag = if is_nested { " --subfolders" } else { "" }
  converted = files.sum(file => file.converted_count).with_noun("specimen")
  skipped = files.count(file => file.is_skipped)
  sections = files.map(file => file.sections).join("")
  var summary = "{converted} converted, {files.sum(file => file.rejected_count)} rejected"
  if skipped > 0 { summary.add(", {skipped.with_noun("file")} skipped") }
  decided = files.sum(file => file.decided_count)
  if decided > 0 { summary.add(", {decided.with_noun("fit")} decided") }
  listed = files.map(file => file.listed).join("")

  with_files([], () => {
    for file in files { write_file("in/{file.name}", file.legacy) }
    if skipped == 0 and drawn.all(file => file.blocks.is_empty()) {
      expect run_command("in out{flag}") == refusal("LEGACY has no files in it")
      return
    }

    // The second run is given the first one's worksheet, and has to leave the same.
    write_file("d", files.reversed().map(file => file.decisions).join(""))
    runs = [
      ("out", if is_deciding { " --decisions d" } else { "" }),
      ("again", " --decisions out/decisions.txt"),
    ]
    for (out, option) in runs.first_items(if listed.is_empty() { 1 } else { 2 }) {
      expect run_command("in {out}{flag}{option}").exit_code
        == if sections.is_empty() { 0 } else { 1 }
      expect read_file("{out}/report.txt") == "{summary}\n{sections}"
      expect listed_in(out) == if listed.is_empty() { none } else { listed }
      for file in files {
        expect read_file_bytes("{out}/converted/{file.converted_name}") == file.converted
        expect read_file_bytes("in/{file.name}") == file.legacy
      }
    }
  })
}

test "an untidy folder gives just what the model does" (drawn: [DrawnFile; 3]) with scenarios {
  check_against_model(drawn, is_deciding: false)
}

test "a folder with decisions gives just what the model does" (drawn: [DrawnFile; 3])
    with scenarios {
  check_against_model(drawn, is_deciding: true)
}

// Repeated names and other faults are so common in a drawn file that few fits could be decided.
test "a folder whose faults are all in its fits gives just what the model does" (
  drawn: [DrawnFile; 3],
) with scenarios {
  check_against_model(drawn.map(file => file.with_only_fit_faults()), is_deciding: true)
}

// The model's converted bytes don't depend on where a file lies.
test "a folder with subfolders gives just what the model does" (
  drawn: [DrawnFile; 3],
  is_deciding: Bool,
) with scenarios {
  check_against_model(drawn.map(file => file.with_only_fit_faults()), is_deciding, is_nested: true)
}

test "anything that's left out is enough for exit code 1" with scenarios {
  (path, text) = each(
    ("in/two", "line L: mask 1\n{good}"),
    ("in/two", gapped),
    ("in/two", "# no specimen\n"),
    ("in/zone/two", good),
  )
  with_files([("in/one", good)], () => {
    write_file(path, text)
    expect run_command("in out").exit_code == 1
  })
}

test "a mask of 129 bits is reported, though its low bits would do" with scenarios {
  fit = "line L: mask 100000000000000000000000000000001"
  with_files([("in/one", "specimen A\n{steps(3)}{fit}\n")], () => {
    expect run_command("in out").exit_code == 1
    expect read_file("out/converted/one") is none
    expect read_file("out/report.txt") == """
      0 specimens converted, 1 rejected

      one: specimen A
        line 5: line fit "L" has no hex mask of at most 128 bits, in "{fit}"

      """
  })
}

test "a note stays with the specimen below it" with scenarios {
  (a, c) =
    ("# A is weathered\nspecimen A\n{steps(3)}", "# lightning, discard\nspecimen C\n{steps(3)}")
  b = "# B is from the baked contact\nspecimen B\n{steps(3)}"
  d = "# D was cut twice\n# and remeasured\nspecimen D\n{steps(3)}"
  text =
    "# Site 1\n\n{a}line L: mask 5\n\n{b}line L: mask 7\n\n{c}line L: mask 5\n\n{d}line L: mask 6\n"
  with_files([("in/one", text)], () => {
    expect run_command("in out") == left_out("2 specimens converted, 2 rejected")
    expect read_file("out/converted/one")
      == "# Site 1\n\n{b}line L: steps NRM through 40 mT\n\n{d}line L: steps 20 mT through 40 mT\n"
  })
}

const five_converted = "specimen A\n{steps(5)}line ChRM: steps NRM through 80 mT"

test "a file that's cut off in its last mask is reported" with scenarios {
  fit = "line ChRM: mask {"0".repeat(30)}1"
  with_files([("in/one", "specimen A\n{steps(5)}{fit}f\nspecimen B\n{steps(5)}{fit}")], () => {
    expect run_command("in out") == left_out("1 specimen converted, 1 rejected")
    expect read_file("out/converted/one") == "{five_converted}\n"
    expect read_file("out/report.txt") == """
      1 specimen converted, 1 rejected

      one: specimen B
        line 14: line fit "ChRM" may be cut off: the file ends in its mask, which has fewer than 32 digits

      """
  })
}

test "a last mask is accepted if it has 32 digits, or anything follows it" with scenarios {
  whole = "{"0".repeat(30)}1f"
  (mask, ending) = each((whole, ""), ("0x{whole}", ""), ("1f", "\n"), ("1f", "\r"), ("1f", " "))
  with_files([("in/one", "specimen A\n{steps(5)}line ChRM: mask {mask}{ending}")], () => {
    expect run_command("in out") == all_converted("1 specimen converted, 0 rejected")
    expect read_file("out/converted/one") == "{five_converted}{ending}"
  })
}

test "a DOS end-of-file byte is ignored, and copied" with scenarios {
  with_files([("in/one", good.replace("\n", "\r\n") + "\u{1a}")], () => {
    write_file("in/two", "specimen B\n{steps(3)}line L: mask 3\u{1a}")
    expect run_command("in out") == all_converted("2 specimens converted, 0 rejected")
    expect read_file("out/converted/one") == good_converted.replace("\n", "\r\n") + "\u{1a}"
    expect read_file("out/converted/two")
      == "specimen B\n{steps(3)}line L: steps NRM through 20 mT\u{1a}"
  })
}

test "an option that's given twice is refused" with scenarios {
  (options, name) = each(
    ("--decisions whole.txt --decisions low.txt", "--decisions"),
    ("--decisions=missing.txt --subfolders --decisions low.txt", "--decisions"),
    ("--decisions low.txt --decisions low.txt", "--decisions"),
    ("--subfolders --subfolders", "--subfolders"),
  )
  low = "file a.txt\nspecimen A\nline low: drop\n"
  with_files(
    [("in/a.txt", two_rejected), ("whole.txt", "{low}line ChRM: steps NRM\n"), ("low.txt", low)],
    () => {
      run = run_command("in out {options}")
      expect (run.exit_code, run.stdout) == (2, "")
      expect run.stderr.contains("{name} was given twice")
      expect read_file("out/report.txt") is none
    },
  )
}

test "an operand that's spelled like an option is no repeat of it" with scenarios {
  with_files([("in/one", good)], () => {
    expect run_command("--subfolders in -- --subfolders").exit_code == 0
    expect read_file("--subfolders/converted/one") == good_converted
  })
}

test "an OUT that's in use or inside LEGACY is refused, and nothing is overwritten" with scenarios {
  with_files([("in/one", good)], () => {
    write_file("used/thesis", "mine")
    expect run_command("in used") == refusal("OUT has to be a new or empty folder")
    expect run_command("in {each("in", "in/new", "./in/")}")
      == refusal("OUT has to be outside LEGACY")
    expect read_file("used/thesis") == "mine"
    expect read_file("in/one") == good
  })
}

test "a wrong LEGACY is refused" with scenarios {
  with_files([("in/one", good)], () => {
    write_file("bare/.DS_Store", "Bud1\n")
    write_file("bare/.git/config", good)
    expect run_command("nowhere out") == refusal("\"nowhere\": no such file or folder")
    expect run_command("bare out") == refusal("LEGACY has no files in it")
    expect run_command("in").exit_code == 2
    expect read_file("out/report.txt") is none
  })
}

test "a file that can't be read stops the run, so that no specimen goes missing" with scenarios {
  path = each("in/two", "in/.two")
  with_files([("in/one", good)], () => {
    write_file(path, good)
    scenarios.main_host().edit_disk((edit disk) => disk.denied = [path])
    expect run_command("in out") == refusal("\"{path}\": access is denied")
    expect run_command("in/ out") == refusal("\"{path.replace("/", "//")}\": access is denied")
    expect read_file("out/converted/one") is none
  })
}

test "whatever fails, OUT is whole or absent" with scenarios {
  with_files([("in/one", good)], () => {
    write_file("in/two", good)
    check_all_or_nothing("in out")
  })
}

test "whatever fails in a run with decisions and a worksheet, OUT is whole or absent"
    with scenarios {
  with_files([("in/one", gapped), ("d.txt", "file one\nspecimen B\nline ChRM: drop\n")], () => {
    check_all_or_nothing(deciding)
  })
}

test "whatever fails in a run with subfolders, OUT has all of their files or is absent"
    with scenarios {
  set_time_limit(120s)
  with_files([("in/a/b/c", good), ("in/a/.d", good), ("in/a-b-c", good)], () => {
    check_all_or_nothing(entering)
  })
}

test "whatever fails in a run with a hidden link, OUT has its file or is absent" with scenarios {
  set_time_limit(120s)
  with_store(() => {
    make_link("disk/in/.b", ".store/c")
    make_link("disk/in/.store/c", "/here/lab/in/.store/b")
    check_all_or_nothing("lab/in out")
  })
}

test "two runs into one OUT act as if one ran after the other" with scenarios {
  with_files([("in/one", good)], () => {
    write_file("other/two", gapped + good)
    check_concurrent("in out", "other out", busy: ["busy"])
  })
}
