// These tests run the real main on a simulated machine.
import server/scenarios {
  CommandResult, check_all_or_nothing, check_concurrent, read_file, read_file_bytes, run_command,
  write_file,
}
import ./folder_model { DrawnFile }

const steps = "step NRM\nstep 20 mT\nstep 60 mT\n"
const good = "specimen A\n{steps}line L: mask 7\n"
const good_converted = "specimen A\n{steps}line L: steps NRM through 60 mT\n"
const gapped = "specimen B\n{steps}line L: mask 5\n"

fn with_tool(scene: fn()) {
  scenarios.run(main, autostart: false, files: [("in/one", good)], scene)
}

fn left_out(summary: Str) -> CommandResult {
  CommandResult {
    exit_code: 1,
    stdout: "{summary}. See report.txt in out for what was left out.\n",
  }
}

fn refusal(message: Str) -> CommandResult {
  CommandResult { exit_code: 2, stderr: "demag-ranges: {message}\n" }
}

test "a clean folder is converted, and hidden files with no specimen are ignored" with scenarios {
  with_tool(() => {
    write_file("in/.DS_Store", "junk")
    expect run_command("in out") == CommandResult { stdout: "1 specimen converted, 0 rejected\n" }
    expect read_file("out/converted/one") == good_converted
    expect read_file("out/report.txt") == "1 specimen converted, 0 rejected\n"
    expect read_file("out/decisions.txt") is none
    expect read_file("in/one") == good
  })
}

test "what can't be converted is reported, and the rest is converted" with scenarios {
  with_tool(() => {
    write_file("in/report.txt", gapped + good)
    write_file("in/two", gapped)
    write_file("in/zone/three", good)
    summary = "2 specimens converted, 2 rejected, 1 file skipped"
    expect run_command("in out") == left_out(summary)
    expect read_file("out/converted/report.txt") == good_converted
    expect read_file("out/converted/two") is none
    expect read_file("out/report.txt") == """
      {summary}

      report.txt: specimen B
        line 5: line fit "L" isn't consecutive, and is missing 20 mT

      two: specimen B
        line 5: line fit "L" isn't consecutive, and is missing 20 mT

      zone: skipped, because it's a folder

      """
  })
}

test "an untidy folder gives just what the model does" (drawn: [DrawnFile; 3]) with scenarios {
  files = List.filled_by(drawn.size, at => drawn[at].model(at)).sorted_by(file => file.name)
  converted = files.sum(file => file.converted_count).with_noun("specimen")
  skipped = files.count(file => file.is_skipped)
  sections = files.map(file => file.sections).join("")
  var summary = "{converted} converted, {files.sum(file => file.rejected_count)} rejected"
  if skipped > 0 { summary.add(", {skipped.with_noun("file")} skipped") }

  scenarios.run(main, autostart: false, () => {
    for file in files { write_file("in/{file.name}", file.legacy) }
    if skipped == 0 and drawn.all(file => file.blocks.is_empty()) {
      expect run_command("in out") == refusal("LEGACY has no files in it")
      return
    }

    expect run_command("in out").exit_code == if sections.is_empty() { 0 } else { 1 }
    expect read_file("out/report.txt") == "{summary}\n{sections}"
    for file in files {
      expect read_file_bytes("out/converted/{file.name}") == file.converted
      expect read_file_bytes("in/{file.name}") == file.legacy
    }
  })
}

test "anything that's left out is enough for exit code 1" with scenarios {
  (path, text) = each(
    ("in/two", "line L: mask 1\n{good}"),
    ("in/two", gapped),
    ("in/two", "# no specimen\n"),
    ("in/zone/two", good),
  )
  with_tool(() => {
    write_file(path, text)
    expect run_command("in out").exit_code == 1
  })
}

test "a mask of 129 bits is reported, though its low bits would do" with scenarios {
  with_tool(() => {
    fit = "line L: mask 100000000000000000000000000000001"
    write_file("in/one", "specimen A\n{steps}{fit}\n")
    expect run_command("in out").exit_code == 1
    expect read_file("out/converted/one") is none
    expect read_file("out/report.txt") == """
      0 specimens converted, 1 rejected

      one: specimen A
        line 5: line fit "L" has no hex mask of at most 128 bits, in "{fit}"

      """
  })
}

test "a note stays with the specimen below it" with scenarios {
  (a, c) = ("# A is weathered\nspecimen A\n{steps}", "# lightning, discard\nspecimen C\n{steps}")
  b = "# B is from the baked contact\nspecimen B\n{steps}"
  d = "# D was cut twice\n# and remeasured\nspecimen D\n{steps}"
  with_tool(() => {
    write_file(
      "in/one",
      "# Site 1\n\n{a}line L: mask 5\n\n{b}line L: mask 7\n\n{c}line L: mask 5\n\n{d}line L: mask 6\n",
    )
    expect run_command("in out") == left_out("2 specimens converted, 2 rejected")
    expect read_file("out/converted/one")
      == "# Site 1\n\n{b}line L: steps NRM through 60 mT\n\n{d}line L: steps 20 mT through 60 mT\n"
  })
}

test "a hidden file with specimens is converted, and keeps its name" with scenarios {
  with_tool(() => {
    write_file("in/.site2.txt", good + "specimen Z\n")
    write_file("in/.DS_Store", "Bud1\n")
    write_file("in/.git/config", good)
    expect run_command("in out") == CommandResult { stdout: "3 specimens converted, 0 rejected\n" }
    expect read_file("out/converted/.site2.txt") == good_converted + "specimen Z\n"
    expect read_file("out/converted/one") == good_converted
    expect read_file("out/converted/{each(".DS_Store", ".git/config")}") is none
    expect read_file("out/report.txt") == "3 specimens converted, 0 rejected\n"
  })
}

test "a hidden file's specimen is reported, even if the folder has no other file" with scenarios {
  with_tool(() => {
    write_file("bare/.site2.txt", gapped)
    expect run_command("bare out") == left_out("0 specimens converted, 1 rejected")
    expect read_file("out/report.txt") == """
      0 specimens converted, 1 rejected

      .site2.txt: specimen B
        line 5: line fit "L" isn't consecutive, and is missing 20 mT

      """
  })
}

const five_steps = "step NRM\nstep 10 mT\nstep 20 mT\nstep 30 mT\nstep 40 mT\n"
const five_converted = "specimen A\n{five_steps}line ChRM: steps NRM through 40 mT"

test "a file that's cut off in its last mask is reported" with scenarios {
  fit = "line ChRM: mask {"0".repeat(30)}1"
  with_tool(() => {
    write_file("in/one", "specimen A\n{five_steps}{fit}f\nspecimen B\n{five_steps}{fit}")
    expect run_command("in out") == left_out("1 specimen converted, 1 rejected")
    expect read_file("out/converted/one") == "{five_converted}\n"
    expect read_file("out/report.txt") == """
      1 specimen converted, 1 rejected

      one: specimen B
        line 14: line fit "ChRM" may be cut off: the file ends in its mask, which has fewer than 32 digits

      """
  })
}

test "a last mask is accepted if it has 32 digits, or anything follows it" with scenarios {
  whole = "{"0".repeat(30)}1f"
  (mask, ending) = each((whole, ""), ("0x{whole}", ""), ("1f", "\n"), ("1f", "\r"), ("1f", " "))
  with_tool(() => {
    write_file("in/one", "specimen A\n{five_steps}line ChRM: mask {mask}{ending}")
    expect run_command("in out") == CommandResult { stdout: "1 specimen converted, 0 rejected\n" }
    expect read_file("out/converted/one") == "{five_converted}{ending}"
  })
}

test "a DOS end-of-file byte is ignored, and copied" with scenarios {
  with_tool(() => {
    write_file("in/one", good.replace("\n", "\r\n") + "\u{1a}")
    write_file("in/two", "specimen B\n{steps}line L: mask 3\u{1a}")
    expect run_command("in out") == CommandResult { stdout: "2 specimens converted, 0 rejected\n" }
    expect read_file("out/converted/one") == good_converted.replace("\n", "\r\n") + "\u{1a}"
    expect read_file("out/converted/two")
      == "specimen B\n{steps}line L: steps NRM through 20 mT\u{1a}"
  })
}

test "the byte-order marks of joined files are ignored, and copied" with scenarios {
  last = "\u{feff}specimen C\n{steps}line L:"
  with_tool(() => {
    write_file("in/one", "\u{feff}{good}\u{feff}{gapped}{last} mask 6\n")
    expect run_command("in out") == left_out("2 specimens converted, 1 rejected")
    expect read_file("out/converted/one")
      == "\u{feff}{good_converted}{last} steps 20 mT through 60 mT\n"
    expect read_file("out/report.txt") == """
      2 specimens converted, 1 rejected

      one: specimen B
        line 10: line fit "L" isn't consecutive, and is missing 20 mT

      """
  })
}

test "a hidden file's specimen line may have marks around it" with scenarios {
  with_tool(() => {
    write_file("in/.two", "\n\u{1a}\u{feff}specimen B\u{1a}")
    expect run_command("in out") == CommandResult { stdout: "2 specimens converted, 0 rejected\n" }
  })
}

// A worksheet's lines, apart from its comments and blank lines.
fn listed_in(path: Str) -> List<Text> {
  text = read_file(path) else panic("there's no worksheet")
  text.lines()
    .filter(line => not line.is_empty() and not line.starts_with("#"))
    .map(line => "{line}")
}

const three_steps = "step NRM\nstep 20 mT\nstep 40 mT\n"
const four_steps = "{three_steps}step 60 mT\n"

const site4 = "specimen A\n{four_steps}line ChRM: mask f\n"
  + "specimen B\n{four_steps}line ChRM: mask d\nplane circle: mask 5\n"
  + "specimen C\n{four_steps}line ChRM: mask c\nline low: mask 1f\n"
  + "# D is from the baked contact\nspecimen D\n{four_steps}line ChRM: mask e\n"

fn with_files(files: [(Str, [u8])], scene: fn()) {
  scenarios.run(main, autostart: false, files: files, scene)
}

test "a run lists the fits that can be decided" with scenarios {
  with_files([("in/site4.txt", site4)], () => {
    expect run_command("in out") == left_out("2 specimens converted, 2 rejected")
    expect listed_in("out/decisions.txt") == [
      "file site4.txt",
      "specimen B",
      "line ChRM: undecided",
      "specimen C",
      "line low: undecided",
    ]
  })
}

test "there's no worksheet if the faults aren't just in fits" with scenarios {
  text = "specimen A\nstep NRM: 351.2\nstep NRM\u{1a}: 350.9\nline ChRM: mask 2\n"
    + "specimen B\n{three_steps}stpe 60 mT\nline ChRM: mask 5\nspecimen C\nstep NRM\nline ChRM: mask 1\n"
  with_files([("in/a.txt", text)], () => {
    expect run_command("in out") == left_out("1 specimen converted, 2 rejected")
    expect read_file("out/decisions.txt") is none
    expect read_file("out/report.txt") == """
      1 specimen converted, 2 rejected

      a.txt: specimen A
        line 3: "step NRM‹1a›: 350.9" has a name that ends in an invisible mark, which a range would lose

      a.txt: specimen B
        line 9: "stpe 60 mT" isn't a specimen, a step, a named fit or a comment
        line 10: line fit "ChRM" isn't consecutive, and is missing 20 mT

      """
  })
}

test "nothing is overwritten" with scenarios {
  with_tool(() => {
    write_file("used/thesis", "mine")
    expect run_command("in used") == refusal("OUT has to be a new or empty folder")
    expect run_command("in {each("in", "in/new", "./in/")}")
      == refusal("OUT has to be outside LEGACY")
    expect read_file("used/thesis") == "mine"
    expect read_file("in/one") == good
  })
}

test "a wrong LEGACY is refused" with scenarios {
  with_tool(() => {
    write_file("bare/.DS_Store", "Bud1\n")
    write_file("bare/.git/config", good)
    expect run_command("nowhere out") == refusal("\"nowhere\": no such file or folder")
    expect run_command("bare out") == refusal("LEGACY has no files in it")
    expect run_command("in").exit_code == 2
    expect read_file("out/report.txt") is none
  })
}

test "a file that can't be read stops the run, so that no specimen goes missing" with scenarios {
  path = each("in/two", "in/.two")
  with_tool(() => {
    write_file(path, good)
    scenarios.main_host().edit_disk((edit disk) => disk.denied = [path])
    expect run_command("in out") == refusal("\"{path}\": access is denied")
    expect read_file("out/converted/one") is none
  })
}

test "whatever fails, OUT is whole or absent" with scenarios {
  with_tool(() => {
    write_file("in/two", good)
    check_all_or_nothing("in out")
  })
}

test "two runs into one OUT act as if one ran after the other" with scenarios {
  with_tool(() => {
    write_file("other/two", gapped + good)
    check_concurrent("in out", "other out", busy: ["busy"])
  })
}
