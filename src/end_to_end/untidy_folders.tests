// Runs on generated folders, which are compared with folder_model.tests.
import server/scenarios { read_file, read_file_bytes, run_command, write_file }
import ./folder_model { DrawnFile }
import ./runs { listed_in, refusal, with_files }

fn check_against_model(drawn: [DrawnFile], is_deciding: Bool, is_nested: Bool = false) {
  files = List
    .filled_by(drawn.size, at => drawn[at].model(at, is_deciding, is_nested))
    .sorted_by(file => file.name.split('/').map(part => "{part}"))
  flag = if is_nested { " --subfolders" } else { "" }
  converted = files.sum(file => file.converted_count).with_noun("specimen")
  skipped = files.count(file => file.is_skipped)
  sections = files.map(file => file.sections).join("")
  var summary = "{converted} converted, {files.sum(file => file.rejected_count)} rejected"
  if skipped > 0 { summary.add(", {skipped.with_noun("file")} skipped") }
  decided = files.sum(file => file.decided_count)
  if decided > 0 { summary.add(", {decided.with_noun("fit")} decided") }
  listed = files.map(file => file.listed).join("")

  with_files([], () => {
    for file in files { write_file("in/{file.name}", file.legacy) }
    if skipped == 0 and drawn.all(file => file.blocks.is_empty()) {
      expect run_command("in out{flag}") == refusal("LEGACY has no files in it")
      return
    }

    // The second run is given the first one's worksheet, and has to leave the same.
    write_file("d", files.reversed().map(file => file.decisions).join(""))
    runs = [
      ("out", if is_deciding { " --decisions d" } else { "" }),
      ("again", " --decisions out/decisions.txt"),
    ]
    for (out, option) in runs.first_items(if listed.is_empty() { 1 } else { 2 }) {
      expect run_command("in {out}{flag}{option}").exit_code
        == if sections.is_empty() { 0 } else { 1 }
      expect read_file("{out}/report.txt") == "{summary}\n{sections}"
      expect listed_in(out) == if listed.is_empty() { none } else { listed }
      for file in files {
        expect read_file_bytes("{out}/converted/{file.converted_name}") == file.converted
        expect read_file_bytes("in/{file.name}") == file.legacy
      }
    }
  })
}

test "an untidy folder gives just what the model does" (drawn: [DrawnFile; 3]) with scenarios {
  check_against_model(drawn, is_deciding: false)
}

test "a folder with decisions gives just what the model does" (drawn: [DrawnFile; 3])
    with scenarios {
  check_against_model(drawn, is_deciding: true)
}

// Repeated names and other faults are so common in a drawn file that few fits could be decided.
test "a folder whose faults are all in its fits gives just what the model does" (
  drawn: [DrawnFile; 3],
) with scenarios {
  check_against_model(drawn.map(file => file.with_only_fit_faults()), is_deciding: true)
}

// The model's converted bytes don't depend on where a file lies.
test "a folder with subfolders gives just what the model does" (
  drawn: [DrawnFile; 3],
  is_deciding: Bool,
) with scenarios {
  check_against_model(drawn.map(file => file.with_only_fit_faults()), is_deciding, is_nested: true)
}
