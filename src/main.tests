// The command line, its refusals and its exit codes. The other tests that run the real main are in
// end_to_end/, with a file for each subject.
import server/scenarios { read_file, run_command, write_file }
import ./end_to_end/runs { refusal, with_files }
import ./end_to_end/samples { gapped, good, good_converted, two_rejected }

test "anything that's left out is enough for exit code 1" with scenarios {
  (path, text) = each(
    ("in/two", "line L: mask 1\n{good}"),
    ("in/two", gapped),
    ("in/two", "# no specimen\n"),
    ("in/zone/two", good),
  )
  with_files([("in/one", good)], () => {
    write_file(path, text)
    expect run_command("in out").exit_code == 1
  })
}

test "an option that's given twice is refused" with scenarios {
  (options, name) = each(
    ("--decisions whole.txt --decisions low.txt", "--decisions"),
    ("--decisions=missing.txt --subfolders --decisions low.txt", "--decisions"),
    ("--decisions low.txt --decisions low.txt", "--decisions"),
    ("--subfolders --subfolders", "--subfolders"),
  )
  low = "file a.txt\nspecimen A\nline low: drop\n"
  with_files(
    [("in/a.txt", two_rejected), ("whole.txt", "{low}line ChRM: steps NRM\n"), ("low.txt", low)],
    () => {
      run = run_command("in out {options}")
      expect (run.exit_code, run.stdout) == (2, "")
      expect run.stderr.contains("{name} was given twice")
      expect read_file("out/report.txt") is none
    },
  )
}

test "an operand that's spelled like an option is no repeat of it" with scenarios {
  with_files([("in/one", good)], () => {
    expect run_command("--subfolders in -- --subfolders").exit_code == 0
    expect read_file("--subfolders/converted/one") == good_converted
  })
}

test "an OUT that's in use or inside LEGACY is refused, and nothing is overwritten" with scenarios {
  with_files([("in/one", good)], () => {
    write_file("used/thesis", "mine")
    expect run_command("in used") == refusal("OUT has to be a new or empty folder")
    expect run_command("in {each("in", "in/new", "./in/")}")
      == refusal("OUT has to be outside LEGACY")
    expect read_file("used/thesis") == "mine"
    expect read_file("in/one") == good
  })
}

test "a wrong LEGACY is refused" with scenarios {
  with_files([("in/one", good)], () => {
    write_file("bare/.DS_Store", "Bud1\n")
    write_file("bare/.git/config", good)
    expect run_command("nowhere out") == refusal("\"nowhere\": no such file or folder")
    expect run_command("bare out") == refusal("LEGACY has no files in it")
    expect run_command("in").exit_code == 2
    expect read_file("out/report.txt") is none
  })
}

test "a file that can't be read stops the run, so that no specimen goes missing" with scenarios {
  path = each("in/two", "in/.two")
  with_files([("in/one", good)], () => {
    write_file(path, good)
    scenarios.main_host().edit_disk((edit disk) => disk.denied = [path])
    expect run_command("in out") == refusal("\"{path}\": access is denied")
    expect run_command("in/ out") == refusal("\"{path.replace("/", "//")}\": access is denied")
    expect read_file("out/converted/one") is none
  })
}
