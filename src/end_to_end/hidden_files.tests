// Files and folders whose names begin with a dot.
import server/scenarios { read_file, run_command, write_file }
import ./runs { all_converted, converted_in, entering, left_out, with_files }
import ./samples { gap, gapped, good, good_converted, sample }

test "a hidden file with specimens is converted, and keeps its name" with scenarios {
  with_files([("in/one", good)], () => {
    write_file("in/.site2.txt", good + "specimen Z\n")
    write_file("in/.DS_Store", "Bud1\n")
    write_file("in/.git/config", good)
    expect run_command("in out") == all_converted("3 specimens converted, 0 rejected")
    expect read_file("out/converted/.site2.txt") == good_converted + "specimen Z\n"
    expect read_file("out/converted/one") == good_converted
    expect read_file("out/converted/{each(".DS_Store", ".git/config")}") is none
    expect read_file("out/report.txt") == "3 specimens converted, 0 rejected\n"
  })
}

test "a hidden file's specimen is reported, even if the folder has no other file" with scenarios {
  with_files([("in/one", good)], () => {
    write_file("bare/.site2.txt", gapped)
    expect run_command("bare out") == left_out("0 specimens converted, 1 rejected")
    expect read_file("out/report.txt") == """
      0 specimens converted, 1 rejected

      .site2.txt: specimen B
      {gap}

      """
  })
}

test "a hidden file's specimen line may have marks around it" with scenarios {
  with_files([("in/one", good)], () => {
    write_file("in/.two", "\n\u{1a}\u{feff}specimen B\u{1a}")
    expect run_command("in out") == all_converted("2 specimens converted, 0 rejected")
  })
}

test "hidden names are treated alike at every depth, and hidden folders aren't entered"
    with scenarios {
  with_files(
    [
      ("in/site1/core1.txt", sample("A", "7")),
      ("in/site1/.core2.txt", sample("B", "3")),
      ("in/site1/.DS_Store", "Bud1\n"),
      ("in/site1/.git/config", "[core]\n"),
      ("in/site1/.old/core3.txt", good),
      ("in/.git/HEAD", "ref: refs/heads/main\n"),
      ("in/site2/.DS_Store", "Bud1\n"),
    ],
    () => {
      expect run_command(entering) == all_converted("2 specimens converted, 0 rejected")
      expect converted_in("out").keys().sorted() == ["site1-.core2.txt", "site1-core1.txt"]
    },
  )
}
