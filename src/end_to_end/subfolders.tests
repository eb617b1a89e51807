// --subfolders, and the names that it gives the converted files.
import server/scenarios { read_file, run_command, write_file }
import ./runs { all_converted, converted_in, entering, left_out, listed_in, refusal, with_files }
import ./samples { converted_sample, gap, gapped, good, good_converted, sample, steps }

const site1_sections = """

  site1/data.txt: specimen A
  {gap}

  site1/notes.txt: skipped, because it has no specimen line

  site1.txt: specimen A
  {gap}

  """

fn with_sites(scene: fn()) {
  with_files(
    [
      ("in/site1/data.txt", sample("A", "5")),
      ("in/site1/notes.txt", "Drilled in May.\n"),
      ("in/site1.txt", sample("A", "5")),
      ("in/site2/data.txt", sample("A", "5") + sample("B", "7")),
    ],
    scene,
  )
}

test "files at any depth are converted into one folder, but only with --subfolders" with scenarios {
  with_files(
    [
      ("in/top.txt", sample("A", "7")),
      ("in/site2/core1.txt", sample("B", "3")),
      ("in/site2/redrilled/core1.txt", sample("B", "6")),
    ],
    () => {
      top = converted_sample("A", "NRM through 40 mT")
      summary = "1 specimen converted, 0 rejected, 1 file skipped"
      expect run_command("in out") == left_out(summary)
      expect converted_in("out") == Map.of_pairs([("top.txt", top)])
      expect read_file("out/report.txt") == "{summary}\n\nsite2: skipped, because it's a folder\n"

      expect run_command("in out2 --subfolders")
        == all_converted("3 specimens converted, 0 rejected")
      expect converted_in("out2") == Map.of_pairs([
        ("site2-core1.txt", converted_sample("B", "NRM through 20 mT")),
        ("site2-redrilled-core1.txt", converted_sample("B", "20 mT through 40 mT")),
        ("top.txt", top),
      ])
    },
  )
}

test "the report and the worksheet give paths, with a subfolder's files in its place"
    with scenarios {
  with_sites(() => {
    summary = "1 specimen converted, 3 rejected, 1 file skipped"
    expect run_command(entering) == left_out(summary)
    expect read_file("out/report.txt")
      == "{summary}\n{site1_sections}\nsite2/data.txt: specimen A\n{gap}\n"
    expect listed_in("out")
      == ["site1/data.txt", "site1.txt", "site2/data.txt"].flat_map(path => concat([
        "file {path}\nspecimen A\nline ChRM: undecided\n",
      ]))
    expect converted_in("out")
      == Map.of_pairs([("site2-data.txt", converted_sample("B", "NRM through 40 mT"))])
  })
}

test "a decision names its file by its path, and its worksheet can be given back" with scenarios {
  with_sites(() => {
    write_file("d.txt", "file site2/data.txt\nspecimen A\nline ChRM: steps NRM through 40 mT\n")
    summary = "2 specimens converted, 2 rejected, 1 file skipped, 1 fit decided"
    decided = "specimen A\n{steps(3)}# was: line ChRM: mask 5\nline ChRM: steps NRM through 40 mT\n"
    for (out, given) in [("out2", "d.txt"), ("out3", "out2/decisions.txt")] {
      expect run_command("in {out} --subfolders --decisions {given}") == left_out(summary, out)
      expect read_file("{out}/report.txt") == "{summary}\n{site1_sections}"
      expect converted_in(out)
        == Map.of_pairs([("site2-data.txt", decided + converted_sample("B", "NRM through 40 mT"))])
    }
  })
}

test "neither a file's own name nor its converted file's will do for its path" with scenarios {
  with_sites(() => {
    write_file(
      "bad.txt",
      "file data.txt\nspecimen A\nline ChRM: drop\nfile site2-data.txt\nspecimen A\nline ChRM: steps NRM through 20 mT\n",
    )
    why = "has no rejected fit to go to: LEGACY has no such file, or that file has no such specimen"
    expect run_command("{entering} --decisions bad.txt") == refusal("""
      the decisions file has mistakes, so nothing was written
        line 3: "line ChRM: drop" {why}
        line 6: "line ChRM: steps NRM through 20 mT" {why}
      """)
    expect read_file("out/report.txt") is none and converted_in("out").is_empty()
  })
}

test "LEGACY is refused if it has nothing but subfolders and ignored names" with scenarios {
  with_files([("in/site1/.DS_Store", "Bud1\n"), ("in/site2/old/.DS_Store", "Bud1\n")], () => {
    expect run_command(entering) == refusal("LEGACY has no files in it")
    expect read_file("out/report.txt") is none
  })
}

test "a subfolder that can't be read stops the run, as a file in it does" with scenarios {
  path = each("in/site/old", "in/site/old/two", "in/site/old/.three")
  with_files([("in/one", good), ("in/site/old/two", good), ("in/site/old/.three", good)], () => {
    scenarios.main_host().edit_disk((edit disk) => disk.denied = [path])
    expect run_command(entering) == refusal("\"{path}\": access is denied")
    expect converted_in("out").is_empty()
  })
}

test "files whose paths give the same name are all converted, and the report says as what"
    with scenarios {
  with_files(
    [
      ("in/a/b/c.txt", sample("A", "1")),
      ("in/a/b-c.txt", sample("B", "1")),
      ("in/a-b-c.txt", sample("C", "1")),
    ],
    () => {
      summary = "3 specimens converted, 0 rejected, 2 files renamed"
      expect run_command(entering) == all_converted(summary)
      expect converted_in("out") == Map.of_pairs([
        ("a-b-c.txt", converted_sample("A", "NRM")),
        ("1~a-b-c.txt", converted_sample("B", "NRM")),
        ("2~a-b-c.txt", converted_sample("C", "NRM")),
      ])
      expect read_file("out/report.txt") == """
        {summary}

        a/b-c.txt: converted as 1~a-b-c.txt, because its usual name is taken or too long

        a-b-c.txt: converted as 2~a-b-c.txt, because its usual name is taken or too long

        """
    },
  )
}

test "a renamed file's number skips any that would give it another legacy file's name"
    with scenarios {
  with_files(
    [
      ("in/site2/core1.txt", sample("A", "1")),
      ("in/site2-core1.txt", sample("B", "1")),
      ("in/1~site2-core1.txt", sample("C", "1")),
    ],
    () => {
      summary = "3 specimens converted, 0 rejected, 1 file renamed"
      expect run_command(entering) == all_converted(summary)
      expect converted_in("out") == Map.of_pairs([
        ("site2-core1.txt", converted_sample("A", "NRM")),
        ("1~site2-core1.txt", converted_sample("C", "NRM")),
        ("2~site2-core1.txt", converted_sample("B", "NRM")),
      ])
      expect read_file("out/report.txt") == """
        {summary}

        site2-core1.txt: converted as 2~site2-core1.txt, because its usual name is taken or too long

        """
    },
  )
}

test "a file with nothing converted takes no other file's name" with scenarios {
  with_files([("in/a/b", each(gapped, "Drilled in May.\n")), ("in/a-b", good)], () => {
    expect run_command(entering).exit_code == 1
    expect converted_in("out") == Map.of_pairs([("a-b", good_converted)])
  })
}

test "names that only the disk takes for the same stop the run, and OUT isn't blamed"
    with scenarios {
  with_files([("in/A/b", good), ("in/a-b", good)], () => {
    scenarios.main_host().edit_disk((edit disk) => disk.ignores_case = true)
    expect run_command(entering)
      == refusal("OUT's disk can't tell two names apart: converted/a-b: it already exists")
    expect converted_in("out").is_empty()
  })
}
