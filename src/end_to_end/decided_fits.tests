// The worksheet, and decisions that are sound.
import server/scenarios { read_file, run_command }
import ./runs { all_converted, deciding, left_out, listed_in, with_files }
import ./samples { gapped, steps, two_rejected }

const site4 = "specimen A\n{steps(4)}line ChRM: mask f\n"
  + "specimen B\n{steps(4)}line ChRM: mask d\nplane circle: mask 5\n"
  + "specimen C\n{steps(4)}line ChRM: mask c\nline low: mask 1f\n"
  + "# D is from the baked contact\nspecimen D\n{steps(4)}line ChRM: mask e\n"

test "a run lists the fits that can be decided" with scenarios {
  with_files([("in/site4.txt", site4)], () => {
    expect run_command("in out") == left_out("2 specimens converted, 2 rejected")
    expect listed_in("out")
      == """
        file site4.txt
        specimen B
        line ChRM: undecided
        specimen C
        line low: undecided

        """.bytes
  })
}

test "there's no worksheet if the faults aren't just in fits" with scenarios {
  text = "specimen A\nstep NRM: 351.2\nstep NRM\u{1a}: 350.9\nline ChRM: mask 2\n"
    + "specimen B\n{steps(3)}stpe 60 mT\nline ChRM: mask 5\nspecimen C\nstep NRM\nline ChRM: mask 1\n"
  with_files([("in/a.txt", text)], () => {
    expect run_command("in out") == left_out("1 specimen converted, 2 rejected")
    expect read_file("out/decisions.txt") is none
    expect read_file("out/report.txt") == """
      1 specimen converted, 2 rejected

      a.txt: specimen A
        line 3: "step NRM‹1a›: 350.9" has a name that ends in an invisible mark, which a range would lose

      a.txt: specimen B
        line 9: "stpe 60 mT" isn't a specimen, a step, a named fit or a comment
        line 10: line fit "ChRM" isn't consecutive, and is missing 20 mT

      """
  })
}

test "a worksheet that's given back unedited changes nothing" with scenarios {
  with_files([("in/site4.txt", site4)], () => {
    _ = run_command("in out")
    expect run_command("in out2 --decisions out/decisions.txt")
      == left_out("2 specimens converted, 2 rejected", "out2")

    for name in ["report.txt", "decisions.txt", "converted/site4.txt"] {
      expect read_file("out2/{name}") is some(text) and read_file("out/{name}") == text
    }
  })
}

test "a specimen is converted once its fits are decided" with scenarios {
  given = "# checked against the lab book\nfile site4.txt\nspecimen C\nline low: drop\n\n"
    + "specimen B\nline ChRM: steps NRM through 60 mT\n"
  with_files([("in/site4.txt", site4), ("d.txt", given)], () => {
    expect run_command(deciding)
      == all_converted("4 specimens converted, 0 rejected, 2 fits decided")
    expect read_file("out/converted/site4.txt") == """
      specimen A
      {steps(4)}line ChRM: steps NRM through 60 mT
      specimen B
      {steps(4)}# was: line ChRM: mask d
      line ChRM: steps NRM through 60 mT
      plane circle: steps NRM; 40 mT
      specimen C
      {steps(4)}line ChRM: steps 40 mT through 60 mT
      # dropped: line low: mask 1f

      # D is from the baked contact
      specimen D
      {steps(4)}line ChRM: steps 20 mT through 60 mT

      """
    expect listed_in("out")
      == """
        file site4.txt
        specimen B
        line ChRM: steps NRM through 60 mT
        specimen C
        line low: drop

        """.bytes
  })
}

test "a specimen that's partly decided is reported with just its undecided fits" with scenarios {
  a = "specimen A\n{steps(3)}line low: mask 0\nline high: mask 5\n"
  b = "specimen A\n{steps(3)}line high: mask 5\n"
  given = "file a.txt\nspecimen A\nline low: drop\nfile b.txt\nspecimen A\nline high: steps 20 mT through 40 mT\n"
  with_files(
    [("in/a.txt", a), ("in/b.txt", b), ("in/notes.txt", "Drilled in May.\n"), ("d.txt", given)],
    () => {
      summary = "1 specimen converted, 1 rejected, 1 file skipped, 1 fit decided"
      expect run_command(deciding) == left_out(summary)
      expect read_file("out/converted/a.txt") is none
      expect read_file("out/report.txt") == """
        {summary}

        a.txt: specimen A
          line 6: line fit "high" isn't consecutive, and is missing 20 mT

        notes.txt: skipped, because it has no specimen line

        """
      expect listed_in("out") == given.replace("drop", "drop\nline high: undecided").bytes
    },
  )
}

test "fits that share a name are decided in order" with scenarios {
  start = "specimen A\r\nstep NRM\r\nstep 20 mT\r\nstep 20 mT\r\nstep 40 mT\r\n"
  text = "{start}line c: mask 5\r\nline c: mask 3\r\nline c: mask xyz\r\nplane p: mask 000"
  given = "file a.txt\nspecimen A\nplane p: steps 40 mT; NRM; 20 mT #2\n"
    + "line c: steps 20 mT #1 through 20 mT #2; NRM through 20 mT #1\nline c: drop\n"
  with_files([("in/a.txt", text), ("d.txt", given)], () => {
    expect run_command(deciding)
      == all_converted("1 specimen converted, 0 rejected, 3 fits decided")
    expect read_file("out/converted/a.txt")
      == start
        + """
          # was: line c: mask 5
          line c: steps NRM through 20 mT #2
          line c: steps NRM through 20 mT #1
          # dropped: line c: mask xyz

          # was: plane p: mask 000
          plane p: steps NRM; 20 mT #2 through 40 mT
          """.replace("\n", "\r\n")
  })
}

test "a decisions file's last line needs no ending, unless it's a steps line" with scenarios {
  given = "file a.txt\nspecimen A\nline ChRM: steps NRM{each("\n", "\r", "\r\n")}line low: drop"
    + each("", "\n# steps", "\nspecimen A", "\nfile a.txt")
  with_files([("in/a.txt", two_rejected), ("d.txt", given)], () => {
    expect run_command(deciding)
      == all_converted("1 specimen converted, 0 rejected, 2 fits decided")
    expect read_file("out/converted/a.txt") == """
      specimen A
      {steps(3)}# was: line ChRM: mask 5
      line ChRM: steps NRM
      # dropped: line low: mask 0


      """
  })
}

test "a file whose name can't be written takes no decisions, even by a name that's like it"
    with scenarios {
  with_files(
    [
      ("in/a", gapped),
      ("in/a ", gapped),
      ("in/a\u{1a}", gapped),
      ("d.txt", "file a \nspecimen B\nline ChRM: drop\n"),
    ],
    () => {
      expect run_command(deciding) == left_out("1 specimen converted, 2 rejected, 1 fit decided")
      expect read_file("out/converted/a") is not none
      expect listed_in("out") == "file a\nspecimen B\nline ChRM: drop\n".bytes
    },
  )
}

test "whatever a fit's line holds, its worksheet can be given back" (picks: [u8; 12])
    with scenarios {
  pieces = [
    "",
    " ",
    "\t",
    ":",
    "#",
    ";",
    "\u{1a}",
    "\u{feff}",
    "\u{b}",
    "\u{c}",
    "x",
    "mask 1",
    "\r",
  ]
  odd = picks.map(pick => pieces[Int(pick) % pieces.size])
  text = "specimen {odd[0..2].join("")}A{odd[2..4].join("")}\nstep {odd[4]}S{odd[5]}\nline {odd[6..8].join("")}L{odd[8..].join("")}"
  with_files([("in/one", text)], () => {
    first = run_command("in out")
    if read_file("out/decisions.txt") is none { return }
    expect run_command("in again --decisions out/decisions.txt").exit_code == first.exit_code
    expect read_file("again/report.txt") == read_file("out/report.txt")
  })
}
