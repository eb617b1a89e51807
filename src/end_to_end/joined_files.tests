// Legacy files that were joined into one.
import server/scenarios { read_file, run_command, write_file }
import ./runs { all_converted, converted_in, deciding, left_out, refusal, with_files }
import ./samples { gapped, good, good_converted, steps }

const rest_of_b = "{steps(3)}line high: mask 6\n"
const joined = "can't be understood, and may be two lines joined"

test "the byte-order marks of joined files are ignored, and copied" with scenarios {
  last = "\u{feff}specimen C\n{steps(3)}line L:"
  with_files([("in/one", "\u{feff}{good}\u{feff}{gapped}{last} mask 6\n")], () => {
    expect run_command("in out") == left_out("2 specimens converted, 1 rejected")
    expect read_file("out/converted/one")
      == "\u{feff}{good_converted}{last} steps 20 mT through 40 mT\n"
    expect read_file("out/report.txt") == """
      2 specimens converted, 1 rejected

      one: specimen B
        line 10: line fit "ChRM" isn't consecutive, and is missing 20 mT

      """
  })
}

test "a specimen line that's joined to a comment rejects the specimen above" with scenarios {
  a = "specimen A\nstep NRM\nstep 10 mT\nline ChRM: mask 3\n# end\u{1a}"
  c = "specimen C\nstep NRM\nstep 20 mT\nline ChRM:"
  with_files([("in/joined.txt", "{a}specimen B\n{rest_of_b}{c} mask 3\n")], () => {
    expect run_command("in out") == left_out("1 specimen converted, 1 rejected")
    expect read_file("out/converted/joined.txt") == "{c} steps NRM through 20 mT\n"
    expect read_file("out/decisions.txt") is none
    expect read_file("out/report.txt") == """
      1 specimen converted, 1 rejected

      joined.txt: specimen A
        line 5: "# end‹1a›specimen B" {joined}

      """
  })
}

test "a specimen line that's joined to a step, or after a byte-order mark, rejects the specimen above"
    with scenarios {
  (line, quoted) = each(
    ("step 10 mT: 3 4specimen B", "step 10 mT: 3 4specimen B"),
    ("step 10 mTspecimen\tB", "step 10 mTspecimen B"),
    ("step 10 mT: 3 4 \u{feff}specimen B", "step 10 mT: 3 4 ‹ef›‹bb›‹bf›specimen B"),
    ("# end\u{feff}specimen B", "# end‹ef›‹bb›‹bf›specimen B"),
  )
  with_files([("in/a.txt", "specimen A\nline ChRM: mask 1\nstep NRM\n{line}\n{rest_of_b}")], () => {
    summary = "0 specimens converted, 1 rejected"
    expect run_command("in out") == left_out(summary)
    expect converted_in("out").is_empty() and read_file("out/decisions.txt") is none
    expect read_file("out/report.txt")
      == "{summary}\n\na.txt: specimen A\n  line 4: \"{quoted}\" {joined}\n"
  })
}

test "a fit that a specimen line is joined to can't be decided" with scenarios {
  fit = "line ChRM: mask 3specimen B"
  with_files([("in/joined.txt", "specimen A\nstep NRM\nstep 10 mT\n{fit}\n{rest_of_b}")], () => {
    summary = "0 specimens converted, 1 rejected"
    expect run_command("in out") == left_out(summary)
    expect read_file("out/decisions.txt") is none
    expect read_file("out/report.txt")
      == "{summary}\n\njoined.txt: specimen A\n  line 4: \"{fit}\" {joined}\n"

    write_file("d.txt", "file joined.txt\nspecimen A\nline ChRM: drop\n")
    expect run_command("in out2 --decisions d.txt") == refusal("""
      the decisions file has mistakes, so nothing was written
        line 3: "line ChRM: drop" can't be decided, since its specimen has a fault outside its fits
      """)
    expect read_file("out2/report.txt") is none
  })
}

test "a joined line is reported, though no specimen is above it" with scenarios {
  text = "# site 2\u{1a}specimen B\nstep NRM\n"
  quoted = "  line 1: \"# site 2‹1a›specimen B\" {joined}\n"
  name = each("two", ".two")
  with_files([("in/one", good)], () => {
    write_file("in/{name}", text)
    summary = "1 specimen converted, 0 rejected, 1 file skipped"
    expect run_command("in out") == left_out(summary)
    expect read_file("out/report.txt")
      == "{summary}\n\n{name}: skipped, because it has no specimen line\n{quoted}"

    write_file("in/{name}", text + good)
    expect run_command("in out2").exit_code == 1
    expect read_file("out2/converted/{name}") == good_converted
    expect read_file("out2/report.txt") == """
      2 specimens converted, 0 rejected

      {name}: before the first specimen
      {quoted}  line 2: "step NRM" belongs to no specimen

      """
  })
}

test "a line can have the word specimen in it without looking joined" with scenarios {
  start = """
    # Each specimen was cut in two

    #specimen X
    # subspecimen 2 is weathered
    specimen A
    step NRM: 1 2 specimen chipped
    step 20 mT: 3 4 (specimen glued)
    step 40 mT: 5 6 subspecimens agree
    line subspecimen 2:
    """
  next = "\n\u{1a}specimen subspecimen 3\nstep NRM\nstep 20 mT\nline ChRM:"
  with_files([("in/a.txt", "{start} mask 7{next} mask 3\n")], () => {
    expect run_command("in out") == all_converted("2 specimens converted, 0 rejected")
    expect read_file("out/converted/a.txt")
      == "{start} steps NRM through 40 mT{next} steps NRM through 20 mT\n"
  })
}

test "no line of a decisions file looks joined" with scenarios {
  given = "# end\u{1a}specimen B\nfile a.txt\nspecimen A\nline L: steps subspecimen through 20 mT\n"
  with_files(
    [("in/a.txt", "specimen A\nstep subspecimen\nstep 20 mT\nline L: mask 0\n"), ("d.txt", given)],
    () => {
      expect run_command(deciding)
        == all_converted("1 specimen converted, 0 rejected, 1 fit decided")
    },
  )
}
