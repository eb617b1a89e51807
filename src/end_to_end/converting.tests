// What a run makes of ordinary legacy files.
import server/scenarios { read_file, run_command, write_file }
import ./runs { all_converted, converted_in, left_out, refusal, with_files }
import ./samples { gap, gapped, good, good_converted, steps }

const five_converted = "specimen A\n{steps(5)}line ChRM: steps NRM through 80 mT"

test "a clean folder is converted, and hidden files with no specimen are ignored" with scenarios {
  with_files([("in/one", good)], () => {
    write_file("in/.DS_Store", "junk")
    expect run_command("in out") == all_converted("1 specimen converted, 0 rejected")
    expect read_file("out/converted/one") == good_converted
    expect read_file("out/report.txt") == "1 specimen converted, 0 rejected\n"
    expect read_file("out/decisions.txt") is none
    expect read_file("in/one") == good
  })
}

test "what can't be converted is reported, and the rest is converted" with scenarios {
  with_files([("in/one", good)], () => {
    write_file("in/report.txt", gapped + good)
    write_file("in/two", gapped)
    write_file("in/zone/three", good)
    summary = "2 specimens converted, 2 rejected, 1 file skipped"
    expect run_command("in out") == left_out(summary)
    expect read_file("out/converted/report.txt") == good_converted
    expect read_file("out/converted/two") is none
    expect read_file("out/report.txt") == """
      {summary}

      report.txt: specimen B
      {gap}

      two: specimen B
      {gap}

      zone: skipped, because it's a folder

      """
  })
}

test "a mask of 129 bits is reported, though its low bits would do" with scenarios {
  fit = "line L: mask 100000000000000000000000000000001"
  with_files([("in/one", "specimen A\n{steps(3)}{fit}\n")], () => {
    expect run_command("in out").exit_code == 1
    expect read_file("out/converted/one") is none
    expect read_file("out/report.txt") == """
      0 specimens converted, 1 rejected

      one: specimen A
        line 5: line fit "L" has no hex mask of at most 128 bits, in "{fit}"

      """
  })
}

test "a note stays with the specimen below it" with scenarios {
  (a, c) =
    ("# A is weathered\nspecimen A\n{steps(3)}", "# lightning, discard\nspecimen C\n{steps(3)}")
  b = "# B is from the baked contact\nspecimen B\n{steps(3)}"
  d = "# D was cut twice\n# and remeasured\nspecimen D\n{steps(3)}"
  text =
    "# Site 1\n\n{a}line L: mask 5\n\n{b}line L: mask 7\n\n{c}line L: mask 5\n\n{d}line L: mask 6\n"
  with_files([("in/one", text)], () => {
    expect run_command("in out") == left_out("2 specimens converted, 2 rejected")
    expect read_file("out/converted/one")
      == "# Site 1\n\n{b}line L: steps NRM through 40 mT\n\n{d}line L: steps 20 mT through 40 mT\n"
  })
}

test "a file that's cut off in its last mask is reported" with scenarios {
  fit = "line ChRM: mask {"0".repeat(30)}1"
  with_files([("in/one", "specimen A\n{steps(5)}{fit}f\nspecimen B\n{steps(5)}{fit}")], () => {
    expect run_command("in out") == left_out("1 specimen converted, 1 rejected")
    expect read_file("out/converted/one") == "{five_converted}\n"
    expect read_file("out/report.txt") == """
      1 specimen converted, 1 rejected

      one: specimen B
        line 14: line fit "ChRM" may be cut off: the file ends in its mask, which has fewer than 32 digits

      """
  })
}

test "a last mask is accepted if it has 32 digits, or anything follows it" with scenarios {
  whole = "{"0".repeat(30)}1f"
  (mask, ending) = each((whole, ""), ("0x{whole}", ""), ("1f", "\n"), ("1f", "\r"), ("1f", " "))
  with_files([("in/one", "specimen A\n{steps(5)}line ChRM: mask {mask}{ending}")], () => {
    expect run_command("in out") == all_converted("1 specimen converted, 0 rejected")
    expect read_file("out/converted/one") == "{five_converted}{ending}"
  })
}

test "a DOS end-of-file byte is ignored, and copied" with scenarios {
  with_files([("in/one", good.replace("\n", "\r\n") + "\u{1a}")], () => {
    write_file("in/two", "specimen B\n{steps(3)}line L: mask 3\u{1a}")
    expect run_command("in out") == all_converted("2 specimens converted, 0 rejected")
    expect read_file("out/converted/one") == good_converted.replace("\n", "\r\n") + "\u{1a}"
    expect read_file("out/converted/two")
      == "specimen B\n{steps(3)}line L: steps NRM through 20 mT\u{1a}"
  })
}

test "a mask reaches the first 128 of a specimen's steps, and a converted file isn't misread"
    with scenarios {
  start = "specimen A\n" + List.filled_by(130, at => "step {at + 1} mT\n").join("")
  masks = "line all: mask {"f".repeat(32)}\nline mid: mask 0x18{"0".repeat(15)}\nplane ends: mask 8{"0".repeat(30)}1\n"
  ranges = "line all: steps 1 mT through 128 mT\nline mid: steps 64 mT through 65 mT\nplane ends: steps 1 mT; 128 mT\n"
  too_wide = "line L: mask 1{"0".repeat(31)}1"
  no_mask = "has no hex mask of at most 128 bits, in"
  with_files([("in/wide.txt", "{start}{masks}specimen B\nstep NRM\n{too_wide}\n")], () => {
    expect run_command("in out") == left_out("1 specimen converted, 1 rejected")

    expect run_command("out/converted out2")
      == left_out("0 specimens converted, 1 rejected", "out2")
    expect converted_in("out2").is_empty()
    expect read_file("out2/report.txt") == """
      0 specimens converted, 1 rejected

      wide.txt: specimen A
        line 132: line fit "all" {no_mask} "line all: steps 1 mT through 128 mT"
        line 133: line fit "mid" {no_mask} "line mid: steps 64 mT through 65 mT"
        line 134: plane fit "ends" {no_mask} "plane ends: steps 1 mT; 128 mT"

      """

    // Neither that run nor one that's refused changes what the first left.
    expect run_command("in out") == refusal("OUT has to be a new or empty folder")
    expect converted_in("out") == Map.of_pairs([("wide.txt", start + ranges)])
    expect read_file("out/report.txt") == """
      1 specimen converted, 1 rejected

      wide.txt: specimen B
        line 137: line fit "L" {no_mask} "{too_wide}"

      """
  })
}

test "stray lines, repeated names and missing names are reported, and a fit may be above its steps"
    with scenarios {
  text = "Site 4\nspecimen A\nstep NRM\nspecimen\nspecimen B\nline L: mask 3\n{steps(2)}specimen A\nspecimen\n"
  with_files([("in/a.txt", text)], () => {
    expect run_command("in out") == left_out("1 specimen converted, 2 rejected")
    expect read_file("out/converted/a.txt")
      == "specimen B\nline L: steps NRM through 20 mT\n{steps(2)}"
    expect read_file("out/report.txt") == """
      1 specimen converted, 2 rejected

      a.txt: before the first specimen
        line 1: "Site 4" belongs to no specimen

      a.txt: specimen A
        line 9: this name was already used on line 2

      a.txt: specimen (no name)
        line 4: the specimen has no name
        line 10: the specimen has no name

      """
  })
}
