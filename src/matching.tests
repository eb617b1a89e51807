import u128 { U128 }

const steps = "step NRM\nstep 20 mT\nstep 40 mT\n"

// The verdicts on some fits' lines, for a specimen whose own fits begin on line 5.
fn verdicts(legacy_fits: Str, given: Str) -> List<Verdict> {
  (text, sheet) = ("specimen A\n{steps}{legacy_fits}", "file a\nspecimen A\n{given}")
  file(legacy.parse(text), decisions.parse(sheet).fit_lines).judged.map(line => line.verdict)
}

test "a line goes to the rejected fit of its kind and name" {
  expect verdicts(
    "line a: mask 5\nplane a: mask 8\nline b: mask 0\n",
    "line b: undecided\nplane a: steps 40 mT\nline a: drop",
  ) == [:undecided, :decides(6, :steps(U128 { low: 4 })), :decides(5, :drop)]
}

test "a fit that's sound or misspelled takes no line, not even an undecided one" {
  given = "{each("line a", "line B", "plane b")}: {each("drop", "undecided", "steps NRM")}"
  expect verdicts("line a: mask 7\nline b: mask 5\n", given) == [:refused(:no_fit)]
}

test "fits that share a kind and name take a line each, in order, or none" {
  three = "line c: mask 5\nline c: mask 3\nline c\nline c: mask 0\n"
  expect verdicts(three, "").is_empty()
  expect verdicts(three, "line c: drop\n".repeat(2))
    == [:refused(:too_few(3)), :refused(:too_few(3))]
  expect verdicts(three, "line c: undecided\nline c: dorp\nline c: drop\nline c: drop\n")
    == [:undecided, :refused(:unknown_wish), :decides(8, :drop), :refused(:taken)]
}

test "a steps line with no ending is refused for being cut off" {
  expect verdicts("line a: mask 5\n", "line a: steps NRM") == [:refused(:cut_off)]
}

test "a specimen with a fault outside its fits takes no line" {
  fault = each("?\n", "step a;b\n", "step a\u{1a}: 1\n", "specimen A\n")
  expect verdicts("line a: mask 5\n{fault}", "line a: drop") == [:refused(:other_faults)]
}

test "a line goes to no other specimen's fit" {
  text = "specimen A\nline a\nspecimen B\nline a\nspecimen b\nline a\n"
  found = file(legacy.parse(text), decisions.parse("file a\nspecimen B\nline a: drop").fit_lines)
  expect found.decided == Map.of_pairs([(4, Decision.drop)])
  expect found.specimens.size == 3
}

// Some of these begin as others do, so a cut can leave another step's name.
const labels: List<Text> = ["2", "20", "20 mT #1", "20 mT #2", "NRM"]

type Step = Int where 0 <= it < 5
type Ranges = List<(Step, Step)> where it.size <= 3

// With no ranges, the fit is dropped.
data DrawnDecision { is_first_name: Bool, ranges: Ranges, ending: u8 }

test "wherever a decisions file is cut, no fit is decided otherwise" (drawn: [DrawnDecision; 3]) {
  endings = ["\n", "\r\n", "\r", " \u{1a}\n\u{feff}"]
  var text = "specimen A\nstep 2\nstep 20\nstep 20 mT\nstep 20 mT\nstep NRM\n"
  var sheet = "file a\nspecimen A\n"
  for decision in drawn {
    start = if decision.is_first_name { "plane P:" } else { "plane P2:" }
    ranges = decision.ranges.map(((a, b)) => "{labels[min(a, b)]} through {labels[max(a, b)]}")
    wish = if ranges.is_empty() { "drop" } else { "steps {ranges.join("; ")}" }
    text.add("{start} mask 0\n")
    sheet.add("{start} {wish}{endings[Int(decision.ending) % endings.size]}")
  }

  parsed = legacy.parse(text)
  whole = file(parsed, decisions.parse(sheet).fit_lines).decided
  expect whole.size == drawn.size
  for size in 0..sheet.size {
    cut = file(parsed, decisions.parse(sheet.bytes[..size]).fit_lines).decided
    expect cut.all((number, decision) => whole.get(number) == decision)
  }
}
