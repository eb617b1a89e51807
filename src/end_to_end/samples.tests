// Pieces of legacy files, which the tests of whole runs share.
const step_lines: List<Text> = [
  "step NRM\n", "step 20 mT\n", "step 40 mT\n", "step 60 mT\n", "step 80 mT\n",
]

pub fn steps(count: Size) -> Text { step_lines[..count].join("") }

// A specimen of three steps, whose one fit is on its fifth line.
pub fn sample(name: Str, mask: Str) -> Text {
  "specimen {name}\n{steps(3)}line ChRM: mask {mask}\n"
}

pub fn converted_sample(name: Str, ranges: Str) -> Text {
  "specimen {name}\n{steps(3)}line ChRM: steps {ranges}\n"
}

pub const good: Text = sample("A", "7")
pub const good_converted: Text = converted_sample("A", "NRM through 40 mT")

pub const gapped: Text = sample("B", "5")
pub const gap = "  line 5: line fit \"ChRM\" isn't consecutive, and is missing 20 mT"

pub const two_rejected: Text = sample("A", "5") + "line low: mask 0\n"
