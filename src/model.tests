// Checks whole files against SPEC.md's rules. A mask is a string of 0s and 1s here, with the first
// step on the left, and nothing is shared with the code that's checked.
import ./convert
import ./decisions
import ./legacy
import ./report { Report }

type Place = Int where 0 <= it < 128
type StepCount = Int where 0 <= it <= 140
type Period = Int where 1 <= it <= 140

// The steps between two places, less any holes. Random bits would hardly ever be one run.
data DrawnFit { is_line: Bool, ends: (Place, Place), holes: List<Place> }

// Step names come round again after `period` steps.
data DrawnSpecimen { step_count: StepCount, period: Period, fits: List<DrawnFit> }

fn DrawnFit.bits(self) -> Text {
  (a, b) = @ends
  List
    .filled_by(128, i => if min(a, b) <= i <= max(a, b) and not @holes.any(hole => hole == i) {
      "1"
    } else {
      "0"
    })
    .join("")
}

fn DrawnFit.start(self, index: Int) -> Text {
  "{if @is_line { "line" } else { "plane" }} F{index}:"
}

fn DrawnFit.is_convertible(self, step_count: Int) -> Bool {
  bits = @bits()
  bits.has('1')
    and not bits[min(step_count, 128)..].has('1')
    and not (@is_line and bits.trim_chars("0").has('0'))
}

fn DrawnSpecimen.step_name(self, step: Int) -> Text { "{step % @period * 5} mT" }

fn DrawnSpecimen.label(self, step: Int) -> Text {
  is_repeated = step >= @period or step + @period < @step_count
  if is_repeated { "{@step_name(step)} #{step / @period + 1}" } else { @step_name(step) }
}

fn DrawnSpecimen.text(self, name: Str) -> Text {
  var text = "specimen {name}\n"
  for step in 0..@step_count { text.add("step {@step_name(step)}: 10.5 -3\n") }
  for index, fit in @fits { text.add("{fit.start(index)} mask {hex(fit.bits())}\n") }
  text
}

fn hex(bits: Str) -> Text {
  bits.bytes.reversed()
    .chunks(4)
    .map(nibble => (nibble.parse_digits(2) else panic("bits")).hex(1))
    .join("")
}

// Reads a converted line as another tool would, and writes it as a legacy line again.
fn DrawnSpecimen.legacy_line(self, line: Str) -> Text {
  (start, some(ranges)) = line.cut_text(": steps ") else return line
  labels = List.filled_by(@step_count, step => @label(step))
  var bits = List.filled(128, "0")
  for range in ranges.split_text("; ") {
    (from, to) = range.cut_text(" through ")
    first = labels.find_where(label => label == from) else panic("no such step")
    last = labels.find_where(label => label == (to else from)) else panic("no such step")
    for step in first..=last { bits[step] = "1" }
  }

  "{start}: mask {hex(bits.join(""))}"
}

// Returns whether the specimen was converted.
fn check(specimen: DrawnSpecimen, name: Str, output: Str, report: Str) -> Bool {
  is_convertible = specimen.fits.all(fit => fit.is_convertible(specimen.step_count))
  heading = "specimen {name}\n"
  expect (output.count(heading), report.count(heading))
    == if is_convertible { (1, 0) } else { (0, 1) }

  if is_convertible {
    block = heading + section(output, heading, until: "specimen")
    expect not block.contains("mask")
    expect block.lines().map(line => specimen.legacy_line(line) + "\n").join("")
      == specimen.text(name)
    return true
  }

  problems = section(report, heading, until: "site:")
  for index, fit in specimen.fits {
    expect problems.contains("\"F{index}\"") == not fit.is_convertible(specimen.step_count)
    bits = fit.bits()
    var missing = List<Text>()
    for step in 0..min(specimen.step_count, 128) {
      if bits[step] == '0' and bits[..step].has('1') and bits[step..].has('1') {
        missing.push(specimen.label(step))
      }
    }

    expect problems.contains(
      "\"F{index}\" isn't consecutive, and is missing {missing.join("; ")}\n"
    ) == (fit.is_line and not missing.is_empty())
  }

  false
}

fn section(text: Str, heading: Str, until: Str) -> Text {
  (text.cut_text(heading).1 else panic("no such heading")).cut_text(until).0
}

fn check_file(specimens: [DrawnSpecimen]) -> Int {
  var input = "", report = Report.new(), converted = 0
  for index, specimen in specimens { input.add(specimen.text("S{index}")) }
  conversion = convert.file(legacy.parse(input))
  report.add_file("site", conversion)
  output = (conversion.contents() else []).utf8_lossy()
  for index, specimen in specimens {
    if check(specimen, "S{index}", output, report.text()) { converted += 1 }
  }

  converted
}

test "each specimen converts and reads back, or is reported once" (specimens: List<DrawnSpecimen>) {
  _ = check_file(specimens)
}

test "a specimen with one fit, which is often a good one" (fit: DrawnFit, period: Period) {
  last = max(fit.ends.0, fit.ends.1)
  _ = check_file([last, last + 1, 140].map(step_count => DrawnSpecimen {
    step_count,
    period,
    fits: [fit],
  }))
}

test "every mask of six bits, low, across the two halves and high" {
  offset = each(0, 61, 122)
  is_line = each(true, false)
  specimens = List.filled_by(64, bits => {
    var holes = List<Place>()
    for i in 0..6 {
      if (bits >> i) & 1 == 0 { holes.push(offset + i) }
    }

    fit = DrawnFit { is_line, ends: (offset, offset + 5), holes }
    DrawnSpecimen { step_count: offset + 5, period: 100, fits: [fit] }
  })

  // Five steps have 15 runs, and 31 sets that aren't empty.
  expect check_file(specimens) == if is_line { 15 } else { 31 }
}

test "damage never loses a specimen" (position: u16, new_byte: u8?) {
  var input = concat([
    "\u{feff}# c\r\nspecimen A\nstep NRM: 1\nstep 5\nline L: mask 0x3\nspecimen B\nplane P: mask 1\n",
  ])
  index = Int(position) % input.size
  if new_byte is some(byte) { input[index] = byte } else { input.truncate(index) }

  conversion = convert.file(legacy.parse(input))
  var report = Report.new()
  report.add_file("site", conversion)
  output = (conversion.contents() else []).utf8_lossy()
  for heading in ["specimen A\n", "specimen B\n"] {
    if input.contains("\n{heading}") {
      expect output.contains(heading) != report.text().contains(heading)
    }
  }
}

test "wherever a file is cut in a mask, that fit isn't converted" (fit: DrawnFit, padding: u8) {
  digits = hex(fit.bits())
  start = "specimen A\n{"step S\n".repeat(128)}{fit.start(0)} mask "

  // The mask keeps any number of its leading zeros.
  zeros = digits.size - digits.trim_start_chars("0").size
  for prefix in ["", "0x"] {
    for mask in [prefix + digits, prefix + digits[Int(padding) % (zeros + 1)..]] {
      for size in 0..mask.size {
        expect convert.from_bytes(start + mask[..size]).conversion.converted.is_empty()
      }
    }
  }
}

// The first file is cut after any word of its last lines, and either file may have its mark.
test "joining files never gives a specimen another's steps, whatever is decided" {
  last = each("step 10 mT: 351.2 54.1 2.31E", "line L: mask 5", "plane L: mask 0xA", "# the end")
  cut = last.split(' ').list().first_items(each(2..=6)).join(" ")
  (end, start) = (each("", "\u{1a}", " \u{1a}"), each("", "\u{feff}"))

  // With no mark, a join after a comment or a colon goes unnoticed, as README.md says.
  if end + start == "" and (last.starts_with("#") or cut.ends_with(":")) { return }

  joined = "specimen A\nstep NRM\n{cut}{end}{start}specimen{each(" ", "\t")}B\nstep of B\n"
  wish = each("undecided", "drop", "steps NRM")
  given = "file a\nspecimen A\nline L: {wish}\nplane L: {wish}\n"
  conversion = convert.from_bytes(joined, decisions.parse(given).fit_lines).conversion
  expect conversion.converted.is_empty()
  expect conversion.rejected.map(specimen => specimen.name) == ["A".bytes]
}
