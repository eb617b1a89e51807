// Reads the file that --decisions names, whose lines are laid out as a legacy file's are. Reading
// never fails: a line that makes no sense is kept, to be quoted with the other mistakes.
import ./decision_layout
import ./fits { Kind }
import ./layout
import ./legacy
import ./padding

// What follows a fit's colon. Its ranges can't be read until the specimen's steps are known.
pub type Wish =
  | steps(ranges: [u8])
  | cut_off  // it asks for steps, but has no line ending, and may have lost some of them
  | drop
  | undecided
  | unknown

// What a line says, whatever is above it.
pub type Content =
  | blank
  | comment
  | file(name: [u8])
  | specimen(name: [u8])
  | fit(kind: Kind, name: [u8], wish: Wish)
  | unknown

pub data Line {
  bytes: [u8],
  content: Content,
  is_in_specimen: Bool,  // A `file` line and then a `specimen` line are above it.
}

// A fit's line, with the names from the nearest `file` and `specimen` lines above it.
pub data FitLine { number: Int, file: [u8], specimen: [u8], kind: Kind, name: [u8], wish: Wish }

pub type Decisions {
  pub readonly lines: List<Line>,
  pub readonly fit_lines: List<FitLine>,
  by_file: Map<List<u8>, List<FitLine>>,
}
  claim every line in @fit_lines { @by_file.has(line.file) }
  claim every name, own in @by_file { own == @fit_lines.filter(line => line.file == name) }

pub fn parse(bytes: [u8]) -> Decisions {
  claim decision_layout.are_fit_lines_of(layout.file_lines(bytes), result.fit_lines)
  claim if bytes.is_empty() { result.fit_lines.is_empty() }

  // Steps are only taken from a line that's known to be whole.
  claim every line in result.fit_lines {
    if line.wish is :steps(_) {
      layout.ending_of(layout.file_lines(bytes)[line.number - 1]).size > 0
    }
  }

  lines = legacy.file_lines(bytes)
  var parsed = List<Line>(), fit_lines = List<FitLine>()
  var file_above: [u8]? = none, specimen_above: [u8]? = none
  for index, written in lines {
    invariant file_above == decision_layout.last_file(lines[..index])
    invariant specimen_above == decision_layout.last_specimen(lines[..index])
    invariant every found in fit_lines {
      decision_layout.is_line_of(lines, found) and found.number <= index
    }

    invariant every j in 0..fit_lines.size {
      every i in 0..j { fit_lines[i].number < fit_lines[j].number }
    }

    invariant every at in 0..index {
      not decision_layout.is_fit_line(lines, at)
        or any found in fit_lines { found.number == at + 1 }
    }

    content = parse_line(written)
    is_in_specimen = file_above is not none and specimen_above is not none
    parsed.push(Line { bytes: written, content, is_in_specimen })
    match content {
      :blank | :comment | :unknown => {}
      :file(name) => {
        file_above = name
        specimen_above = none
      }
      :specimen(name) => specimen_above = name
      :fit(kind, name, wish) => if file_above is some(file) and specimen_above is some(specimen) {
        fit_lines.push(FitLine { number: index + 1, file, specimen, kind, name, wish })
      }
    }
  }

  by_file = fit_lines.group_by(line => copy line.file)
  Decisions { lines: parsed, fit_lines, by_file }
}

// The fits' lines for one legacy file, in order. `name` is its bytes on the disk.
pub fn Decisions.for_file(self, name: [u8]) -> List<FitLine> {
  claim result == @fit_lines.filter(line => line.file == name)

  @by_file.get(name) else []
}

// `written` is a whole line, with its ending.
fn parse_line(written: [u8]) -> Content {
  line = padding.trim(written)
  if line.is_empty() { return :blank }
  if line.starts_with("#") { return :comment }
  (keyword, rest) = legacy.cut_word(line)
  if keyword == "file".bytes { return :file(rest) }
  if keyword == "specimen".bytes { return :specimen(rest) }

  (kind, name, details) = legacy.cut_fit(keyword, rest) else return :unknown
  :fit(kind, name, parse_wish(details, has_ending: not legacy.ending_of(written).is_empty()))
}

fn parse_wish(details: [u8], has_ending: Bool) -> Wish {
  claim decision_layout.says_wish(details, has_ending, result)

  text = details.trim()
  if text == "drop".bytes { return :drop }
  if text == "undecided".bytes { return :undecided }
  (keyword, ranges) = legacy.cut_word(text)
  if keyword != "steps".bytes { return :unknown }
  if not has_ending { return :cut_off }
  if ranges.is_empty() { :unknown } else { :steps(ranges) }
}
