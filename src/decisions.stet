// Reads the file that --decisions names, whose lines are laid out as a legacy file's are. Reading
// never fails: a line that makes no sense is kept, to be quoted with the other mistakes.
import ./decision_layout
import ./fits { Kind }
import ./layout
import ./legacy
import ./padding

// What follows a fit's colon. Its ranges can't be read until the specimen's steps are known.
pub type Wish =
  | steps(ranges: [u8])
  | cut_off  // it asks for steps, but has no line ending, and may have lost some of them
  | drop
  | undecided
  | unknown

// A fit's line, with the names from the nearest `file` and `specimen` lines above it.
pub data FitLine { number: Int, file: [u8], specimen: [u8], kind: Kind, name: [u8], wish: Wish }

pub type Flaw = unknown_line | no_name | no_specimen_above | cut_off

pub type Decisions {
  pub readonly lines: List<[u8]>,
  pub readonly fit_lines: List<FitLine>,
  pub readonly flaws: Map<Int, Flaw>,  // the lines that no legacy file could make sound, by number
  by_file: Map<List<u8>, List<FitLine>>,
}
  claim every line in @fit_lines { @by_file.has(line.file) }
  claim every name, own in @by_file { own == @fit_lines.filter(line => line.file == name) }

pub fn parse(bytes: [u8]) -> Decisions {
  claim decision_layout.are_fit_lines_of(layout.file_lines(bytes), result.fit_lines)
  claim if bytes.is_empty() { result.fit_lines.is_empty() }

  // Steps are only taken from a line that's known to be whole.
  claim every line in result.fit_lines {
    if line.wish is :steps(_) {
      layout.ending_of(layout.file_lines(bytes)[line.number - 1]).size > 0
    }
  }

  lines = legacy.file_lines(bytes)
  var fit_lines = List<FitLine>(), flaws = Map<Int, Flaw>()
  var file_above: [u8]? = none, specimen_above: [u8]? = none
  for index, line in lines {
    invariant file_above == decision_layout.last_file(lines[..index])
    invariant specimen_above == decision_layout.last_specimen(lines[..index])
    invariant every found in fit_lines {
      decision_layout.is_line_of(lines, found) and found.number <= index
    }

    invariant every j in 0..fit_lines.size {
      every i in 0..j { fit_lines[i].number < fit_lines[j].number }
    }

    invariant every at in 0..index {
      not decision_layout.is_fit_line(lines, at)
        or any found in fit_lines { found.number == at + 1 }
    }

    number = index + 1
    (keyword, rest) = legacy.cut_word(padding.trim(line))
    match legacy.parse_as_one_line(line) {
      :blank | :comment => {}
      :unknown if keyword == "file".bytes => {
        if rest.is_empty() { flaws[number] = :no_name }
        file_above = rest
        specimen_above = none
      }
      :specimen(name) => {
        if name.is_empty() { flaws[number] = :no_name }
        specimen_above = name
      }
      :fit(fit) => {
        wish =
          parse_wish(rest.cut(':').1 else "", has_ending: not legacy.ending_of(line).is_empty())
        if file_above is some(file) and specimen_above is some(specimen) {
          fit_lines.push(FitLine { number, file, specimen, kind: fit.kind, name: fit.name, wish })
        } else {
          flaws[number] = :no_specimen_above
        }

        if wish is :cut_off { flaws[number] = :cut_off }
      }
      :step(_) | :joined | :unknown => flaws[number] = :unknown_line
    }
  }

  by_file = fit_lines.group_by(line => copy line.file)
  Decisions { lines, fit_lines, flaws, by_file }
}

// The fits' lines for one legacy file, in order. `name` is its bytes on the disk.
pub fn Decisions.for_file(self, name: [u8]) -> List<FitLine> {
  claim result == @fit_lines.filter(line => line.file == name)

  @by_file.get(name) else []
}

fn parse_wish(details: [u8], has_ending: Bool) -> Wish {
  claim decision_layout.says_wish(details, has_ending, result)

  text = details.trim()
  if text == "drop".bytes { return :drop }
  if text == "undecided".bytes { return :undecided }
  (keyword, ranges) = legacy.cut_word(text)
  if keyword != "steps".bytes { return :unknown }
  if not has_ending { return :cut_off }
  if ranges.is_empty() { :unknown } else { :steps(ranges) }
}
