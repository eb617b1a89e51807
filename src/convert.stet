// Rewrites each specimen of a legacy file, or finds all that's wrong with it.
import ./fits
import ./legacy { Entry, Fit, Line, Specimen }
import ./step_names { Label }

pub type Reason =
  | unknown_line
  | before_first_specimen
  | unnamed_specimen
  | repeated_specimen(first_line: Int)
  | unusable_step_name
  | invalid_mask(Fit)
  | no_steps(Fit)
  | gaps(Fit, missing: List<Label>)
  | overreach(Fit, step_number: Int, step_count: Int)

pub data Problem { line: Line, reason: Reason }
pub data Converted { name: [u8], bytes: List<u8> }
pub data Rejected { name: [u8], problems: List<Problem> }

pub data Conversion {
  heading: List<u8>,           // the comments before the first specimen
  stray_lines: List<Problem>,  // anything else that's there
  converted: List<Converted>,
  rejected: List<Rejected>,
}

pub fn file(file: legacy.File) -> Conversion {
  // Each specimen goes to one side, and only once.
  claim every name: [u8] {
    result.converted.count(specimen => specimen.name == name)
        + result.rejected.count(specimen => specimen.name == name)
      == file.specimens.count(specimen => specimen.name == name)
  }

  // Nobody's specimen is left out without a reason.
  claim every specimen in result.rejected { not specimen.problems.is_empty() }

  var heading = copy file.byte_order_mark, stray_lines = List<Problem>()
  for line in file.preamble {
    if line.content is :comment {
      heading.extend(line.bytes)
    } else {
      stray_lines.push(Problem { line, reason: :before_first_specimen })
    }
  }

  var converted = List<Converted>(), rejected = List<Rejected>()
  for specimen in file.specimens {
    (bytes, problems) = rewrite_specimen(specimen)
    if problems.is_empty() {
      converted.push(Converted { name: specimen.name, bytes })
    } else {
      rejected.push(Rejected { name: specimen.name, problems })
    }
  }

  Conversion { heading, stray_lines, converted, rejected }
}

// Returns the converted file, or none if no specimen would be in it.
pub fn Conversion.contents(self) -> List<u8>? {
  if @converted.is_empty() { return none }
  var contents = copy @heading
  for specimen in @converted { contents.extend(specimen.bytes) }
  contents
}

// The bytes are only complete if there are no problems.
fn rewrite_specimen(specimen: Specimen) -> (List<u8>, List<Problem>) {
  var bytes = List<u8>(), problems = List<Problem>()
  for index, entry in specimen.entries {
    labels = step_labels(entry)
    for line in entry.lines {
      reasons: List<Reason> = match line.content {
        :comment => []
        :unknown => [:unknown_line]
        :specimen(name) if name.is_empty() => [:unnamed_specimen]
        :specimen(_) if index > 0 => [:repeated_specimen(specimen.entries[0].lines[0].number)]
        :specimen(_) => []
        :step(name) => if step_names.is_usable(name) { [] } else { [:unusable_step_name] }
        :fit(fit) => match fit_ranges(fit, labels) {
          :ranges(text) => {
            bytes.extend(with_ranges(line.bytes, text))
            continue
          }
          :refused(reasons) => reasons
        }
      }

      bytes.extend(line.bytes)
      for reason in reasons { problems.push(Problem { line, reason }) }
    }
  }

  (bytes, problems)
}

fn step_labels(entry: Entry) -> List<Label> {
  step_names.labels(entry.lines.filter_map(line => if line.content is :step(name) {
    name
  } else {
    none
  }))
}

type FitOutcome = ranges(List<u8>) | refused(List<Reason>)

fn fit_ranges(fit: Fit, labels: [Label]) -> FitOutcome {
  from fit

  // A refusal with no reason would let the fit through with its mask.
  claim if result is :refused(reasons) { not reasons.is_empty() }

  mask = fit.mask else return :refused([:invalid_mask(fit)])
  match fits.judge(fit.kind, mask, labels.size) {
    :accepted(ranges) => :ranges(step_names.ranges_text(ranges, labels))
    :no_steps => :refused([:no_steps(fit)])
    :rejected(faults) => {
      var reasons = List<Reason>()
      if not faults.missing.is_empty() {
        reasons.push(:gaps(fit, faults.missing.map(step => labels[step])))
      }

      if faults.overreach is some(step) { reasons.push(:overreach(fit, step + 1, labels.size)) }
      :refused(reasons)
    }
  }
}

// Replaces what follows the colon of a fit's line, and keeps its indent and its ending. The word
// "steps" stops a second run from reading a step named "20" as a mask.
fn with_ranges(line: [u8], ranges: [u8]) -> List<u8> {
  concat([line.cut(':').0, ": steps ", ranges, line[line.trim_end().size..]])
}
