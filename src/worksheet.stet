// Writes decisions.txt, which lists the fits that can be decided, for the user to fill in.
//
// Names and steps are written as their own bytes, so that they can be read back or copied.
import system
import u128 { U128 }
import ./convert { Decided, Decision, Problem }
import ./legacy { Fit }
import ./matching { Decidable, Matching, RejectedFit }
import ./padding
import ./report
import ./step_mask { Run }
import ./step_names { Label }

const instructions = """
  # For each fit, write "drop", or "steps" and its ranges, as in "steps NRM through 40 mT; 60 mT".
  # Then run again with --decisions and this file, into a new folder.

  """

pub type Worksheet { sections: List<u8> = [] }

pub fn Worksheet.new() -> Worksheet { Worksheet {} }

pub fn Worksheet.add_file(edit self, name: Str, matching: Matching) {
  bytes = system.raw_name_bytes(name)
  if matching.specimens.is_empty() or not reads_back(bytes) { return }
  @sections.extend(concat(["\nfile ", bytes, "\n"]))
  for specimen in matching.specimens { @add_specimen(specimen, matching.decided) }
}

// Returns none if there's no fit to list.
pub fn Worksheet.contents(self) -> List<u8>? {
  if @sections.is_empty() { none } else { concat([instructions, @sections]) }
}

// False of a name that a `file` line would change, perhaps into another file's.
fn reads_back(name: [u8]) -> Bool {
  not (name.has('\r') or name.has('\n') or name.trim() != name or padding.ends_in_mark(name))
}

fn Worksheet.add_specimen(edit self, specimen: Decidable, decided: Decided) {
  steps = if specimen.labels.is_empty() {
    concat(["It has no steps."])
  } else {
    concat(["Its steps: ", specimen.labels.join("; ")])
  }

  @sections.extend(concat(["\nspecimen ", specimen.name, "\n# ", steps, "\n"]))
  for rejected in specimen.fits {
    @add_fit(rejected, decided.get(rejected.line.number), specimen.labels)
  }
}

fn Worksheet.add_fit(edit self, rejected: RejectedFit, decision: Decision?, labels: [Label]) {
  (line, fit) = (rejected.line, rejected.fit)
  @sections.push('\n')
  for reason in convert.fit_faults(fit, labels) {
    @sections.extend("# Line {line.number}: {report.describe(Problem { line, reason })}\n")
  }

  @sections.extend(concat(["# ", mask_comment(fit, labels), "\n"]))
  @sections.extend(concat([
    fit.kind.name,
    " ",
    fit.name,
    ": ",
    decision_text(decision, labels),
    "\n",
  ]))
}

fn decision_text(decision: Decision?, labels: [Label]) -> List<u8> {
  match decision {
    none => concat(["undecided"])
    some(:drop) => concat(["drop"])
    some(:steps(mask)) => concat(["steps ", step_names.ranges_text(step_mask.runs(mask), labels)])
  }
}

fn mask_comment(fit: Fit, labels: [Label]) -> List<u8> {
  match fit.mask {
    :bits(mask) => concat(["Its mask chose: ", chosen_steps(mask, labels)])
    :cut_off(mask) => concat(["If it's whole, its mask chose: ", chosen_steps(mask, labels)])
    :invalid => concat(["Its mask can't be read."])
  }
}

// Bits beyond the last step have no names, and are among the fit's faults.
fn chosen_steps(mask: U128, labels: [Label]) -> List<u8> {
  ranges = step_mask.runs(mask)
    .filter(run => run.first < labels.size)
    .map(run => Run { first: run.first, last: min(run.last, labels.size - 1) })
  if ranges.is_empty() {
    concat(["none of its steps"])
  } else {
    step_names.ranges_text(ranges, labels)
  }
}
