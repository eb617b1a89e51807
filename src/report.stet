// The report of all that wasn't converted. It never names a specimen that was.
import printf
import ./convert { Conversion, Problem }
import ./legacy { Fit }

pub type Report {
  sections: Text = "",
  converted: Int = 0,
  rejected: Int = 0,
  skipped_files: Int = 0,
}

pub fn Report.new() -> Report { Report {} }

pub fn Report.add_file(edit self, name: Str, conversion: Conversion) {
  if conversion.converted.is_empty() and conversion.rejected.is_empty() {
    @add_skipped_file(name, "it has no specimen line")
    return
  }

  @converted += conversion.converted.size
  @rejected += conversion.rejected.size
  if not conversion.stray_lines.is_empty() {
    @add_section("{shown(name)}: before the first specimen", conversion.stray_lines)
  }

  for specimen in conversion.rejected {
    label = if specimen.name.is_empty() { "(no name)" } else { shown(specimen.name) }
    @add_section("{shown(name)}: specimen {label}", specimen.problems)
  }
}

pub fn Report.add_skipped_file(edit self, name: Str, why: Str) {
  @skipped_files += 1
  @sections.add("\n{shown(name)}: skipped, because {why}\n")
}

pub fn Report.has_problems(self) -> Bool { not @sections.is_empty() }

pub fn Report.summary(self) -> Text {
  counts =
    "{@converted.with_noun("specimen", "specimens")} converted, {@rejected.with_commas()} rejected"
  if @skipped_files == 0 { return counts }
  "{counts}, {@skipped_files.with_noun("file", "files")} skipped"
}

pub fn Report.text(self) -> Text { "{@summary()}\n{@sections}" }

fn Report.add_section(edit self, title: Str, problems: [Problem]) {
  @sections.add("\n{title}\n")
  for problem in problems {
    @sections.add("  line {problem.line.number}: {describe(problem)}\n")
  }
}

fn describe(problem: Problem) -> Text {
  quoted = "\"{shown(problem.line.bytes.trim())}\""
  match problem.reason {
    :unknown_line => "{quoted} isn't a specimen, a step, a named fit or a comment"
    :before_first_specimen => "{quoted} belongs to no specimen"
    :unnamed_specimen => "the specimen has no name"
    :repeated_specimen(first_line) => "this name was already used on line {first_line}"
    :unusable_step_name => "{quoted} needs a name with no \";\", \"#\" or \"through\" in it"
    :invalid_mask(fit) => "{title(fit)} has no hex mask of at most 128 bits, in {quoted}"
    :no_steps(fit) => "{title(fit)} chooses no steps"
    :gaps(fit, missing) =>
      "{title(fit)} isn't consecutive, and is missing {shown(missing.join("; "))}"
    :overreach(fit, step_number, step_count) => "{title(fit)} reaches step {step_number}, but the specimen has {step_count.with_noun("step", "steps")}"
  }
}

fn title(fit: Fit) -> Text { "{fit.kind.name} fit \"{shown(fit.name)}\"" }

// Makes a file's bytes safe to read in a terminal, and keeps them on one line.
fn shown(bytes: [u8]) -> Text {
  printf.replace_control_chars(bytes.utf8_lossy().replace("\t", " "))
}
