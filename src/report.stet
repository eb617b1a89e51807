// The report of all that wasn't converted, and of any converted file that had to be renamed. It
// never names a specimen that was converted.
import system
import ./convert { Conversion, Problem, Rejected }
import ./legacy { Fit }
import ./padding
import ./visible { shown }

pub type Report {
  sections: Text = "",
  converted: Int = 0,
  rejected: Int = 0,
  skipped_files: Int = 0,
  decided_fits: Int = 0,
  renames: Text = "",  // These aren't among the sections, since nothing was left out.
  renamed_files: Int = 0,
}

pub fn Report.new() -> Report {
  claim not result.has_problems()

  Report {}
}

pub fn Report.add_file(edit self, name: Str, conversion: Conversion) {
  spec has_specimens = conversion.converted.size + conversion.rejected.size > 0

  // Whatever is left out counts as a problem, and nothing else does.
  claim @has_problems()
    == (old @has_problems()
      or not has_specimens
      or conversion.rejected.size + conversion.stray_lines.size > 0)
  claim @converted == old @converted + conversion.converted.size
  claim @rejected == old @rejected + conversion.rejected.size
  claim (old @sections).bytes.is_prefix_of(@sections.bytes)

  // Each rejected specimen gets one section, and a converted one gets none.
  claim if has_specimens {
    @sections
      == old @sections
        + stray_section(name, conversion.stray_lines)
        + conversion.rejected.flat_map(specimen => specimen_section(name, specimen).bytes)
  }

  if conversion.converted.is_empty() and conversion.rejected.is_empty() {
    @add_skipped_file(name, "it has no specimen line")
    joined = conversion.stray_lines.filter(problem => problem.reason is :joined_line)
    @sections.add(problem_lines(joined))
    return
  }

  @converted += conversion.converted.size
  @rejected += conversion.rejected.size
  @decided_fits += conversion.converted.sum(specimen => specimen.decided_count)
  @sections.add(stray_section(name, conversion.stray_lines))
  @sections.add(conversion.rejected.map(specimen => specimen_section(name, specimen)).join(""))
}

pub fn Report.add_skipped_file(edit self, name: Str, why: Str) {
  claim @has_problems()
  claim (old @sections).bytes.is_prefix_of(@sections.bytes)

  @skipped_files += 1
  @sections.add("\n{shown_file(name)}: skipped, because {why}\n")
}

pub fn Report.add_renamed_file(edit self, name: Str, flat_name: Str) {
  claim @sections == old @sections

  @renamed_files += 1
  @renames.add(
    "\n{shown_file(name)}: converted as {shown_file(flat_name)}, because its usual name is taken or too long\n"
  )
}

pub fn Report.has_problems(self) -> Bool { not @sections.is_empty() }

pub fn Report.summary(self) -> Text {
  var counts =
    "{@converted.with_noun("specimen", "specimens")} converted, {@rejected.with_commas()} rejected"
  if @skipped_files > 0 {
    counts.add(", {@skipped_files.with_noun("file", "files")} skipped")
  }

  if @decided_fits > 0 {
    counts.add(", {@decided_fits.with_noun("fit", "fits")} decided")
  }

  if @renamed_files > 0 {
    counts.add(", {@renamed_files.with_noun("file", "files")} renamed")
  }

  counts
}

pub fn Report.text(self) -> Text {
  claim result == @summary() + "\n" + @sections + @renames

  "{@summary()}\n{@sections}{@renames}"
}

fn stray_section(file_name: Str, problems: [Problem]) -> Text {
  claim result.is_empty() == problems.is_empty()
  claim result.ends_with(problem_lines(problems))

  if problems.is_empty() { return "" }
  "\n{shown_file(file_name)}: before the first specimen\n{problem_lines(problems)}"
}

fn specimen_section(file_name: Str, specimen: Rejected) -> Text {
  spec named = if specimen.name.size > 0 { shown(specimen.name) } else { "(no name)" }
  claim result.size > 0
  claim result == "\n{shown_file(file_name)}: specimen {named}\n{problem_lines(specimen.problems)}"

  label = if specimen.name.is_empty() { "(no name)" } else { shown(specimen.name) }
  "\n{shown_file(file_name)}: specimen {label}\n{problem_lines(specimen.problems)}"
}

fn problem_lines(problems: [Problem]) -> Text {
  claim result == problems.flat_map(problem => problem_line(problem).bytes)

  problems.map(problem => problem_line(problem)).join("")
}

fn problem_line(problem: Problem) -> Text {
  claim result.starts_with("  line {problem.line.number}: ")
  claim if problem.reason is :gaps(_, missing) {
    result.bytes.ends_with(" missing " + shown(missing.join("; ")) + "\n")
  }

  "  line {problem.line.number}: {describe(problem)}\n"
}

// Tabs often separate a line's columns, and would be hard to read as codes.
pub fn quoted_line(line: [u8]) -> Text { "\"{shown(padding.trim(line).replace("\t", " "))}\"" }

pub fn describe(problem: Problem) -> Text {
  quoted = quoted_line(problem.line.bytes)
  match problem.reason {
    :unknown_line => "{quoted} isn't a specimen, a step, a named fit or a comment"
    :joined_line => "{quoted} can't be understood, and may be two lines joined"
    :before_first_specimen => "{quoted} belongs to no specimen"
    :unnamed_specimen => "the specimen has no name"
    :repeated_specimen(first_line) => "this name was already used on line {first_line}"
    :unusable_step_name => "{quoted} needs a name with no \";\", \"#\" or \"through\" in it"
    :step_name_ends_in_mark =>
      "{quoted} has a name that ends in an invisible mark, which a range would lose"
    :invalid_mask(fit) => "{title(fit)} has no hex mask of at most 128 bits, in {quoted}"
    :cut_off_mask(fit) =>
      "{title(fit)} may be cut off: the file ends in its mask, which has fewer than 32 digits"
    :no_steps(fit) => "{title(fit)} chooses no steps"
    :gaps(fit, missing) =>
      "{title(fit)} isn't consecutive, and is missing {shown(missing.join("; "))}"
    :overreach(fit, step_number, step_count) => "{title(fit)} reaches step {step_number}, but the specimen has {step_count.with_noun("step", "steps")}"
  }
}

fn title(fit: Fit) -> Text { "{fit.kind.name} fit \"{shown(fit.name)}\"" }

// A name from a listing has stand-ins for bytes that aren't UTF-8. This shows the bytes themselves.
fn shown_file(name: Str) -> Text {
  claim if every byte in name.bytes { ' ' <= byte <= '~' } { result == name }

  proof ascii_has_no_stand_ins(name)
  shown(system.raw_name_bytes(name))
}

proof fn ascii_has_no_stand_ins(name: Str) {
  decreases name.size
  claim if name.is_ascii() { system.raw_name_bytes(name) == name.bytes }

  if name.size > 0 and name.is_ascii() { ascii_has_no_stand_ins(name[1..]) }
}
