// Rewrites each specimen of a legacy file, or finds all that's wrong with it.
import u128 { U128 }
import ./decision_rules
import ./decisions { FitLine }
import ./fits
import ./layout
import ./legacy { Content, Entry, Fit, Line, Specimen }
import ./matching { Matching }
import ./padding
import ./rules
import ./step_names { Label }

part proofs/convert

pub type Reason =
  | unknown_line
  | joined_line
  | before_first_specimen
  | unnamed_specimen
  | repeated_specimen(first_line: Int)
  | unusable_step_name
  | step_name_ends_in_mark
  | invalid_mask(Fit)
  | cut_off_mask(Fit)
  | no_steps(Fit)
  | gaps(Fit, missing: List<Label>)
  | overreach(Fit, step_number: Int, step_count: Int)

pub type Decision = drop | steps(U128)

// What the user has decided for a file's fits, by the numbers of their lines.
pub type Decided = Map<Int, Decision>

pub data Problem { line: Line, reason: Reason }
pub data Converted { name: [u8], bytes: List<u8>, decided_count: Int }
pub data Rejected { name: [u8], problems: List<Problem> }

pub data Conversion {
  heading: List<u8>,           // the comments and blank lines of the preamble
  stray_lines: List<Problem>,  // anything else that's there
  converted: List<Converted>,
  rejected: List<Rejected>,
}

pub data Outcome { conversion: Conversion, matching: Matching }

// `given` are the lines of the decisions file that name this file.
pub fn from_bytes(bytes: [u8], given: [FitLine] = []) -> Outcome {
  spec lines = layout.file_lines(bytes)
  claim result.conversion == file(legacy.parse(bytes), result.matching.decided)
  claim identical(result.matching, matching.file(legacy.parse(bytes), given))

  // The name on a `specimen` line is on one side, just once, and no other name is on either.
  claim every name: [u8] {
    result.conversion.converted.count(specimen => specimen.name == name)
        + result.conversion.rejected.count(specimen => specimen.name == name)
      == if layout.has_specimen(lines, name) { 1 } else { 0 }
  }

  // Two specimens with one name are never merged into a converted one.
  claim every specimen in result.conversion.converted {
    not layout.repeats_specimen(lines, specimen.name)
  }

  // A converted specimen begins with its own notes, and they're still directly above it.
  claim every specimen in result.conversion.converted {
    any at, line in lines {
      layout.specimen_name(line) == specimen.name
        and specimen.bytes.starts_with(layout.noted_specimen_line(lines, at))
    }
  }

  // A file that may have been cut off in a mask never has its last specimen converted, unless that
  // fit was decided.
  claim every at, line in lines {
    if layout.ends_in_short_mask(lines)
        and not result.matching.decided.has(lines.size)
        and not layout.has_any_specimen(lines[at + 1..]) {
      every specimen in result.conversion.converted { layout.specimen_name(line) != specimen.name }
    }
  }

  // A specimen with a line that looks joined is never converted, whatever was decided.
  claim every at, line in lines {
    if layout.has_joined_line_below(lines, at) {
      every specimen in result.conversion.converted { layout.specimen_name(line) != specimen.name }
    }
  }

  // A fit only differs from its mask, or is dropped, as the user decided for that very fit.
  claim every specimen in legacy.parse(bytes).specimens {
    every entry in specimen.entries {
      every line in entry.lines {
        if result.matching.decided.get(line.number) is some(decision) {
          decision_rules.was_decided(given, specimen, line.number, decision)
        }
      }
    }
  }

  parsed = legacy.parse(bytes)
  matched = matching.file(parsed, given)
  conversion = file(parsed, matched.decided)

  proof each_name_has_one_specimen(bytes, parsed)
  proof specimens_keep_their_notes(bytes, parsed, matched.decided)
  proof repeats_cuts_and_joins_are_unsound(bytes, parsed, matched.decided)
  proof decisions_stay_in_their_specimens(bytes, parsed, given, matched.decided)
  proof converted_specimens_were_sound(parsed, matched.decided, conversion)

  Outcome { conversion, matching: matched }
}

pub fn file(file: legacy.File, decided: Decided = Map()) -> Conversion {
  // Each specimen goes to one side, and only once.
  claim every name: [u8] {
    result.converted.count(specimen => specimen.name == name)
        + result.rejected.count(specimen => specimen.name == name)
      == file.specimens.count(specimen => specimen.name == name)
  }

  // Nobody's specimen is left out without a reason.
  claim every specimen in result.rejected { not specimen.problems.is_empty() }

  // A specimen is converted exactly when all of its lines are sound, and the file's order is kept.
  spec sound = file.specimens.filter(specimen => rules.is_sound(specimen, decided))
  spec unsound = file.specimens.filter(specimen => not rules.is_sound(specimen, decided))
  claim result.converted.size == sound.size and result.rejected.size == unsound.size
  claim every at, specimen in result.converted {
    specimen.name == sound[at].name
      and specimen.bytes == rules.converted_specimen(sound[at], decided)
  }

  claim every at, specimen in result.rejected {
    specimen.name == unsound[at].name
      and rules.are_problems_of(specimen.problems, unsound[at], decided)
  }

  // The preamble's comments and blank lines are kept, and each of its other lines is a problem.
  claim result.heading
    == file.byte_order_mark
      + file.preamble.filter(line => line.content is :blank | :comment).flat_map(line => line.bytes)
  claim result.stray_lines.map(problem => problem.line)
    == file.preamble.filter(line => line.content is not :blank | :comment)

  var heading = copy file.byte_order_mark, stray_lines = List<Problem>()
  for line in file.preamble {
    if line.content is :blank | :comment {
      heading.extend(line.bytes)
    } else {
      reason: Reason = if line.content is :joined { :joined_line } else { :before_first_specimen }
      stray_lines.push(Problem { line, reason })
    }
  }

  var converted = List<Converted>(), rejected = List<Rejected>()
  for done, specimen in file.specimens {
    spec good = file.specimens[..done].filter(each => rules.is_sound(each, decided))
    spec bad = file.specimens[..done].filter(each => not rules.is_sound(each, decided))

    invariant converted.size == good.size and rejected.size == bad.size

    // The rejected specimens line up with the unsound ones, which is why each is reported once.
    invariant every at, each in rejected {
      each.name == bad[at].name and rules.are_problems_of(each.problems, bad[at], decided)
    }

    (bytes, problems) = rewrite_specimen(specimen, decided)
    if problems.is_empty() {
      decided_count = count_decided(specimen, decided)
      converted.push(Converted { name: specimen.name, bytes, decided_count })
    } else {
      rejected.push(Rejected { name: specimen.name, problems })
    }
  }

  Conversion { heading, stray_lines, converted, rejected }
}

fn count_decided(specimen: Specimen, decided: Decided) -> Int {
  specimen.entries.sum(
    entry => entry.lines.count(line => line.content is :fit(_) and decided.has(line.number))
  )
}

// Returns the converted file, or none if no specimen would be in it.
pub fn Conversion.contents(self) -> List<u8>? {
  claim (result is none) == @converted.is_empty()
  claim if result is some(bytes) {
    bytes == @heading + @converted.flat_map(specimen => specimen.bytes)
  }

  if @converted.is_empty() { return none }
  var contents = copy @heading
  for specimen in @converted { contents.extend(specimen.bytes) }
  contents
}

// The bytes are only complete if there are no problems.
fn rewrite_specimen(specimen: Specimen, decided: Decided) -> (List<u8>, List<Problem>) {
  claim result.1.is_empty() == rules.is_sound(specimen, decided)
  claim rules.are_problems_of(result.1, specimen, decided)
  claim if rules.is_sound(specimen, decided) {
    result.0 == rules.converted_specimen(specimen, decided)
  }

  var bytes = List<u8>(), problems = List<Problem>()
  for index, entry in specimen.entries {
    first_use: Int? = if index > 0 { specimen.entries[0].lines[0].number } else { none }
    problems.append(rewrite_entry(entry, first_use, decided, edit bytes))
  }

  (bytes, problems)
}

// Adds the entry's lines to `bytes`, and returns its problems. `first_use` is the line where an
// earlier entry had the same name.
fn rewrite_entry(
  entry: Entry,
  first_use: Int?,
  decided: Decided,
  edit bytes: List<u8>,
) -> List<Problem> {
  spec is_repeat = first_use is not none
  claim if rules.is_sound_entry(entry, is_repeat, decided) {
    bytes == old bytes + rules.converted_entry(entry, decided)
  }

  claim rules.covers_entry(result, entry, is_repeat, decided)
  claim every problem in result { rules.is_fault_of(problem, entry, is_repeat, decided) }

  for note in entry.notes { bytes.extend(note.bytes) }

  labels = step_labels(entry)
  ending = legacy.ending_of(entry.lines[0].bytes)
  var problems = List<Problem>()
  for at, line in entry.lines {
    invariant if rules.is_sound_entry(entry, is_repeat, decided) {
      bytes
        == old bytes
          + entry.notes.flat_map(note => note.bytes)
          + entry.lines[..at].flat_map(done => rules.converted_line(done, entry, decided))
    }

    invariant every done in entry.lines[..at] {
      rules.is_sound_line(done, entry, is_repeat, decided) or any problem in problems {
        problem.line == done
          and rules.is_owed_reason(problem.reason, rules.as_decided(done, decided), labels)
      }
    }

    spec above = bytes
    reasons = if line.content is :fit(fit) {
      rewrite_fit(line, fit, decided.get(line.number), labels, ending, edit bytes)
    } else {
      bytes.extend(line.bytes)
      other_faults(line.content, first_use)
    }

    prove reasons.is_empty() == rules.is_sound_line(line, entry, is_repeat, decided)
    prove if reasons.is_empty() { bytes == above + rules.converted_line(line, entry, decided) }
    prove if reasons.size > 0 {
      rules.is_owed_reason(reasons[0], rules.as_decided(line, decided), labels)
    }

    spec before = problems
    problems.append(reasons.map(reason => Problem { line, reason }))
    prove if reasons.size > 0 {
      problems[before.size].line == line and problems[before.size].reason == reasons[0]
    }
  }

  problems
}

// What's wrong with any line but a fit's. No decision can put these right.
pub fn other_faults(content: Content, first_use: Int?) -> List<Reason> {
  match content {
    :blank | :comment | :fit(_) => []
    :joined => [:joined_line]
    :unknown => [:unknown_line]
    :specimen(name) if name.is_empty() => [:unnamed_specimen]
    :specimen(_) => if first_use is some(number) { [:repeated_specimen(number)] } else { [] }
    :step(name) => step_faults(name)
  }
}

fn step_faults(name: [u8]) -> List<Reason> {
  var reasons = List<Reason>()
  if not step_names.is_usable(name) { reasons.push(:unusable_step_name) }
  if padding.ends_in_mark(name) { reasons.push(:step_name_ends_in_mark) }
  reasons
}

pub fn step_labels(entry: Entry) -> List<Label> {
  claim result == rules.labels_in(entry)

  step_names.labels(entry.lines.filter_map(line => if line.content is :step(name) {
    name
  } else {
    none
  }))
}

// Adds the lines that take the place of a fit's to `bytes`, or returns the fit's faults. Lines that
// are new get `ending`.
fn rewrite_fit(
  line: Line,
  fit: Fit,
  decision: Decision?,
  labels: [Label],
  ending: [u8],
  edit bytes: List<u8>,
) -> List<Reason> {
  from fit

  chosen = match decision {
    none => fit
    some(:steps(mask)) => {
      bytes.extend(concat(["# was: ", padding.trim(line.bytes), ending]))
      Fit { ..fit, mask: :bits(mask) }
    }
    some(:drop) => {
      // The blank line keeps this comment from becoming the next specimen's note.
      bytes.extend(concat(["# dropped: ", padding.trim(line.bytes), ending, ending]))
      return []
    }
  }

  match fit_ranges(chosen, labels) {
    :ranges(text) => {
      bytes.extend(with_ranges(line.bytes, text))
      []
    }
    :refused(reasons) => reasons
  }
}

pub fn fit_faults(fit: Fit, labels: [Label]) -> List<Reason> {
  from fit

  match fit_ranges(fit, labels) {
    :ranges(_) => []
    :refused(reasons) => reasons
  }
}

type FitOutcome = ranges(text: List<u8>) | refused(List<Reason>)

fn fit_ranges(fit: Fit, labels: [Label]) -> FitOutcome {
  from fit

  // A refusal with no reason would let the fit through with its mask.
  claim if result is :refused(reasons) { not reasons.is_empty() }

  claim (result is :ranges(_)) == rules.is_sound_fit(fit, labels.size)
  claim if result is :ranges(text) { text == rules.ranges_of(fit, labels) }
  claim if result is :refused(reasons) { rules.is_owed_reason(reasons[0], :fit(fit), labels) }

  mask = match fit.mask {
    :bits(bits) => bits
    :invalid => return :refused([:invalid_mask(fit)])
    :cut_off(_) => return :refused([:cut_off_mask(fit)])
  }

  match fits.judge(fit.kind, mask, labels.size) {
    :accepted(ranges) => :ranges(step_names.ranges_text(ranges, labels))
    :no_steps => :refused([:no_steps(fit)])
    :rejected(faults) => {
      var reasons = List<Reason>()
      if not faults.missing.is_empty() {
        reasons.push(:gaps(fit, faults.missing.map(step => labels[step])))
      }

      if faults.overreach is some(step) { reasons.push(:overreach(fit, step + 1, labels.size)) }
      :refused(reasons)
    }
  }
}

// Replaces what follows the colon of a fit's line, and keeps the padding at both ends. The word
// "steps" stops a second run from reading a step named "20" as a mask.
fn with_ranges(line: [u8], ranges: [u8]) -> List<u8> {
  text = padding.trim_end(line)  // A fit that's been decided may have no colon.
  concat([text.cut(':').0, ": steps ", ranges, line[text.size..]])
}
