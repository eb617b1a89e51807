// When a specimen converts, and what's owed for it either way, for claims.
import ./convert { Decided, Problem, Reason }
import ./fits
import ./layout
import ./legacy { Content, Entry, Fit, Line, Specimen }
import ./read_back
import ./step_mask { chooses, width }
import ./step_names

// A fit is judged against the steps of its own entry, wherever they are in it.
pub spec fn names_in(entry: Entry) -> List<List<u8>> {
  claim result.size == entry.lines.count(line => line.content is :step(_)) by {
    prove every n in 0..=entry.lines.size {
      entry.lines[..n].filter_map(line => if line.content is :step(name) {
        name
      } else {
        none
      }).size == entry.lines[..n].count(line => line.content is :step(_))
    }
  }

  entry.lines.filter_map(line => if line.content is :step(name) { name } else { none })
}

pub spec fn labels_in(entry: Entry) -> List<List<u8>> { step_names.labels_of(names_in(entry)) }

pub spec fn is_sound_fit(fit: Fit, step_count: Int) -> Bool {
  fit.mask is :bits(mask)
    and fits.stays_within(mask, step_count)
    and if fit.kind == :line { fits.is_one_run(mask) } else { fits.chooses_any(mask) }
}

// What a line says once the user's decision has taken the place of its mask.
pub spec fn as_decided(line: Line, decided: Decided) -> Content {
  :fit(fit) = line.content else return line.content
  match decided.get(line.number) {
    none => line.content
    some(:drop) => :comment
    some(:steps(mask)) => :fit(Fit { ..fit, mask: :bits(mask) })
  }
}

// `is_repeat` says that an earlier entry of the file has the same name as this one.
pub spec fn is_sound_line(line: Line, entry: Entry, is_repeat: Bool, decided: Decided) -> Bool {
  match as_decided(line, decided) {
    :blank | :comment => true
    :joined | :unknown => false
    :specimen(name) => name.size > 0 and not is_repeat
    :step(name) => step_names.is_plain_name(name) and not layout.ends_in_mark(name)
    :fit(fit) => is_sound_fit(fit, names_in(entry).size)
  }
}

pub spec fn is_sound_entry(entry: Entry, is_repeat: Bool, decided: Decided) -> Bool {
  every line in entry.lines { is_sound_line(line, entry, is_repeat, decided) }
}

pub spec fn is_sound(specimen: Specimen, decided: Decided) -> Bool {
  every index, entry in specimen.entries { is_sound_entry(entry, index > 0, decided) }
}

pub spec fn ranges_of(fit: Fit, labels: [List<u8>]) -> List<u8> {
  :bits(mask) = fit.mask else return []
  step_names.written_ranges(step_mask.runs(mask), labels)
}

// Only what follows a fit's colon changes.
pub spec fn with_ranges(line: [u8], fit: Fit, labels: [List<u8>]) -> List<u8> {
  end = layout.text_end(line)
  line[..end].cut(':').0 + ": steps " + ranges_of(fit, labels) + line[end..]
}

// A fit that's been decided leaves its old line in a comment, which ends as the `specimen` line
// does.
pub spec fn converted_line(line: Line, entry: Entry, decided: Decided) -> List<u8> {
  :fit(fit) = line.content else return line.bytes
  ending = layout.ending_of(entry.lines.first()?.bytes else [])
  match decided.get(line.number) {
    none => with_ranges(line.bytes, fit, labels_in(entry))
    some(:drop) => "# dropped: " + layout.text_of(line.bytes) + ending + ending
    some(:steps(mask)) => "# was: "
      + layout.text_of(line.bytes)
      + ending
      + with_ranges(line.bytes, Fit { ..fit, mask: :bits(mask) }, labels_in(entry))
  }
}

pub spec fn converted_entry(entry: Entry, decided: Decided) -> List<u8> {
  entry.notes.flat_map(note => note.bytes)
    + entry.lines.flat_map(line => converted_line(line, entry, decided))
}

pub spec fn converted_specimen(specimen: Specimen, decided: Decided) -> List<u8> {
  specimen.entries.flat_map(entry => converted_entry(entry, decided))
}

pub proof fn converted_specimen_keeps_its_notes(
  lines: [List<u8>],
  specimen: Specimen,
  decided: Decided,
) {
  require specimen.entries.size > 0 and layout.is_entry_of(lines, specimen.entries[0])
  claim converted_specimen(specimen, decided)
    .starts_with(layout.noted_specimen_line(lines, layout.first_use_of(specimen)))

  entry = specimen.entries[0]
  layout.entry_has_its_notes(lines, entry)
  prove entry.lines == [entry.lines[0]] + entry.lines[1..]
  prove specimen.entries == [entry] + specimen.entries[1..]
}

pub proof fn cut_entry_is_unsound(lines: [List<u8>], entry: Entry, decided: Decided) {
  require layout.is_entry_of(lines, entry) and layout.ends_in_short_mask(lines)
  require not layout.has_any_specimen(lines[layout.start_of(entry) + 1..])
  require not decided.has(lines.size)
  claim not is_sound_entry(entry, false, decided) and not is_sound_entry(entry, true, decided)

  // The file's last entry has its last line, whose mask can't be read.
  prove layout.start_of(entry) + entry.lines.size == lines.size

  last = entry.lines[entry.lines.size - 1]
  prove last.content is :joined | :unknown
    or (last.content is :fit(fit) and fit.mask is not :bits(_))
}

pub proof fn joined_entry_is_unsound(lines: [List<u8>], entry: Entry, decided: Decided) {
  require layout.is_entry_of(lines, entry)
  require layout.has_joined_line_below(lines, layout.start_of(entry))
  claim not is_sound_entry(entry, false, decided) and not is_sound_entry(entry, true, decided)

  // The entry has the joined line, which is no comment and so can't be the next specimen's note.
  start = layout.start_of(entry)
  prove every at in start + 1..start + entry.lines.size {
    if layout.looks_joined(lines[at]) { entry.lines[at - start].content is :joined }
  }
}

// Reading a converted fit's ranges by their names gives back its mask, or the steps that were
// decided on in its place, with no other step.
pub proof fn converted_fit_reads_back(entry: Entry, line: Line, decided: Decided, step: Int) {
  require is_sound_entry(entry, false, decided) and entry.lines.has(line)
  claim if as_decided(line, decided) is :fit(fit) {
    fit.mask is :bits(mask)
      and read_back.is_readable(ranges_of(fit, labels_in(entry)), labels_in(entry))
      and read_back.names_step(ranges_of(fit, labels_in(entry)), labels_in(entry), step)
        == (0 <= step < width and chooses(mask, step))
  }

  :fit(fit) = as_decided(line, decided) else return
  :bits(mask) = fit.mask else return
  ranges = step_mask.runs(mask)
  prove every range in ranges { chooses(mask, range.last) }
  read_back.plain_names_give_clear_labels(names_in(entry))
  read_back.ranges_read_back(ranges, labels_in(entry))
}

// The labels of the steps that a line fit skips, in order.
pub spec fn missing_labels(fit: Fit, labels: [List<u8>]) -> List<List<u8>> {
  :bits(mask) = fit.mask else return []
  fits.missing_steps(fit.kind, mask, labels.size).map(step => labels[step])
}

// A fit with gaps is owed their names. Any reason will do for another fault.
pub spec fn is_owed_reason(reason: Reason, content: Content, labels: [List<u8>]) -> Bool {
  :fit(fit) = content else return true
  missing_labels(fit, labels).size == 0
    or (reason is :gaps(named, missing) and named == fit and missing == missing_labels(fit, labels))
}

// True if each faulty line of an entry has a problem.
pub spec fn covers_entry(
  problems: [Problem],
  entry: Entry,
  is_repeat: Bool,
  decided: Decided,
) -> Bool {
  every line in entry.lines {
    is_sound_line(line, entry, is_repeat, decided) or any problem in problems {
      problem.line == line
        and is_owed_reason(problem.reason, as_decided(line, decided), labels_in(entry))
    }
  }
}

pub spec fn is_fault_of(problem: Problem, entry: Entry, is_repeat: Bool, decided: Decided) -> Bool {
  entry.lines.has(problem.line) and not is_sound_line(problem.line, entry, is_repeat, decided)
}

// True if the problems are about all of a specimen's faulty lines, and no others.
pub spec fn are_problems_of(problems: [Problem], specimen: Specimen, decided: Decided) -> Bool {
  (every index, entry in specimen.entries { covers_entry(problems, entry, index > 0, decided) })
    and every problem in problems {
      any index, entry in specimen.entries { is_fault_of(problem, entry, index > 0, decided) }
    }
}
