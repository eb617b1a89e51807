// Which fit a line of the decisions file goes to, and what it does there, for claims.
import u128 { U128 }
import ./convert { Decision }
import ./decision_layout
import ./decisions { FitLine }
import ./fits { Kind }
import ./layout
import ./legacy { Entry, Line, Specimen }
import ./matching { Judged, RejectedFit, Verdict }
import ./rules
import ./step_mask { chooses, width }

pub spec fn are_sound_ranges(kind: Kind, text: [u8], labels: [List<u8>]) -> Bool {
  decision_layout.are_readable(text, labels)
    and (kind == :plane or decision_layout.are_consecutive(text, labels))
}

pub spec fn has_just_the_steps(mask: U128, text: [u8], labels: [List<u8>]) -> Bool {
  every step in 0..width {
    chooses(mask, step) == decision_layout.names_step(text, labels, step)
  }
}

pub spec fn has_only_fit_faults(specimen: Specimen) -> Bool {
  specimen.entries.size == 1 and every line in specimen.entries[0].lines {
    line.content is :fit(_) or rules.is_sound_line(line, specimen.entries[0], false, Map())
  }
}

pub spec fn rejected_in(entry: Entry) -> List<RejectedFit> {
  entry.lines.filter_map(
    line => if line.content is :fit(fit)
        and not rules.is_sound_fit(fit, rules.names_in(entry).size) {
      RejectedFit { line, fit }
    } else {
      none
    }
  )
}

pub spec fn lines_for(given: [FitLine], specimen: Specimen) -> List<FitLine> {
  given.filter(line => line.specimen == specimen.name)
}

// The fit that one of a specimen's lines goes to. The nth line of a kind and name goes to the nth
// rejected fit of that kind and name, unless there are too few lines.
pub spec fn target_of(own: [FitLine], at: Int, rejected: [RejectedFit]) -> RejectedFit? {
  line = try own.get(at)
  namesakes = rejected.filter(each => each.fit.kind == line.kind and each.fit.name == line.name)
  if own.count(each => each.kind == line.kind and each.name == line.name) < namesakes.size {
    return none
  }

  namesakes.get(own[..at].count(each => each.kind == line.kind and each.name == line.name))
}

pub spec fn asks_for(line: FitLine, labels: [List<u8>], decision: Decision) -> Bool {
  match decision {
    :drop => line.wish is :drop
    :steps(mask) => line.wish is :steps(text)
      and are_sound_ranges(line.kind, text, labels)
      and has_just_the_steps(mask, text, labels)
  }
}

// A line is refused exactly when it has no fit to go to, or what it asks for is unsound.
pub spec fn is_verdict_on(
  line: FitLine,
  target: RejectedFit?,
  labels: [List<u8>],
  verdict: Verdict,
) -> Bool {
  found = target else return verdict is :refused(_)
  match verdict {
    :undecided => line.wish is :undecided
    :decides(number, decision) => number == found.line.number and asks_for(line, labels, decision)
    :refused(_) => line.wish is :cut_off | :unknown
      or (line.wish is :steps(text) and not are_sound_ranges(line.kind, text, labels))
  }
}

// True if `judged` is what has to come of one of the lines that name a specimen.
pub spec fn is_judgment_of(given: [FitLine], specimen: Specimen, at: Int, judged: Judged) -> Bool {
  own = lines_for(given, specimen)
  line = own.get(at) else return false
  if judged.number != line.number { return false }
  if not has_only_fit_faults(specimen) { return judged.verdict is :refused(_) }
  entry = specimen.entries[0]
  is_verdict_on(
    line,
    target_of(own, at, rejected_in(entry)),
    rules.labels_in(entry),
    judged.verdict,
  )
}

// True if the user decided this for the very fit that's on line `number`, in this specimen.
pub spec fn was_decided(
  given: [FitLine],
  specimen: Specimen,
  number: Int,
  decision: Decision,
) -> Bool {
  own = lines_for(given, specimen)
  has_only_fit_faults(specimen) and any at, line in own {
    target_of(own, at, rejected_in(specimen.entries[0])) is some(target)
      and target.line.number == number
      and asks_for(line, rules.labels_in(specimen.entries[0]), decision)
  }
}

// A line never goes to a sound fit, to one of another kind or name, or to another specimen's.
pub proof fn target_is_its_rejected_fit(own: [FitLine], at: Int, entry: Entry) {
  claim if target_of(own, at, rejected_in(entry)) is some(target) {
    entry.lines.has(target.line)
      and target.line.content is :fit(fit)
      and fit.kind == own[at].kind
      and fit.name == own[at].name
      and not rules.is_sound_fit(fit, rules.names_in(entry).size)
  }
}

// A decision is kept by its fit's line number, which no other specimen has.
pub proof fn decision_stays_in_its_specimen(
  lines: [List<u8>],
  given: [FitLine],
  owner: Specimen,
  entry: Entry,
  number: Int,
  decision: Decision,
) {
  require layout.is_entry_of(lines, entry) and any line in entry.lines { line.number == number }
  require every each in owner.entries {
    layout.is_entry_of(lines, each) and each.name == owner.name
  }

  claim if was_decided(given, owner, number, decision) { owner.name == entry.name }

  if not was_decided(given, owner, number, decision) { return }
  own = lines_for(given, owner)
  prove every at in 0..own.size {
    if target_of(own, at, rejected_in(owner.entries[0])) is some(target) {
      owner.entries[0].lines.has(target.line)
    }
  }

  layout.line_has_one_entry(lines, owner.entries[0], entry, number)
}
