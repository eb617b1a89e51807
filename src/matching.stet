// Finds the fits of a legacy file that the user can decide, and gives each decision to its fit.
import ./convert { Decided, Decision }
import ./decision_rules
import ./decisions { FitLine }
import ./fits
import ./legacy { Entry, Fit, Line, Specimen }
import ./named_ranges { RangeError }
import ./rules
import ./step_names { Label }

pub data RejectedFit { line: Line, fit: Fit }

// A specimen whose faults are all in its fits.
pub data Decidable { name: [u8], labels: List<Label>, fits: List<RejectedFit> }

pub type Refusal =
  | cut_off
  | unknown_wish
  | other_faults  // its specimen has a fault outside its fits
  | no_fit
  | taken                    // earlier lines went to all the fits of its kind and name
  | too_few(fit_count: Int)  // there are fewer lines than fits of its kind and name
  | ranges(RangeError)

pub type Verdict = decides(fit_number: Int, decision: Decision) | undecided | refused(Refusal)

// What came of the line with this number, in the decisions file.
pub data Judged { number: Int, verdict: Verdict }

pub data Matching {
  specimens: List<Decidable>,
  judged: List<Judged>,  // each given line whose specimen is in the file
  decided: Decided,
}

// `given` are the lines of the decisions file that name this file.
pub fn file(file: legacy.File, given: [FitLine] = []) -> Matching {
  // A fit is only replaced or dropped as the user decided, for that very fit.
  claim every number, decision in result.decided {
    any specimen in file.specimens {
      decision_rules.was_decided(given, specimen, number, decision)
    }
  }

  // Each line that names one of the specimens is judged by the rules, and no other line is judged.
  claim every specimen in file.specimens {
    every at in 0..decision_rules.lines_for(given, specimen).size {
      any line in result.judged { decision_rules.is_judgment_of(given, specimen, at, line) }
    }
  }

  claim every line in result.judged {
    any specimen in file.specimens {
      any at in 0..decision_rules.lines_for(given, specimen).size {
        decision_rules.is_judgment_of(given, specimen, at, line)
      }
    }
  }

  // No decision is passed over.
  claim every line in result.judged {
    if line.verdict is :decides(number, _) { result.decided.has(number) }
  }

  by_specimen = given.group_by(line => copy line.specimen)
  var specimens = List<Decidable>(), judged = List<Judged>()
  for specimen in file.specimens {
    own = by_specimen.get(specimen.name) else []
    rejected = rejected_fits(specimen.entries[0])
    if own.is_empty() and rejected.is_empty() { continue }
    if has_other_faults(specimen) {
      judged.append(own.map(line => Judged {
        number: line.number,
        verdict: :refused(:other_faults),
      }))

      continue
    }

    labels = convert.step_labels(specimen.entries[0])
    judged.append(judge_lines(own, rejected, labels))
    if not rejected.is_empty() {
      specimens.push(Decidable { name: specimen.name, labels, fits: rejected })
    }
  }

  decided = decided_by(judged)
  Matching { specimens, judged, decided }
}

fn decided_by(judged: [Judged]) -> Decided {
  claim every number, decision in result {
    any line in judged { line.verdict == :decides(number, decision) }
  }

  claim every line in judged {
    if line.verdict is :decides(number, _) { result.has(number) }
  }

  var decided: Decided = Map()
  for line in judged {
    if line.verdict is :decides(fit_number, decision) { decided[fit_number] = decision }
  }

  decided
}

// A specimen's lines of one kind and name go to its rejected fits of that kind and name, in order.
fn judge_lines(given: [FitLine], rejected: [RejectedFit], labels: [Label]) -> List<Judged> {
  claim result.size == given.size
  claim every at, line in result {
    line.number == given[at].number
      and decision_rules.is_verdict_on(
        given[at],
        decision_rules.target_of(given, at, rejected),
        labels,
        line.verdict,
      )
  }

  namesakes = rejected.group_by(each => title(each.fit.kind, each.fit.name))
  var totals = Map<Title, Int>(), seen = Map<Title, Int>(), judged = List<Judged>()
  for at, line in given {
    invariant every key: Title {
      (totals.get(key) else 0)
        == given[..at].count(each => each.kind == key.kind and each.name == key.name)
    }

    totals.increment(title(line.kind, line.name))
  }

  for at, line in given {
    invariant every other: Title {
      (seen.get(other) else 0)
        == given[..at].count(each => each.kind == other.kind and each.name == other.name)
    }

    invariant judged.size == at and every done, each in judged {
      each.number == given[done].number
        and decision_rules.is_verdict_on(
          given[done],
          decision_rules.target_of(given, done, rejected),
          labels,
          each.verdict,
        )
    }

    key = title(line.kind, line.name)
    place = seen.get(key) else 0
    seen.increment(key)
    verdict: Verdict = if namesakes.get(key) is some(found) {
      judge_line(line, place, totals[key], found, labels)
    } else {
      :refused(:no_fit)
    }

    spec own = rejected.filter(each => each.fit.kind == line.kind and each.fit.name == line.name)
    prove own == rejected.filter(each => title(each.fit.kind, each.fit.name) == key)
    prove (namesakes.get(key) else []) == own
    prove decision_rules.is_verdict_on(
      line,
      decision_rules.target_of(given, at, rejected),
      labels,
      verdict,
    )
    judged.push(Judged { number: line.number, verdict })
  }

  judged
}

data Title { kind: fits.Kind, name: List<u8> }

fn title(kind: fits.Kind, name: [u8]) -> Title { Title { kind, name } }

// `line` is at `place` among the `line_count` lines for these fits.
fn judge_line(
  line: FitLine,
  place: Int,
  line_count: Int,
  namesakes: [RejectedFit],
  labels: [Label],
) -> Verdict {
  spec due = if line_count < namesakes.size { none } else { namesakes.get(place) }
  claim decision_rules.is_verdict_on(line, due, labels, result)

  if line_count < namesakes.size { return :refused(:too_few(namesakes.size)) }
  target = namesakes.get(place) else return :refused(:taken)
  match line.wish {
    :cut_off => :refused(:cut_off)
    :unknown => :refused(:unknown_wish)
    :undecided => :undecided
    :drop => :decides(target.line.number, :drop)
    :steps(ranges) => {
      mask = named_ranges.read(line.kind, ranges, labels) catch e { return :refused(:ranges(e)) }
      :decides(target.line.number, :steps(mask))
    }
  }
}

fn rejected_fits(entry: Entry) -> List<RejectedFit> {
  claim result == decision_rules.rejected_in(entry)

  step_count = entry.lines.count(line => line.content is :step(_))
  entry.lines.filter_map(line => if line.content is :fit(fit) and not is_accepted(fit, step_count) {
    RejectedFit { line, fit }
  } else {
    none
  })
}

fn is_accepted(fit: Fit, step_count: Size) -> Bool {
  claim result == rules.is_sound_fit(fit, step_count)

  fit.mask is :bits(mask) and fits.judge(fit.kind, mask, step_count) is :accepted(_)
}

fn has_other_faults(specimen: Specimen) -> Bool {
  claim result == not decision_rules.has_only_fit_faults(specimen)

  // A second entry repeats the specimen's name.
  specimen.entries.size > 1
    or specimen.entries[0].lines.any(
      line => not convert.other_faults(line.content, first_use: none).is_empty()
    )
}
