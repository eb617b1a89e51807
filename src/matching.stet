// Finds the fits of a legacy file that the user can decide.
import ./convert
import ./fits
import ./legacy { Content, Entry, Fit, Line, Specimen }
import ./step_names { Label }

pub data RejectedFit { line: Line, fit: Fit }

// A specimen whose faults are all in its fits.
pub data Decidable { name: [u8], labels: List<Label>, fits: List<RejectedFit> }

pub data Matching { specimens: List<Decidable> }

pub fn file(file: legacy.File) -> Matching {
  var specimens = List<Decidable>()
  for specimen in file.specimens {
    entry = specimen.entries[0]
    rejected = rejected_fits(entry)
    if rejected.is_empty() or has_other_faults(specimen) { continue }
    specimens.push(Decidable {
      name: specimen.name,
      labels: convert.step_labels(entry),
      fits: rejected,
    })
  }

  Matching { specimens }
}

fn rejected_fits(entry: Entry) -> List<RejectedFit> {
  step_count = entry.lines.count(line => line.content is :step(_))
  entry.lines.filter_map(line => if line.content is :fit(fit) and not is_accepted(fit, step_count) {
    RejectedFit { line, fit }
  } else {
    none
  })
}

fn is_accepted(fit: Fit, step_count: Size) -> Bool {
  fit.mask is :bits(mask) and fits.judge(fit.kind, mask, step_count) is :accepted(_)
}

fn has_other_faults(specimen: Specimen) -> Bool {
  specimen.entries.size > 1 or specimen.entries[0].lines.any(line => is_other_fault(line.content))
}

fn is_other_fault(content: Content) -> Bool {
  match content {
    :blank | :comment | :fit(_) => false
    :unknown => true
    :specimen(name) => name.is_empty()
    :step(name) => not convert.step_faults(name).is_empty()
  }
}
