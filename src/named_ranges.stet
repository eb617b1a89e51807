// Reads the ranges of a decision, such as "40 mT; NRM through 20 mT", as a mask.
import u128 { U128 }
import ./decision_layout
import ./decision_rules
import ./fits { Kind }
import ./step_mask { Position, Run }
import ./step_names { Label }

pub type RangeError =
  | no_such_step(name: List<u8>)
  | backward
  | too_far  // beyond the steps that a mask can reach
  | gaps(missing: List<Label>)

// Ranges may overlap, and come in any order.
pub fn read(kind: Kind, text: [u8], labels: [Label]) -> U128 {
  claim succeeds == decision_rules.are_sound_ranges(kind, text, labels)
  claim if succeeds { decision_rules.has_just_the_steps(result, text, labels) }

  var mask = u128.zero
  ranges = text.split(';').list()
  for at, range in ranges {
    invariant every done in ranges[..at] {
      decision_layout.ends_of(done.trim(), labels) is not none
    }

    invariant every step in 0..step_mask.width {
      step_mask.chooses(mask, step)
        == any done in ranges[..at] { decision_layout.has_step(done, labels, step) }
    }

    mask = step_mask.with_run(mask, read_range(range.trim(), labels))
  }

  // Each range has some of the specimen's steps, so a gap is the only fault that's left.
  if fits.judge(kind, mask, labels.size) is :rejected(faults) {
    fail RangeError.gaps(faults.missing.map(step => labels[step]))
  }

  mask
}

fn read_range(range: [u8], labels: [Label]) -> Run {
  claim succeeds == (decision_layout.ends_of(range, labels) is not none)
  claim if succeeds {
    decision_layout.ends_of(range, labels) == (Int(result.first), Int(result.last))
  }

  (from, to) = ends_of(range)
  (first, last) = (find_step(from, labels), find_step(to, labels))
  if first > last { fail RangeError.backward }
  Run { first, last }
}

const through = "through"

// Splits at the word "through", which no step's name has. Without it, a range is of one step.
fn ends_of(range: [u8]) -> ([u8], [u8]) {
  claim result.0 == decision_layout.names_in(range).0
    and result.1 == decision_layout.names_in(range).1

  for at in 1..range.size - through.size {
    after = at + through.size
    if range[at - 1].is_space() and range[at..after] == through.bytes and range[after].is_space() {
      return (range[..at].trim(), range[after..].trim())
    }
  }

  (range, range)
}

fn find_step(name: [u8], labels: [Label]) -> Position {
  step = labels.find_where(label => label == name) else fail RangeError.no_such_step(name)
  Position.of(step) else fail RangeError.too_far
}
