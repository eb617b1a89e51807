// Decides whether a fit's mask can be converted.
import u128 { U128 }
import ./step_mask { Position, Run, chooses, width }

pub type Kind = line | plane

// Why a mask is rejected. A line fit can have both faults at once.
pub data Faults {
  missing: List<Position>,  // the specimen's steps that a line fit skips
  overreach: Position?,     // the highest set bit, if it's beyond the specimen's last step
}

pub type Verdict = accepted(List<Run>) | no_steps | rejected(Faults)

pub spec fn chooses_any(mask: U128) -> Bool {
  any step in 0..width { chooses(mask, step) }
}

pub spec fn stays_within(mask: U128, step_count: Int) -> Bool {
  every step in 0..width {
    if chooses(mask, step) { step < step_count }
  }
}

// True of a step that isn't chosen, though an earlier one and a later one are.
spec fn is_gap(mask: U128, step: Int) -> Bool {
  not chooses(mask, step)
    and (any earlier in 0..step { chooses(mask, earlier) })
    and (any later in step + 1..width { chooses(mask, later) })
}

pub spec fn is_one_run(mask: U128) -> Bool {
  chooses_any(mask) and every step in 0..width { not is_gap(mask, step) }
}

pub spec fn missing_steps(kind: Kind, mask: U128, step_count: Int) -> List<Int> {
  claim every step in result { 0 <= step < step_count }

  range_list(0, width).filter(step => kind == :line and step < step_count and is_gap(mask, step))
}

pub fn judge(kind: Kind, mask: U128, step_count: Size) -> Verdict {
  // A line fit is accepted exactly when it's one run of the specimen's steps.
  claim if kind == :line {
    (result is :accepted(_)) == (is_one_run(mask) and stays_within(mask, step_count))
  }

  // A plane fit may skip steps.
  claim if kind == :plane {
    (result is :accepted(_)) == (chooses_any(mask) and stays_within(mask, step_count))
  }

  // No chosen step is trimmed away, and none is added.
  claim if result is :accepted(ranges) {
    every step in 0..width {
      chooses(mask, step) == any range in ranges { range.first <= step <= range.last }
    }
  }

  claim if result is :accepted(ranges) { ranges == step_mask.runs(mask) }

  // Nobody gets a range of steps that weren't measured, or a line in pieces.
  claim if result is :accepted(ranges) {
    every range in ranges { range.last < step_count }
  }

  claim if result is :accepted(ranges) and kind == :line { ranges.size == 1 }

  // A rejection gives the true reasons, and all of them.
  claim (result is :no_steps) == not chooses_any(mask)
  claim if result is :rejected(faults) {
    (faults.overreach is none) == stays_within(mask, step_count)
  }

  claim if result is :rejected(faults) {
    every step in 0..width {
      faults.missing.has(step) == (kind == :line and step < step_count and is_gap(mask, step))
    }
  }

  // Each missing step is listed once, and in order.
  claim if result is :rejected(faults) {
    faults.missing.map(step => Int(step)) == missing_steps(kind, mask, step_count)
  }

  ranges = step_mask.runs(mask)
  first = ranges.first()?.first else return :no_steps
  last = ranges[ranges.size - 1].last

  // These are the lowest and highest set bits.
  prove chooses(mask, first) and chooses(mask, last)
  prove every step in 0..width {
    if chooses(mask, step) { first <= step <= last }
  }

  // So the gaps are just the steps between those two ends that aren't chosen.
  prove every step in 0..width {
    is_gap(mask, step) == (first <= step < last and not chooses(mask, step))
  }

  // A second run means that there's a gap right after the first.
  prove if ranges.size > 1 {
    ranges[0].last + 1 < last and is_gap(mask, ranges[0].last + 1)
  }

  overreach: Position? = if last >= step_count { last } else { none }
  missing: List<Position> = match kind {
    :line => skipped_steps(mask, first, min(last, step_count))
    :plane => []
  }

  if overreach is none and missing.is_empty() { return :accepted(ranges) }
  :rejected(Faults { missing, overreach })
}

fn skipped_steps(mask: U128, from: Position, until: Position) -> List<Position> {
  claim every step in 0..width {
    result.has(step) == (from <= step < until and not chooses(mask, step))
  }

  claim result.map(step => Int(step))
    == range_list(0, width).filter(step => from <= step < until and not chooses(mask, step))

  var skipped = List<Position>()
  prove range_list(0, from).filter(each => from <= each < until and not chooses(mask, each)).size
    == 0
  for step in from..until {
    invariant skipped.map(each => Int(each))
      == range_list(0, step).filter(each => from <= each < until and not chooses(mask, each))

    if not step_mask.is_chosen(mask, step) { skipped.push(step) }
  }

  spec end = max(from, until)
  prove range_list(0, width) == range_list(0, end) + range_list(end, width)
  prove range_list(end, width).filter(each => from <= each < until and not chooses(mask, each)).size
    == 0
  skipped
}
