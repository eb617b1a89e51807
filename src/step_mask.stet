// A fit's chosen steps as a 128-bit mask, and the runs of consecutive steps in it.
import u128 { U128 }

pub const width = 128

// A place in a specimen's step list. The first step is 0, and is the mask's lowest bit.
pub type Position = Int where 0 <= it < width

// Consecutive steps, including both ends.
pub data Run { first: Position, last: Position } where first <= last

// What a mask means, in terms that share nothing with the code below.
pub spec fn chooses(mask: U128, step: Int) -> Bool {
  has_bit(mask.low, step) or has_bit(mask.high, step - 64)
}

// The chosen steps are the set bits of the number that the hex digits spell.
pub proof fn chooses_the_bits_of_its_value(mask: U128, step: Position) {
  claim chooses(mask, step) == ((mask.value() >> step) % 2 == 1)
}

// Reads hex digits in either case. Returns none if they aren't a number of at most 128 bits.
pub fn from_hex(digits: [u8]) -> U128? {
  claim if result is some(mask) { mask.value() == value_of_digits(digits, 16) }
  claim (result is not none)
    == (digits.size > 0
      and (every digit in digits { digit_of(digit) < 16 })
      and value_of_digits(digits, 16) <= u128.max_value.value())

  if digits.is_empty() { return none }
  var mask = u128.zero
  for at, digit in digits {
    invariant mask.value() == value_of_digits(digits[..at], 16)

    shifted = try mask.checked_mul(U128 { low: 16 })
    mask = try shifted.checked_add(U128 { low: u64(try digit.to_digit(16)) })
  }

  mask
}

pub fn is_chosen(mask: U128, step: Position) -> Bool {
  claim result == chooses(mask, step)

  mask.shr(step).low & 1 == 1
}

// Returns the mask with a run's steps chosen too.
pub fn with_run(mask: U128, run: Run) -> U128 {
  claim every step in 0..width {
    chooses(result, step) == (chooses(mask, step) or run.first <= step <= run.last)
  }

  var wider = mask
  for step in run.first..run.last + 1 {
    if step < 64 { wider.low |= 1 << step } else { wider.high |= 1 << (step - 64) }
  }

  wider
}

// Returns the mask's runs of set bits, from the first step to the last.
pub fn runs(mask: U128) -> List<Run> {
  // The runs give back the same mask.
  claim every step in 0..width {
    chooses(mask, step) == any run in result { run.first <= step <= run.last }
  }

  // They're in order, and no two could be joined.
  claim every j in 0..result.size {
    every i in 0..j { result[i].last + 1 < result[j].first }
  }

  claim never panics
  claim terminates

  var found = List<Run>()
  for step in 0..width {
    if not is_chosen(mask, step) { continue }
    if found.last() is some(run) and run.last + 1 == step {
      found[found.size - 1] = Run { first: run.first, last: step }
    } else {
      found.push(Run { first: step, last: step })
    }
  }

  found
}
