// How another tool would read a converted fit's ranges, for claims. It knows only the labels of the
// specimen's steps, and shares no code with the writer.
import ./step_mask
import ./step_names

part proofs/read_back

// The positions of the two ends of "NRM through 60 mT", or twice that of "60 mT".
spec fn ends_of(range: [u8], labels: [List<u8>]) -> (Int, Int)? {
  (from, to) = match range.find_bytes(" through ") {
    some(at) => (range[..at], range[at + " through ".size..])
    none => (range, range)
  }

  (try labels.find(from), try labels.find(to))
}

// Reads ranges with "; " between them. One that can't be read is none.
pub spec fn ranges_in(text: [u8], labels: [List<u8>]) -> List<(Int, Int)?> {
  (" " + text).parts(';')
    .map(piece => if piece.starts_with(" ") { ends_of(piece[1..], labels) } else { none })
}

pub spec fn is_readable(text: [u8], labels: [List<u8>]) -> Bool {
  every range in ranges_in(text, labels) { range is some((first, last)) and first <= last }
}

pub spec fn names_step(text: [u8], labels: [List<u8>], step: Int) -> Bool {
  any range in ranges_in(text, labels) { range is some((first, last)) and first <= step <= last }
}

spec fn is_through_at(text: [u8], at: Int) -> Bool {
  appears_at(text, "through", at)
    and (at == 0 or text[at - 1] == ' ')
    and (at + 7 == text.size or text[at + 7] == ' ')
}

spec fn is_clear(label: [u8]) -> Bool {
  not label.has(';') and every at in 0..label.size { not is_through_at(label, at) }
}

// True if no label can be mistaken for another, or for the punctuation of a range.
pub spec fn are_clear(labels: [List<u8>]) -> Bool {
  (every label in labels { is_clear(label) }) and every j in 0..labels.size {
    every i in 0..j { labels[i] != labels[j] }
  }
}
