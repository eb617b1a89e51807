// Writes steps and ranges by name, so that each name stands for exactly one step.
//
// Names are bytes, since old lab files come in many encodings, as the degree sign in "100 °C"
// shows.
import ./step_mask { Run }

pub type Label = List<u8>

pub spec fn is_plain_name(name: [u8]) -> Bool {
  name.size > 0 and not (name.has(';') or name.has('#') or name.word_list().has("through"))
}

// A step's name, and if others share it, which of them this one is.
pub spec fn label_of(names: [List<u8>], step: Int) -> List<u8> {
  name = names.get(step) else return []
  if names.count_of(name) == 1 { return name }
  name + " #" + signed_decimal(names[..step + 1].count_of(name))
}

pub spec fn labels_of(names: [List<u8>]) -> List<List<u8>> {
  claim result.size == names.size

  range_list(0, names.size).map(step => label_of(names, step))
}

pub spec fn written_range(range: Run, labels: [List<u8>]) -> List<u8> {
  (first, last) = (labels.get(range.first) else [], labels.get(range.last) else [])
  if range.first == range.last { first } else { first + " through " + last }
}

pub spec fn written_ranges(ranges: [Run], labels: [List<u8>]) -> List<u8> {
  ranges.map(range => written_range(range, labels)).join("; ")
}

// Each label stands for one step.
pub proof fn labels_differ(names: [List<u8>], earlier: Int, later: Int) {
  require every name in names { is_plain_name(name) }
  require 0 <= earlier < later < names.size
  claim label_of(names, earlier) != label_of(names, later)

  (a, b) = (names[earlier], names[later])
  (m, n) = (names[..earlier + 1].count_of(a), names[..later + 1].count_of(b))

  // Of two steps with one name, the later has the higher number.
  prove if a == b { 1 <= m < n <= names.count_of(a) }

  // No name has a "#", so a numbered label splits into its name and its number in just one way.
  joined_parts_match(a + " ", signed_decimal(m), '#', b + " ", signed_decimal(n))
}

// False for a name that could be mistaken for the punctuation of a range.
pub fn is_usable(name: [u8]) -> Bool {
  claim result == is_plain_name(name)

  not (name.is_empty() or name.has(';') or name.has('#') or name.words().has("through".bytes))
}

// Labs often measure a step again. Steps that share a name are numbered, as in "20 mT #2".
pub fn labels(names: [[u8]]) -> List<Label> {
  claim result.size == names.size
  claim result == labels_of(names)

  var totals = Map<List<u8>, Int>(), seen = Map<List<u8>, Int>(), labels = List<Label>()
  for at, name in names {
    invariant every other in names { (totals.get(other) else 0) == names[..at].count_of(other) }

    totals.increment(name)
  }

  for at, name in names {
    invariant every other in names { (seen.get(other) else 0) == names[..at].count_of(other) }
    invariant labels.size == at and every step in 0..at { labels[step] == label_of(names, step) }

    seen.increment(name)
    labels.push(if totals[name] == 1 { copy name } else { concat([name, " #{seen[name]}"]) })
  }

  labels
}

// Writes ranges such as "NRM through 20 mT; 60 mT". A name may have a decimal comma in it.
pub fn ranges_text(ranges: [Run], labels: [Label]) -> List<u8> {
  require every range in ranges { range.last < labels.size }
  claim result == written_ranges(ranges, labels)

  ranges.map(range => range_text(range, labels)).join("; ")
}

fn range_text(range: Run, labels: [Label]) -> List<u8> {
  claim result == written_range(range, labels)

  if range.first == range.last { return labels[range.first] }
  concat([labels[range.first], " through ", labels[range.last]])
}
