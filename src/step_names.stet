// Writes steps and ranges by name, so that each name stands for exactly one step.
//
// Names are bytes, since old lab files come in many encodings, as the degree sign in "100 °C"
// shows.
import ./step_mask { Run }

pub type Label = List<u8>

// False for a name that could be mistaken for the punctuation of a range.
pub fn is_usable(name: [u8]) -> Bool {
  not (name.is_empty() or name.has(';') or name.has('#') or name.words().has("through".bytes))
}

// Labs often measure a step again. Steps that share a name are numbered, as in "20 mT #2".
pub fn labels(names: [[u8]]) -> List<Label> {
  claim result.size == names.size

  var totals = Map<List<u8>, Int>(), seen = Map<List<u8>, Int>(), labels = List<Label>()
  for name in names { totals.increment(name) }
  for name in names {
    seen.increment(name)
    labels.push(if totals[name] == 1 { copy name } else { concat([name, " #{seen[name]}"]) })
  }

  labels
}

// Writes ranges such as "NRM through 20 mT; 60 mT". A name may have a decimal comma in it.
pub fn ranges_text(ranges: [Run], labels: [Label]) -> List<u8> {
  require every range in ranges { range.last < labels.size }

  ranges.map(range => range_text(range, labels)).join("; ")
}

fn range_text(range: Run, labels: [Label]) -> List<u8> {
  if range.first == range.last { return labels[range.first] }
  concat([labels[range.first], " through ", labels[range.last]])
}
