part of read_back

pub proof fn plain_names_give_clear_labels(names: [List<u8>]) {
  require every name in names { step_names.is_plain_name(name) }
  claim are_clear(step_names.labels_of(names))

  prove every step in 0..names.size { is_clear(step_names.label_of(names, step)) } by {
    plain_name_is_clear(names[step], names[..step + 1].count_of(names[step]))
  }

  prove every j in 0..names.size {
    every i in 0..j {
      step_names.label_of(names, i) != step_names.label_of(names, j)
    }
  } by {
    step_names.labels_differ(names, i, j)
  }
}

proof fn plain_name_is_clear(name: [u8], number: Int) {
  require step_names.is_plain_name(name) and number >= 0
  claim is_clear(name) and is_clear(name + " #" + signed_decimal(number))
}

proof fn range_splits_at_through(from: [u8], to: [u8]) {
  require is_clear(from)
  claim (from + " through " + to).find_bytes(" through ") == from.size

  range = from + " through " + to
  prove appears_at(range, " through ", from.size)
}

proof fn range_reads_back(range: step_mask.Run, labels: [List<u8>]) {
  require are_clear(labels) and range.last < labels.size
  claim ends_of(step_names.written_range(range, labels), labels)
    == (Int(range.first), Int(range.last))
  claim not step_names.written_range(range, labels).has(';')

  range_splits_at_through(labels[range.first], labels[range.last])
}

// Ranges that are written by name read back as the same ranges.
pub proof fn ranges_read_back(ranges: [step_mask.Run], labels: [List<u8>]) {
  require are_clear(labels) and ranges.size > 0
  require every range in ranges { range.last < labels.size }
  decreases ranges.size

  spec found = ranges_in(step_names.written_ranges(ranges, labels), labels)
  claim found.size == ranges.size
  claim every at, range in ranges { found[at] == (Int(range.first), Int(range.last)) }

  (earlier, last) = (ranges[..ranges.size - 1], ranges[ranges.size - 1])
  range_reads_back(last, labels)
  tail = " " + step_names.written_range(last, labels)
  parts_one(tail, ';')
  if earlier.size > 0 {
    ranges_read_back(earlier, labels)
    head = " " + step_names.written_ranges(earlier, labels)
    prove " " + step_names.written_ranges(ranges, labels) == head + [';'] + tail
    parts_join(head, ';', tail)
  }
}
