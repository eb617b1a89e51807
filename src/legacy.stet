// Reads the layout of a legacy file, which README.md describes. Reading never fails: a line that
// makes no sense is kept with its specimen, for the report.
import u128 { U128 }
import ./fits
import ./joins
import ./layout
import ./padding
import ./step_mask

pub type Mask =
  | bits(U128)
  | invalid
  | cut_off(U128)  // the file ends in it, and may have lost some of its digits

pub data Fit { kind: fits.Kind, name: [u8], mask: Mask }

pub type Content =
  | blank
  | comment
  | specimen(name: [u8])
  | step(name: [u8])
  | fit(Fit)
  | joined  // it may end one file, and have the next one's `specimen` line in it
  | unknown

// `bytes` is the line as it was written, with its ending, so that it can be copied exactly.
pub data Line { number: Int, bytes: [u8], content: Content }

pub data Entry {
  name: [u8],
  notes: List<Line>,  // the comments directly above its `specimen` line
  lines: List<Line>,  // that line, and all that follows it up to the next entry
}

// A well-formed specimen has just one entry.
pub data Specimen { name: [u8], entries: List<Entry> }

pub data File {
  byte_order_mark: [u8],
  preamble: List<Line>,       // the lines before the first specimen and its notes
  specimens: List<Specimen>,  // one for each name, in the order of the file
}

const line_breaks = ascii_set("\r\n")
const blanks = ascii_set(" \t")
const full_mask_digits = 32

spec fn has_distinct_names(specimens: [Specimen]) -> Bool {
  every j in 0..specimens.size {
    every i in 0..j { specimens[i].name != specimens[j].name }
  }
}

pub fn parse(bytes: [u8]) -> File {
  spec lines = layout.file_lines(bytes)
  claim result.byte_order_mark == layout.byte_order_mark(bytes)
  claim layout.is_preamble_of(lines, result.preamble)
  claim has_distinct_names(result.specimens)
  claim layout.are_in_file_order(result.specimens)

  // Each `specimen` line starts an entry of the specimen that it names.
  claim every at, line in lines {
    if layout.specimen_name(line) is some(name) {
      any specimen in result.specimens {
        specimen.name == name and any entry in specimen.entries { layout.start_of(entry) == at }
      }
    }
  }

  // A specimen has all of its own lines, and nobody else's.
  claim every specimen in result.specimens {
    specimen.entries.size > 0
      and layout.are_in_order(specimen.entries)
      and every entry in specimen.entries {
        entry.name == specimen.name and layout.is_entry_of(lines, entry)
      }
  }

  // No note is left with the heading, or with the specimen above it.
  claim every line in result.preamble { not layout.is_note(lines, line.number - 1) }
  claim every specimen in result.specimens {
    every entry in specimen.entries {
      every line in entry.lines { not layout.is_note(lines, line.number - 1) }
    }
  }

  mark = opening_mark(bytes)
  (preamble, entries) = read_entries(file_lines(bytes))
  spec found = entries
  specimens = group_by_name(entries)
  prove every entry in found {
    layout.specimen_name(lines[layout.start_of(entry)]) == entry.name
  }

  prove every entry in found {
    any specimen in specimens {
      specimen.name == entry.name
        and any kept in specimen.entries { layout.start_of(kept) == layout.start_of(entry) }
    }
  }

  prove every entry in found {
    every line in entry.lines { not layout.is_note(lines, line.number - 1) }
  } by {
    layout.entry_has_no_note(lines, entry)
  }

  File { byte_order_mark: mark, preamble, specimens }
}

// This needs far less memory than `parse`, for a large file that's not a lab's.
pub fn may_have_specimens(bytes: [u8]) -> Bool {
  claim result == layout.may_have_specimens(layout.file_lines(bytes))

  file_lines(bytes).any(line => parse_line(line) is :specimen(_) | :joined)
}

pub fn file_lines(bytes: [u8]) -> List<[u8]> {
  claim result == layout.file_lines(bytes)

  split_lines(bytes[opening_mark(bytes).size..])
}

fn opening_mark(bytes: [u8]) -> [u8] {
  bytes[..if bytes.starts_with(padding.byte_order_mark) { padding.byte_order_mark.size } else { 0 }]
}

// Returns the lines before the first entry, and the entries.
fn read_entries(lines: [[u8]]) -> (List<Line>, List<Entry>) {
  claim layout.is_preamble_of(lines, result.0)
  claim every entry in result.1 { layout.is_entry_of(lines, entry) }
  claim layout.are_in_order(result.1)
  claim every at, line in lines {
    layout.specimen_name(line) is none or any entry in result.1 { layout.start_of(entry) == at }
  }

  var preamble = List<Line>(), entries = List<Entry>()
  for index, written in lines {
    invariant if entries.is_empty() {
      preamble.size == index
    } else {
      layout.is_boundary(lines, preamble.size)
    }

    invariant every entry in entries {
      layout.begins_entry_of(lines, entry) and layout.start_of(entry) < index
    }

    invariant every i in 0..entries.size - 1 {
      layout.is_boundary(lines, layout.start_of(entries[i]) + entries[i].lines.size)
    }

    invariant if entries.last() is some(entry) {
      layout.start_of(entry) + entry.lines.size == index
    }

    line = Line { number: index + 1, bytes: written, content: parse_line(written) }
    edit above = if entries.is_empty() { preamble } else { entries[entries.size - 1].lines }
    if line.content is :specimen(name) {
      proof finds_notes(lines, index - above.size, above)
      notes = above.split_off(notes_start(above))
      entries.push(Entry { name, notes, lines: [line] })
    } else {
      above.push(line)
    }
  }

  (preamble, entries)
}

// `above` is the preamble or the entry that a `specimen` line follows. The comments at its end are
// that specimen's notes, unless they're the file's heading.
fn notes_start(above: [Line]) -> Int {
  first = (above.find_last_where(line => line.content is not :comment) else -1) + 1
  is_heading = above[..first].all(line => line.content is :blank)
  if is_heading { above.size } else { first }
}

// The lines that were read since the last `specimen` line are enough to find the next one's notes.
proof fn finds_notes(lines: [List<u8>], start: Int, above: [Line]) {
  require start >= 0
    and start + above.size <= lines.size
    and layout.is_stretch_of(lines, start, above)
  require start == 0 or (above.size > 0 and above[0].content is :specimen(_))
  claim start + notes_start(above) == layout.notes_start(lines, start + above.size)

  prove every at, line in above {
    (line.content is :comment) == layout.is_comment(lines[start + at])
      and (line.content is :blank) == layout.is_blank(lines[start + at])
  }
}

fn group_by_name(take entries: List<Entry>) -> List<Specimen> {
  // Every name becomes exactly one specimen, which has all of that name's entries.
  claim every entry in old entries {
    any specimen in result { specimen.name == entry.name }
  }

  claim has_distinct_names(result)
  claim if layout.are_in_order(old entries) { layout.are_in_file_order(result) }
  claim every specimen in result {
    specimen.entries.size > 0
      and specimen.entries == (old entries).filter(entry => entry.name == specimen.name)
  }

  var specimens = List<Specimen>(), places = Map<List<u8>, Size>()
  for at, entry in take entries {
    invariant every name, place in places {
      place < specimens.size and specimens[place].name == name
    }

    invariant every place, specimen in specimens { places.get(specimen.name) == place }
    invariant every earlier in (old entries)[..at] { places.has(earlier.name) }
    invariant every specimen in specimens {
      specimen.entries.size > 0
        and specimen.entries == (old entries)[..at].filter(earlier => earlier.name == specimen.name)
    }

    invariant if layout.are_in_order(old entries) {
      layout.are_in_file_order(specimens) and every specimen in specimens {
        every later in (old entries)[at..] {
          layout.first_use_of(specimen) < layout.start_of(later)
        }
      }
    }

    if places.get(entry.name) is some(place) {
      specimens[place].entries.push(entry)
    } else {
      places[entry.name] = specimens.size
      specimens.push(Specimen { name: entry.name, entries: [entry] })
    }
  }

  specimens
}

// Each line keeps its ending, which is LF, CR LF, or the lone CR of the classic Mac.
fn split_lines(bytes: [u8]) -> List<[u8]> {
  claim result == layout.lines_of(bytes)

  var lines = List<[u8]>(), rest = bytes
  while not rest.is_empty() {
    invariant lines + layout.lines_of(rest) == layout.lines_of(bytes)

    size = match rest.find_in(line_breaks) {
      some(at) => if rest[at..].starts_with("\r\n") { at + 2 } else { at + 1 }
      none => rest.size
    }

    lines.push(rest[..size])
    rest = rest[size..]
  }

  lines
}

// The bytes that end a line, or none of them if the file ends first.
pub fn ending_of(line: [u8]) -> [u8] {
  claim result == layout.ending_of(line)

  if line.ends_with("\r\n") { return line.last_items(2) }
  line.last_items(if line.last() is some('\r' | '\n') { 1 } else { 0 })
}

// `written` is a whole line, with its ending.
fn parse_line(written: [u8]) -> Content {
  claim layout.says(written, result)

  content = parse_as_one_line(written)
  looks_joined = match content {
    :comment => joins.is_after_mark(written)
    :step(_) => joins.is_after_mark_or_word(written)
    :fit(_) => joins.is_after_mark_or_word(written.cut(':').1 else "")
    else => false
  }

  if looks_joined { :joined } else { content }
}

// What a line says if it isn't two that were joined.
fn parse_as_one_line(written: [u8]) -> Content {
  claim layout.says_as_one_line(written, result)

  line = padding.trim(written)
  if line.is_empty() { return :blank }
  if line.starts_with("#") { return :comment }
  (keyword, rest) = cut_word(line)
  if keyword == "specimen".bytes { return :specimen(rest) }
  if keyword == "step".bytes { return :step(rest.cut(':').0.trim()) }

  (kind, name, details) = cut_fit(keyword, rest) else return :unknown

  // Only a file's last line can have nothing after its text, not even an ending.
  ends_file = padding.trim_end(written).size == written.size
  :fit(Fit { kind, name, mask: parse_mask(details, ends_file) })
}

// Given a line's first word and the rest of it, returns its fit's kind, its name and what follows
// its colon, or none if the line names no fit.
pub fn cut_fit(keyword: [u8], rest: [u8]) -> (fits.Kind, [u8], [u8])? {
  kind = try fits.Kind.all.first_where(kind => kind.name.bytes == keyword)
  (name, details) = rest.cut(':')
  if name.trim().is_empty() { none } else { (kind, name.trim(), details else "") }
}

// Reads what follows a fit's colon, as in " mask 0x3c".
fn parse_mask(details: [u8], ends_file: Bool) -> Mask {
  // Every digit counts, so a mask that's too wide is refused and not trimmed.
  claim layout.spells_mask(details, ends_file, result)

  (keyword, hex) = cut_word(details.trim())
  if keyword != "mask".bytes { return :invalid }
  digits = if hex.starts_with("0x") or hex.starts_with("0X") { hex[2..] } else { hex }
  bits = step_mask.from_hex(digits) else return :invalid
  if ends_file and digits.size < full_mask_digits { :cut_off(bits) } else { :bits(bits) }
}

pub fn cut_word(text: [u8]) -> ([u8], [u8]) {
  claim result.0 == layout.first_word(text) and result.1 == layout.after_first_word(text)

  end = text.find_in(blanks) else text.size
  (text[..end], text[end..].trim())
}
