// What a legacy file's bytes mean, for claims. This follows the table in README.md, and shares no
// code with the reader.
import ./legacy { Content, Entry, Line, Mask, Specimen }

spec fn first_line_size(bytes: [u8]) -> Int {
  claim min(1, bytes.size) <= result <= bytes.size

  at = bytes.find_where(byte => byte == '\r' or byte == '\n') else return bytes.size
  if bytes[at] == '\r' and at + 1 < bytes.size and bytes[at + 1] == '\n' { at + 2 } else { at + 1 }
}

// Each line has its ending.
pub spec fn lines_of(bytes: [u8]) -> List<List<u8>> {
  decreases bytes.size

  // No byte falls between two lines.
  claim result.flat_map(line => line) == bytes

  // Only the last line can be without an ending.
  claim every at in 0..result.size - 1 { result[at].last() is some('\r' | '\n') }

  if bytes.size == 0 { return [] }
  [bytes[..first_line_size(bytes)]] + lines_of(bytes[first_line_size(bytes)..])
}

pub spec fn ending_of(line: [u8]) -> List<u8> {
  if line.ends_with("\r\n") { return "\r\n" }
  if line.ends_with("\r") { "\r" } else if line.ends_with("\n") { "\n" } else { "" }
}

pub spec fn byte_order_mark(bytes: [u8]) -> [u8] {
  if bytes.starts_with([0xef, 0xbb, 0xbf]) { bytes[..3] } else { [] }
}

pub spec fn file_lines(bytes: [u8]) -> List<List<u8>> {
  lines_of(bytes[byte_order_mark(bytes).size..])
}

// At either end of a line, a DOS end-of-file byte and a byte-order mark count as spaces do.
spec fn is_padding(byte: u8) -> Bool { byte is ' ' | '\t' | '\n' | '\r' | 0x0c | 0x1a }

pub spec fn ends_in_mark(name: [u8]) -> Bool {
  name.ends_with([0x1a]) or name.ends_with([0xef, 0xbb, 0xbf])
}

// Where the padding at the end of a line begins.
pub spec fn text_end(line: [u8]) -> Int {
  decreases line.size
  claim 0 <= result <= line.size

  if line.size > 0 and is_padding(line[line.size - 1]) { return text_end(line[..line.size - 1]) }
  if line.ends_with([0xef, 0xbb, 0xbf]) { text_end(line[..line.size - 3]) } else { line.size }
}

// Where the padding at the start of a line ends.
pub spec fn text_start(line: [u8]) -> Int {
  decreases line.size
  claim 0 <= result <= line.size

  if line.size > 0 and is_padding(line[0]) { return 1 + text_start(line[1..]) }
  if line.starts_with([0xef, 0xbb, 0xbf]) { 3 + text_start(line[3..]) } else { 0 }
}

pub spec fn text_of(line: [u8]) -> [u8] {
  rest = line[..text_end(line)]
  rest[text_start(rest)..]
}

pub spec fn first_word(text: [u8]) -> [u8] {
  text[..text.find_where(byte => byte == ' ' or byte == '\t') else text.size]
}

pub spec fn after_first_word(text: [u8]) -> [u8] { text[first_word(text).size..].trim() }

// All that follows the word `mask` and any `0x`, however long it is.
spec fn mask_digits(details: [u8]) -> [u8] {
  hex = after_first_word(details.trim())
  if hex.size >= 2 and hex[0] == '0' and hex[1] is 'x' | 'X' { hex[2..] } else { hex }
}

spec fn has_mask(details: [u8]) -> Bool {
  digits = mask_digits(details)
  first_word(details.trim()) == "mask"
    and digits.size > 0
    and (every digit in digits { digit_of(digit) < 16 })
    and value_of_digits(digits, 16) < 1 << 128
}

// True if `mask` is the whole number that's written after a fit's colon, or says why there's none.
pub spec fn spells_mask(details: [u8], ends_file: Bool, mask: Mask) -> Bool {
  may_be_cut = ends_file and mask_digits(details).size < 32
  match mask {
    :bits(bits) => has_mask(details)
      and not may_be_cut
      and bits.value() == value_of_digits(mask_digits(details), 16)
    :cut_off(bits) =>
      has_mask(details) and may_be_cut and bits.value() == value_of_digits(mask_digits(details), 16)
    :invalid => not has_mask(details)
  }
}

// True if a file's very last byte is a digit of a fit's mask, which has fewer than 32 of them.
pub spec fn ends_in_short_mask(lines: [List<u8>]) -> Bool {
  line = lines.last() else return false
  byte = line.last() else return false
  (first_word(text_of(line)) == "line" or first_word(text_of(line)) == "plane")
    and digit_of(byte) < 16
    and mask_digits(after_first_word(text_of(line)).cut(':').1 else "").size < 32
}

// True if `specimen` and a space or tab are at `at`.
pub spec fn has_specimen_word(text: [u8], at: Int) -> Bool {
  0 <= at and at + 8 < text.size and text[at..at + 8] == "specimen" and text[at + 8] is ' ' | '\t'
}

pub spec fn has_join_after_mark(text: [u8]) -> Bool {
  any at in 1..text.size { has_specimen_word(text, at) and ends_in_mark(text[..at]) }
}

pub spec fn has_join(text: [u8]) -> Bool {
  has_join_after_mark(text) or any at in 1..text.size {
    has_specimen_word(text, at) and text[at - 1] is 'a'..='z' | 'A'..='Z' | '0'..='9'
  }
}

// True if a comment, a step or a named fit seems to have a `specimen` line joined to it.
pub spec fn looks_joined(line: [u8]) -> Bool {
  text = text_of(line)
  keyword = first_word(text)
  if text.starts_with("#") { return has_join_after_mark(line) }
  if keyword == "step" { return has_join(line) }
  (keyword == "line" or keyword == "plane")
    and after_first_word(text).cut(':').0.trim().size > 0
    and has_join(line.cut(':').1 else "")
}

// True if a line looks joined, between the one at `start` and the next `specimen` line.
pub spec fn has_joined_line_below(lines: [List<u8>], start: Int) -> Bool {
  0 <= start and any at in start + 1..lines.size {
    looks_joined(lines[at])
      and every between in start + 1..at { specimen_name(lines[between]) is none }
  }
}

// True if a legacy file's line says `content`.
pub spec fn says(line: [u8], content: Content) -> Bool {
  if looks_joined(line) { content is :joined } else { says_as_one_line(line, content) }
}

pub spec fn says_as_one_line(line: [u8], content: Content) -> Bool {
  text = text_of(line)
  keyword = first_word(text)
  (name, details) = after_first_word(text).cut(':')
  if text.size == 0 { return content is :blank }
  if text[0] == '#' { return content is :comment }
  if keyword == "specimen" {
    return content is :specimen(found) and found == after_first_word(text)
  }

  if keyword == "step" { return content is :step(found) and found == name.trim() }
  if (keyword != "line" and keyword != "plane") or name.trim().size == 0 {
    return content is :unknown
  }

  content is :fit(fit)
    and (fit.kind == :line) == (keyword == "line")
    and fit.name == name.trim()
    and spells_mask(details else "", text_end(line) == line.size, fit.mask)
}

// The name on a `specimen` line, or none for any other line.
pub spec fn specimen_name(line: [u8]) -> [u8]? {
  if first_word(text_of(line)) == "specimen" { after_first_word(text_of(line)) } else { none }
}

pub spec fn has_specimen(lines: [List<u8>], name: [u8]) -> Bool {
  any line in lines { specimen_name(line) == name }
}

pub spec fn has_any_specimen(lines: [List<u8>]) -> Bool {
  any line in lines { specimen_name(line) is not none }
}

pub spec fn may_have_specimens(lines: [List<u8>]) -> Bool {
  any line in lines { specimen_name(line) is not none or looks_joined(line) }
}

pub spec fn repeats_specimen(lines: [List<u8>], name: [u8]) -> Bool {
  any at, line in lines {
    specimen_name(line) == name and has_specimen(lines[..at], name)
  }
}

pub spec fn is_blank(line: [u8]) -> Bool { text_of(line).size == 0 }

pub spec fn is_comment(line: [u8]) -> Bool {
  text_of(line).starts_with("#") and not looks_joined(line)
}

// Where the notes of the `specimen` line at `at` begin. They're the unbroken run of comments
// directly above it, unless only blank lines are above that, which makes it the file's heading.
pub spec fn notes_start(lines: [List<u8>], at: Int) -> Int {
  claim if 0 <= at <= lines.size {
    0 <= result <= at and every above in result..at { is_comment(lines[above]) }
  }

  if not 0 <= at <= lines.size { return at }
  first = (lines[..at].find_last_where(line => not is_comment(line)) else -1) + 1
  if every line in lines[..first] { is_blank(line) } { at } else { first }
}

pub spec fn is_note(lines: [List<u8>], at: Int) -> Bool {
  any below, line in lines {
    specimen_name(line) is not none and notes_start(lines, below) <= at < below
  }
}

// The `specimen` line at `at` with its notes, as they were written.
pub spec fn noted_specimen_line(lines: [List<u8>], at: Int) -> List<u8> {
  if not 0 <= at < lines.size { return [] }
  lines[notes_start(lines, at)..at].flat_map(line => line) + lines[at]
}

pub spec fn is_line_of(lines: [List<u8>], line: Line) -> Bool {
  1 <= line.number <= lines.size
    and line.bytes == lines[line.number - 1]
    and says(line.bytes, line.content)
}

// True if `found` are the file's lines from `start` on, and none is skipped.
pub spec fn is_stretch_of(lines: [List<u8>], start: Int, found: [Line]) -> Bool {
  every at, line in found { line.number == start + at + 1 and is_line_of(lines, line) }
}

// True where a `specimen` line and its notes begin, and at the end of the file.
pub spec fn is_boundary(lines: [List<u8>], at: Int) -> Bool {
  at == lines.size or any below, line in lines {
    specimen_name(line) is not none and notes_start(lines, below) == at
  }
}

pub spec fn is_preamble_of(lines: [List<u8>], found: [Line]) -> Bool {
  is_stretch_of(lines, 0, found)
    and (every line in found { line.content is not :specimen(_) })
    and is_boundary(lines, found.size)
}

// The position of an entry's `specimen` line among the file's lines.
pub spec fn start_of(entry: Entry) -> Int {
  if entry.lines.size == 0 { 0 } else { entry.lines[0].number - 1 }
}

// True if an entry is a `specimen` line, its notes, and lines that follow it, though there may be
// more.
pub spec fn begins_entry_of(lines: [List<u8>], entry: Entry) -> Bool {
  entry.lines.size > 0
    and entry.notes.size == start_of(entry) - notes_start(lines, start_of(entry))
    and is_stretch_of(lines, start_of(entry) - entry.notes.size, entry.notes)
    and is_stretch_of(lines, start_of(entry), entry.lines)
    and (entry.lines[0].content is :specimen(name) and name == entry.name)
    and every at in 1..entry.lines.size { entry.lines[at].content is not :specimen(_) }
}

pub spec fn is_entry_of(lines: [List<u8>], entry: Entry) -> Bool {
  begins_entry_of(lines, entry) and is_boundary(lines, start_of(entry) + entry.lines.size)
}

// An entry stops short of the next one's notes, and any later ones are below that specimen's line.
pub proof fn entry_has_no_note(lines: [List<u8>], entry: Entry) {
  require is_entry_of(lines, entry)
  claim every line in entry.lines { not is_note(lines, line.number - 1) }

  start = start_of(entry)
  prove every at in start + 1..start + entry.lines.size { specimen_name(lines[at]) is none } by {
    prove entry.lines[at - start].content is not :specimen(_)
  }
}

// No line is in two entries, since each stops short of the next `specimen` line.
pub proof fn line_has_one_entry(lines: [List<u8>], a: Entry, b: Entry, number: Int) {
  require begins_entry_of(lines, a) and any line in a.lines { line.number == number }
  require begins_entry_of(lines, b) and any line in b.lines { line.number == number }
  claim a.name == b.name

  // Otherwise the later entry's `specimen` line would be inside the earlier one.
  if start_of(a) < start_of(b) {
    prove a.lines[start_of(b) - start_of(a)].content is :specimen(_)
  }

  if start_of(b) < start_of(a) {
    prove b.lines[start_of(a) - start_of(b)].content is :specimen(_)
  }
}

// An entry's notes and first line are the file's, byte for byte.
pub proof fn entry_has_its_notes(lines: [List<u8>], entry: Entry) {
  require begins_entry_of(lines, entry)
  claim entry.notes.flat_map(note => note.bytes) + entry.lines[0].bytes
    == noted_specimen_line(lines, start_of(entry))

  first = notes_start(lines, start_of(entry))
  prove every n in 0..=entry.notes.size {
    entry.notes[..n].flat_map(note => note.bytes) == lines[first..first + n].flat_map(line => line)
  }
}

pub spec fn are_in_order(entries: [Entry]) -> Bool {
  every j in 0..entries.size {
    every i in 0..j { start_of(entries[i]) < start_of(entries[j]) }
  }
}

// The position of the first line that names a specimen.
pub spec fn first_use_of(specimen: Specimen) -> Int {
  if specimen.entries.size == 0 { 0 } else { start_of(specimen.entries[0]) }
}

pub spec fn are_in_file_order(specimens: [Specimen]) -> Bool {
  every j in 0..specimens.size {
    every i in 0..j { first_use_of(specimens[i]) < first_use_of(specimens[j]) }
  }
}
