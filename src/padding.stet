// What's ignored at either end of a line: spaces, the line's ending, and two invisible marks. DOS
// ends a file with the byte 0x1A, and joining files leaves their byte-order marks in the middle.
import ./layout

pub const byte_order_mark = "\u{feff}"
const single_bytes = ascii_set(" \t\n\r\u{c}\u{1a}")

pub fn trim(line: [u8]) -> [u8] {
  claim result == layout.text_of(line)

  text = trim_end(line)
  proof skips_start(text)
  var rest = text.trim_start_chars(single_bytes)
  while rest.strip_prefix(byte_order_mark) is some(after) {
    invariant rest[layout.text_start(rest)..] == layout.text_of(line)
    invariant rest.size == 0 or not single_bytes.has(rest[0])

    rest = after.trim_start_chars(single_bytes)
  }

  rest
}

pub fn trim_end(line: [u8]) -> [u8] {
  claim result == line[..layout.text_end(line)]

  proof skips_end(line)
  var rest = line.trim_end_chars(single_bytes)
  while rest.strip_suffix(byte_order_mark) is some(before) {
    invariant rest[..layout.text_end(rest)] == line[..layout.text_end(line)]
    invariant rest.size == 0 or not single_bytes.has(rest[rest.size - 1])

    rest = before.trim_end_chars(single_bytes)
  }

  rest
}

// True of a name that would lose its last bytes if it ended a line, though it has no space there.
pub fn ends_in_mark(name: [u8]) -> Bool {
  claim result == layout.ends_in_mark(name)

  name.ends_with("\u{1a}") or name.ends_with(byte_order_mark)
}

// Dropping a whole run of single bytes is the same as dropping them one at a time.
proof fn skips_start(line: [u8]) {
  decreases line.size

  spec rest = line.trim_start_chars(single_bytes)
  claim rest[layout.text_start(rest)..] == line[layout.text_start(line)..]

  if line.size > 0 and single_bytes.has(line[0]) { skips_start(line[1..]) }
}

proof fn skips_end(line: [u8]) {
  decreases line.size

  spec rest = line.trim_end_chars(single_bytes)
  claim rest[..layout.text_end(rest)] == line[..layout.text_end(line)]

  if line.size > 0 and single_bytes.has(line[line.size - 1]) { skips_end(line[..line.size - 1]) }
}
