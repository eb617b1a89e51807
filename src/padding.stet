// What's ignored at either end of a line: spaces, the line's ending, and two invisible marks. DOS
// ends a file with the byte 0x1A, and joining files leaves their byte-order marks in the middle.
import ./layout

pub const byte_order_mark = "\u{feff}"
const single_bytes = ascii_set(" \t\n\r\u{c}\u{1a}")

pub fn trim(line: [u8]) -> [u8] {
  claim result == layout.text_of(line)

  var rest = trim_end(line).trim_start_chars(single_bytes)
  while rest.strip_prefix(byte_order_mark) is some(after) {
    rest = after.trim_start_chars(single_bytes)
  }

  rest
}

pub fn trim_end(line: [u8]) -> [u8] {
  claim result == line[..layout.text_end(line)]

  var rest = line.trim_end_chars(single_bytes)
  while rest.strip_suffix(byte_order_mark) is some(before) {
    rest = before.trim_end_chars(single_bytes)
  }

  rest
}
