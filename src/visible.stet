// Shows a file's bytes in the report, on one line that's safe in a terminal, and hides none.
import codec
import unicode

// Writes each byte of anything that isn't visible UTF-8 as a code, as in "100 ‹b0›C".
pub fn shown(bytes: [u8]) -> Text {
  claim original_of(result.bytes) == bytes
  claim every byte in result.bytes { byte >= ' ' }
  claim if every byte in bytes { ' ' <= byte <= '~' } { result == bytes }

  var text = "", at = 0
  while at < bytes.size {
    invariant original_of(text.bytes) == bytes[..at]

    if visible_char(bytes[at..]) is some(char) {
      text.add(char)
      at += char.size
    } else {
      text.add("‹{codec.hex([bytes[at]])}›")
      at += 1
    }
  }

  text
}

// No specimen, step or file can be taken for another, whatever bytes are in its name.
pub proof fn different_names_are_shown_differently(a: [u8], b: [u8]) {
  require a != b
  claim shown(a) != shown(b)
}

// Returns the first character, if it can stand for itself. A code's brackets can't.
fn visible_char(bytes: [u8]) -> Str? {
  (first, size) = try bytes.decode_char(0)
  char = try bytes[..size].utf8()
  is_visible = if size == 1 {
    ' ' <= bytes[0] <= '~'
  } else {
    unicode.is_printable(first) and not unicode.is_default_ignorable(first)
  }

  if is_visible and char != "‹" and char != "›" { char } else { none }
}

const code_size = "‹00›".size

// The bytes that a shown text stands for.
spec fn original_of(text: [u8]) -> List<u8> {
  decreases text.size

  if text.size == 0 { return [] }
  if text.size >= code_size and text.ends_with("›") {
    start = text.size - code_size
    digits = text[start + "‹".size..text.size - "›".size]
    return original_of(text[..start]) + (codec.from_hex(digits) else [])
  }

  original_of(text[..text.size - 1]) + [text[text.size - 1]]
}
