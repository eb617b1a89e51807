// Finds where a `specimen` line seems to have been joined to a line that had no ending.
import ./layout
import ./padding

const keyword = "specimen"

// This is for a comment, where "subspecimen 2" is just a word.
pub fn is_after_mark(text: [u8]) -> Bool {
  claim result == layout.has_join_after_mark(text)

  is_after(text, before => padding.ends_in_mark(before))
}

pub fn is_after_mark_or_word(text: [u8]) -> Bool {
  claim result == layout.has_join(text)

  is_after(text, before => padding.ends_in_mark(before) or ends_in_word(before))
}

fn ends_in_word(text: [u8]) -> Bool {
  text.last() is some(byte) and (byte.is_letter() or byte.is_digit())
}

fn is_after(text: [u8], is_end: fn([u8]) -> Bool) -> Bool {
  if not text.contains(keyword) { return false }  // This is much quicker, and settles most lines.
  for at in 1..text.size - keyword.size {
    after = at + keyword.size
    if text[at..after] == keyword.bytes and text[after] is ' ' | '\t' and is_end(text[..at]) {
      return true
    }
  }

  false
}
