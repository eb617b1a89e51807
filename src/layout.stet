// What a legacy file's bytes mean, for claims. This follows the table in README.md, and shares no
// code with the reader.
import u128 { U128 }
import ./legacy { Content }

pub spec fn first_word(text: [u8]) -> [u8] {
  text[..text.find_where(byte => byte == ' ' or byte == '\t') else text.size]
}

pub spec fn after_first_word(text: [u8]) -> [u8] { text[first_word(text).size..].trim() }

// All that follows the word `mask` and any `0x`, however long it is.
spec fn mask_digits(details: [u8]) -> [u8] {
  hex = after_first_word(details.trim())
  if hex.size >= 2 and hex[0] == '0' and hex[1] is 'x' | 'X' { hex[2..] } else { hex }
}

spec fn has_mask(details: [u8]) -> Bool {
  digits = mask_digits(details)
  first_word(details.trim()) == "mask"
    and digits.size > 0
    and (every digit in digits { digit_of(digit) < 16 })
    and value_of_digits(digits, 16) < 1 << 128
}

// True if `mask` is the whole number that's written after a fit's colon, or none if there isn't
// one.
pub spec fn spells_mask(details: [u8], mask: U128?) -> Bool {
  match mask {
    some(bits) => has_mask(details) and bits.value() == value_of_digits(mask_digits(details), 16)
    none => not has_mask(details)
  }
}

// True if a line, without the spaces around it, says `content`.
pub spec fn says(text: [u8], content: Content) -> Bool {
  keyword = first_word(text)
  (name, details) = after_first_word(text).cut(':')
  if text.size == 0 or text[0] == '#' { return content is :comment }
  if keyword == "specimen" {
    return content is :specimen(found) and found == after_first_word(text)
  }

  if keyword == "step" { return content is :step(found) and found == name.trim() }
  if (keyword != "line" and keyword != "plane") or name.trim().size == 0 {
    return content is :unknown
  }

  content is :fit(fit)
    and (fit.kind == :line) == (keyword == "line")
    and fit.name == name.trim()
    and spells_mask(details else "", fit.mask)
}
