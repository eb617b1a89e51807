// What a decisions file's bytes mean, for claims. This follows README.md, and shares no code with
// the readers.
import ./decisions { FitLine, Wish }
import ./layout
import ./step_mask { width }

spec fn keyword_of(line: [u8]) -> [u8] { layout.first_word(layout.text_of(line)) }
spec fn rest_of(line: [u8]) -> [u8] { layout.after_first_word(layout.text_of(line)) }

// The name on the last `file` line.
pub spec fn last_file(lines: [List<u8>]) -> [u8]? {
  decreases lines.size

  line = try lines.last()
  if keyword_of(line) == "file" { rest_of(line) } else { last_file(lines[..lines.size - 1]) }
}

// The name on the last `specimen` line, unless a `file` line comes after it.
pub spec fn last_specimen(lines: [List<u8>]) -> [u8]? {
  decreases lines.size

  line = try lines.last()
  if keyword_of(line) == "file" { return none }
  if keyword_of(line) == "specimen" {
    rest_of(line)
  } else {
    last_specimen(lines[..lines.size - 1])
  }
}

// True if the line at `at` names a fit, below a file and a specimen.
pub spec fn is_fit_line(lines: [List<u8>], at: Int) -> Bool {
  0 <= at < lines.size
    and (keyword_of(lines[at]) == "line" or keyword_of(lines[at]) == "plane")
    and rest_of(lines[at]).cut(':').0.trim().size > 0
    and last_file(lines[..at]) is not none
    and last_specimen(lines[..at]) is not none
}

pub spec fn says_wish(details: [u8], has_ending: Bool, wish: Wish) -> Bool {
  text = details.trim()
  if text == "drop" { return wish is :drop }
  if text == "undecided" { return wish is :undecided }
  if layout.first_word(text) == "steps" and not has_ending { return wish is :cut_off }
  if layout.first_word(text) != "steps" or layout.after_first_word(text).size == 0 {
    return wish is :unknown
  }

  wish is :steps(ranges) and ranges == layout.after_first_word(text)
}

pub spec fn is_line_of(lines: [List<u8>], found: FitLine) -> Bool {
  at = found.number - 1
  if not is_fit_line(lines, at) { return false }
  (name, details) = rest_of(lines[at]).cut(':')
  last_file(lines[..at]) == found.file
    and last_specimen(lines[..at]) == found.specimen
    and (found.kind == :line) == (keyword_of(lines[at]) == "line")
    and found.name == name.trim()
    and says_wish(details else "", layout.ending_of(lines[at]).size > 0, found.wish)
}

// True if `found` are all of the fits' lines, in order.
pub spec fn are_fit_lines_of(lines: [List<u8>], found: [FitLine]) -> Bool {
  (every line in found { is_line_of(lines, line) })
    and (every j in 0..found.size {
      every i in 0..j { found[i].number < found[j].number }
    })
    and every at in 0..lines.size {
      not is_fit_line(lines, at) or any line in found { line.number == at + 1 }
    }
}

pub spec fn is_through_at(range: [u8], at: Int) -> Bool {
  0 < at
    and at + 7 < range.size
    and range[at..at + 7] == "through"
    and range[at - 1].is_space()
    and range[at + 7].is_space()
}

// The names on either side of the first word "through", or else the whole range twice.
pub spec fn names_in(range: [u8]) -> ([u8], [u8]) {
  at = range_list(0, range.size).find_where(each => is_through_at(range, each))
    else return (range, range)
  (range[..at].trim(), range[at + 7..].trim())
}

// The positions of a range's two ends, if it runs forward within the steps that a mask can reach.
pub spec fn ends_of(range: [u8], labels: [List<u8>]) -> (Int, Int)? {
  (from, to) = names_in(range)
  (first, last) = (try labels.find(from), try labels.find(to))
  if first <= last < width { (first, last) } else { none }
}

pub spec fn has_step(range: [u8], labels: [List<u8>], step: Int) -> Bool {
  ends_of(range.trim(), labels) is some((first, last)) and first <= step <= last
}

pub spec fn names_step(text: [u8], labels: [List<u8>], step: Int) -> Bool {
  any range in text.parts(';') { has_step(range, labels, step) }
}

pub spec fn are_readable(text: [u8], labels: [List<u8>]) -> Bool {
  every range in text.parts(';') { ends_of(range.trim(), labels) is not none }
}

pub spec fn skips_step(text: [u8], labels: [List<u8>], step: Int) -> Bool {
  not names_step(text, labels, step)
    and (any earlier in 0..step { names_step(text, labels, earlier) })
    and (any later in step + 1..width { names_step(text, labels, later) })
}

pub spec fn are_consecutive(text: [u8], labels: [List<u8>]) -> Bool {
  every step in 0..width { not skips_step(text, labels, step) }
}
