// Gathers the faulty lines of a decisions file over a whole run, and puts them in words.
import ./decisions { Decisions, Line }
import ./matching { Matching, Refusal, Verdict }
import ./report
import ./step_mask
import ./visible { shown }

type Mistake = unknown_line | no_name | no_specimen_above | no_such_specimen | refused(Refusal)

// There's a place for each line of the file, which is filled when a fit's line finds its specimen.
pub type Mistakes { verdicts: List<Verdict?> }

pub fn Mistakes.new(given: Decisions) -> Mistakes {
  Mistakes { verdicts: List<Verdict?>.filled(given.lines.size, none) }
}

pub fn Mistakes.add_file(edit self, matching: Matching) {
  for line in matching.judged { @verdicts[line.number - 1] = line.verdict }
}

pub data FaultyLines { text: Text }

// Fails unless every line is sound, and each fit's line has gone to a fit.
pub fn Mistakes.check(self, given: Decisions) {
  var text = ""
  for index, line in given.lines {
    if mistake_in(line, @verdicts[index]) is some(mistake) {
      text.add("\n  line {index + 1}: {report.quoted_line(line.bytes)} {describe(mistake)}")
    }
  }

  if not text.is_empty() { fail FaultyLines { text } }
}

// A line gets one reason, which is the first here that fits it.
fn mistake_in(line: Line, verdict: Verdict?) -> Mistake? {
  match line.content {
    :blank | :comment => none
    :unknown => :unknown_line
    :file(name) | :specimen(name) => if name.is_empty() { :no_name } else { none }
    :fit(_, _, :cut_off) => :refused(:cut_off)  // even if it has no fit to go to
    :fit(_, _, _) if not line.is_in_specimen => :no_specimen_above
    :fit(_, _, _) => match verdict {
      none => :no_such_specimen
      some(:refused(why)) => :refused(why)
      some(:decides(_, _) | :undecided) => none
    }
  }
}

const no_fit = "has no rejected fit to go to"

fn describe(mistake: Mistake) -> Text {
  match mistake {
    :unknown_line => "isn't a file, a specimen, a named fit or a comment"
    :no_name => "needs a name"
    :no_specimen_above => "needs a file line and then a specimen line above it"
    :no_such_specimen => "{no_fit}: LEGACY has no such file, or that file has no such specimen"
    :refused(:cut_off) =>
      "has no line ending, so the file may be cut off. If it's whole, end the line"
    :refused(:no_fit) => "{no_fit}: no fit of that kind and name is rejected in its specimen"
    :refused(:taken) => "{no_fit}: each one of that kind and name is already taken"
    :refused(:other_faults) => "can't be decided, since its specimen has a fault outside its fits"
    :refused(:too_few(count)) =>
      "is for one of {count} rejected fits of that kind and name, and each of them needs a line"
    :refused(:unknown_wish) => "needs \"steps\" and ranges, \"drop\" or \"undecided\" after a colon"
    :refused(:ranges(:no_such_step(name))) =>
      "names \"{shown(name)}\", which isn't one of its steps"
    :refused(:ranges(:backward)) => "has a range that runs backward"
    :refused(:ranges(:too_far)) => "goes beyond the first {step_mask.width} steps"
    :refused(:ranges(:gaps(missing))) =>
      "isn't consecutive, and is missing {shown(missing.join("; "))}"
  }
}
