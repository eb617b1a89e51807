// Gathers the faulty lines of a decisions file over a whole run, and puts them in words.
import ./decisions { Decisions, Flaw }
import ./matching { Matching, Refusal }
import ./report
import ./step_mask
import ./visible { shown }

type Mistake = flaw(Flaw) | no_specimen | refused(Refusal)

// There's a place for each line of the file. A line's flaw outranks what's kept here.
pub type Mistakes { by_line: List<Mistake?> }

// A fit's line counts as a mistake until some legacy file has a fit for it.
pub fn Mistakes.new(given: Decisions) -> Mistakes {
  var by_line = List<Mistake?>.filled(given.lines.size, none)
  for line in given.fit_lines { by_line[line.number - 1] = :no_specimen }
  Mistakes { by_line }
}

pub fn Mistakes.add_file(edit self, matching: Matching) {
  for line in matching.judged {
    @by_line[line.number - 1] = if line.verdict is :refused(why) { :refused(why) } else { none }
  }
}

pub data FaultyLines { text: Text }

// Fails unless every line is sound, and each fit's line has gone to a fit.
pub fn Mistakes.check(self, given: Decisions) {
  var text = ""
  for index, judged in @by_line {
    found: Mistake? = if given.flaws.get(index + 1) is some(flaw) { :flaw(flaw) } else { judged }
    if found is some(mistake) {
      text.add("\n  line {index + 1}: {report.quoted_line(given.lines[index])} {describe(mistake)}")
    }
  }

  if not text.is_empty() { fail FaultyLines { text } }
}

const no_fit = "has no rejected fit to go to"

fn describe(mistake: Mistake) -> Text {
  match mistake {
    :flaw(:unknown_line) => "isn't a file, a specimen, a named fit or a comment"
    :flaw(:no_name) => "needs a name"
    :flaw(:no_specimen_above) => "needs a file line and then a specimen line above it"
    :flaw(:cut_off) => "has no line ending, so the file may be cut off. If it's whole, end the line"
    :no_specimen => "{no_fit}: LEGACY has no such file, or that file has no such specimen"
    :refused(:no_fit) => "{no_fit}: no fit of that kind and name is rejected in its specimen"
    :refused(:taken) => "{no_fit}: each one of that kind and name is already taken"
    :refused(:other_faults) => "can't be decided, since its specimen has a fault outside its fits"
    :refused(:too_few(count)) =>
      "is for one of {count} rejected fits of that kind and name, and each of them needs a line"
    :refused(:unknown_wish) => "needs \"steps\" and ranges, \"drop\" or \"undecided\" after a colon"
    :refused(:ranges(:no_such_step(name))) =>
      "names \"{shown(name)}\", which isn't one of its steps"
    :refused(:ranges(:backward)) => "has a range that runs backward"
    :refused(:ranges(:too_far)) => "goes beyond the first {step_mask.width} steps"
    :refused(:ranges(:gaps(missing))) =>
      "isn't consecutive, and is missing {shown(missing.join("; "))}"
  }
}
