// A model of a whole run, for untidy_folders.tests. It writes a folder as untidily as a lab might,
// and says exactly what the run has to leave. Masks are short here, and src/model.tests has the
// wide ones.
//
// There are few names, so that they often repeat, and some differ only in case or by a prefix.
const specimen_names: List<Text> = ["1a", "1A", "1a2", "SV 4: top", "K°", "step", "a#b;c", ""]

const step_names: List<Text> = [
  "NRM", "20 mT", "20 mT 1", "20  mT", "2,5 mT", "100 °C", "20", "breakthrough", "mask f",
]

const file_name_starts: List<Text> = ["#", "..", "._", ".site", "site", "site.", "~"]

// Some of these would come in another order if whole paths were compared.
const subfolders: List<Text> = [
  "", "site/", "site/site/", "site/~/old/", "site 4/", "site-old/", "#/",
]

const line_endings: List<Text> = ["\n", "\r\n", "\r"]
const mark = "\u{feff}"
const pads: List<Text> = ["", " \t", "\u{1a}", "", mark, " \u{1a}{mark}\t{mark}{mark}\u{1a}"]

// What a file may end in, before a `specimen` line is joined to it.
const joinable_ends: List<Text> = [
  "# end\u{1a}",
  "#{mark}",
  "step 5 mT",
  "step 5 mT: 3 4",
  "step 5 mT: 3. \u{1a}",
  "line high T: mask 3",
  "plane high T: mask 1F",
  "line high T:{mark}",
]

type Extra = unknown_line | unusable_step | marked_step | wide_mask | joined(u8)
type Encoding = utf8 | utf8_with_mark | latin1
type Steps = List<u8> where it.size <= 8
type Filler = comment | blank
type Fillers = List<Filler> where it.size <= 4

type Wish = undecided | drop | steps(bits: u8)

// Unless it's `unchecked`, a mask is cut down to the specimen's steps, so that many convert.
data DrawnFit { is_line: Bool, bits: u8, is_unchecked: Bool, spelling: u8, wish: Wish }

data Padding { before: u8, after: u8 }

// A `specimen` line and what follows it.
data Block {
  name: u8,
  steps: Steps,
  fits: List<DrawnFit>,
  has_fits_first: Bool,
  extra: Extra?,
  closing: Fillers,
  padding: Padding,
  ending: u8,
}

pub data DrawnFile {
  subfolder: u8,
  name_start: u8,
  encoding: Encoding,
  opening: Fillers,
  has_stray_line: Bool,
  below_stray_line: Fillers,
  top_padding: Padding,
  blocks: List<Block>,
  has_last_ending: Bool,
}

// What the user would say of a fit if it were rejected, and what its line would then become.
data Choice {
  title: Text,
  given: Text,   // as it's typed
  listed: Text,  // as the worksheet gives it
  comment: Text = "",
  fit_line: Text = "",
}

// One line as it's written, what it becomes, and what the report has to say of it.
data Row {
  legacy: Text,
  converted: Text,
  faults: List<Text>,
  fault_at_end: Text? = none,  // what's said instead, if its last byte is the file's
  filler: Filler? = none,
  owner: Text? = none,     // the name of the specimen that it belongs to
  choice: Choice? = none,  // only a fit has one
}

pub data ModelFile {
  name: Text,  // its path from LEGACY
  converted_name: Text,
  legacy: List<u8>,
  converted: List<u8>?,
  sections: Text,
  converted_count: Int,
  rejected_count: Int,
  is_skipped: Bool,
  decided_count: Int,
  decisions: List<u8>,  // its part of the decisions file
  listed: List<u8>,     // its part of the worksheet, without comments or blank lines
}

fn pick(choices: [Text], number: u8) -> Text { choices[Int(number) % choices.size] }

fn copied(text: Str, faults: List<Text> = []) -> Row {
  Row { legacy: text, converted: text, faults }
}

// `place` tells these comments from the file's others.
fn filler_rows(fillers: [Filler], place: Str) -> List<Row> {
  List.filled_by(fillers.size, at => Row {
    ..copied(if fillers[at] is :comment { "# specimen 1a: {place} {at}: mask 1" } else { "" }),
    filler: fillers[at],
  })
}

fn Row.padded(self, padding: Padding, ending: Str) -> Row {
  (before, after) = (pick(pads, padding.before), pick(pads, padding.after))
  Row {
    ..self,
    legacy: "{before}{@legacy}{after}{ending}",
    converted: "{before}{@converted}{after}{ending}",
    fault_at_end: if after.is_empty() { @fault_at_end } else { none },
    choice: @choice.map(choice => Choice {
      ..choice,
      given: "{before}{choice.given}{after}{ending}",
      comment: choice.comment.replace("\n", ending),
      fit_line: if choice.fit_line.is_empty() {
        ""
      } else {
        "{before}{choice.fit_line}{after}{ending}"
      },
    }),
  }
}

fn Block.labels(self) -> List<Text> {
  names = @steps.map(step => pick(step_names, step))
  List.filled_by(names.size, at => if names.count(name => name == names[at]) == 1 {
    names[at]
  } else {
    "{names[at]} #{names[..at + 1].count(name => name == names[at])}"
  })
}

fn DrawnFit.row(self, labels: [Text]) -> Row {
  mask = if @is_unchecked { Int(@bits) } else { max(Int(@bits) % (1 << labels.size), 1) }
  chosen = List.filled_by(8, step => step).filter(step => (mask >> step) & 1 == 1)
  kind = if @is_line { "line" } else { "plane" }
  hex = pick([mask.hex(1), "0x{mask.hex(32)}", "0X{mask.hex(40).upper_ascii()}"], @spelling)
  legacy = "{kind} high T: mask {hex}"
  title = "{kind} fit \"high T\""
  var row = Row { ..copied(legacy), choice: @wish.choice("{kind} high T", legacy, labels) }
  if hex.size < 32 {
    row.fault_at_end =
      "{title} may be cut off: the file ends in its mask, which has fewer than 32 digits"
  }

  last = chosen.last() else return Row { ..row, faults: ["{title} chooses no steps"] }

  var faults = List<Text>()
  missing = List
    .filled_by(labels.size, step => step)
    .filter(step => chosen[0] < step < last and not chosen.has(step))
  if @is_line and not missing.is_empty() {
    named = missing.map(step => labels[step]).join("; ")
    faults.push("{title} isn't consecutive, and is missing {named}")
  }

  if last >= labels.size {
    count = labels.size.with_noun("step")
    faults.push("{title} reaches step {last + 1}, but the specimen has {count}")
  }

  if not faults.is_empty() { return Row { ..row, faults } }
  Row { ..row, converted: "{kind} high T: steps {ranges_of(chosen, labels)}" }
}

fn ranges_of(chosen: [Int], labels: [Text]) -> Text {
  var ranges = ""
  for step in chosen {
    if not chosen.has(step - 1) {
      ranges.add("{if ranges.is_empty() { "" } else { "; " }}{labels[step]}")
    } else if not chosen.has(step + 1) {
      ranges.add(" through {labels[step]}")
    }
  }

  ranges
}

fn undecided(title: Str) -> Choice {
  Choice { title, given: "{title}: undecided", listed: "{title}: undecided" }
}

fn Wish.choice(self, title: Str, legacy: Str, labels: [Text]) -> Choice {
  if self is :undecided { return undecided(title) }
  bits = if self is :steps(drawn) { Int(drawn) } else { 0 }
  var chosen = List.filled_by(labels.size, step => step).filter(step => (bits >> step) & 1 == 1)
  if chosen.is_empty() {
    line = "{title}: drop"
    return Choice { title, given: line, listed: line, comment: "# dropped: {legacy}\n\n" }
  }

  if title.starts_with("line") {
    chosen = List.filled_by(chosen[chosen.size - 1] - chosen[0] + 1, at => chosen[0] + at)
  }

  // The steps are typed one at a time and backward, and then again as ranges if the draw is odd.
  ranges = ranges_of(chosen, labels)
  typed = chosen.reversed().map(step => labels[step]).join(" ;")
    + if bits % 2 == 1 { "; {ranges}" } else { "" }
  line = "{title}: steps {ranges}"
  Choice {
    title,
    given: "{title} :steps {typed}",
    listed: line,
    comment: "# was: {legacy}\n",
    fit_line: line,
  }
}

fn Extra.row(self) -> Row {
  match self {
    :unknown_line => {
      text = "Specimen 9"
      copied(text, ["\"{text}\" isn't a specimen, a step, a named fit or a comment"])
    }
    :unusable_step => {
      text = "step 5 through 6"
      copied(text, ["\"{text}\" needs a name with no \";\", \"#\" or \"through\" in it"])
    }
    :marked_step => copied("step AF\u{1a}: 1", [
      "\"step AF‹1a›: 1\" has a name that ends in an invisible mark, which a range would lose",
    ])
    :wide_mask => {
      text = "plane W: mask 1{"0".repeat(31)}1"
      Row {
        ..copied(text, ["plane fit \"W\" has no hex mask of at most 128 bits, in \"{text}\""]),
        choice: Wish.drop.choice("plane W", text, []),
      }
    }
    :joined(end) => {
      text = "{pick(joinable_ends, end)}specimen 1a"
      quoted = text.replace("\u{1a}", "‹1a›").replace(mark, "‹ef›‹bb›‹bf›")
      copied(text, ["\"{quoted}\" can't be understood, and may be two lines joined"])
    }
  }
}

// `first_use` is the number of the line where an earlier block had the same name.
fn Block.rows(self, first_use: Int?) -> List<Row> {
  name = pick(specimen_names, @name)
  var faults = List<Text>()
  if name.is_empty() {
    faults.push("the specimen has no name")
  } else if first_use is some(number) {
    faults.push("this name was already used on line {number}")
  }

  var labels = @labels()
  if @extra is some(:unusable_step) { labels.push("5 through 6") }
  if @extra is some(:marked_step) { labels.push("AF‹1a›") }
  steps = @steps.map(step => copied("step {pick(step_names, step)}: 351.2 54.1 12:30"))
  fits = @fits.map(fit => fit.row(labels))
  var rows: List<Row> = [copied("specimen {name}", faults)]
  rows += if @has_fits_first { fits + steps } else { steps + fits }
  if @extra is some(extra) { rows.push(extra.row()) }
  rows += filler_rows(@closing, "below {name}")

  rows.map(row => Row { ..row.padded(@padding, pick(line_endings, @ending)), owner: name })
}

fn Encoding.bytes(self, text: Str) -> List<u8> {
  match self {
    :utf8 => copy text.bytes
    :utf8_with_mark => concat([mark, text])
    :latin1 => text.bytes.replace("°", [0xb0])
  }
}

pub fn DrawnFile.with_only_fit_faults(self) -> DrawnFile {
  named = min(@blocks.size, specimen_names.size - 1)
  DrawnFile {
    ..self,
    blocks: List.filled_by(named, at => Block { ..@blocks[at], name: u8(at), extra: none }),
  }
}

fn DrawnFile.rows(self) -> List<Row> {
  var top = filler_rows(@opening, "opening")
  if @has_stray_line {
    top.push(copied("step NRM", ["\"step NRM\" belongs to no specimen"]))
  }

  top += filler_rows(@below_stray_line, "further down")

  var rows = top.map(row => row.padded(@top_padding, "\r\n")), first_uses = Map<Text, Int>()
  for block in @blocks {
    name = pick(specimen_names, block.name)

    // The comments directly above a specimen are its own, unless they're the file's heading.
    var first = rows.size
    while first > 0 and rows[first - 1].filler is some(:comment) { first -= 1 }
    if rows[..first].any(row => row.filler is not some(:blank)) {
      for at in first..rows.size { rows[at].owner = name }
    }

    added = block.rows(first_uses.get(name))
    _ = first_uses.get_or_insert(name, rows.size + 1)
    rows += added
  }

  if not @has_last_ending and @blocks.last() is some(block) {
    edit last = rows[rows.size - 1]
    last.legacy = last.legacy.trim_suffix(pick(line_endings, block.ending))
    last.converted = last.converted.trim_suffix(pick(line_endings, block.ending))
    if edit last.choice is some(choice) {
      choice.fit_line = choice.fit_line.trim_suffix(pick(line_endings, block.ending))
    }

    if last.fault_at_end is some(fault) { last.faults = [fault] }
  }

  rows
}

// Carries out the choices for the rejected fits of specimens with no other faults. Returns their
// lines for the decisions file and for the worksheet, and the specimen of each fit that's decided.
fn decide(edit rows: List<Row>, is_deciding: Bool) -> (Text, Text, List<Text>) {
  barred = rows
    .filter(row => row.choice is none and not row.faults.is_empty())
    .filter_map(row => row.owner)
  var given = "", listed = "", decided = List<Text>(), above: Text? = none
  for edit row in rows {
    (some(owner), some(drawn)) = (copy row.owner, copy row.choice) else continue
    if row.faults.is_empty() or barred.has(owner) { continue }
    if above != owner { listed.add("specimen {owner}\n") }
    above = owner

    choice = if is_deciding { drawn } else { undecided(drawn.title) }
    given.add("specimen {owner}\r{choice.given}")
    listed.add("{choice.listed}\n")
    if not choice.comment.is_empty() {
      row.converted = choice.comment + choice.fit_line
      row.faults = []
      decided.push(owner)
    }
  }

  (given, listed, decided)
}

pub fn DrawnFile.model(self, number: Int, is_deciding: Bool, is_nested: Bool) -> ModelFile {
  own_name = "{pick(file_name_starts, @name_start)}{number}"
  file_name = if is_nested { pick(subfolders, @subfolder) + own_name } else { own_name }
  var legacy = "", converted = "", strays = "", sections = ""
  var faults = Map<Text, Text>(), rewritten = Map<Text, Text>()

  // A byte-order mark that opens the file is the file's, and not its first line's.
  var rows = @rows()
  if @encoding is not :utf8_with_mark and rows.size > 0 and rows[0].legacy.starts_with(mark) {
    converted.add(mark)
    rows[0].converted = rows[0].converted.trim_prefix(mark)
  }

  (given, worksheet, decided) = decide(edit rows, is_deciding)
  for at, row in rows {
    legacy.add(row.legacy)
    listed = row.faults.map(fault => "  line {at + 1}: {fault}\n").join("")
    if row.owner is some(name) {
      rewritten.get_or_insert(name, "").add(row.converted)
      faults.get_or_insert(name, "").add(listed)
    } else if listed.is_empty() {
      converted.add(row.converted)
    } else {
      strays.add(listed)
    }
  }

  is_skipped = @blocks.is_empty() and not own_name.starts_with(".")
  if is_skipped {
    sections.add("\n{file_name}: skipped, because it has no specimen line\n")
  }

  if not @blocks.is_empty() and not strays.is_empty() {
    sections.add("\n{file_name}: before the first specimen\n{strays}")
  }

  for name, listed in faults {
    if listed.is_empty() {
      converted.add(rewritten[name])
    } else {
      shown = if name.is_empty() { "(no name)" } else { name }
      sections.add("\n{file_name}: specimen {shown}\n{listed}")
    }
  }

  converted_count = faults.count((_, listed) => listed.is_empty())
  ModelFile {
    name: file_name,
    converted_name: file_name.split('/').list().join("-"),
    legacy: @encoding.bytes(legacy),
    converted: if converted_count > 0 { @encoding.bytes(converted) } else { none },
    sections: if @encoding is :latin1 { sections.replace("°", "‹b0›") } else { sections },
    converted_count,
    rejected_count: faults.size - converted_count,
    is_skipped,
    decided_count: decided.count(name => faults[name].is_empty()),
    decisions: @encoding.bytes("file {file_name}\n{given}"),
    listed: if worksheet.is_empty() {
      []
    } else {
      @encoding.bytes("file {file_name}\n{worksheet}").replace(mark, "")
    },
  }
}
