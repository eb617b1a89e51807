// demag-ranges LEGACY OUT [--subfolders] [--decisions FILE]
import cli
import error
import file_trees { TreeWriter }
import io
import system
import ./convert
import ./decision_layout
import ./decisions { Decisions }
import ./disk_paths { path_of }
import ./findings { Findings }
import ./flat_names { FlatNames }
import ./layout
import ./listing { Found }
import ./mistakes { FaultyLines }
import ./out_folder { Taken, save }
import ./report { Report }

// Rewrites the hex step masks in a folder of legacy lab files as named ranges of steps.
data Options {
  legacy: cli.File,  // the folder of legacy files, which is only read
  out: cli.File,  // a new or empty folder, which gets converted/, report.txt and decisions.txt
  decisions: cli.File?,  // what to do with rejected fits, in the form of decisions.txt
  subfolders: Bool,  // take in the files in LEGACY's subfolders too, at any depth
}

Options is cli.Cli {
  legacy as "LEGACY", out as "OUT", decisions as "--decisions FILE", subfolders as "--subfolders"
}

// Nothing is written except through the new folder.
claim never uses files except [
  files.read,
  file_trees.save_tree_with,
  TreeWriter.add_folder,
  TreeWriter.add_file,
]

// OUT appears whole or not at all, so its files and its report are always from the same run.
fn convert_folder(
  folder: Path,
  out: Path,
  decisions_file: Path?,
  enters_subfolders: Bool,
) -> Report {
  // No file that was found is passed over.
  claim before convert_files(_, passed, _, _) {
    listing.files(folder, enters_subfolders) returned passed
  }

  // The decisions are those in the named file, and there are none without one.
  claim before convert_files(_, _, used, _) {
    if decisions_file is some(path) {
      any read_decisions(named, _) returned all {
        named == path and decision_layout.are_fit_lines_of(layout.file_lines(all), used.fit_lines)
      }
    } else {
      used.fit_lines.is_empty()
    }
  }

  claim if succeeds { convert_files(folder, _, _, _) returned result }
  claim before file_trees.save_tree_with(to, _, _) {
    to == out and io.is_within(out, folder) returned false
  }

  files = listing.files(folder, enters_subfolders)
  if files.is_empty() { fail error.other("LEGACY has no files in it") }
  if io.is_within(out, folder) { fail error.other("OUT has to be outside LEGACY") }

  written = if decisions_file is some(path) { read_decisions(path, folder) } else { List<u8>() }
  given = decisions.parse(written)

  var report = Report.new()
  out_folder.create(out, (edit tree) => { report = convert_files(folder, files, given, edit tree) })
  report
}

fn read_decisions(path: Path, folder: Path) -> List<u8> {
  claim if succeeds {
    io.read(path, _) returned result and io.is_within(path, folder) returned false
  }

  written = io.read(path)  // This comes first, since it says best what's wrong with a path.
  if io.is_within(path, folder) {
    fail error.other("the decisions file has to be outside LEGACY")
  }

  written
}

fn convert_files(folder: Path, files: [Found], given: Decisions, edit tree: TreeWriter) -> Report {
  claim if succeeds {
    every file in files { convert_file(folder, file, given, _, _) returned _ }
  }

  claim if succeeds {
    last save(_, to, contents) returned _ and to == "report.txt" and contents == result.text()
  }

  var findings = Findings.new(files.map(file => file.name), given)
  tree.add_folder("converted")
  for file in files { convert_file(folder, file, given, edit tree, edit findings) }

  // A mistake can only be ruled out once every file has been read. Failing discards the new folder.
  findings.mistakes.check(given)
  if findings.worksheet.contents() is some(contents) { save(edit tree, "decisions.txt", contents) }
  save(edit tree, "report.txt", findings.report.text())
  findings.report
}

fn convert_file(
  folder: Path,
  file: Found,
  given: Decisions,
  edit tree: TreeWriter,
  edit findings: Findings,
) {
  // Unless the file is reported as skipped, it's read, and all that it holds is converted.
  claim if succeeds {
    Report.add_skipped_file(_, file.name, _) called or io.read returned _
  }

  claim after io.read returned all { convert.from_bytes(all, _) called }

  // It gets the decisions that name it, and no other file's.
  claim before convert.from_bytes(_, own) {
    own == given.fit_lines.filter(line => line.file == system.raw_name_bytes(file.name))
  }

  // The result goes to both the report and the new folder, and just once.
  claim after convert.from_bytes returned found {
    Report.add_file(_, file.name, found.conversion) called
  }

  claim after convert.from_bytes returned found {
    fails or found.conversion.converted.is_empty() or any save(_, to, saved) returned _ {
      (any FlatNames.give(_, named) returned flat_name {
        named == file.name and to == "converted/{flat_name}"
      })
        and found.conversion.contents() is some(whole)
        and saved == whole
    }
  }

  // The report says where to find a file that didn't get its usual name.
  claim after FlatNames.give returned flat_name {
    flat_name == flat_names.usual_name(file.name)
      or Report.add_renamed_file(_, file.name, flat_name) called
  }

  claim save.calls.size <= 1 and Report.add_file.calls.size <= 1

  if why_skipped(folder, file) is some(why) {
    findings.report.add_skipped_file(file.name, why)
    return
  }

  // A file that can't be read ends the run, since its specimens couldn't be accounted for.
  bytes = io.read(path_of(folder, file.name))
  outcome = convert.from_bytes(bytes, given.for_file(system.raw_name_bytes(file.name)))
  findings.add_file(file.name, outcome)
  if outcome.conversion.contents() is some(contents) {
    flat_name = findings.give_name(file.name)
    save(edit tree, "converted/{flat_name}", contents)
  }
}

// Returns none for a file that's to be read.
fn why_skipped(folder: Path, file: Found) -> Text? {
  if file.may_leave { return "it's a link that may lead out of LEGACY" }

  // If it's missing, reading it will say so.
  stat = try io.stat(path_of(folder, file.name))
  match stat.kind {
    :file => none
    :folder => "it's a folder"
    else => "it isn't an ordinary file"
  }
}

// No option may be given twice.
fn read_options() -> Options {
  options = cli.read<Options>("demag-ranges", reject_repeats: true)

  // `reject_repeats` only covers an option that takes a value, so the flag is counted here.
  if times_given("--subfolders") > 1 {
    fail cli.invalid("demag-ranges", "--subfolders was given twice")
  }

  options
}

fn times_given(flag: Str) -> Int {
  words = Env.args()
  end = words.find_where(word => word == "--") else words.size  // Only operands follow that.
  words[..end].count(word => word == flag)
}

fn main() -> u8 {
  claim after convert_folder returned report {
    result == if report.has_problems() { 1 } else { 0 }
  }

  options = read_options() catch e { return cli.report(e) }
  out = options.out.path()
  report = convert_folder(
    options.legacy.path(),
    out,
    options.decisions?.path(),
    options.subfolders,
  ) catch e {
    message = match e {
      FaultyLines(faulty) => {
        io.print_error(
          "demag-ranges: the decisions file has mistakes, so nothing was written{faulty.text}"
        )
        return 2
      }
      io.Error(failure) => "{failure}"
      Taken(:name(clash)) if options.subfolders => clash.operator_message()

      // Blaming OUT for a clash of names is an open question in NOTES.md.
      Taken(:out | :name(_)) => "OUT has to be a new or empty folder"
      error.Error(failure) => failure.operator_message()
    }

    return io.report(2, "demag-ranges: {system.unquoted_line(message)}")
  }

  if not report.has_problems() {
    Console.print(report.summary())
    return 0
  }

  Console.print("{report.summary()}. See report.txt in {out} for what was left out.")
  1
}
