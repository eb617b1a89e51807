// demag-ranges LEGACY OUT
import cli
import error
import file_trees
import io
import system
import ./convert
import ./legacy
import ./report { Report }

// Rewrites the hex step masks in a folder of legacy lab files as named ranges of steps.
data Options {
  legacy: cli.File,  // the folder of legacy files, which is only read
  out: cli.File,     // a new or empty folder, which gets converted/ and report.txt
}

Options is cli.Cli { legacy as "LEGACY", out as "OUT" }

// OUT appears whole or not at all, so its files and its report are always from the same run.
fn convert_folder(folder: Path, out: Path) -> Report {
  names = io.list_names(folder).filter(name => not name.starts_with("."))
  if names.is_empty() { fail error.other("LEGACY has no files in it") }
  if io.is_within(out, folder) { fail error.other("OUT has to be outside LEGACY") }

  options = system.TreeOptions {
    max_total_bytes: Size.largest(),
    max_entries: Size.largest(),
    allow_control_chars: true,
    allow_empty_target: true,
    mode: 0o666,
  }

  var report = Report.new()
  file_trees.save_tree_with(out, options, (edit tree) => {
    tree.add_folder("converted")
    for name in names {
      path: Path = "{folder}/{name}"
      if io.stat(path) is some(stat) and stat.kind is not :file {
        report.add_skipped_file(
          name,
          if stat.kind is :folder { "it's a folder" } else { "it isn't an ordinary file" },
        )
        continue
      }

      // A file that can't be read ends the run, since its specimens couldn't be accounted for.
      bytes = io.read(path)
      conversion = convert.file(legacy.parse(bytes))
      report.add_file(name, conversion)
      if conversion.contents() is some(contents) {
        tree.add_file("converted/{name}", add => add(contents))
      }
    }

    tree.add_file("report.txt", add => add(report.text()))
  })

  report
}

fn main() -> u8 {
  options = cli.read<Options>("demag-ranges") catch e { return cli.report(e) }
  out = options.out.path()
  report = convert_folder(options.legacy.path(), out) catch e {
    message = match e {
      io.Error(failure) => "{failure}"
      error.Error { code: "exists", .. } => "OUT has to be a new or empty folder"
      error.Error(failure) => failure.operator_message()
    }

    return io.report(2, "demag-ranges: {system.unquoted_line(message)}")
  }

  if not report.has_problems() {
    Console.print(report.summary())
    return 0
  }

  Console.print("{report.summary()}. See report.txt in {out} for what was left out.")
  1
}
