// Writes the new folder, OUT, which appears whole or not at all.
import error
import file_trees { TreeWriter }
import system

// The library fails with the code "exists" for both of these.
pub type Taken =
  | out                // it isn't a new or empty folder
  | name(error.Error)  // two files' names are the same to its disk, which may ignore case

// If `fill` fails, nothing is left written.
pub fn create<E>(out: Path, fill: fn(edit TreeWriter) fails E | error.Error) {
  options = system.TreeOptions {
    max_total_bytes: Size.largest(),
    max_entries: Size.largest(),
    allow_control_chars: true,
    allow_empty_target: true,
    mode: 0o666,
  }

  file_trees.save_tree_with(out, options, fill) catch error.Error { code: "exists", .. } {
    fail Taken.out
  }
}

pub fn save(edit tree: TreeWriter, name: Str, contents: [u8]) {
  tree.add_file(name, add => add(contents)) catch error.Error(e) {
    if e.code != "exists" { fail e }
    fail Taken.name(
      error.other(
        "OUT's disk can't tell two names apart: {system.unquoted_line(e.operator_message())}"
      )
    )
  }
}
